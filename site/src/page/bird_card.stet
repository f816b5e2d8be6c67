// All that goes into the watched bird's choices: its meals and its hunger.
import icons { Icon }
import ../life/bird { Activity }
import ../rules/mind { Meal, percent, starving }
import ./easel
import ./game
import ./hand
import ./specimen { Specimen }

pub view BirdCard(index: Int) {
  live bird = game.valley.birds[index]
  live meals = @bird.mind.meals

  <section class="overlay bird-card" aria-label="The watched bird">
    <header>
      <strong>"Swallow {index + 1} is {doing(@bird.activity, @meals.last())}"</strong>
      <button class="ghost icon small" aria-label="Stop watching" on.click={hand.stop_watching()}>
        <Icon name={icons.x}/>
      </button>
    </header>
    <Gauge label="Hunger" level={@bird.mind.hunger}/>
    <Gauge label="Fear of your pattern" level={@bird.mind.risk(easel.pattern)}/>
    <small class="muted">"It attacks any wings once its hunger passes its fear of them."</small>
    <Meals meals={@meals}/>
  </section>
}

fn doing(activity: Activity, last_meal: Meal?) -> Text {
  match activity {
    :patrolling(_) => "on patrol"
    :chasing(_, _) => "giving chase"
    :tasting(_) => if last_meal?.taste == :bitter { "retching" } else { "swallowing" }
    :going_home => "going home"
    :nesting => "asleep"
  }
}

view Gauge(label: Str, level: Int) {
  <label class="gauge">
    {label}
    <progress max={starving} value={level}></progress>
    <span>"{percent(level)}%"</span>
  </label>
}

view Meals(meals: List<Meal>) {
  bitter = meals.count(meal => meal.taste == :bitter)

  <p>
    "Its last meals: "
    <span class="bitter">"{bitter} bitter"</span> ", "
    <span class="tasty">"{meals.size - bitter} tasty"</span>
  </p>
  <ol class="meals">
    for position, meal in meals key position {
      <li class={meal.taste.name} aria-label={meal.taste.name}><Specimen wings={meal.wings}/></li>
    }
  </ol>
}
