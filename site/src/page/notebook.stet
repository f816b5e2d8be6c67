// The naturalist's notebook: the fashions, the viewer's clouds and the census.
import widgets/tabs
import ../life/valley { Cloud }
import ../survey/fashions { Fashion }
import ./census { Census }
import ./easel
import ./game
import ./hand
import ./specimen { Specimen }

table Chapter | title: Str {
  fashions    | "Fashions"
  clouds      | "Your clouds"
  census      | "Census"
}

// Only this many of the latest clouds are listed.
const listed_clouds = 12

pub view Notebook() {
  var chapter = Chapter.fashions

  <section class="notebook" aria-label="Notebook">
    <tabs.Tabs
      id="notebook"
      aria-label="Chapters"
      items={Chapter.all}
      selected={@chapter}
      on.select={@chapter = value}
    >
      view label(tab) { {tab.title} }
    </tabs.Tabs>
    <tabs.Panel id="notebook">
      match @chapter {
        :fashions => <FashionList/>
        :clouds => <CloudList/>
        :census => <Census/>
      }
    </tabs.Panel>
  </section>
}

view FashionList() {
  live current = game.survey.fashions.current
  live largest = @current.map(fashion => fashion.wearers()).max() else 1

  if @current.is_empty() {
    <p class="muted">"Nothing is in fashion. Release some bitter butterflies."</p>
  }
  <ul class="entries">
    for fashion in @current {
      <li><FashionEntry fashion={fashion} largest={@largest}/></li>
    }
  </ul>
}

view FashionEntry(fashion: Fashion, largest: Int) {
  <button
    class="plain entry"
    aria-label="Borrow from the {fashion.name()}"
    data-tip="Borrow this pattern"
    on.click={easel.set_pattern(fashion.wings)}
  >
    <Specimen wings={fashion.wings}/>
    <span class="words">
      <strong>{fashion.name()}</strong>
      <span class="shares">
        <span class="bitter" style.width="{fashion.bitter * 100 / largest}%"></span>
        <span class="tasty" style.width="{fashion.tasty * 100 / largest}%"></span>
      </span>
      <small>
        <span class="bitter">"{fashion.bitter} bitter"</span> ", "
        <span class="tasty">"{fashion.tasty} tasty"</span>
      </small>
    </span>
    <span class="figure"><strong>"{fashion.wariness}%"</strong><small>"feared"</small></span>
  </button>
}

view CloudList() {
  live clouds = game.valley.clouds.filter(cloud => cloud.is_viewers).reversed()

  if @clouds.is_empty() {
    <p class="muted">"Tap the valley to release your first cloud."</p>
  }
  <ul class="entries">
    for cloud in @clouds[..min(@clouds.size, listed_clouds)] {
      <li><CloudEntry cloud={cloud}/></li>
    }
  </ul>
}

view CloudEntry(cloud: Cloud) {
  live alive = game.valley.population.butterflies.count(one => one.cloud == cloud.id)

  <button
    class="plain entry"
    aria-pressed={hand.marked_cloud == cloud.id}
    data-tip="Ring them and their descendants"
    on.click={hand.toggle_mark(cloud.id)}
  >
    <Specimen wings={cloud.flock.wings}/>
    <span class="words">
      <strong class={cloud.flock.taste.name}>"{cloud.flock.size} {cloud.flock.taste.name}"</strong>
      <small>"released on day {cloud.time.day()}"</small>
    </span>
    <span class="figure"><strong>"{@alive}"</strong><small>"alive"</small></span>
  </button>
}
