// The day, the hour, and how fast they pass.
import icons { Icon }
import ../life/clock { ticks_a_day }
import ./game { Pace }

pub view TimeBar() {
  live time = game.valley.time

  <div class="overlay time-bar">
    <Icon name={if @time.is_night() { icons.moon } else { icons.sun }}/>
    <strong>"Day {@time.day()}"</strong>
    <progress aria-label="Time of day" max={ticks_a_day} value={@time.since_dawn()}></progress>
    <div class="segmented" role="group" aria-label="Pace">
      <PaceButton pace={:paused}><Icon name={icons.pause}/></PaceButton>
      <PaceButton pace={:normal}><Icon name={icons.play}/></PaceButton>
      <PaceButton pace={:fast}><Icon name={icons.fast_forward}/></PaceButton>
    </div>
  </div>
}

view PaceButton(pace: Pace, children: view()) {
  <button
    aria-label={pace.label}
    data-tip={pace.label}
    aria-pressed={game.pace == pace}
    on.click={game.set_pace(pace)}
  >
    children()
  </button>
}
