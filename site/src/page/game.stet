// The valley that's being played, and the passing of its time.
import router
import shading { Vec2 }
import widgets/toasts
import ../life/clock { tick_seconds }
import ../life/valley { Valley }
import ../rules/mind { Taste }
import ../rules/wings { Wings }
import ../survey/survey { Survey }

pub table Pace | label: Str     | speed: F32 {
  paused       | "Pause"        | 0
  normal       | "Play"         | 1
  fast         | "Fast forward" | 5
}

pub var pace = Pace.normal
pub var valley = Valley(chosen_seed())
pub var survey = Survey(@valley)

// The time that has passed since the last tick.
pub var unspent_seconds: F32 = 0

// Each visit has a new valley, unless the address has something like "?seed=7".
fn chosen_seed() -> u32 {
  asked = router.query("seed")?.to_int()
  u32.wrap(asked else Random.below(1_000_000))
}

pub fn set_pace(chosen: Pace) {
  @pace = chosen
  @unspent_seconds = 0
}

pub fn release(taste: Taste, wings: Wings, at: Vec2) -> Bool {
  if not @valley.release(taste, wings, at) { return false }
  @survey.notice_release(@valley)
  true
}

pub fn take_back(cloud: Int) -> Bool {
  if not @valley.take_back(cloud) { return false }
  @survey.notice_take_back(@valley)
  true
}

pub fn pass_time(seconds: F32) {
  @unspent_seconds += seconds * @pace.speed
  while @unspent_seconds >= tick_seconds {
    @valley.step()
    for news in @survey.follow(@valley) { toasts.show(news) }
    @unspent_seconds -= tick_seconds
  }
}
