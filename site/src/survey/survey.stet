// All that's worked out about the valley for the viewer's sake.
import shading { Vec2 }
import ../life/clock { ticks_a_day, ticks_a_second }
import ../life/valley { Valley }
import ../rules/mind { Taste }
import ../rules/wings { Wings }
import ./chronicle { Chronicle }
import ./fashions { Fashion, Fashions }
import ./patchwork { Patchwork }
import ./stories { Stories }

part taking_back, proofs/survey

// There are six counts a day, and those of the last thirty days are kept.
const ticks_between_counts = ticks_a_day / 6
const kept_counts = 6 * 30

pub data Headcount { bitter: Int, tasty: Int }

// There's a `snapshot` from the latest release until the next tick.
pub type Survey {
  pub readonly history: List<Headcount>,
  pub readonly fashions: Fashions,
  pub readonly patchwork: Patchwork,
  pub readonly stories: Stories = Stories(),
  chronicle: Chronicle = Chronicle(),
  snapshot: Snapshot? = none,
}

pub fn Survey.new(valley: Valley) -> Survey {
  first_fashions = Fashions(valley)
  Survey {
    history: [count_heads(valley)],
    patchwork: Patchwork(valley, first_fashions),
    fashions: first_fashions,
  }
}

// Call this after each of the valley's ticks. It returns any news.
pub fn Survey.follow(edit self, valley: Valley) -> List<Text> {
  @snapshot = none
  @patchwork.follow(valley, @fashions)
  @stories.follow(valley)
  if valley.time.tick % ticks_between_counts == 0 { @history.push(count_heads(valley)) }
  if @history.size > kept_counts { _ = @history.remove(0) }
  if valley.time.tick % ticks_a_second != 0 { return [] }

  @review_fashions(valley)
  fashion_news = @chronicle.fashion_news(@fashions.current)
  fashion_news + @chronicle.cloud_news(valley, @stories)
}

// If the valley is paused, no tick will come to count the newcomers.
pub fn Survey.notice_release(edit self, valley: Valley) {
  claim @snapshot is some(snapshot)
    and snapshot.cloud == valley.latest_cloud_id()
    and snapshot.strays_before == valley.taken_back.size
    and identical(snapshot.fashions, old @fashions)
    and identical(snapshot.patchwork, old @patchwork)
  claim identical(@chronicle, old @chronicle)

  @snapshot = Snapshot {
    cloud: valley.latest_cloud_id(),
    strays_before: valley.taken_back.size,
    fashions: @fashions,
    patchwork: @patchwork,
  }

  @review_fashions(valley)
  @stories.follow(valley)
}

fn Survey.review_fashions(edit self, valley: Valley) {
  @change_fashions((edit changing) => changing.review(valley))
}

// A fashion that ends takes its ground with it, so that the next in its slot starts with none.
fn Survey.change_fashions(edit self, change: fn(edit Fashions)) {
  before = copy @fashions.current
  change(edit @fashions)
  for was in before {
    if @fashions.current.all(fashion => fashion.id != was.id) { @patchwork.erase(was.slot) }
  }
}

fn count_heads(valley: Valley) -> Headcount {
  Headcount { bitter: valley.population.alive(:bitter), tasty: valley.population.alive(:tasty) }
}
