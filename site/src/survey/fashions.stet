// Sorts the butterflies into fashions, as a naturalist would. This only watches the valley: no bird
// or butterfly knows which fashion anyone belongs to.
//
// This file counts, merges and ends fashions. Its parts name them, start them, and keep a stray
// from upsetting them.
import ../life/flight { Body }
import ../life/valley { Valley, wild_cloud }
import ../rules/mind { starving }
import ../rules/population { Butterfly }
import ../rules/wings { Pigment, Wings, difference, look_alike, pane_count }

part names, newcomers, strays

pub const slot_count = 8

// It takes more wearers to start a fashion than to keep one, so that fashions don't flicker.
const wearers_to_start = 16
const wearers_to_last = 6

// A butterfly passes for a fashion that is up to four panes off, by `look_alike`. The crowd that
// starts one has to be a pane closer, so that it all still passes if the pattern shifts by a pane.
const crowd_panes = 3

// Birds all but overlook two wrong panes, so fashions that are this close are one warning to them.
const twin_panes = 2

// `wings` has its established wearers' commonest color in each pane. `wariness` is the mean risk
// that they seem to pose to the birds that nest nearest them, as a percentage. `has_tasted_good` is
// whether some bird remembers a tasty meal in such wings. A fashion keeps its `slot` for as long as
// it lasts, and then another may have it. `starters` has the clouds that helped to start it, for as
// long as they can be taken back.
pub data Fashion {
  key id: Int,
  slot: Int,
  wings: Wings,
  bitter: Int = 0,
  tasty: Int = 0,
  wariness: Int = 0,
  has_tasted_good: Bool = false,
  starters: List<Int> = [],
}

pub fn Fashion.wearers(self) -> Int { @bitter + @tasty }

// `resting` has the nicknames of the last few fashions that ended.
pub type Fashions {
  pub readonly current: List<Fashion> = [],
  next_id: Int = 0,
  resting: List<Int> = [],
}
  // No two share a nickname, so their names differ however their colors drift.
  claim have_own_nicknames(@current)

pub fn Fashions.new(valley: Valley) -> Fashions {
  var fashions = Fashions {}
  fashions.review(valley)
  fashions
}

// The slot of the fashion that a butterfly of this cloud is counted with, if its wings would pass
// for any. A tie goes to the older fashion.
pub fn Fashions.slot_of(self, wings: Wings, cloud: Int) -> Int? {
  var best: read Fashion? = none
  for fashion in @current {
    if not look_alike(fashion.wings, wings) { continue }
    if best is some(rival) and not fashion.wins_over(rival, wings, cloud) { continue }
    best = fashion
  }

  best?.slot
}

// Of two fashions that a butterfly would pass for, the closer gets it, unless one has to give way.
fn Fashion.wins_over(self, rival: Fashion, wings: Wings, cloud: Int) -> Bool {
  if @gives_way_to(rival, cloud) { return false }
  if rival.gives_way_to(self, cloud) { return true }
  difference(@wings, wings) < difference(rival.wings, wings)
}

// Brings the fashions up to date with the living butterflies.
pub fn Fashions.review(edit self, valley: Valley) {
  young = young_clouds(valley)
  for edit fashion in @current { fashion.forget_old_starters(young) }
  @admit_newcomers(valley.population.butterflies, young)
  var wearers = List.filled(slot_count, List<Butterfly<Body>>())
  for one in valley.population.butterflies {
    if @slot_of(one.wings, one.cloud) is some(slot) { wearers[slot].push(one) }
  }

  @keep_only(fashion => wearers[fashion.slot].size >= wearers_to_last)
  for edit fashion in @current {
    fashion.follow(fashion.pattern_setters(wearers[fashion.slot], young))
    fashion.count(wearers[fashion.slot], valley)
  }

  @merge_twins()
}

// A review can't both fill the free slots and displace a fashion, and it frees slots only after it
// has admitted its newcomers. So when no tick may come to make another, a big change takes two.
fn Fashions.review_twice(edit self, valley: Valley) {
  for _ in 0..2 { @review(valley) }
}

fn Fashions.start(edit self, wings: Wings, slot: Int, take starters: List<Int>) {
  claim @current.last() is some(new)
    and new.wings == wings
    and identical(@current, old @current + [new])

  id = @id_with_free_nickname()
  @next_id = id + 1
  @current.push(Fashion { id, slot, wings, starters })
}

// Ends every other fashion.
fn Fashions.keep_only(edit self, is_kept: pure fn(Fashion) -> Bool) {
  @rest_nicknames(@current.filter(fashion => not is_kept(fashion)))
  @current.retain(is_kept)
}

// A fashion's pattern drifts with its wearers', if there are enough of them to go by.
fn Fashion.follow(edit self, wearers: [Butterfly<Body>]) {
  if wearers.size >= wearers_to_last { @wings = commonest_colors(wearers) }
}

fn Fashion.count(edit self, wearers: [Butterfly<Body>], valley: Valley) {
  @bitter = wearers.count(one => one.taste == :bitter)
  @tasty = wearers.size - @bitter
  @wariness =
    wearers.sum(one => valley.local_risk(one.wings, one.body.at)) * 100 / (starving * wearers.size)
  @has_tasted_good = valley.birds.any(
    bird => bird.mind.meals.any(meal => meal.taste == :tasty and look_alike(meal.wings, @wings))
  )
}

fn commonest_colors(butterflies: [Butterfly<Body>]) -> Wings {
  var colors = Wings.plain(:ink)
  for pane in 0..pane_count {
    colors.panes[pane] = Pigment.all.max_by(
      pigment => butterflies.count(one => one.wings.panes[pane] == pigment)
    ) else :ink
  }

  colors
}

// When two fashions have grown almost the same, the older one takes over both.
fn Fashions.merge_twins(edit self) {
  var kept = List<Fashion>()
  for fashion in @current {
    if kept.all(older => difference(older.wings, fashion.wings) > twin_panes) { kept.push(fashion) }
  }

  @keep_only(fashion => kept.has(fashion))
}
