// Sorts the butterflies into fashions, as a naturalist would. This only watches the valley: no bird
// or butterfly knows which fashion anyone belongs to.
import ../life/flight { Body }
import ../life/valley { Valley, wild_cloud }
import ../rules/mind { starving }
import ../rules/population { Butterfly }
import ../rules/wings { Pigment, Wings, difference, look_alike, pane_count }

part strays

pub const slot_count = 8

// It takes more wearers to start a fashion than to keep one, so that fashions don't flicker.
const wearers_to_start = 16
const wearers_to_last = 6

const nicknames = [
  "heralds", "jesters", "admirals", "lancers", "hussars", "corsairs", "pipers", "regents",
  "dandies", "sentinels", "pilgrims", "rogues", "minstrels",
]

// As many nicknames rest as can be spared, so that a name isn't back while its end is in the news.
const resting_count = nicknames.size - slot_count

// `wings` has its established wearers' commonest color in each pane. `wariness` is the mean risk
// that they seem to pose to the birds that nest nearest them, as a percentage. `has_tasted_good` is
// whether some bird remembers a tasty meal in such wings. A fashion keeps its `slot` for as long as
// it lasts, and then another may have it. `starters` has the clouds that helped to start it, for as
// long as they can be taken back.
pub data Fashion {
  key id: Int,
  slot: Int,
  wings: Wings,
  bitter: Int = 0,
  tasty: Int = 0,
  wariness: Int = 0,
  has_tasted_good: Bool = false,
  starters: List<Int> = [],
}

pub fn Fashion.wearers(self) -> Int { @bitter + @tasty }

// Its position in `nicknames`.
fn Fashion.nickname(self) -> Int { @id % nicknames.size }

pub fn Fashion.name(self) -> Text { "{keynote(@wings).label} {nicknames[@nickname()]}" }

// The color that a pattern is known by. That's only ink or chalk if it has little else.
pub fn keynote(wings: Wings) -> Pigment {
  Pigment.all.max_by(
    pigment => wings.panes.count(pane => pane == pigment)
      * (if pigment is :ink | :chalk { 1 } else { 4 })
  ) else :ink
}

// `resting` has the nicknames of the last few fashions that ended.
pub type Fashions {
  pub readonly current: List<Fashion> = [],
  next_id: Int = 0,
  resting: List<Int> = [],
}
  // No two share a nickname, so their names differ however their colors drift.
  claim have_own_nicknames(@current)

spec fn have_own_nicknames(fashions: [Fashion]) -> Bool {
  every later in 0..fashions.size {
    every earlier in 0..later { fashions[earlier].nickname() != fashions[later].nickname() }
  }
}

pub fn Fashions.new(valley: Valley) -> Fashions {
  var fashions = Fashions {}
  fashions.review(valley)
  fashions
}

// The slot of the fashion that a butterfly of this cloud is counted with, if its wings would pass
// for any. A tie goes to the older fashion.
pub fn Fashions.slot_of(self, wings: Wings, cloud: Int) -> Int? {
  var best: read Fashion? = none
  for fashion in @current {
    if not look_alike(fashion.wings, wings) { continue }
    if best is some(rival) and not fashion.wins_over(rival, wings, cloud) { continue }
    best = fashion
  }

  best?.slot
}

// Of two fashions that a butterfly would pass for, the closer gets it, unless one has to give way.
fn Fashion.wins_over(self, rival: Fashion, wings: Wings, cloud: Int) -> Bool {
  if @gives_way_to(rival, cloud) { return false }
  if rival.gives_way_to(self, cloud) { return true }
  difference(@wings, wings) < difference(rival.wings, wings)
}

pub fn Fashions.review(edit self, valley: Valley) {
  young = young_clouds(valley)
  for edit fashion in @current { fashion.forget_old_starters(young) }
  @notice_new(valley.population.butterflies, young)
  var wearers = List.filled(slot_count, List<Butterfly<Body>>())
  for one in valley.population.butterflies {
    if @slot_of(one.wings, one.cloud) is some(slot) { wearers[slot].push(one) }
  }

  @keep_only(fashion => wearers[fashion.slot].size >= wearers_to_last)
  for edit fashion in @current {
    fashion.follow(fashion.pattern_setters(wearers[fashion.slot], young))
    fashion.count(wearers[fashion.slot], valley)
  }

  @merge_twins()
}

// The fashion's wearers are under three quarters of the crowd that passes for no fashion, and is
// within three panes of these wings.
spec fn is_outgrown(
  fashions: Fashions,
  fashion: Fashion,
  wings: Wings,
  butterflies: [Butterfly<Body>],
) -> Bool {
  wearers = butterflies.count(one => fashions.slot_of(one.wings, one.cloud) == fashion.slot)
  crowd = butterflies.count(
    one => fashions.slot_of(one.wings, one.cloud) is none and difference(wings, one.wings) <= 3
  )
  4 * wearers < 3 * crowd
}

// `young` has the clouds that can still be taken back.
fn Fashions.notice_new(edit self, butterflies: [Butterfly<Body>], young: [Int]) {
  // A fashion is only displaced by one that has outgrown it, counting those who are alive now.
  claim every was in old @current {
    any now in @current {
      now.id == was.id or is_outgrown(old self, was, now.wings, butterflies)
    }
  }

  tally = @tally(butterflies)
  var misfits = copy tally.misfits

  // A new fashion may take wearers from the others, so the next review has to count them again.
  var is_tally_fresh = true
  for wings in misfits.keys() {
    invariant if is_tally_fresh {
      identical(self, old self) and identical(misfits, tally.misfits)
    }

    invariant every was in old @current {
      any now in @current {
        now.id == was.id or is_outgrown(old self, was, now.wings, butterflies)
      }
    }

    wearers = following(wings, misfits)
    if wearers < wearers_to_start or not misfits.has(wings) { continue }
    var slot = @free_slot()
    if slot is none and is_tally_fresh { slot = @displace(wearers, tally.sizes) }
    room = slot else continue
    crowd = butterflies.filter(one => misfits.has(one.wings) and look_alike(wings, one.wings))
    @start(wings, room, starters_among(crowd, young))
    is_tally_fresh = false
    misfits.retain((other, _) => not look_alike(wings, other))
  }
}

// `sizes` has each slot's number of wearers, and `misfits` that of each pattern that has no slot.
data Tally { sizes: [Int; slot_count] = [0; slot_count], misfits: Map<Wings, Int> = Map() }

spec fn is_tally_of(tally: Tally, fashions: Fashions, butterflies: [Butterfly<Body>]) -> Bool {
  (every slot in 0..slot_count {
    tally.sizes[slot] == butterflies.count(one => fashions.slot_of(one.wings, one.cloud) == slot)
  })
    and every wings: Wings {
      tally.misfits.entry_list()
          .sum(entry => if difference(wings, entry.key) <= 3 { entry.value } else { 0 })
        == butterflies.count(
          one => fashions.slot_of(one.wings, one.cloud) is none
            and difference(wings, one.wings) <= 3
        )
    }
}

fn Fashions.tally(self, butterflies: [Butterfly<Body>]) -> Tally {
  claim is_tally_of(result, self, butterflies)

  var tally = Tally {}
  for index, one in butterflies {
    invariant is_tally_of(tally, self, butterflies[..index])

    match @slot_of(one.wings, one.cloud) {
      some(slot) => tally.sizes[slot] += 1
      none => tally.misfits.get_or_insert(one.wings, 0) += 1
    }
  }

  tally
}

// A slot is free, so a nickname is too.
fn Fashions.start(edit self, wings: Wings, slot: Int, take starters: List<Int>) {
  claim @current.last() is some(new)
    and new.wings == wings
    and identical(@current, old @current + [new])

  var fashion = Fashion { id: @next_id, slot, wings, starters }
  while @resting.has(fashion.nickname())
      or @current.any(other => other.nickname() == fashion.nickname()) {
    fashion.id += 1
  }

  @next_id = fashion.id + 1
  @current.push(fashion)
}

// Ends every other fashion.
fn Fashions.keep_only(edit self, is_kept: pure fn(Fashion) -> Bool) {
  for fashion in @current {
    if not is_kept(fashion) { @resting.push(fashion.nickname()) }
  }

  while @resting.size > resting_count { _ = @resting.remove(0) }
  @current.retain(is_kept)
}

expect nicknames.size > slot_count and Set.of(nicknames).size == nicknames.size

fn following(wings: Wings, wearers: Map<Wings, Int>) -> Int {
  claim result == wearers.entry_list()
    .sum(entry => if difference(wings, entry.key) <= 3 { entry.value } else { 0 })

  wearers.map((other, count) => if difference(wings, other) <= 3 { count } else { 0 }).sum()
}

fn Fashions.free_slot(self) -> Int? {
  for slot in 0..slot_count {
    if @current.all(fashion => fashion.slot != slot) { return slot }
  }

  none
}

// Ends the smallest fashion and returns its slot, if it's clearly smaller than a newcomer with this
// many wearers. `sizes` goes by slot.
fn Fashions.displace(edit self, wearers: Int, sizes: [Int]) -> Int? {
  claim every was in old @current {
    (any now in @current { now.id == was.id })
      or (result is not none and 4 * sizes[was.slot] < 3 * wearers)
  }

  smallest = copy (try @current.min_by(fashion => sizes[fashion.slot]))
  if sizes[smallest.slot] >= wearers * 3 / 4 { return none }
  @keep_only(fashion => fashion.id != smallest.id)
  smallest.slot
}

// A fashion's pattern drifts with its wearers', if there are enough of them to go by.
fn Fashion.follow(edit self, wearers: [Butterfly<Body>]) {
  if wearers.size >= wearers_to_last { @wings = commonest_colors(wearers) }
}

fn Fashion.count(edit self, wearers: [Butterfly<Body>], valley: Valley) {
  @bitter = wearers.count(one => one.taste == :bitter)
  @tasty = wearers.size - @bitter
  @wariness =
    wearers.sum(one => valley.local_risk(one.wings, one.body.at)) * 100 / (starving * wearers.size)
  @has_tasted_good = valley.birds.any(
    bird => bird.mind.meals.any(meal => meal.taste == :tasty and look_alike(meal.wings, @wings))
  )
}

fn commonest_colors(butterflies: [Butterfly<Body>]) -> Wings {
  var colors = Wings.plain(:ink)
  for pane in 0..pane_count {
    colors.panes[pane] = Pigment.all.max_by(
      pigment => butterflies.count(one => one.wings.panes[pane] == pigment)
    ) else :ink
  }

  colors
}

// When two fashions have grown almost the same, the older one takes over both.
fn Fashions.merge_twins(edit self) {
  var kept = List<Fashion>()
  for fashion in @current {
    if kept.all(older => difference(older.wings, fashion.wings) > 2) { kept.push(fashion) }
  }

  @keep_only(fashion => kept.has(fashion))
}
