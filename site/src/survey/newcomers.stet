// Starts a fashion for a crowd of misfits, which are the butterflies that pass for no fashion.
part of fashions

// `young` has the clouds that can still be taken back.
fn Fashions.admit_newcomers(edit self, butterflies: [Butterfly<Body>], young: [Int]) {
  // A fashion is only displaced by one that has outgrown it, counting those who are alive now.
  claim every was in old @current {
    any now in @current {
      now.id == was.id or is_outgrown(old self, was, now.wings, butterflies)
    }
  }

  // A new fashion may take wearers from the others, and leave the tally out of date. So a review
  // either fills the free slots or displaces one fashion, and never does both.
  tally = @tally(butterflies)
  if @free_slot() is none {
    @displace_smallest(tally, butterflies, young)
  } else {
    @fill_free_slots(tally.misfits, butterflies, young)
  }
}

// The fashion's wearers are under three quarters of the crowd that passes for no fashion, and is
// within three panes of these wings. The claims spell out that three, so that they check
// `crowd_panes` too.
spec fn is_outgrown(
  fashions: Fashions,
  fashion: Fashion,
  wings: Wings,
  butterflies: [Butterfly<Body>],
) -> Bool {
  wearers = butterflies.count(one => fashions.slot_of(one.wings, one.cloud) == fashion.slot)
  crowd = butterflies.count(
    one => fashions.slot_of(one.wings, one.cloud) is none and difference(wings, one.wings) <= 3
  )
  4 * wearers < 3 * crowd
}

fn Fashions.fill_free_slots(
  edit self,
  take misfits: Misfits,
  butterflies: [Butterfly<Body>],
  young: [Int],
) {
  for wings in misfits.keys() {
    slot = @free_slot() else return
    if not misfits.has(wings) or crowd_size(wings, misfits) < wearers_to_start { continue }
    @start(wings, slot, starters_among(recruits(wings, misfits, butterflies), young))
    misfits.retain((other, _) => not look_alike(wings, other))
  }
}

// The smallest fashion loses its slot to the first crowd that's clearly larger, if there is one.
fn Fashions.displace_smallest(
  edit self,
  tally: Tally,
  butterflies: [Butterfly<Body>],
  young: [Int],
) {
  smallest = copy (@current.min_by(fashion => tally.sizes[fashion.slot]) else return)
  for wings in tally.misfits.keys() {
    crowd = crowd_size(wings, tally.misfits)
    if crowd < wearers_to_start or tally.sizes[smallest.slot] >= crowd * 3 / 4 { continue }
    @keep_only(fashion => fashion.id != smallest.id)
    @start(wings, smallest.slot, starters_among(recruits(wings, tally.misfits, butterflies), young))
    return
  }
}

fn Fashions.free_slot(self) -> Int? {
  for slot in 0..slot_count {
    if @current.all(fashion => fashion.slot != slot) { return slot }
  }

  none
}

// How many misfits wear each pattern.
type Misfits = Map<Wings, Int>

fn crowd_size(wings: Wings, misfits: Misfits) -> Int {
  claim result == misfits.entry_list()
    .sum(entry => if difference(wings, entry.key) <= 3 { entry.value } else { 0 })

  misfits
    .map((other, count) => if difference(wings, other) <= crowd_panes { count } else { 0 })
    .sum()
}

// The misfits that would pass for a new fashion in these wings.
fn recruits(
  wings: Wings,
  misfits: Misfits,
  butterflies: [Butterfly<Body>],
) -> List<Butterfly<Body>> {
  butterflies.filter(one => misfits.has(one.wings) and look_alike(wings, one.wings))
}

// `sizes` has each slot's number of wearers.
data Tally { sizes: [Int; slot_count] = [0; slot_count], misfits: Misfits = Map() }

spec fn is_tally_of(tally: Tally, fashions: Fashions, butterflies: [Butterfly<Body>]) -> Bool {
  (every slot in 0..slot_count {
    tally.sizes[slot] == butterflies.count(one => fashions.slot_of(one.wings, one.cloud) == slot)
  })
    and every wings: Wings {
      tally.misfits.entry_list()
          .sum(entry => if difference(wings, entry.key) <= 3 { entry.value } else { 0 })
        == butterflies.count(
          one => fashions.slot_of(one.wings, one.cloud) is none
            and difference(wings, one.wings) <= 3
        )
    }
}

fn Fashions.tally(self, butterflies: [Butterfly<Body>]) -> Tally {
  claim is_tally_of(result, self, butterflies)

  var tally = Tally {}
  for index, one in butterflies {
    invariant is_tally_of(tally, self, butterflies[..index])

    match @slot_of(one.wings, one.cloud) {
      some(slot) => tally.sizes[slot] += 1
      none => tally.misfits.get_or_insert(one.wings, 0) += 1
    }
  }

  tally
}
