// How feeding, breeding, hunting and the wind play out over days.
import shading { vec2 }
import ../rules/panes { painted }
import ../rules/wings { Wings, look_alike }
import ./clock
import ./founders
import ./valley { Valley, add_wild_crowd, empty_valley, run_for }

test "butterflies find flowers, and drink only while they're on one" {
  var valley = Valley(1)
  run_for(edit valley, 12)
  bodies = valley.population.butterflies.map(one => one.body)
  expect bodies.count(body => body.nectar > 0) > bodies.size * 9 / 10

  sipping = bodies.filter(body => body.errand is :sipping(_))
  expect sipping.size > 50
  expect sipping.all(body => valley.land.flowers.any(flower => (flower - body.at).length() < 0.5))
}

test "after five days the founders have all died, and their descendants fill the valley" {
  var valley = Valley(1)
  founder_count = valley.population.butterflies.size
  run_for(edit valley, 5 * 36)
  expect valley.population.butterflies.all(one => one.id >= founder_count)
  expect valley.population.butterflies.size > founder_count / 2
}

test "the wind brings settlers to an empty valley, and then impostors who look like them" {
  var valley = empty_valley(1)
  run_for(edit valley, 7 * 36)
  [settlers, impostors] = valley.clouds else panic("there should be two clouds")
  expect (settlers.flock.taste, impostors.flock.taste) == (:bitter, :tasty)
  expect look_alike(settlers.flock.wings, impostors.flock.wings)
  expect (valley.population.ledger(:bitter).released, valley.population.ledger(:tasty).released)
    == (60, 16)
}

// How many of 30 tasty butterflies are eaten in a day among bitter tigers, which the birds know.
fn eaten_among_tigers(seed: u32, wings: Wings) -> Int {
  var valley = empty_valley(seed)
  for tree in copy valley.land.trees {
    add_wild_crowd(edit valley, founders.tiger, 20, center: tree)
  }

  run_for(edit valley, 72)
  add_wild_crowd(edit valley, wings, 30, taste: :tasty)
  run_for(edit valley, 27)
  valley.population.ledger(:tasty).killed
}

test "borrowed colors shelter a tasty butterfly, and colors of its own don't" {
  seed: u32 = each(1, 2, 3)
  expect eaten_among_tigers(seed, founders.tiger) <= 8
  expect eaten_among_tigers(seed, Wings.plain(:azure)) >= 24
}

// How many meals the birds have had in two days, among 700 tigers of which some are tasty.
fn meals_among_tigers(seed: u32, tasty_in_twenty: Int) -> Int {
  var valley = empty_valley(seed)
  for tree in copy valley.land.trees {
    add_wild_crowd(edit valley, founders.tiger, 20 - tasty_in_twenty, center: tree)
    add_wild_crowd(edit valley, founders.tiger, tasty_in_twenty, taste: :tasty, center: tree)
  }

  var meals = 0
  for _ in 0..2 * clock.ticks_a_day {
    valley.step()
    meals += valley.bites.count(bite => bite.tick == valley.time.tick)
  }

  meals
}

test "birds sample a pattern far more often once most of its wearers are impostors" {
  seed: u32 = each(1, 2, 3)
  expect meals_among_tigers(seed, 15) > 2 * meals_among_tigers(seed, 0)
}

const outermost_first = [
  panes.fore_eyespot,
  panes.hind_eyespot,
  panes.fore_back_tip,
  panes.hind_back_tip,
  panes.fore_front_tip,
  panes.hind_front_tip,
  panes.fore_front_band,
  panes.hind_front_band,
]

// How many of a tasty azure copy with this many wrong panes are alive some days after it's released
// among its models, on day 2.
fn survivors_of_copy(seed: u32, wrong_panes: Int, days: Int) -> Int {
  var valley = Valley(seed)
  wings = painted(founders.morpho, :amber, outermost_first[..wrong_panes])
  run_for(edit valley, 40)
  models = valley.population.butterflies.filter(
    one => one.wings == founders.morpho and one.taste == :bitter
  )
  middle = vec2(models.sum(one => one.body.at.x), models.sum(one => one.body.at.y))
  expect valley.release(:tasty, wings, middle / F32(models.size))
  run_for(edit valley, days * 36)
  valley.population.butterflies.count(one => one.cloud == 1)
}

fn survivors_in_twelve_valleys(wrong_panes: Int, days: Int) -> List<Int> {
  List.filled_by(12, seed => survivors_of_copy(u32(seed + 1), wrong_panes, days))
}

test "a copy with two wrong panes lasts six days in most valleys, and an exact one does best" {
  set_time_limit(10m)
  [exact, close, rough] = [0, 1, 2].map(wrong_panes => survivors_in_twelve_valleys(wrong_panes, 6))
    else panic("there should be three copies")
  expect rough.count(alive => alive > 0) >= 6
  expect exact.sum() > close.sum() and close.sum() > rough.sum()
}

test "a copy with eight wrong panes is gone within two days" {
  set_time_limit(5m)
  expect survivors_in_twelve_valleys(8, 2) == List.filled(12, 0)
}
