import shading { vec2 }
import ../rules/panes { painted }
import ../rules/wings { Pigment, look_alike }

pub fn run_for(edit valley: Valley, seconds: Int) {
  for _ in 0..seconds * clock.ticks_a_second { valley.step() }
}

// Makes the butterflies in these wings die of age after this many more ticks.
pub fn set_ticks_left(edit valley: Valley, wings: Wings, ticks: Int) {
  valley.population.move_each((worn, edit body) => if worn == wings {
    body.lifespan = body.age + ticks
  })
}

// A valley with no birds and no butterflies yet, where a test decides who dies and when.
pub fn sanctuary() -> Valley { Valley { ..Valley.empty(1), birds: [] } }

pub fn add_wild_crowd(edit valley: Valley, wings: Wings, size: Int) {
  valley.settle(:bitter, wings, land.size / 2, size)
}

// A control for experiments: any bird that has just eaten an impostor in wings like these remembers
// it as bitter, so their bluff can never wear thin.
pub fn keep_birds_fooled(edit valley: Valley, wings: Wings) {
  for edit bird in valley.birds {
    var meals = copy bird.mind.meals
    latest = meals.pop() else continue
    if latest.taste == :bitter or not look_alike(latest.wings, wings) { continue }
    bird.mind = mind.Mind()
    for meal in meals + [mind.Meal { ..latest, taste: :bitter }] { bird.mind.learn(meal) }
  }
}

test "butterflies find flowers, and drink only while they're on one" {
  var valley = Valley(1)
  run_for(edit valley, 12)
  bodies = valley.population.butterflies.map(one => one.body)
  expect bodies.count(body => body.nectar > 0) > bodies.size * 9 / 10

  sipping = bodies.filter(body => body.errand is :sipping(_))
  expect sipping.size > 50
  expect sipping.all(body => valley.land.flowers.any(flower => (flower - body.at).length() < 0.5))
}

test "by the end of the night, butterflies are asleep among their apparent kind" {
  var valley = Valley(each(1, 2, 3))
  valley.settle(:tasty, founders.tiger, land.size / 2, 40)
  run_for(edit valley, 35)
  everyone = valley.population.butterflies
  expect everyone.all(one => one.body.errand is :sleeping(_))

  var alone = 0
  for one in everyone {
    bedfellows = everyone.filter(other => other.body.bush == one.body.bush)
    expect look_alike(one.wings, bedfellows[0].wings)
    expect (one.body.at - valley.land.bushes[one.body.bush]).length() < 14
    if bedfellows.size == 1 { alone += 1 }
  }

  expect alone < everyone.size / 50
}

fn is_beside_a_stranger(valley: Valley, index: Int) -> Bool {
  one = valley.population.butterflies[index]
  others = valley.population.butterflies.filter(other => other.id != one.id)
  neighbor = others.min_by(other => (other.body.at - one.body.at).length()) else return false
  not look_alike(one.wings, neighbor.wings)
}

test "the viewer's own patterns gather with their kind too, though the bushes are taken" {
  set_time_limit(3m)
  var valley = Valley(1)
  run_for(edit valley, 20)
  for _ in 0..3 {
    for pigment in [Pigment.chalk, Pigment.ink, Pigment.ruby] {
      expect valley.release(:bitter, Wings.plain(pigment), land.size / 2)
    }
  }

  run_for(edit valley, 15)
  var misplaced = 0
  for index, one in valley.population.butterflies {
    if one.cloud != wild_cloud and is_beside_a_stranger(valley, index) { misplaced += 1 }
  }

  expect misplaced < 360 / 20
}

data Outing { pigment: Pigment, x: u8, y: u8, is_after_dark: Bool }

test "whatever is released, and wherever, no butterfly's seat touches a stranger's" (
  seed: u32,
  outings: [Outing; 8],
) {
  set_time_limit(3m)
  var valley = Valley(seed)
  valley.time.tick = clock.dusk - 1
  for is_after_dark in [false, true] {
    for outing in outings.filter(one => one.is_after_dark == is_after_dark) {
      expect valley.release(:tasty, Wings.plain(outing.pigment), vec2(F32(outing.x), F32(outing.y)))
    }

    valley.step()
  }

  expect_strangers_to_sleep_apart(valley)
}

fn expect_strangers_to_sleep_apart(valley: Valley) {
  var seated = List<(Wings, Vec2)>()
  for one in valley.population.butterflies {
    :homing(seat) | :sleeping(seat) = one.body.errand else panic("it has no seat")
    expect seated.count(
      ((wings, at)) => (at - seat.at).length() < 1.9 and not look_alike(wings, one.wings)
    ) == 0
    seated.push((one.wings, seat.at))
  }
}

test "after five days the founders have all died, and their descendants fill the valley" {
  var valley = Valley(1)
  founder_count = valley.population.butterflies.size
  run_for(edit valley, 5 * 36)
  expect valley.population.butterflies.all(one => one.id >= founder_count)
  expect valley.population.butterflies.size > founder_count / 2
}

// Every butterfly is a tiger, and the two tastes take turns in this order.
fn tigers(seed: u32, first: Taste, second: Taste) -> Valley {
  var valley = Valley.empty(seed)
  for _ in 0..30 {
    valley.settle(first, founders.tiger, land.size / 2, 1)
    valley.settle(second, founders.tiger, land.size / 2, 1)
  }

  valley
}

test "swapping every taste changes nothing that a bird does, up to and including its first bite" {
  seed: u32 = each(1, 2, 3, 4, 5)
  var one = tigers(seed, :bitter, :tasty), other = tigers(seed, :tasty, :bitter)
  while one.birds.all(bird => bird.mind.meals.is_empty()) {
    one.step()
    other.step()
    expect one.birds.map(bird => (bird.at, bird.activity))
      == other.birds.map(bird => (bird.at, bird.activity))
  }
}

// Runs from dawn to the end of the night, and returns the ids of the butterflies that were bitten.
fn bitten_today(take valley: Valley) -> Set<Int> {
  var bitten = Set<Int>()
  for _ in 1..clock.ticks_a_day {
    activities = valley.birds.map(bird => bird.activity)
    valley.step()
    for index, bird in valley.birds {
      if activities[index] is :chasing(prey, _) and bird.activity is :tasting(_) {
        bitten.add(prey)
      }
    }
  }

  bitten
}

// The same valley at dawn, but its butterflies have new ids, and all except these the other taste.
fn reflavored(valley: Valley, kept: Set<Int>) -> Valley {
  var population = Population<Body>()
  for one in valley.population.butterflies {
    opposite: Taste = if one.taste == :bitter { :tasty } else { :bitter }
    population.release(
      if kept.has(one.id) { one.taste } else { opposite },
      one.wings,
      one.cloud,
      one.body,
    )
  }

  Valley { ..valley, population }
}

test "experienced birds spend the same day, whatever the ids and the tastes that they don't try" {
  set_time_limit(3m)
  (seed, day) = each((u32(1), 4), (u32(2), 8), (u32(3), 11))
  var valley = Valley(seed)
  run_for(edit valley, (day - 1) * 36)
  bitten = bitten_today(valley)
  expect valley.birds.count(bird => bird.mind.meals.size == 12) >= 10
  expect 50 < bitten.size < valley.population.butterflies.size / 2

  var twin = reflavored(valley, bitten)
  for _ in 1..clock.ticks_a_day {
    valley.step()
    twin.step()
    expect twin.birds.map(bird => (bird.at, bird.mind))
      == valley.birds.map(bird => (bird.at, bird.mind))
    expect twin.bites == valley.bites
  }
}

test "when several birds go for one butterfly, it's eaten once and only its eater learns" {
  var valley = Valley.empty(1)
  valley.settle(:tasty, founders.tiger, land.size / 2, 1)
  var rival = Bird(valley.population.butterflies[0].body.at, edit valley.dice)
  sightings = valley.population.sightings(body => body.at)
  while rival.activity is not :chasing(_, _) {
    _ = rival.step(sightings, valley.time, edit valley.dice)
  }

  valley.birds = [rival, rival, rival]
  run_for(edit valley, 3)
  expect valley.population.ledger(:tasty).killed == 1
  expect valley.birds.map(bird => bird.mind.meals.size) == [1, 0, 0]
}

// How many of 30 tasty butterflies are eaten in a day among bitter tigers, which the birds know.
fn eaten_among_tigers(seed: u32, wings: Wings) -> Int {
  var valley = Valley.empty(seed)
  for tree in copy valley.land.trees { valley.settle(:bitter, founders.tiger, tree, 20) }
  run_for(edit valley, 72)
  valley.settle(:tasty, wings, land.size / 2, 30)
  run_for(edit valley, 27)
  valley.population.ledger(:tasty).killed
}

test "borrowed colors shelter a tasty butterfly, and colors of its own don't" {
  seed: u32 = each(1, 2, 3)
  expect eaten_among_tigers(seed, founders.tiger) <= 8
  expect eaten_among_tigers(seed, Wings.plain(:azure)) >= 24
}

// How many meals the birds have had in two days, among 700 tigers of which some are tasty.
fn meals_among_tigers(seed: u32, tasty_in_twenty: Int) -> Int {
  var valley = Valley.empty(seed)
  for tree in copy valley.land.trees {
    valley.settle(:bitter, founders.tiger, tree, 20 - tasty_in_twenty)
    valley.settle(:tasty, founders.tiger, tree, tasty_in_twenty)
  }

  var meals = 0
  for _ in 0..2 * clock.ticks_a_day {
    valley.step()
    meals += valley.bites.count(bite => bite.tick == valley.time.tick)
  }

  meals
}

test "birds sample a pattern far more often once most of its wearers are impostors" {
  seed: u32 = each(1, 2, 3)
  expect meals_among_tigers(seed, 15) > 2 * meals_among_tigers(seed, 0)
}

test "a release adds forty butterflies in the viewer's pattern, until the valley is full" {
  var valley = Valley.empty(1)
  for _ in 0..60 {
    expect valley.release(:tasty, founders.tiger, vec2(-50, 900))
  }

  expect not valley.release(:tasty, founders.tiger, vec2(50, 50))
  expect valley.population.alive(:tasty) == 2400 and valley.clouds.size == 60
  expect valley.population.butterflies.all(
    one => one.wings == founders.tiger and land.inside(one.body.at) == one.body.at
  )
}

test "a release is all forty or none, and one that's refused leaves no trace" {
  (residents, fits) = each((2360, true), (2361, false))
  var valley = Valley.empty(1)
  valley.settle(:bitter, founders.morpho, land.size / 2, residents)
  before = copy valley
  expect valley.release(:tasty, founders.tiger, vec2(50, 50)) == fits
  expect valley.population.alive(:tasty) == if fits { 40 } else { 0 }
  expect (valley == before) == not fits
}

test "a cloud that's released after dark goes straight to roost" {
  var valley = Valley(1)
  run_for(edit valley, 28)
  expect valley.release(:tasty, founders.tiger, vec2(100, 75))
  run_for(edit valley, 7)
  expect valley.population.butterflies.count(
    one => one.cloud == 1 and one.body.errand is :sleeping(_)
  ) == 40
}

// The books are proved to balance. This checks that their entries match who really came and went.
test "at every tick, the books record just the butterflies that appeared and vanished" {
  set_time_limit(3m)
  taste = each(Taste.bitter, Taste.tasty)
  var valley = Valley(2)
  for _ in 0..3 * clock.ticks_a_day {
    (before, was) = (ids_of(valley, taste), valley.population.ledger(taste))
    valley.step()
    (after, now) = (ids_of(valley, taste), valley.population.ledger(taste))
    expect after.count(id => not before.has(id))
      == now.released + now.born - was.released - was.born
    expect before.count(id => not after.has(id))
      == now.killed + now.died_old - was.killed - was.died_old
  }
}

fn ids_of(valley: Valley, taste: Taste) -> Set<Int> {
  Set.of(valley.population.butterflies.filter(one => one.taste == taste).map(one => one.id))
}

test "the wind brings settlers to an empty valley, and then impostors who look like them" {
  var valley = Valley.empty(1)
  run_for(edit valley, 7 * 36)
  [settlers, strays] = valley.clouds else panic("there should be two clouds")
  expect (settlers.flock.taste, strays.flock.taste) == (:bitter, :tasty)
  expect look_alike(settlers.flock.wings, strays.flock.wings)
  expect (valley.population.ledger(:bitter).released, valley.population.ledger(:tasty).released)
    == (60, 16)
}

const outermost_first = [
  panes.fore_eyespot,
  panes.hind_eyespot,
  panes.fore_back_tip,
  panes.hind_back_tip,
  panes.fore_front_tip,
  panes.hind_front_tip,
  panes.fore_front_band,
  panes.hind_front_band,
]

// How many of a tasty azure copy with this many wrong panes are alive some days after it's released
// among its models, on day 2.
fn survivors_of_copy(seed: u32, wrong_panes: Int, days: Int) -> Int {
  var valley = Valley(seed)
  wings = painted(founders.morpho, :amber, outermost_first[..wrong_panes])
  run_for(edit valley, 40)
  models = valley.population.butterflies.filter(
    one => one.wings == founders.morpho and one.taste == :bitter
  )
  middle = vec2(models.sum(one => one.body.at.x), models.sum(one => one.body.at.y))
  expect valley.release(:tasty, wings, middle / F32(models.size))
  run_for(edit valley, days * 36)
  valley.population.butterflies.count(one => one.cloud == 1)
}

fn survivors_in_twelve_valleys(wrong_panes: Int, days: Int) -> List<Int> {
  List.filled_by(12, seed => survivors_of_copy(u32(seed + 1), wrong_panes, days))
}

test "a copy with two wrong panes lasts six days in most valleys, and an exact one does best" {
  set_time_limit(10m)
  [exact, close, rough] = [0, 1, 2].map(wrong_panes => survivors_in_twelve_valleys(wrong_panes, 6))
    else panic("there should be three copies")
  expect rough.count(alive => alive > 0) >= 6
  expect exact.sum() > close.sum() and close.sum() > rough.sum()
}

test "a copy with eight wrong panes is gone within two days" {
  set_time_limit(5m)
  expect survivors_in_twelve_valleys(8, 2) == List.filled(12, 0)
}

test "a butterfly that's eaten in the moment that it would have died of age is counted once" {
  var valley = Valley.empty(1)
  valley.add_cloud(
    Flock { taste: :tasty, wings: founders.tiger, at: land.size / 2, size: 1 },
    0,
    true,
  )
  var rehearsal = copy valley
  while rehearsal.bites.is_empty() { rehearsal.step() }

  // With one tick less to live, it dies before the bite.
  (sooner, books) =
    each((0, Ledger { released: 1, killed: 1 }), (1, Ledger { released: 1, died_old: 1 }))
  valley.population.move_each((_, edit body) => body.lifespan = rehearsal.time.tick - sooner)
  while valley.time != rehearsal.time { valley.step() }
  expect valley.population.cloud_ledger(:tasty, 1) == books
  expect valley.population.ledger(:tasty) == books
}

test "the viewer's clouds, the wind's and the wild butterflies add up to the census" {
  var valley = Valley(1)
  for taste in Taste.all { expect valley.release(taste, founders.tiger, vec2(100, 120)) }
  run_for(edit valley, 4 * 36)
  expect valley.clouds.map(cloud => cloud.is_viewers) == [true, true, false]
  for taste in Taste.all {
    ledgers = [wild_cloud, 1, 2, 3].map(cloud => valley.population.cloud_ledger(taste, cloud))
    expect valley.population.ledger(taste) == Ledger {
      released: ledgers.sum(ledger => ledger.released),
      born: ledgers.sum(ledger => ledger.born),
      killed: ledgers.sum(ledger => ledger.killed),
      died_old: ledgers.sum(ledger => ledger.died_old),
    }
  }
}

test "a cloud can be taken back up to the last tick of its first day, and only once" {
  (ticks, is_in_time) = each((0, true), (1079, true), (1080, false))
  var valley = sanctuary()
  run_for(edit valley, 9)
  expect valley.release(each(Taste.bitter, Taste.tasty), founders.tiger, vec2(100, 75))
  for _ in 0..ticks { valley.step() }
  expect valley.take_back(1) == is_in_time
  expect valley.population.butterflies.is_empty() == is_in_time
  expect not valley.take_back(1)
}

test "the wild butterflies, the wind's cloud and a dead one can't be taken back" {
  var valley = Valley(1)
  while valley.clouds.is_empty() { valley.step() }
  expect valley.release(:tasty, Wings.plain(:chalk), vec2(100, 75))
  set_ticks_left(edit valley, Wings.plain(:chalk), 1)
  valley.step()
  before = copy valley
  expect not valley.take_back(each(-1, wild_cloud, 1, 2, 3))
  expect valley == before
}

test "a cloud that has bred and been hunted leaves for good, and its twin on the same spot stays" {
  var valley = Valley(1)
  run_for(edit valley, 20)
  for _ in 0..2 {
    expect valley.release(:tasty, Wings.plain(:chalk), vec2(100, 120))
  }

  while valley.time.day() == 1 or not is_hunted(valley, 1) { valley.step() }
  (before, stray) = (copy valley, valley.population.cloud_ledger(:tasty, 1))
  expect stray.born > 0 and stray.killed > 0

  expect valley.take_back(1)
  others = before.population.butterflies.filter(one => one.cloud != 1)
  expect valley.population.butterflies == others and valley.birds == before.birds
  was = before.population.ledger(:tasty)
  expect valley.population.ledger(:tasty)
    == Ledger { released: 141, born: was.born - stray.born, killed: was.killed - stray.killed }

  // The bird that was chasing one of them comes away with nothing.
  for _ in 0..3 * clock.ticks_a_day {
    valley.step()
    expect valley.population.cloud_ledger(:tasty, 1) == Ledger {}
  }
}

fn is_hunted(valley: Valley, cloud: Int) -> Bool {
  valley.birds.any(
    bird => bird.activity is :chasing(prey, _)
      and valley.population.butterflies.any(one => one.id == prey and one.cloud == cloud)
  )
}

fn seats_of(valley: Valley) -> List<Vec2> {
  valley.population.butterflies.map(one => {
    :homing(seat) | :sleeping(seat) = one.body.errand else panic("it has no seat")
    seat.at
  })
}

test "however many strays are taken back in a night, the last sleeps as near as the first" {
  set_time_limit(3m)
  var valley = Valley(1)
  run_for(edit valley, 28)
  (residents, at) = (seats_of(valley), vec2(100, 75))
  wings = each(founders.tiger, Wings.plain(:chalk))

  // Each is taken back only once the next has come, so its seats aren't the outermost.
  expect valley.release(:tasty, wings, at)
  var distances = List<F32>()
  for stray in 1..=200 {
    expect valley.release(:tasty, wings, at) and valley.take_back(stray)
    seats = seats_of(valley)
    expect seats[..residents.size] == residents
      and Set.of(seats.map(seat => "{seat.x} {seat.y}")).size == seats.size
    distances.push(seats[residents.size..].sum(seat => (seat - at).length()) / 40)
  }

  expect distances.all(distance => distance < distances[0] + 5)
}

test "whichever clouds are taken back at night, no later seat touches a stranger's" (
  seed: u32,
  moves: [(Pigment, Bool); 10],
) {
  set_time_limit(3m)
  var valley = Valley(seed)
  valley.time.tick = clock.dusk - 1
  valley.step()
  for index, (pigment, takes_back_the_last) in moves {
    expect valley.release(:tasty, Wings.plain(pigment), land.size / 2)
    if index > 0 and takes_back_the_last { expect valley.take_back(index) }
  }

  expect_strangers_to_sleep_apart(valley)
}

test "once births have passed the limit, taking a cloud back doesn't make room for another" {
  set_time_limit(3m)
  var valley = Valley(1)
  while valley.time.tick < 1000 { valley.step() }
  while valley.release(:bitter, founders.tiger, vec2(100, 75)) {}
  expect valley.clouds.size == 40 and valley.population.butterflies.size == 2372

  while valley.time.tick < 1080 { valley.step() }
  expect valley.population.butterflies.size == 2709
  expect valley.take_back(40) and valley.population.butterflies.size == 2669
  expect not valley.release(:bitter, founders.tiger, vec2(100, 75))
}
