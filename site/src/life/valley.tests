// Releases, and the books that account for every butterfly.
import shading { vec2 }

test "when several birds go for one butterfly, it's eaten once and only its eater learns" {
  var valley = Valley.empty(1)
  valley.settle(:tasty, founders.tiger, land.size / 2, 1)
  var rival = Bird(valley.population.butterflies[0].body.at, edit valley.dice)
  sightings = valley.population.sightings(body => body.at)
  while rival.activity is not :chasing(_, _) {
    _ = rival.step(sightings, valley.time, edit valley.dice)
  }

  valley.birds = [rival, rival, rival]
  run_for(edit valley, 3)
  expect valley.population.ledger(:tasty).killed == 1
  expect valley.birds.map(bird => bird.mind.meals.size) == [1, 0, 0]
}

test "a release adds forty butterflies in the viewer's pattern, until the valley is full" {
  var valley = Valley.empty(1)
  for _ in 0..60 {
    expect valley.release(:tasty, founders.tiger, vec2(-50, 900))
  }

  expect not valley.release(:tasty, founders.tiger, vec2(50, 50))
  expect valley.population.alive(:tasty) == 2400 and valley.clouds.size == 60
  expect valley.population.butterflies.all(
    one => one.wings == founders.tiger and land.inside(one.body.at) == one.body.at
  )
}

test "a release is all forty or none, and one that's refused leaves no trace" {
  (residents, fits) = each((2360, true), (2361, false))
  var valley = Valley.empty(1)
  valley.settle(:bitter, founders.morpho, land.size / 2, residents)
  before = copy valley
  expect valley.release(:tasty, founders.tiger, vec2(50, 50)) == fits
  expect valley.population.alive(:tasty) == if fits { 40 } else { 0 }
  expect (valley == before) == not fits
}

// The books are proved to balance. This checks that their entries match who really came and went.
test "at every tick, the books record just the butterflies that appeared and vanished" {
  set_time_limit(3m)
  taste = each(Taste.bitter, Taste.tasty)
  var valley = Valley(2)
  for _ in 0..3 * clock.ticks_a_day {
    (before, was) = (ids_of(valley, taste), valley.population.ledger(taste))
    valley.step()
    (after, now) = (ids_of(valley, taste), valley.population.ledger(taste))
    expect after.count(id => not before.has(id))
      == now.released + now.born - was.released - was.born
    expect before.count(id => not after.has(id))
      == now.killed + now.died_old - was.killed - was.died_old
  }
}

fn ids_of(valley: Valley, taste: Taste) -> Set<Int> {
  Set.of(valley.population.butterflies.filter(one => one.taste == taste).map(one => one.id))
}

test "a butterfly that's eaten in the moment that it would have died of age is counted once" {
  var valley = Valley.empty(1)
  valley.add_cloud(
    Flock { taste: :tasty, wings: founders.tiger, at: land.size / 2, size: 1 },
    0,
    :viewer,
  )
  var rehearsal = copy valley
  while rehearsal.bites.is_empty() { rehearsal.step() }

  // With one tick less to live, it dies before the bite.
  (sooner, books) =
    each((0, Ledger { released: 1, killed: 1 }), (1, Ledger { released: 1, died_old: 1 }))
  valley.population.move_each((_, edit body) => body.lifespan = rehearsal.time.tick - sooner)
  while valley.time != rehearsal.time { valley.step() }
  expect valley.population.cloud_ledger(:tasty, 1) == books
  expect valley.population.ledger(:tasty) == books
}

test "the viewer's clouds, the wind's and the wild butterflies add up to the census" {
  var valley = Valley(1)
  for taste in Taste.all { expect valley.release(taste, founders.tiger, vec2(100, 120)) }
  run_for(edit valley, 4 * 36)
  expect valley.clouds.map(cloud => cloud.origin) == [:viewer, :viewer, :wind]
  for taste in Taste.all {
    ledgers = [wild_cloud, 1, 2, 3].map(cloud => valley.population.cloud_ledger(taste, cloud))
    expect valley.population.ledger(taste) == Ledger {
      released: ledgers.sum(ledger => ledger.released),
      born: ledgers.sum(ledger => ledger.born),
      killed: ledgers.sum(ledger => ledger.killed),
      died_old: ledgers.sum(ledger => ledger.died_old),
    }
  }
}
