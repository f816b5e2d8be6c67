// Which clouds can be taken back, and what that does to the valley.
import shading { vec2 }
import ../rules/books { Ledger }
import ../rules/mind { Taste }
import ../rules/wings { Wings }
import ./clock
import ./founders
import ./valley { Valley, run_for, sanctuary, set_ticks_left, wild_cloud }

test "a cloud can be taken back up to the last tick of its first day, and only once" {
  (ticks, is_in_time) = each((0, true), (1079, true), (1080, false))
  var valley = sanctuary()
  run_for(edit valley, 9)
  expect valley.release(each(Taste.bitter, Taste.tasty), founders.tiger, vec2(100, 75))
  for _ in 0..ticks { valley.step() }
  expect valley.take_back(1) == is_in_time
  expect valley.population.butterflies.is_empty() == is_in_time
  expect not valley.take_back(1)
}

test "the wild butterflies, the wind's cloud and a dead one can't be taken back" {
  var valley = Valley(1)
  while valley.clouds.is_empty() { valley.step() }
  expect valley.release(:tasty, Wings.plain(:chalk), vec2(100, 75))
  set_ticks_left(edit valley, Wings.plain(:chalk), 1)
  valley.step()
  before = copy valley
  expect not valley.take_back(each(-1, wild_cloud, 1, 2, 3))
  expect valley == before
}

test "a cloud that has bred and been hunted leaves for good, and its twin on the same spot stays" {
  var valley = Valley(1)
  run_for(edit valley, 20)
  for _ in 0..2 {
    expect valley.release(:tasty, Wings.plain(:chalk), vec2(100, 120))
  }

  while valley.time.day() == 1 or not is_hunted(valley, 1) { valley.step() }
  (before, stray) = (copy valley, valley.population.cloud_ledger(:tasty, 1))
  expect stray.born > 0 and stray.killed > 0

  expect valley.take_back(1)
  others = before.population.butterflies.filter(one => one.cloud != 1)
  expect valley.population.butterflies == others and valley.birds == before.birds
  was = before.population.ledger(:tasty)
  expect valley.population.ledger(:tasty)
    == Ledger { released: 141, born: was.born - stray.born, killed: was.killed - stray.killed }

  // The bird that was chasing one of them comes away with nothing.
  for _ in 0..3 * clock.ticks_a_day {
    valley.step()
    expect valley.population.cloud_ledger(:tasty, 1) == Ledger {}
  }
}

fn is_hunted(valley: Valley, cloud: Int) -> Bool {
  valley.birds.any(
    bird => bird.activity is :chasing(prey, _)
      and valley.population.butterflies.any(one => one.id == prey and one.cloud == cloud)
  )
}

test "once births have passed the limit, taking a cloud back doesn't make room for another" {
  set_time_limit(3m)
  var valley = Valley(1)
  while valley.time.tick < 1000 { valley.step() }
  while valley.release(:bitter, founders.tiger, vec2(100, 75)) {}
  expect valley.clouds.size == 40 and valley.population.butterflies.size == 2372

  while valley.time.tick < 1080 { valley.step() }
  expect valley.population.butterflies.size == 2709
  expect valley.take_back(valley.latest_cloud_id()) and valley.population.butterflies.size == 2669
  expect not valley.release(:bitter, founders.tiger, vec2(100, 75))
}
