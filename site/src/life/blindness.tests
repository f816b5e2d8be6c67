// No taste reaches a bird through a tick, except by its own bite.
import ../rules/mind { Taste }
import ../rules/population { Population }
import ./clock
import ./flight { Body }
import ./founders
import ./valley { Valley, add_wild_crowd, empty_valley, run_for, with_population }

// Every butterfly is a tiger, and the two tastes take turns in this order.
fn tigers(seed: u32, first: Taste, second: Taste) -> Valley {
  var valley = empty_valley(seed)
  for _ in 0..30 {
    add_wild_crowd(edit valley, founders.tiger, 1, taste: first)
    add_wild_crowd(edit valley, founders.tiger, 1, taste: second)
  }

  valley
}

test "swapping every taste changes nothing that a bird does, up to and including its first bite" {
  seed: u32 = each(1, 2, 3, 4, 5)
  var one = tigers(seed, :bitter, :tasty), other = tigers(seed, :tasty, :bitter)
  while one.birds.all(bird => bird.mind.meals.is_empty()) {
    one.step()
    other.step()
    expect one.birds.map(bird => (bird.at, bird.activity))
      == other.birds.map(bird => (bird.at, bird.activity))
  }
}

// Runs from dawn to the end of the night, and returns the ids of the butterflies that were bitten.
fn bitten_today(take valley: Valley) -> Set<Int> {
  var bitten = Set<Int>()
  for _ in 1..clock.ticks_a_day {
    activities = valley.birds.map(bird => bird.activity)
    valley.step()
    for index, bird in valley.birds {
      if activities[index] is :chasing(prey, _) and bird.activity is :tasting(_) {
        bitten.add(prey)
      }
    }
  }

  bitten
}

// The same valley at dawn, but its butterflies have new ids, and all except these the other taste.
fn reflavored(valley: Valley, kept: Set<Int>) -> Valley {
  var population = Population<Body>()
  for one in valley.population.butterflies {
    opposite: Taste = if one.taste == :bitter { :tasty } else { :bitter }
    population.release(
      if kept.has(one.id) { one.taste } else { opposite },
      one.wings,
      one.cloud,
      one.body,
    )
  }

  with_population(valley, population)
}

test "experienced birds spend the same day, whatever the ids and the tastes that they don't try" {
  set_time_limit(3m)
  (seed, day) = each((u32(1), 4), (u32(2), 8), (u32(3), 11))
  var valley = Valley(seed)
  run_for(edit valley, (day - 1) * 36)
  bitten = bitten_today(valley)
  expect valley.birds.count(bird => bird.mind.meals.size == 12) >= 10
  expect 50 < bitten.size < valley.population.butterflies.size / 2

  var twin = reflavored(valley, bitten)
  for _ in 1..clock.ticks_a_day {
    valley.step()
    twin.step()
    expect twin.birds.map(bird => (bird.at, bird.mind))
      == valley.birds.map(bird => (bird.at, bird.mind))
    expect twin.bites == valley.bites
  }
}
