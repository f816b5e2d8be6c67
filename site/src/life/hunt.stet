// Where birds meet butterflies. A bird is shown sightings, and a taste only reaches it in a bite.
import shading { Vec2 }
import ../rules/books { Ledger }
import ../rules/mind { Meal, Taste, has_learned }
import ../rules/population { Butterfly, Population, Sighting, differ_only_in_taste }
import ./bird { Bird }
import ./clock { Time }
import ./dice { Dice }
import ./flight { Body }

part proofs/hunt

pub data Bite { at: Vec2, meal: Meal, was_fatal: Bool, tick: Int }

// If the bird is chasing a butterfly, it would attack the wings that this one really wears. No
// later butterfly can be mistaken for it.
pub spec fn acts_on_its_judgment(bird: Bird, population: Population<Body>) -> Bool {
  id = bird.prey() else return true
  id < population.next_id and every one in population.butterflies {
    if one.id == id { bird.mind.would_attack(one.wings) }
  }
}

// The bird was chasing this butterfly, judged its wings worth the risk, and now knows its taste.
pub spec fn has_bitten(before: Bird, after: Bird, prey: Butterfly<Body>) -> Bool {
  before.prey() == prey.id
    and before.mind.would_attack(prey.wings)
    and has_learned(before.mind, after.mind, Meal { wings: prey.wings, taste: prey.taste })
    and after.activity is :tasting(_)
}

spec fn sighting_of(one: Butterfly<Body>) -> Sighting {
  Sighting { id: one.id, wings: one.wings, at: one.body.at }
}

// The sightings show every butterfly as it is. They may also show some that have just been killed.
spec fn are_true(sightings: [Sighting], population: Population<Body>) -> Bool {
  (every one in population.butterflies {
    any seen in sightings { seen.id == one.id }
  })
    and every seen in sightings {
      seen.id < population.next_id and every one in population.butterflies {
        if one.id == seen.id { identical(seen, sighting_of(one)) }
      }
    }
}

// Each survivor is just as it was, and the books have gained nothing but kills.
spec fn has_only_lost_prey(before: Population<Body>, after: Population<Body>) -> Bool {
  after.next_id == before.next_id
    and (every one in after.butterflies {
      any was in before.butterflies { identical(was, one) }
    })
    and every taste: Taste {
      after.ledger(taste) == Ledger { ..before.ledger(taste), killed: after.ledger(taste).killed }
    }
}

// Moves every bird on by one tick, and returns their bites.
pub fn step(
  edit birds: List<Bird>,
  edit population: Population<Body>,
  time: Time,
  edit dice: Dice,
) -> List<Bite> {
  proved require every bird in birds { acts_on_its_judgment(bird, population) }
  claim every bird in birds { acts_on_its_judgment(bird, population) }
  claim birds.size == old birds.size and has_only_lost_prey(old population, population)

  // There's a turn for each bird, and they're all shown the same, true sightings.
  claim take_turn.calls.size == birds.size
  claim before take_turn(sightings: shown) {
    identical(shown, (old population).sightings(body => body.at))
  }

  // A bird's meals are changed only by its own bite.
  claim every index, bird in birds {
    bird.mind.meals == (old birds)[index].mind.meals
      or any prey in old population.butterflies { has_bitten((old birds)[index], bird, prey) }
  }

  // No butterfly is lost unless some bird has bitten it.
  claim every one in old population.butterflies {
    (any survivor in population.butterflies { identical(survivor, one) })
      or any index, bird in birds { has_bitten((old birds)[index], bird, one) }
  }

  sightings = population.sightings(body => body.at)
  var bites = List<Bite>()
  for turn in 0..birds.size {
    // An earlier bird's kill leaves the sightings true of every survivor.
    invariant are_true(sightings, population)

    if take_turn(edit birds[turn], edit population, sightings, time, edit dice) is some(bite) {
      bites.push(bite)
    }
  }

  bites
}

// If two birds snap at one butterfly in the same tick, the second may find that it's gone.
fn take_turn(
  edit bird: Bird,
  edit population: Population<Body>,
  sightings: [Sighting],
  time: Time,
  edit dice: Dice,
) -> Bite? {
  proved require are_true(sightings, population) and acts_on_its_judgment(bird, population)
  claim acts_on_its_judgment(bird, population) and has_only_lost_prey(old population, population)

  // The bird takes one step, and bites just if it has snapped at a butterfly that's still alive.
  claim Bird.step.calls.size == 1
  claim before Bird.step(sightings: shown) { identical(shown, sightings) }
  claim every Bird.step returned snapped {
    (result is not none) == any one in old population.butterflies { snapped == one.id }
  }

  claim if result is none {
    bird.mind.meals == old bird.mind.meals and identical(population, old population)
  }

  claim if result is some(bite) {
    any prey in old population.butterflies {
      has_bitten(old bird, bird, prey)
        and bite.meal == Meal { wings: prey.wings, taste: prey.taste }
        and identical(bite.at, prey.body.at)
        and bite.was_fatal == every one in population.butterflies { one.id != prey.id }
    }
  }

  claim every one in old population.butterflies {
    (any survivor in population.butterflies { identical(survivor, one) })
      or has_bitten(old bird, bird, one)
  }

  prey = try bird.step(sightings, time, edit dice)
  index = try population.butterflies.find_where(one => one.id == prey)
  caught = copy population.butterflies[index]
  is_gentle = dice.chance(bird.caution(caught.wings))
  was_fatal = population.bite(index, edit bird.mind, is_gentle)
  bird.start_tasting()
  meal = Meal { wings: caught.wings, taste: caught.taste }
  Bite { at: caught.body.at, meal, was_fatal, tick: time.tick }
}
