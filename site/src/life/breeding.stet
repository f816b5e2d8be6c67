// Survivors turn the day's nectar into children, who hatch in the roost at dawn.
import ../rules/books { Ledger }
import ../rules/mind { Taste }
import ../rules/population { Mutation, Population, takes_after }
import ../rules/wings { Pigment, pane_count }
import ./dice { Dice }
import ./flight { Body }

// This is a mean: the best-fed butterflies have one child or two.
const largest_brood: F32 = 1.5
const mutation_chance: F32 = 0.1

// Poison is costly to make, which is why it pays to bluff.
table nectar_for_a_child(taste: Taste) -> F32 {
  :bitter => 3
  :tasty  => 1.0
}

// Every resident is just as it was, every newcomer takes after one of them, and the books have
// gained nothing but births.
spec fn has_only_bred(before: Population<Body>, after: Population<Body>) -> Bool {
  residents = before.butterflies.size
  residents <= after.butterflies.size
    and before.next_id <= after.next_id
    and every index, one in after.butterflies {
      if index < residents {
        identical(one, before.butterflies[index])
      } else {
        one.id >= before.next_id and any parent in before.butterflies { takes_after(one, parent) }
      }
    }
    and every taste: Taste {
      after.ledger(taste) == Ledger { ..before.ledger(taste), born: after.ledger(taste).born }
    }
}

pub fn hatch_broods(edit population: Population<Body>, edit dice: Dice) {
  claim has_only_bred(old population, population)

  parent_count = population.butterflies.size
  for index in 0..parent_count {
    invariant has_only_bred(old population, population)

    parent = copy population.butterflies[index]
    for _ in 0..brood_size(parent.body.nectar, parent.taste, edit dice) {
      population.breed(index, mutation(edit dice), parent.body.child(edit dice))
    }
  }
}

// Nectar for half a child gives an even chance of one.
fn brood_size(nectar: F32, taste: Taste, edit dice: Dice) -> Int {
  (min(nectar / nectar_for_a_child(taste), largest_brood) + dice.fraction()).floor()
    .to_int_clamped()
}

fn mutation(edit dice: Dice) -> Mutation? {
  if not dice.chance(mutation_chance) { return none }
  pane = dice.below(pane_count)
  Mutation { pane, pigment: Pigment.all[dice.below(Pigment.all.size)] }
}
