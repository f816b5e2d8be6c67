const amber = Wings.plain(:amber)

// Two bitter butterflies and then a tasty one, whose bodies are just numbers.
fn trio() -> Population<Int> {
  var population = Population<Int>()
  population.release(:bitter, amber, 0, 0)
  population.release(:bitter, amber, 0, 0)
  population.release(:tasty, amber, 1, 0)
  population
}

test "releases, births and deaths are booked under the right taste" {
  var population = trio(), mind = Mind()
  population.breed(2, none, 0)
  population.breed(2, none, 0)
  population.bite(2, edit mind, false)
  population.die_of_age(0)
  expect population.ledger(:bitter) == Ledger { released: 2, died_old: 1 }
  expect population.ledger(:tasty) == Ledger { released: 1, born: 2, killed: 1 }
  expect population.butterflies.map(one => one.id) == [1, 3, 4]
}

test "only a bitter butterfly survives a gentle bite, and the bird learns from both" {
  var population = trio(), mind = Mind()
  population.bite(0, edit mind, true)
  population.bite(2, edit mind, true)
  expect (population.alive(:bitter), population.alive(:tasty)) == (2, 0)
  expect mind.meals.map(meal => meal.taste) == [:bitter, :tasty]
}

test "a mutant belongs to its parent's cloud, and has one new pane" {
  var population = trio()
  population.breed(2, Mutation { pane: 5, pigment: :jade }, 0)
  child = population.butterflies[3]
  expect child.cloud == 1 and child.wings == amber.repainted(5, :jade)
}
