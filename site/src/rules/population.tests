import ./panes

const amber = Wings.plain(:amber)

// Two bitter butterflies and then a tasty one, whose bodies are just numbers.
fn trio() -> Population<Int> {
  var population = Population<Int>()
  population.release(:bitter, amber, 0, 0)
  population.release(:bitter, amber, 0, 0)
  population.release(:tasty, amber, 1, 0)
  population
}

test "releases, births and deaths are booked under the right taste" {
  var population = trio(), mind = Mind()
  population.breed(2, none, 0)
  population.breed(2, none, 0)
  population.bite(2, edit mind, false)
  population.die_of_age(0)
  expect population.ledger(:bitter) == Ledger { released: 2, died_old: 1 }
  expect population.ledger(:tasty) == Ledger { released: 1, born: 2, killed: 1 }
  expect population.butterflies.map(one => one.id) == [1, 3, 4]
}

test "only a bitter butterfly survives a gentle bite, and the bird learns from both" {
  var population = trio(), mind = Mind()
  population.bite(0, edit mind, true)
  population.bite(2, edit mind, true)
  expect (population.alive(:bitter), population.alive(:tasty)) == (2, 0)
  expect mind.meals.map(meal => meal.taste) == [:bitter, :tasty]
}

test "a mutant belongs to its parent's cloud, and has one new pane" {
  var population = trio()
  population.breed(2, Mutation { pane: panes.fore_eyespot, pigment: :jade }, 0)
  child = population.butterflies[3]
  expect child.cloud == 1 and child.wings == amber.repainted(panes.fore_eyespot, :jade)
}

test "two clouds in one pattern keep their own books, which a bite that's survived doesn't change" {
  var population = Population<Int>(), mind = Mind()
  for cloud in [1, 2] {
    for _ in 0..40 { population.release(:bitter, amber, cloud, 0) }
  }

  for _ in 0..25 { population.breed(0, none, 0) }
  for _ in 0..7 { population.breed(40, none, 0) }
  for index in [0, 40] { population.bite(index, edit mind, true) }
  for _ in 0..3 { population.bite(40, edit mind, false) }
  for _ in 0..30 { population.bite(0, edit mind, false) }
  for _ in 0..5 { population.die_of_age(0) }

  first = population.cloud_ledger(:bitter, 1)
  expect first == Ledger { released: 40, born: 25, killed: 30, died_old: 5 }
  expect population.butterflies.count(one => one.cloud == 1) == 30
  expect population.cloud_ledger(:bitter, 2) == Ledger { released: 40, born: 7, killed: 3 }
  expect population.ledger(:bitter) == Ledger { released: 80, born: 32, killed: 33, died_old: 5 }
}

test "a cloud that's withdrawn takes its births and deaths with it, and leaves its lookalikes" {
  taste = each(Taste.bitter, Taste.tasty)
  var population = Population<Int>(), mind = Mind()
  for cloud in [1, 2] {
    for _ in 0..40 { population.release(taste, amber, cloud, 0) }
  }

  for parent in [0, 40, 0, 40, 0] { population.breed(parent, none, 0) }
  for index in [40, 0, 0] { population.bite(index, edit mind, false) }
  population.die_of_age(0)
  others = population.butterflies.filter(one => one.cloud == 2)

  population.withdraw(1)
  expect population.butterflies == others and others.size == 41
  expect population.cloud_ledger(taste, 1) == Ledger {}
  expect population.ledger(taste) == Ledger { released: 40, born: 2, killed: 1 }
}
