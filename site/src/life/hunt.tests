import shading { vec2 }
import ../rules/wings { Wings }

const amber = Wings.plain(:amber)

// How many of 200 first bites kill a sitting bitter butterfly, if each bird has had these meals.
fn fatal_bites(meals: [Meal]) -> Int {
  var dice = Dice(1), bites = List<Bite>()
  for trial in 0..200 {
    var birds: List<Bird> = [Bird(vec2(50, 50), edit dice)], population = Population<Body>()
    for meal in meals { birds[0].mind.learn(meal) }
    population.release(:bitter, amber, 0, Body(vec2(52, 50), 0, edit dice))
    while bites.size == trial {
      bites += step(edit birds, edit population, Time {}, edit dice)
    }
  }

  bites.count(bite => bite.was_fatal)
}

test "a bitter butterfly survives most bites from a bird that fears it, and about half of the rest" {
  expect 15 < fatal_bites([Meal { wings: amber, taste: :bitter }]) < 45
  expect 90 < fatal_bites([]) < 130
}
