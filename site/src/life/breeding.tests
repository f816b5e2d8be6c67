import shading { vec2 }
import ../rules/wings { Wings }

const amber = Wings.plain(:amber)

// Two hundred butterflies of each taste, after they've bred on this much nectar each.
fn after_breeding(nectar: F32) -> Population<Body> {
  var population = Population<Body>(), dice = Dice(1)
  for taste in Taste.all {
    for _ in 0..200 {
      population.release(taste, amber, 0, Body { ..Body(vec2(9, 9), 0, edit dice), nectar })
    }
  }

  hatch_broods(edit population, edit dice)
  population
}

test "a butterfly that found no nectar has no children, and a glutton has one or two" {
  expect after_breeding(0).butterflies.size == 400
  expect 970 < after_breeding(100).butterflies.size < 1030
}

test "tasty butterflies get more children from the same nectar" {
  population = after_breeding(2)
  expect population.ledger(:tasty).born > population.ledger(:bitter).born * 5 / 4
}

test "most children wear their parent's pattern, and some don't" {
  children = after_breeding(100).butterflies[400..]
  expect 30 < children.count(child => child.wings != amber) < 80
}
