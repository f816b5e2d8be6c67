import shading { vec2 }
import ../rules/mind { Meal }

const near_amber = Sighting { id: 1, wings: Wings.plain(:amber), at: vec2(52, 50) }
const far_azure = Sighting { id: 2, wings: Wings.plain(:azure), at: vec2(56, 50) }

// The first butterfly that a bird catches within this many seconds, after some bitter amber meals.
fn first_catch(
  bitter_meals: Int,
  sightings: [Sighting],
  seconds: Int,
  time: Time = Time {},
) -> Int? {
  var dice = Dice(1), bird = Bird(vec2(50, 50), edit dice)
  for _ in 0..bitter_meals {
    bird.mind.learn(Meal { wings: near_amber.wings, taste: :bitter })
  }

  for _ in 0..seconds * clock.ticks_a_second {
    if bird.step(sightings, time, edit dice) is some(id) { return id }
  }

  none
}

test "a naive bird takes the nearest butterfly" {
  expect first_catch(0, [near_amber, far_azure], 6) == near_amber.id
}

test "a bird that has learned its lesson passes over those wings for others" {
  expect first_catch(6, [near_amber, far_azure], 6) == far_azure.id
}

test "with nothing else to eat, it holds out for a while and then samples again" {
  expect first_catch(6, [near_amber], 12) is none
  expect first_catch(6, [near_amber], 40) == near_amber.id
}

test "no bird hunts at night" {
  expect first_catch(0, [near_amber], 40, time: Time { tick: clock.dusk }) is none
}

test "a bird bites more gently once it has learned to fear a pattern" {
  var dice = Dice(1), bird = Bird(vec2(50, 50), edit dice)
  bird.mind.learn(Meal { wings: near_amber.wings, taste: :bitter })
  expect bird.caution(near_amber.wings) == 0.85 and bird.caution(far_azure.wings) == 0.45
}

// A bird at (50, 50) that's about to look around.
fn watchful_bird() -> Bird {
  at = vec2(50, 50)
  Bird { nest: at, at, heading: vec2(1, 0), activity: :patrolling(vec2(90, 50)), until_glance: 1 }
}

test "a bird sees just under eleven units, and does nothing about an empty sky" {
  var bird = watchful_bird()
  bird.mind.grow_hungrier()
  expect bird.choose([Sighting { ..near_amber, at: vec2(50, 39.1) }]) == 0
  expect bird.choose([Sighting { ..near_amber, at: vec2(50, 39) }]) is none
  expect bird.choose([]) is none
}

test "a bird keeps after its prey when another in the same wings crosses its beak" {
  var dice = Dice(1), bird = watchful_bird(), snapped: Int? = none
  _ = bird.step([far_azure], Time {}, edit dice)
  while snapped is none and bird.activity is :chasing(_, _) {
    decoy = Sighting { ..far_azure, id: 0, at: bird.at }
    snapped = bird.step([decoy, far_azure], Time {}, edit dice)
  }

  expect snapped == far_azure.id
}

test "a bird whose prey has vanished snaps at no other, and goes back on patrol" {
  var dice = Dice(1), bird = watchful_bird()
  _ = bird.step([far_azure], Time {}, edit dice)
  expect bird.activity is :chasing(2, _)
  for _ in 0..2 { expect bird.step([near_amber], Time {}, edit dice) is none }
  expect bird.activity is :patrolling(_)
}
