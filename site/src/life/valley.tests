import ../rules/wings { look_alike }

pub fn run_for(edit valley: Valley, seconds: Int) {
  for _ in 0..seconds * clock.ticks_a_second { valley.step() }
}

test "butterflies find flowers, and drink only while they're on one" {
  var valley = Valley(1)
  run_for(edit valley, 12)
  bodies = valley.population.butterflies.map(one => one.body)
  expect bodies.count(body => body.nectar > 0) > bodies.size * 9 / 10

  sipping = bodies.filter(body => body.errand is :sipping(_))
  expect sipping.size > 50
  expect sipping.all(body => valley.land.flowers.any(flower => (flower - body.at).length() < 0.5))
}

test "by the end of the night, butterflies are asleep among their apparent kind" {
  var valley = Valley(each(1, 2, 3))
  valley.settle(:tasty, founders.tiger, land.size / 2, 40)
  run_for(edit valley, 35)
  everyone = valley.population.butterflies
  expect everyone.all(one => one.body.errand is :sleeping(_))

  var alone = 0
  for one in everyone {
    bedfellows = everyone.filter(other => other.body.bush == one.body.bush)
    expect look_alike(one.wings, bedfellows[0].wings)
    expect (one.body.at - valley.land.bushes[one.body.bush]).length() < 14
    if bedfellows.size == 1 { alone += 1 }
  }

  expect alone < everyone.size / 50
}

test "after five days the founders have all died, and their descendants fill the valley" {
  var valley = Valley(1)
  founder_count = valley.population.butterflies.size
  run_for(edit valley, 5 * 36)
  expect valley.population.butterflies.all(one => one.id >= founder_count)
  expect valley.population.butterflies.size > founder_count / 2
}
