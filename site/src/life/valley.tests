pub fn run_for(edit valley: Valley, seconds: Int) {
  for _ in 0..seconds * clock.ticks_a_second { valley.step() }
}

test "butterflies find flowers, and drink only while they're on one" {
  var valley = Valley(1)
  run_for(edit valley, 12)
  bodies = valley.population.butterflies.map(one => one.body)
  expect bodies.count(body => body.nectar > 0) > bodies.size * 9 / 10

  sipping = bodies.filter(body => body.errand is :sipping(_))
  expect sipping.size > 50
  expect sipping.all(body => valley.land.flowers.any(flower => (flower - body.at).length() < 0.5))
}
