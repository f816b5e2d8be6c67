import shading { vec2 }

test "every bush has flowers in range" (seed: u32) {
  var dice = Dice(seed)
  expect Garden(Land(edit dice)).in_range.all(flowers => not flowers.is_empty())
}

test "a flower that's been emptied fills up again, and no further" {
  var dice = Dice(1), garden = Garden(Land(edit dice))
  expect garden.drink(0) == 0.5
  expect garden.drink(0) == 0
  garden.refill(100)
  expect garden.drink(0) == 1
}

test "a butterfly from a bare corner flies to the nearest flower" {
  var dice = Dice(1)
  garden = Garden(Land { trees: [], bushes: [vec2(0, 0)], flowers: [vec2(90, 0), vec2(60, 0)] })
  expect garden.choose(0, edit dice) == 1
}
