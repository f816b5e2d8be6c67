test "every plant stands on dry ground in the meadow" (seed: u32) {
  var dice = Dice(seed)
  land = Land(edit dice)
  for at in land.trees + land.bushes + land.flowers {
    expect 0 < at.x < size.x and 0 < at.y < size.y and distance_to_water(at) > 2
  }
}
