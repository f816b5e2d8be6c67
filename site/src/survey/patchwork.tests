import ../rules/wings { Wings }

test "a new fashion takes over the map where it's released, and nowhere else" {
  var valley = Valley(1), fashions = Fashions(valley), patchwork = Patchwork(valley, fashions)
  for _ in 0..4 {
    expect valley.release(:tasty, Wings.plain(:chalk), vec2(162, 42))
  }

  fashions.review(valley)
  for _ in 0..240 {
    valley.step()
    patchwork.follow(valley, fashions)
  }

  (here, far) = (patchwork.cells[10 * columns + 40], patchwork.cells[30 * columns + 10])
  expect here.crowds.all(crowd => crowd <= here.crowds[6])
  expect here.impostors[6] == here.crowds[6] and here.crowds[6] > 0
  expect far.crowds[6] == 0
}
