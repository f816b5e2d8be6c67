// Amber wings whose first panes are azure.
fn smudged(count: Int) -> Wings {
  var wings = Wings.plain(:amber)
  for pane in 0..count { wings = wings.repainted(pane, :azure) }
  wings
}

test "each repainted pane adds one to the difference" {
  count = each(0..=12)
  expect difference(smudged(0), smudged(count)) == count
}

test "a lesson carries to similar wings, and not to very different ones" {
  expect likeness(smudged(0), smudged(1)) > 80
  expect 0 < likeness(smudged(0), smudged(5)) < 20
  expect likeness(smudged(0), smudged(8)) == 0
}

test "wings pass for the same kind until five panes differ" {
  expect look_alike(smudged(0), smudged(4))
  expect not look_alike(smudged(0), smudged(5))
}
