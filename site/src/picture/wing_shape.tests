test "a point is in the same pane on the left wing as on the right" {
  wing = each(forewing, hindwing)
  side = each(vec2(1, 1), vec2(-1, 1))
  expect locate(wing.point(0.5, 0.2) * side)?.part == :root
  expect locate(wing.point(0.2, 0.5) * side)?.part == :front_band
  expect locate(wing.point(0.8, 0.5) * side)?.part == :back_band
  expect locate(wing.point(0.2, 0.8) * side)?.part == :front_tip
  expect locate(wing.point(0.8, 0.8) * side)?.part == :back_tip
  expect locate(wing.eyespot() * side)?.part == :eyespot
  expect locate(wing.eyespot() * side)?.wing == wing
  expect locate(wing.point(0.5, 1.1) * side) is none
}
