import ../life/valley { Valley }
import ../rules/wings { Pigment, Wings }

test "an honest fashion's patch isn't striped by tasty butterflies that look nothing like it" {
  var valley = Valley(1)
  expect valley.release(:tasty, Wings.plain(:chalk), land.size / 2 + vec2(16, 0))
  patch = Cloth(Survey(valley)).patch_at(land.size / 2, white)
  expect patch.dye == srgb(Pigment.ruby.hex)
  expect patch.wear == 0
}
