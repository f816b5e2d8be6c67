import ../life/land
import ../life/valley { Valley }
import ../rules/wings { Pigment, Wings }

test "an honest fashion's patch isn't striped by tasty butterflies that look nothing like it" {
  var valley = Valley(1)
  expect valley.release(:tasty, Wings.plain(:chalk), land.size / 2 + vec2(16, 0))
  patch = Cloth(Survey(valley)).patch_at(land.size / 2, white)
  expect patch.dye == srgb(Pigment.ruby.hex)
  expect patch.wear == 0
}

test "anywhere in any valley, a patch is worn by its own impostors alone" (
  seed: u32,
  x: u8,
  y: u8,
) {
  set_time_limit(3m)
  var valley = Valley(seed)
  expect valley.release(:tasty, Wings.plain(:chalk), vec2(F32(x), F32(y)))
  findings = Survey(valley)
  cloth = Cloth(findings)
  for at in valley.land.flowers {
    patch = cloth.patch_at(at, linen)
    holder = findings.fashions.current.first_where(
      fashion => srgb(keynote(fashion.wings).hex) == patch.dye
    )
    if (holder?.tasty else 0) == 0 { expect patch.wear == 0 }
    if holder?.bitter == 0 { expect patch.wear >= 0.5 }
  }
}
