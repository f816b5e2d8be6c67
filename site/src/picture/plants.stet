// Trees, bushes and flowers, seen from above.
import shading { Quad, Rgb, Rgba, Vec2, cos, direction, noise, random, sin, smoothstep, srgb, vec2 }
import ../life/land { Land }
import ./light { Light, cover }

const bush_green: Rgb = srgb(0x9cc48c)
const tree_green: Rgb = srgb(0x6fae78)
const forest_green: Rgb = srgb(0x24584e)
const daisy: Rgb = srgb(0xffffff)
const campion: Rgb = srgb(0xf7b9d2)
const pollen: Rgb = srgb(0xf2c14b)

// The crown of a tree or a bush.
pub data Crown { at: Vec2, radius: F32, color: Rgb }

pub fn crowns(land: Land) -> List<Crown> {
  land.bushes.map(at => Crown { at, radius: 1.9 + noise(at) * 0.8, color: bush_green })
    + land.trees.map(at => Crown { at, radius: 3.6 + noise(at) * 1.4, color: tree_green })
    + forest()
}

// The wooded slopes around the meadow, which get darker as they climb.
fn forest() -> List<Crown> {
  var trees = List<Crown>()
  for k in 0..52 * 42 {
    at = vec2(F32(k % 52) + random(3 * k) - 12, F32(k / 52) + random(3 * k + 1) - 10) * 7
    depth = land.depth_in_forest(at)
    if depth < 1 + noise(at * 0.07) * 6 or land.distance_to_water(at) < 3 { continue }
    color = tree_green.mix(forest_green, smoothstep(-14, 34, depth + random(3 * k + 2) * 22 - 8))
    trees.push(Crown { at, radius: 4.6 + random(7 * k) * 3, color })
  }

  trees.sorted_by(tree => land.depth_in_forest(tree.at))
}

pub fn Crown.quad(self) -> Quad { Quad.square(@at, @radius * 1.2) }

// A crown is three scalloped tiers of leaves, each a little smaller and nearer to the sun.
pub fn Crown.color_at(self, at: Vec2, light: Light) -> Rgba {
  (offset, pixel) = ((at - @at) / @radius, light.pixel / @radius)
  sway = direction(light.seconds * 0.9 + @at.x * 0.1) * 0.02
  middle = cover(tier(offset + light.shadow * 0.16 + sway, 0.76, @at.y), pixel)
  top = cover(tier(offset + light.shadow * 0.38 + sway * 2, 0.42, @at.x + @at.y), pixel)
  leaves = @color * (0.62 + middle * 0.34) + @color * pollen * (top * 0.42)
  (leaves * light.color).with_alpha(cover(tier(offset, 1, @at.x), pixel))
}

fn tier(offset: Vec2, radius: F32, turn: F32) -> F32 {
  angle = offset.y.atan2(offset.x) + turn
  offset.length() - radius * (0.86 + sin(angle * 4.5).abs() * 0.12 + sin(angle * 2 + turn) * 0.04)
}

pub fn Crown.shadow_quad(self, light: Light) -> Quad {
  Quad.square(@at + light.shadow * (@radius * 0.6), @radius * 1.1)
}

pub fn round_shadow(uv: Vec2, light: Light) -> Rgba {
  light.shade(smoothstep(0.5, 0.36, (uv - 0.5).length()))
}

pub const flower_radius: F32 = 1.5

// Five petals and a golden eye, on a rosette of leaves.
pub fn flower_color(flower: Vec2, at: Vec2, light: Light) -> Rgba {
  variety = noise(flower * 7)
  offset = (at - flower) / (0.75 + variety * 0.25)
  leaf_angle = offset.y.atan2(offset.x) + flower.x
  leaves = cover(offset.length() - 1.4 + sin(leaf_angle * 1.5).abs() * 1.1, light.pixel)

  head = offset - vec2(sin(light.seconds * 1.4 + flower.x * 0.12) * 0.1, 0)
  petal_length = 0.42 + cos(head.y.atan2(head.x) * 2.5).abs() * 0.42
  petals = cover(head.length() - petal_length, light.pixel)
  petal_color = daisy.mix(campion, smoothstep(0.5, 0.6, noise(flower * 0.06)))
  color = bush_green.mix(petal_color, petals).mix(pollen, cover(head.length() - 0.24, light.pixel))
  lit = color * light.color.mix(light.on_wings(), petals * 0.14)
  lit.with_alpha(max(leaves * 0.85, petals))
}
