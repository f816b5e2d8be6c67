// Shades each place by how much the bird that nests nearest fears a pattern.
import gpu
import shading { Rgb, Vec2, mix, smoothstep, srgb }
import ../survey/fears { Fear }

// The shades of 0%, 25%, 50%, 75% and 100%. Each is darker than the last, so they can be told apart
// without seeing color.
pub const scale: List<u32> = [0xfaf6e4, 0xcfe3d4, 0x93bcc6, 0x6a86b4, 0x4f4a8c]

const shades: List<Rgb> = scale.map(hex => srgb(hex))

// Two birds' fears blend for this far on each side of the border between them.
const softness: F32 = 0.8

// `fear` runs from 0 to 1.
data Nest { at: Vec2, fear: F32 }

pub type FearMap { nests: gpu.Buffer<Nest> }

pub fn FearMap.new(all: [Fear]) -> FearMap {
  FearMap {
    nests: gpu.Buffer.of(all.map(one => Nest { at: one.nest, fear: F32(one.percent) / 100 })),
  }
}

pub fn FearMap.color_at(self, at: Vec2) -> Rgb {
  step = @fear_at(at) * F32(shades.size - 1)
  below = step.to_int_clamped(0, shades.size - 2)
  shades[below].mix(shades[below + 1], step - F32(below))
}

fn FearMap.fear_at(self, at: Vec2) -> F32 {
  var nearest = Nest { at, fear: 0 }, rival = nearest, least: F32 = 1e12, next_least = least
  for nest in @nests.items() {
    squared_distance = (nest.at - at).length_squared()
    if squared_distance < least {
      (nearest, least, rival, next_least) = (nest, squared_distance, nearest, least)
    } else if squared_distance < next_least {
      (rival, next_least) = (nest, squared_distance)
    }
  }

  to_border = (next_least - least) / (2 * (rival.at - nearest.at).length())
  mix(rival.fear, nearest.fear, smoothstep(-softness, softness, to_border))
}
