// The ground, which is painted like a watercolor: pale grass, a stream and the forest floor.
import shading { Rgb, Vec2, floor, noise, sin, smoothstep, srgb, vec2 }
import ../life/land
import ./cloth { Cloth }
import ./fear_map { FearMap }
import ./light { Light, cover }

const straw: Rgb = srgb(0xeeeac6)
const clover: Rgb = srgb(0xcddfae)
const reeds: Rgb = srgb(0x93bf92)
const shallows: Rgb = srgb(0xb4e4de)
const deeps: Rgb = srgb(0x62b5c9)
const foam: Rgb = srgb(0xf6fdf6)
const forest_floor: Rgb = srgb(0x1d4640)

pub fn dyed(at: Vec2, quilt: Cloth, light: Light) -> Rgb {
  color_at(at, light, 0.7, grass => quilt.dyed(grass, at, light))
}

// Neither the night nor the reeds tint the map of fear, so that it matches its legend.
pub fn mapped(at: Vec2, map: FearMap, quilt: Cloth, light: Light) -> Rgb {
  color_at(at, light, 0, _ => quilt.with_frontiers(map.color_at(at), at, light))
}

// `meadow` turns the grass into what's seen there in this light. `reediness` is how much the
// stream's banks cover that.
fn color_at(at: Vec2, light: Light, reediness: F32, meadow: fn(Rgb) -> Rgb) -> Rgb {
  blotches = noise(at * 0.06) * 0.6 + noise(at * 0.23) * 0.28 + noise(at * 1.1) * 0.12
  grass = straw.mix(clover, smoothstep(0.3, 0.75, blotches)).mix(reeds, tuft(at, light) * 0.55)
  outside = land.depth_in_forest(at)
  dry = (grass * light.color)
    .mix(meadow(grass), smoothstep(4, -4, outside))
    .mix(reeds * light.color, smoothstep(-1, 8, outside + blotches * 6))
    .mix(forest_floor * light.color, smoothstep(2, 11, outside))
  with_stream(dry, at, blotches, reediness, light)
}

// How much of this pixel is covered by one of three blades of grass, which lean with the wind.
fn tuft(at: Vec2, light: Light) -> F32 {
  cell = (at / 3).map(floor)
  root = (cell + vec2(0.25 + noise(cell) * 0.5, 0.4 + noise(cell + 57) * 0.55)) * 3
  height = root.y - at.y
  across = at.x - root.x - sin(light.seconds * 1.4 + root.x * 0.12) * height * height * 0.25
  to_blade = min(across.abs(), (across.abs() - 0.1 - height * 0.45).abs())
  length = noise(cell * 0.37) * 1.7 - 0.5 - across.abs() * 0.6
  if 0 < height < length { cover(to_blade - 0.05 * (1 - height), light.pixel) } else { 0 }
}

fn with_stream(dry: Rgb, at: Vec2, blotches: F32, reediness: F32, light: Light) -> Rgb {
  distance = land.distance_to_water(at) + (blotches - 0.5) * 1.6
  if distance > 4 { return dry }

  downstream = vec2(at.x * 0.3 + light.seconds * 0.8, (at.y - land.stream_y(at.x)) * 1.7)
  glints = smoothstep(0.72, 0.8, noise(downstream)) * 0.4 + smoothstep(-0.4, -0.1, distance) * 0.7
  water = shallows.mix(deeps, smoothstep(0, -2.2, distance)).mix(foam, min(glints, 1))
  dry
    .mix(reeds * light.color, smoothstep(4, -1, distance) * reediness)
    .mix(water * light.color, cover(distance, light.pixel))
}
