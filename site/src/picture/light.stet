// What every shader shares: the light, the time and the size of a pixel.
import shading { Rgb, Rgba, Vec2, rgb, saturate, smoothstep, vec2, white }
import ../life/clock { Time }

const twilight = rgb(1, 0.56, 0.42)
const moonlight = rgb(0.018, 0.036, 0.125)

// `shadow` leads from a thing that's one unit high to its shadow. `pixel` is in the meadow's units.
pub data Light { color: Rgb, darkness: F32, shadow: Vec2, seconds: F32, pixel: F32 }

// The frame falls `ahead` seconds after this time.
pub fn Light.new(time: Time, ahead: F32, pixel: F32) -> Light {
  darkness = time.darkness()
  color =
    white.mix(twilight, smoothstep(0, 0.35, darkness)).mix(moonlight, smoothstep(0.1, 1, darkness))

  // Shadows swing from west to east with the sun, and back again by moonlight.
  tick = F32(time.since_dawn())
  swing = min(
    tick / F32(clock.dusk),
    (F32(clock.ticks_a_day) - tick) / F32(clock.ticks_a_day - clock.dusk),
  )
  Light {
    color,
    darkness,
    shadow: vec2(swing * 1.4 - 0.7, 0.5),
    seconds: time.seconds() + ahead,
    pixel,
  }
}

// Wings stay bright at night, so that the roosts can be told apart.
pub fn Light.on_wings(self) -> Rgb { @color.mix(rgb(0.85, 0.88, 1), @darkness * 0.85) }

// The moon is whiter on the dye than on the grass, so that the patches keep their colors.
pub fn Light.on_dye(self) -> Rgb { @color.mix(rgb(0.085, 0.1, 0.17), @darkness) }

// A shadow that covers this much of a pixel.
pub fn Light.shade(self, cover: F32) -> Rgba {
  (rgb(0.02, 0.07, 0.09) * @color).with_alpha(cover * 0.36)
}

// How much of a pixel a shape covers, if the pixel's middle is this far outside the shape's edge.
pub fn cover(distance: F32, pixel: F32) -> F32 { saturate(0.5 - distance / pixel) }
