// What every shader shares: the light, the time and the size of a pixel.
import shading { Rgb, Rgba, Vec2, rgb, saturate, vec2, white }

// `shadow` leads from a thing that's one unit high to its shadow. `pixel` is in the meadow's units.
pub data Light { color: Rgb, shadow: Vec2, seconds: F32, pixel: F32 }

pub fn Light.new(seconds: F32, pixel: F32) -> Light {
  Light { color: white, shadow: vec2(0.4, 0.5), seconds, pixel }
}

// A shadow that covers this much of a pixel.
pub fn Light.shade(self, cover: F32) -> Rgba {
  (rgb(0.02, 0.07, 0.09) * @color).with_alpha(cover * 0.36)
}

// How much of a pixel a shape covers, if the pixel's middle is this far outside the shape's edge.
pub fn cover(distance: F32, pixel: F32) -> F32 { saturate(0.5 - distance / pixel) }
