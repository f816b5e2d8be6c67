// Which part of the valley the canvas shows.
import shading { Camera2d, Vec2 }
import ../life/land

// This much forest shows on each side of the whole meadow.
const border: F32 = 6

pub const closest_zoom: F32 = 8

// At a zoom of 1 the whole meadow fits.
pub type Lens { center: Vec2 = land.size / 2, pub readonly zoom: F32 = 1 }

pub fn Lens.new() -> Lens { Lens {} }

// `canvas` is the canvas's size in pixels.
pub fn Lens.camera(self, canvas: Vec2) -> Camera2d {
  fit = (land.size + border * 2) / canvas
  size = canvas * (max(fit.x, fit.y) / @zoom)
  Camera2d { top_left: @center - size / 2, size }
}

// The place in the valley that's shown at this pixel.
pub fn Lens.place_at(self, pixel: Vec2, canvas: Vec2) -> Vec2 {
  camera = @camera(canvas)
  camera.top_left + camera.size * pixel / canvas
}

// Magnifies by `scale`, and carries what was at one pixel to another, as far as the edges allow.
pub fn Lens.drag(edit self, from: Vec2, to: Vec2, scale: F32, canvas: Vec2) {
  held = @place_at(from, canvas)
  @zoom = (@zoom * scale).clamp(1, closest_zoom)
  @look_at(@center + held - @place_at(to, canvas), canvas)
}

// Moves this share of the way toward a place.
pub fn Lens.drift_toward(edit self, place: Vec2, share: F32, canvas: Vec2) {
  @look_at(@center.mix(place, share), canvas)
}

// The view stays inside what shows at a zoom of 1, and its center stays in the meadow.
fn Lens.look_at(edit self, place: Vec2, canvas: Vec2) {
  leeway = (@camera(canvas).size * (@zoom - 1)).min(land.size) / 2
  @center = place.max(land.size / 2 - leeway).min(land.size / 2 + leeway)
}
