// Which part of the valley the canvas shows.
import shading { Camera2d, Vec2 }
import ../life/land

// This much forest shows on each side of the whole meadow.
const border: F32 = 6

// At a zoom of 1 the whole meadow fits.
pub type Lens { center: Vec2 = land.size / 2, pub readonly zoom: F32 = 1 }

pub fn Lens.new() -> Lens { Lens {} }

// `canvas` is the canvas's size in pixels.
pub fn Lens.camera(self, canvas: Vec2) -> Camera2d {
  fit = (land.size + border * 2) / canvas
  size = canvas * (max(fit.x, fit.y) / @zoom)
  Camera2d { top_left: @center - size / 2, size }
}
