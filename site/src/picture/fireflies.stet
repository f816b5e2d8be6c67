// Fireflies, which drift along the stream at night. The time alone says where each one is.
import shading { Quad, Rgba, Vec2, direction, random, rgb, sin, smoothstep, vec2 }
import ../life/land
import ./light { Light }

const glow = rgb(0.8, 1, 0.35)

pub data Firefly { at: Vec2, brightness: F32 }

pub fn swarm(light: Light) -> List<Firefly> {
  List.filled_by(140, k => {
    (x, phase) = (random(3 * k) * 260 - 30, random(3 * k + 1) * 60)
    haunt = vec2(x, land.stream_y(x) + (random(3 * k + 2) - 0.5) * 12)
    Firefly {
      at: haunt + direction(light.seconds * 0.5 + phase) * vec2(3, 1.5),
      brightness: smoothstep(-0.3, 1, sin(light.seconds * 2 + phase * 7)) * light.darkness.powi(3),
    }
  })
}

pub fn Firefly.quad(self) -> Quad { Quad.square(@at, 2) }

pub fn Firefly.color_at(self, uv: Vec2) -> Rgba {
  distance = (uv - 0.5).length()
  glow.with_alpha(
    (smoothstep(0.16, 0.06, distance) + smoothstep(0.5, 0, distance).powi(3) * 0.15) * @brightness
  )
}
