// Draws the birds, which are swallows seen from above.
import shading {
  Quad, Rgb, Rgba, Vec2, cos, fract, mix, saturate, sin, smoothstep, srgb, vec2, direction,
}
import ../life/bird { Bird }
import ./light { Light, cover }

const slate: Rgb = srgb(0x16233f)
const sheen: Rgb = srgb(0x3c6396)
const cream: Rgb = srgb(0xfff6e0)
const rust: Rgb = srgb(0xd9612e)
const queasy: Rgb = srgb(0x9be02a)

pub const half_span: F32 = 4.8

// `spread` is 1 when the wings are stretched out and 0 when they're folded, and `nausea` is 1 just
// after a bitter bite.
pub data Figure { at: Vec2, heading: Vec2, spread: F32, nausea: F32, height: F32 }

// The frame falls `ahead` seconds after the valley's last tick.
pub fn Figure.new(bird: Bird, ahead: F32) -> Figure {
  nausea: F32 = match bird.activity {
    :tasting(ticks_left) if bird.mind.meals.last()?.taste == :bitter =>
      smoothstep(0, 12, F32(ticks_left))
    else => 0
  }

  shudder = direction(sin(bird.wingbeat * 1.7) * nausea * 0.35)
  Figure {
    at: bird.at + bird.heading * (bird.speed * ahead),
    heading: bird.heading.rotate(shudder),
    spread: match bird.activity {
      :nesting => 0
      :chasing(_, _) => 0.55 + sin(bird.wingbeat) * 0.15
      else => 0.85 + sin(bird.wingbeat) * 0.13
    },
    nausea,
    height: if bird.activity is :nesting { 0.5 } else { 5 },
  }
}

pub fn Figure.quad(self) -> Quad {
  Quad { center: @at, across: @heading.perpendicular() * half_span, down: @heading * -half_span }
}

pub fn Figure.shadow_quad(self, light: Light) -> Quad {
  Quad { ..@quad(), center: @at + light.shadow * @height }
}

pub fn Figure.shadow_color(self, uv: Vec2, light: Light) -> Rgba {
  light.shade(smoothstep(0.06, -0.06, @outline(mirrored(uv))) * 0.8)
}

pub fn Figure.color_at(self, uv: Vec2, light: Light) -> Rgba {
  (point, pixel) = (mirrored(uv), light.pixel / half_span)
  distance = @outline(point)
  feathers = smoothstep(-0.02, -0.12, @wing(point))
    * (0.45 + fract(point.x / max(@spread, 0.4) * 9 - point.y * 3) * 0.3)
  back = sheen
    .mix(slate, point.x * 5)
    .mix(cream, cover((point.y - 0.24 - point.x * 0.5).abs() - 0.06, pixel))
    .mix(rust, cover(point.y + 0.36 - point.x * 0.5, pixel))
  plumage = slate
    .mix(sheen, feathers)
    .mix(back, cover(trunk(point), pixel))
    .mix(queasy, @nausea * smoothstep(0.7, 0.2, (point - vec2(0, -0.35)).length()))

  // A pale edge sets the bird off from the trees and the crowd below it.
  color = cream.mix(plumage, max(cover(distance, pixel), light.darkness * 0.85))
  (color * light.color.mix(light.on_wings(), 0.3)).with_alpha(cover(distance - 0.022, pixel))
}

// The head is toward -y, and the wingtips are near x = 1.
fn mirrored(uv: Vec2) -> Vec2 { vec2((uv.x * 2 - 1).abs(), uv.y * 2 - 1) }

fn Figure.outline(self, point: Vec2) -> F32 {
  beak = taper(point, vec2(0, -0.42), vec2(0, -0.6), 0.045, 0)
  streamer = taper(point, vec2(0.01, 0.3), vec2(0.06 + @spread * 0.15, 0.93), 0.075, 0.005)
  min(min(@wing(point), trunk(point)), min(beak, streamer))
}

fn trunk(point: Vec2) -> F32 {
  min(
    taper(point, vec2(0, -0.1), vec2(0, 0.35), 0.145, 0.06),
    (point - vec2(0, -0.33)).length() - 0.12,
  )
}

// A sickle, which sweeps farther back as it folds.
fn Figure.wing(self, point: Vec2) -> F32 {
  if @spread == 0 {
    return taper(point, vec2(0.08, -0.08), vec2(0.1, 0.55), 0.13, 0.01)
  }

  out = min(point.x / @spread, 1)
  middle = -0.04 - out * 0.5 + out * out * (1.7 - @spread * 1.05)
  half_width =
    0.2 * (1 - out * out * out) + cos(out * 28).abs() * 0.02 * saturate((point.y - middle) * 9)
  max(((point.y - middle).abs() - half_width) * 0.8, point.x - @spread * 0.98)
}

// The distance to a stroke whose radius changes from one end to the other.
fn taper(point: Vec2, from: Vec2, to: Vec2, from_radius: F32, to_radius: F32) -> F32 {
  along = saturate((point - from).dot(to - from) / (to - from).length_squared())
  (point - from.mix(to, along)).length() - mix(from_radius, to_radius, along)
}
