// Draws butterflies in the patterns that they really wear.
import shading { Quad, Rgb, Rgba, Vec2, direction, fract, sin, smoothstep, srgb, transparent, vec2 }
import ../life/flight { Body }
import ../rules/wings { Pigment, Wings }
import ./light { Light }
import ./wing_shape { Part, Place }

const paints: List<Rgb> = Pigment.all.map(pigment => srgb(pigment.hex))
const ink: Rgb = srgb(Pigment.ink.hex)
const chalk: Rgb = srgb(Pigment.chalk.hex)

pub const half_span: F32 = 1.9

// `fore` and `hind` hold three bits for each pane. `spread` is 1 when the wings lie flat.
pub data Figure {
  at: Vec2,
  heading: Vec2,
  size: F32,
  spread: F32,
  height: F32,
  fore: u32,
  hind: u32,
}

// The frame falls `ahead` seconds after the valley's last tick. A butterfly unfurls when it's new,
// and dwindles as it dies of old age.
pub fn Figure.new(wings: Wings, body: Body, ahead: F32) -> Figure {
  flutter = body.flutter + ahead
  Figure {
    at: body.at + body.velocity * ahead,
    heading: body.heading,
    size: half_span * smoothstep(-25, 20, F32(body.age))
      * smoothstep(-5, 30, F32(body.lifespan - body.age)),
    spread: if body.is_perched() {
      0.9 + sin(flutter * 2) * 0.1
    } else {
      1 - sin(flutter * 11).powi(4) * 0.62
    },
    height: 0.5 + min(body.velocity.length(), 8) * 0.3,
    fore: packed(wings.panes[..6]),
    hind: packed(wings.panes[6..]),
  }
}

fn packed(panes: [Pigment]) -> u32 {
  var bits: u32 = 0
  for pigment in reverse panes { bits = bits * 8 + u32(Int(pigment)) }
  bits
}

pub fn Figure.quad(self) -> Quad {
  Quad {
    center: @at,
    across: @heading.perpendicular() * (@size * @spread),
    down: @heading * -@size,
  }
}

pub fn Figure.shadow_quad(self, light: Light) -> Quad {
  Quad { ..@quad(), center: @at + light.shadow * @height }
}

pub fn shadow_color(uv: Vec2, light: Light) -> Rgba {
  point = vec2((uv.x * 2 - 1).abs(), uv.y * 2 - 1)
  distance = min((point - vec2(0.48, -0.32)).length(), (point - vec2(0.3, 0.32)).length() + 0.1)
  light.shade(smoothstep(0.52, 0.25, distance) * 0.8)
}

// The moonlight that a butterfly's wings cast on the ground, which adds up to a halo around a
// roost.
pub fn Figure.glow(self, uv: Vec2, light: Light) -> Rgba {
  color = paint_of(@fore, :front_band) + paint_of(@fore, :back_tip) + paint_of(@hind, :back_tip)
  color.with_alpha(smoothstep(0.5, 0, (uv - 0.5).length()).powi(2) * light.darkness * 0.05)
}

fn paint_of(panes: u32, part: Part) -> Rgb { paints[(panes >> (3 * Int(part))) & 7] }

const samples = 5

// From afar a pane is only a pixel or two wide, so each pixel is the mean of several samples.
// The result is premultiplied.
pub fn Figure.color_at(self, uv: Vec2, light: Light) -> Rgba {
  pixel = vec2(1 / @spread, 1) * (light.pixel / @size)
  var sum = transparent
  for k in 0..samples {
    sum += @sample(uv * 2 - 1 + direction(F32(k) * 1.2566 + 0.3) * pixel * 0.4)
  }

  sum / F32(samples) * light.on_wings().opaque()
}

fn Figure.sample(self, point: Vec2) -> Rgba {
  if is_on_body(vec2(point.x.abs(), point.y)) { return ink.opaque() }
  place = wing_shape.locate(point) else return transparent
  if place.out > wing_shape.tip_end { return rim_color(place).opaque() }

  paint = paint_of(if place.wing.first_pane == 0 { @fore } else { @hind }, place.part)
  to_edge = min(place.along, 1 - place.along) * point.length()
  to_vein = (fract(place.along * 6 + 0.5) - 0.5).abs() / 6 * point.length()
  vein: F32 = if to_vein < 0.005 and place.part != :eyespot { 0.45 } else { 0 }
  if to_edge < 0.018 {
    ink.opaque()
  } else {
    paint.mix(ink, max(vein, 0.6 - place.out * 2.4)).opaque()
  }
}

// The rim is dark, with a row of pale dots.
fn rim_color(place: Place) -> Rgb {
  from_dot = vec2((fract(place.along * 10) - 0.5) / 8, place.out - (1 + wing_shape.tip_end) / 2)
  if from_dot.length() < 0.017 and 0.1 < place.along < 0.9 { chalk } else { ink }
}

fn is_on_body(point: Vec2) -> Bool {
  rise = -0.3 - point.y
  is_on_feeler = 0 < rise < 0.4 and (point.x - 0.02 - rise * rise).abs() < 0.008 + rise * 0.015
  is_on_head = (point - vec2(0, -0.27)).length() < 0.065
  is_on_feeler or is_on_head or ((point - vec2(0, 0.13)) / vec2(0.07, 0.4)).length() < 1
}
