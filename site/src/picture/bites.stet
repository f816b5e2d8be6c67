// What a bite looks like: a ring that tells its taste, and scraps of wing if it was fatal.
import shading { Quad, Rgb, Rgba, Vec2, direction, random, sin, smoothstep, srgb, vec2 }
import ../life/clock { Time, tick_seconds }
import ../life/hunt { Bite }
import ../life/valley
import ../rules/mind { Taste }
import ./light { Light, cover }

pub table taste_color(taste: Taste) -> Rgb {
  :bitter => srgb(0x6cc214)
  :tasty  => srgb(0xff4f8b)
}

// A ring, or else a solid scrap that turns as it falls.
pub data Mote { at: Vec2, radius: F32, turn: F32 = 0, color: Rgba, is_ring: Bool = false }

// The frame falls `ahead` seconds after `time`.
pub fn motes(bite: Bite, time: Time, ahead: F32) -> List<Mote> {
  progress = min((F32(time.tick - bite.tick) + ahead / tick_seconds) / F32(valley.bite_ticks), 1)
  (burst, fade) = (1 - (1 - progress).powi(3), smoothstep(1, 0.5, progress))
  ring_color = taste_color(bite.meal.taste).with_alpha(smoothstep(0.7, 0.1, progress))
  var all: List<Mote> = [
    Mote { at: bite.at, radius: 1.5 + burst * 5, color: ring_color, is_ring: true },
  ]
  if not bite.was_fatal { return all }

  for pane, pigment in bite.meal.wings.panes {
    luck = random(bite.tick * 12 + pane)
    at = bite.at + direction(F32(pane) * 2.4) * (burst * (1.5 + luck * 4)) + vec2(0, progress * 1.5)
    all.push(Mote {
      at,
      radius: 0.6,
      turn: luck * 9 + progress * 7,
      color: srgb(pigment.hex).with_alpha(fade),
    })
  }

  all
}

pub fn Mote.quad(self) -> Quad {
  tumble: F32 = if @is_ring { 1 } else { 0.55 + sin(@turn * 2) * 0.25 }
  Quad.rectangle(@at, vec2(1, tumble) * (@radius * 2), @turn)
}

pub fn Mote.color_at(self, uv: Vec2, light: Light) -> Rgba {
  distance = ((uv * 2 - 1).length() - 0.9) * @radius
  hollow: F32 = if @is_ring { cover(distance + 0.4, light.pixel) * 0.8 } else { 0 }
  (@color.rgb() * light.on_wings()).with_alpha(@color.a * (cover(distance, light.pixel) - hollow))
}
