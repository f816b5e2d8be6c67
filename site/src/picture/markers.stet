// Rings on the ground that point things out to the viewer.
import shading { Quad, Rgb, Rgba, Vec2, smoothstep, srgb, white }
import ../life/bird { sight_radius }
import ../life/clock { tick_seconds }
import ../life/valley { Valley }
import ./birds
import ./bites { taste_color }
import ./light { Light, cover }

const navy: Rgb = srgb(0x1c3a8a)
const charcoal: Rgb = srgb(0x26202b)

// What the viewer is attending to. `aim` is the place and the reach of the tool in their hand.
pub data Attention { aim: (Vec2, F32)?, cloud: Int?, bird: Int?, shows_impostors: Bool }

// A thin `edge` runs around a `rim`, and the rim around the `inside`.
pub data Marker { at: Vec2, radius: F32, edge: Rgba, rim: Rgba, inside: Rgba }

// The frame falls `ahead` seconds after the valley's last tick.
pub fn all(valley: Valley, attention: Attention, ahead: F32) -> List<Marker> {
  var markers = release_ripples(valley, ahead)
  var unmasked = List<Marker>()
  for one in valley.population.butterflies {
    at = one.body.at + one.body.velocity * ahead
    is_unmasked = attention.shows_impostors and one.taste == :tasty
    if is_unmasked { unmasked.push(halo(at, 2.6, taste_color(:tasty))) }

    // A white disc that lies under a pink one is wider, so that both show.
    if attention.cloud == one.cloud {
      markers.push(halo(at, if is_unmasked { 3.2 } else { 2.6 }, white))
    }
  }

  markers += unmasked
  if attention.bird is some(index) {
    markers.push(hoop(birds.Figure(valley.birds[index], ahead).at, sight_radius, navy, 1))
  }

  if attention.aim is some((at, radius)) { markers.push(hoop(at, radius, charcoal, 0.8)) }

  markers
}

// It has so little inside that the ground shows through a pile of them.
fn halo(at: Vec2, radius: F32, color: Rgb) -> Marker {
  Marker {
    at,
    radius,
    edge: (color * 0.1).with_alpha(0.8),
    rim: color.opaque(),
    inside: color.with_alpha(0.07),
  }
}

// A circle that's only faintly filled.
fn hoop(at: Vec2, radius: F32, color: Rgb, opacity: F32) -> Marker {
  inside = color.with_alpha(opacity * 0.15)
  Marker { at, radius, edge: color.with_alpha(opacity), rim: inside, inside }
}

// A ripple spreads from each new cloud for two seconds.
fn release_ripples(valley: Valley, ahead: F32) -> List<Marker> {
  valley.clouds.filter_map(cloud => {
    progress = (F32(valley.time.tick - cloud.time.tick) * tick_seconds + ahead) / 2
    if progress >= 1 or valley.taken_back.has(cloud.id) { return none }
    radius = 20 - (1 - progress).powi(3) * 16
    hoop(cloud.flock.at, radius, taste_color(cloud.flock.taste), smoothstep(1, 0.2, progress))
  })
}

pub fn Marker.quad(self) -> Quad { Quad.square(@at, @radius + 1) }

pub fn Marker.color_at(self, at: Vec2, light: Light) -> Rgba {
  distance = (at - @at).length() - @radius
  inside = @inside.rgb().with_alpha(@inside.a * (1 - light.darkness * 0.97))
  past_edge = distance + 0.1 + light.pixel * 0.7
  color = @edge
    .mix(@rim, cover(past_edge, light.pixel))
    .mix(inside, cover(past_edge + 0.25 + light.pixel * 0.4, light.pixel))
  color.rgb().with_alpha(color.a * cover(distance, light.pixel))
}
