import shading { vec2 }
import ../life/clock { Time }
import ../life/founders
import ../rules/mind { Taste }

// The colors of the discs around a butterfly that show, since no later one there is as wide.
fn colors_around(markers: [Marker], at: Vec2) -> List<Rgb> {
  var showing = List<Marker>()
  for marker in markers.filter(one => one.at == at) {
    showing.retain(earlier => earlier.radius > marker.radius)
    showing.push(marker)
  }

  showing.map(marker => marker.inside.rgb())
}

test "unmasking shows up the viewer's own impostors, though their cloud is marked" {
  var valley = Valley(1)
  expect valley.release(:tasty, founders.tiger, vec2(100, 75))
  markers = all(valley, Attention { aim: none, cloud: 1, bird: none, shows_impostors: true }, 0)
  impostor = valley.population.butterflies.last() else panic("there's nobody")
  expect colors_around(markers, impostor.body.at).has(taste_color(:tasty))
}

test "whatever is marked, pink shows just the unmasked impostors, and white just that cloud" (
  tastes: [Taste; 2],
  marked: u8?,
  shows_impostors: Bool,
) {
  set_time_limit(3m)
  var valley = Valley(1)
  for taste in tastes { expect valley.release(taste, founders.tiger, vec2(100, 75)) }
  cloud = marked.map(number => Int(number % 2) + 1)
  markers = all(valley, Attention { aim: none, cloud, bird: none, shows_impostors }, 0)
  for one in valley.population.butterflies {
    colors = colors_around(markers, one.body.at)
    expect colors.has(taste_color(:tasty)) == (shows_impostors and one.taste == :tasty)
    expect colors.has(white) == (cloud == one.cloud)
  }
}

test "a disc has a solid rim by day and night, and the ground shows through a pile of five" {
  light = Light(Time { tick: each(300, 1000) }, 0, each(0.04, 0.3))
  disc = halo(vec2(0, 0), 2.6, each(white, taste_color(:tasty)))
  across = List.filled_by(26, k => disc.color_at(vec2(F32(k) / 10, 0), light))
  expect across.any(color => color.a > 0.99 and (color.g - disc.rim.g).abs() < 0.05)
  expect across[..17].all(color => (1 - color.a).powi(5) > 0.6)
}

test "a cloud that's taken back leaves neither its rings nor its ripple" {
  var valley = Valley(1)
  attention = Attention { aim: none, cloud: 1, bird: none, shows_impostors: false }
  expect valley.release(:tasty, founders.tiger, vec2(100, 75))
  expect all(valley, attention, 0).size == 41
  expect valley.take_back(1)
  expect all(valley, attention, 0).is_empty()
}
