import shading { vec2 }
import ../life/founders
import ../rules/mind { Taste }

// The colors of the discs around a butterfly that show, since no later one there is as wide.
fn colors_around(markers: [Marker], at: Vec2) -> List<Rgb> {
  var showing = List<Marker>()
  for marker in markers.filter(one => one.at == at) {
    showing.retain(earlier => earlier.radius > marker.radius)
    showing.push(marker)
  }

  showing.map(marker => marker.inside.rgb())
}

test "unmasking shows up the viewer's own impostors, though their cloud is marked" {
  var valley = Valley(1)
  expect valley.release(:tasty, founders.tiger, vec2(100, 75))
  markers = all(valley, Attention { aim: none, cloud: 1, bird: none, shows_impostors: true }, 0)
  impostor = valley.population.butterflies.last() else panic("there's nobody")
  expect colors_around(markers, impostor.body.at).has(taste_color(:tasty))
}

test "whatever is marked, pink shows just the unmasked impostors, and white just that cloud" (
  tastes: [Taste; 2],
  marked: u8?,
  shows_impostors: Bool,
) {
  set_time_limit(3m)
  var valley = Valley(1)
  for taste in tastes { expect valley.release(taste, founders.tiger, vec2(100, 75)) }
  cloud = marked.map(number => Int(number % 2) + 1)
  markers = all(valley, Attention { aim: none, cloud, bird: none, shows_impostors }, 0)
  for one in valley.population.butterflies {
    colors = colors_around(markers, one.body.at)
    expect colors.has(taste_color(:tasty)) == (shows_impostors and one.taste == :tasty)
    expect colors.has(white) == (cloud == one.cloud)
  }
}
