import shading { vec2 }
import ../life/founders

// The colors of the discs around a butterfly that show, since no later one there is as wide.
fn colors_around(markers: [Marker], at: Vec2) -> List<Rgb> {
  var showing = List<Marker>()
  for marker in markers.filter(one => one.at == at) {
    showing.retain(earlier => earlier.radius > marker.radius)
    showing.push(marker)
  }

  showing.map(marker => marker.inside.rgb())
}

test "unmasking shows up the viewer's own impostors, though their cloud is marked" {
  var valley = Valley(1)
  expect valley.release(:tasty, founders.tiger, vec2(100, 75))
  markers = all(valley, Attention { aim: none, cloud: 1, bird: none, shows_impostors: true }, 0)
  impostor = valley.population.butterflies.last() else panic("there's nobody")
  expect colors_around(markers, impostor.body.at).has(taste_color(:tasty))
}
