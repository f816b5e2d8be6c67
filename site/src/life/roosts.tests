import shading { vec2 }

const amber = Wings.plain(:amber)

test "a butterfly passes an empty bush to join its kind, and leaves strangers for an empty one" {
  var roosts = Roosts([vec2(0, 0), vec2(10, 0), vec2(90, 0)])
  first = roosts.take_seat(amber, vec2(0, 0))
  cousin = roosts.take_seat(amber.repainted(3, :ink), vec2(10, 0))
  stranger = roosts.take_seat(Wings.plain(:azure), vec2(0, 0))
  expect (first.bush, cousin.bush, stranger.bush) == (0, 0, 1)
  expect (first.at - cousin.at).length() > 2
}
