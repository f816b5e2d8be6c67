// The lie of the land: a meadow with a stream, and the plants that grow there.
import shading { Vec2, sin, vec2 }
import ./dice { Dice }

// The meadow runs from (0, 0) to here. A butterfly is about three units across.
pub const size: Vec2 = vec2(200, 150)

// Birds nest in the trees, and butterflies feed at the flowers and sleep in the bushes.
pub data Land { trees: List<Vec2>, bushes: List<Vec2>, flowers: List<Vec2> }

pub fn Land.new(edit dice: Dice) -> Land {
  var flowers = List<Vec2>()
  for bed in scatter(edit dice, 14, 10, 5) {
    for _ in 0..4 + dice.below(4) { flowers.push(dice.near(bed, 7.5)) }
  }

  trees = scatter(edit dice, 7, 5, 8)
  flowers.retain(flower => depth_in_forest(flower) < -2 and distance_to_water(flower) > 2.1)
  flowers.retain(flower => trees.all(tree => (tree - flower).length() > 5))
  Land { trees, bushes: scatter(edit dice, 10, 8, 4), flowers }
}

// One place near the middle of each cell of a grid, so that no part of the meadow is left bare.
fn scatter(edit dice: Dice, columns: Int, rows: Int, jitter: F32) -> List<Vec2> {
  cell = size / vec2(F32(columns), F32(rows))
  var places = List<Vec2>()
  for row in 0..rows {
    stagger: F32 = if row % 2 == 0 { 0.3 } else { 0.7 }
    for column in 0..columns {
      places.push(ashore(dice.near(vec2(F32(column) + stagger, F32(row) + 0.5) * cell, jitter)))
    }
  }

  places
}

// The nearest place that's at least `margin` inside the meadow.
pub fn inside(at: Vec2, margin: F32 = 0) -> Vec2 { at.max(vec2(margin, margin)).min(size - margin) }

// How far a place is beyond the meadow's rounded edge. Inside the meadow it's negative.
pub fn depth_in_forest(at: Vec2) -> F32 { (at - inside(at, 16)).length() - 16 }

// Where the middle of the stream is, as it winds across from left to right.
pub fn stream_y(x: F32) -> F32 {
  98 - x * 0.24 + sin(x * 0.047 + 0.6) * 15 + sin(x * 0.115) * 5
}

// Roughly how far it is to the water's edge. In the water it's negative.
pub fn distance_to_water(at: Vec2) -> F32 {
  slope = stream_y(at.x + 0.5) - stream_y(at.x - 0.5)
  half_width = 2.1 + sin(at.x * 0.07 + 2) * 0.6
  (at.y - stream_y(at.x)).abs() / (1 + slope * slope).sqrt() - half_width
}

// Moves a plant into the meadow, and up the nearer bank until its roots are dry.
fn ashore(at: Vec2) -> Vec2 {
  var place = inside(at, 5)
  uphill: F32 = if place.y < stream_y(place.x) { -1 } else { 1 }
  while distance_to_water(place) < 2.5 { place.y += uphill }
  place
}

pub fn Land.nearest_bush(self, at: Vec2) -> Int {
  var nearest = 0
  for bush, place in @bushes {
    if (place - at).length() < (@bushes[nearest] - at).length() { nearest = bush }
  }

  nearest
}
