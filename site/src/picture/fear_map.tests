import shading { vec2 }
import ../life/founders
import ../life/valley { Valley, run_for }
import ../rules/mind { percent }
import ../rules/wings { Wings }

test "before any bird has eaten, no place fears any pattern" (wings: Wings, x: u8, y: u8) {
  expect FearMap(fears.of_pattern(Valley(1), wings)).color_at(vec2(F32(x), F32(y))) == shades[0]
}

test "away from the borders between nests, every place has the fear that the hint gives" {
  var valley = Valley(each(1, 2, 3)), compared = 0
  run_for(edit valley, 60)
  for wings in founders.all {
    map = FearMap(fears.of_pattern(valley, wings))
    for x in 0..200 by 3 {
      for y in 0..150 by 3 {
        at = vec2(F32(x), F32(y))
        distances = valley.birds.map(bird => (bird.nest - at).length()).sorted()
        if distances[1] - distances[0] < 1.7 { continue }
        hint = percent(valley.local_risk(wings, at))
        expect (map.fear_at(at) * 100 - F32(hint)).abs() < 0.01
        if hint > 0 { compared += 1 }
      }
    }
  }

  expect compared > 3000
}

test "more fear is always darker, and the ends are the legend's" {
  colors = List.filled_by(
    101,
    level => FearMap([Fear { nest: vec2(9, 9), percent: level }]).color_at(vec2(5, 5)),
  )
  for level in 1..=100 { expect colors[level].g < colors[level - 1].g }
  expect (colors[100].g - srgb(scale[4]).g).abs() < 0.001
}
