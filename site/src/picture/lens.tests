import shading { vec2 }

test "the whole meadow fits a canvas of any shape" {
  camera = Lens().camera(each(vec2(1600, 600), vec2(390, 800)))
  far_corner = camera.top_left + camera.size
  expect camera.top_left.x < 0 and camera.top_left.y < 0
  expect far_corner.x > land.size.x and far_corner.y > land.size.y
}

test "a place stays under the wheel at every notch, even on a wide canvas" {
  (canvas, pointer) = (vec2(1600, 600), vec2(500, 100))
  var lens = Lens()
  held = lens.place_at(pointer, canvas)
  for _ in 0..20 { lens.drag(pointer, pointer, 1.2, canvas) }
  expect (lens.place_at(pointer, canvas) - held).length() < 0.01
}

test "what's under the pointer stays there, but the meadow can't be dragged out of sight" {
  (canvas, pointer) = (vec2(800, 600), vec2(300, 200))
  var lens = Lens()
  held = lens.place_at(pointer, canvas)
  lens.drag(pointer, pointer + 50, 3, canvas)
  expect (lens.place_at(pointer + 50, canvas) - held).length() < 0.01

  lens.drag(pointer, pointer + 90000, 1, canvas)
  expect land.depth_in_forest(lens.place_at(canvas / 2, canvas)) < 0
}

test "a close view drifts after what it follows, and the whole view stays put" {
  (canvas, bird) = (vec2(800, 600), vec2(60, 50))
  (zoom, expected) = each((F32(1), land.size / 2), (F32(4), bird))
  var lens = Lens { zoom }
  for _ in 0..40 { lens.drift_toward(bird, 0.3, canvas) }
  expect (lens.place_at(canvas / 2, canvas) - expected).length() < 0.01
}
