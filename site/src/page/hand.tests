import shading { direction, vec2 }
import test_tabs { css }
import ../helpers {
  Viewer, count_color, first_pattern, is_close, press_enter_in_valley, read_census, valley_is_full,
}
import ../life/founders

with test_tabs

test "a tap releases the painted pattern under the pointer, ringed in white, and a drag doesn't" {
  set_time_limit(5m)
  var viewer = Viewer()
  at = vec2(70, 60)
  viewer.tab.click("Ink")
  viewer.tab.click("Fill every pane")
  viewer.zoom_in(at)
  viewer.look()
  expect count_color(viewer, at, 3, 0x26202b) < 10
  unmarked = count_color(viewer, at, 5, 0xffffff, among: 200)

  viewer.tap(at)
  viewer.look()
  expect count_color(viewer, at, 3, 0x26202b) > 15

  // The rings show, but even a whole cloud of them doesn't whiten the ground.
  expect unmarked + 10 < count_color(viewer, at, 5, 0xffffff, among: 200) < 50
}

test "a tap on a full valley is refused with a word, and adds nothing to the census" {
  set_time_limit(5m)
  viewer = Viewer()
  viewer.tab.click("Census")

  // There are 861 founders, so there's room for 38 clouds.
  for _ in 0..38 { press_enter_in_valley(viewer.tab) }
  census = read_census(viewer.tab)
  expect census[4] == "= Alive 760 1621" and not viewer.tab.is_visible(valley_is_full)

  press_enter_in_valley(viewer.tab)
  expect viewer.tab.is_visible(valley_is_full) and read_census(viewer.tab) == census
}

test "borrowing copies the tapped butterfly to the easel, ready to release" {
  set_time_limit(5m)
  viewer = Viewer()
  morpho = viewer.twin.population.butterflies.first_where(one => one.wings == founders.morpho)
    else panic("no morpho")
  viewer.tab.click("Borrow wings")
  expect viewer.tab.texts(css(".hint")) == ["Tap a butterfly to copy its pattern to your easel."]
  viewer.tap(morpho.body.at)
  expect viewer.tab.attribute("Forewing root", "fill") == "#1f9bffff"
  expect viewer.tab.attribute("Release tasty", "aria-pressed") == "true"
}

test "the hint tells how wary the local bird is of the pattern on the easel" {
  set_time_limit(5m)
  var viewer = Viewer()
  viewer.play(20s)
  wariest = viewer.twin.birds.max_by(bird => bird.mind.risk(first_pattern)) else panic("no birds")
  percent = wariest.mind.risk(first_pattern) / 10
  viewer.point_at(wariest.nest)
  expect percent > 50
  expect viewer.tab.texts(css(".hint strong")) == ["{percent}% wary"]
}

test "unmasking rings the tasty butterflies in pink" {
  set_time_limit(5m)
  var viewer = Viewer()
  taste = each(Taste.bitter, Taste.tasty)
  at = viewer.twin.population.butterflies.first_where(one => one.taste == taste)?.body.at
    else panic("none found")
  viewer.tab.click("Unmask the tasty ones")
  viewer.zoom_in(at)
  viewer.look()
  ring = List.filled_by(12, k => viewer.color_at(at + direction(F32(k)) * 2.3))
  expect (ring.count(color => is_close(color, 0xff6a9a)) > 3) == (taste == :tasty)
}
