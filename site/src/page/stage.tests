// Touch, on a phone's screen, and the keyboard.
import shading { direction }
import test_tabs { css, open_tab }
import ../helpers { Viewer, count_color }
import ../life/founders

with test_tabs

// The viewer's clouds, as the notebook lists them.
fn clouds(viewer: Viewer) -> List<Text> {
  viewer.tab.tap("Your clouds")
  viewer.tab.texts(css(".entry .words > strong"))
}

test "a finger's tap releases one cloud under it, even if it wobbles, and leaves nothing aimed" {
  set_time_limit(5m)
  viewer = Viewer(on_phone: true)
  at = vec2(70, 60)
  viewer.tab.tap("Ink")
  viewer.tab.tap("Fill every pane")
  viewer.look()
  expect count_color(viewer, at, 2, 0x26202b) < 10

  viewer.finger_down(viewer.pixel_of(at) + 2)
  viewer.finger_move(viewer.pixel_of(at))
  expect viewer.tab.texts(css(".hint")) == [hand.Tool.tasty.hint]
  viewer.tab.finger_up()
  expect clouds(viewer) == ["40 tasty"]

  // From so far away, the white rings of a new cloud would hide its wings.
  viewer.tab.tap(css(".entry"))
  viewer.look()
  expect count_color(viewer, at, 2, 0x26202b) > 30
}

test "a pinch zooms and a finger drags, with the valley under them, and neither releases a cloud" {
  set_time_limit(5m)
  viewer = Viewer(on_phone: true)
  (pivot, pull) = (vec2(150, 200), vec2(-60, 30))
  viewer.finger_down(pivot)
  viewer.finger_down(pivot + vec2(40, 0), finger: 2)
  viewer.finger_move(pivot + vec2(120, 0), finger: 2)
  viewer.tab.finger_up(finger: 2)
  viewer.tab.finger_up()
  viewer.finger_down(pivot)
  for share in [F32(0.5), 1] { viewer.finger_move(pivot + pull * share) }
  viewer.tab.finger_up()
  expect clouds(viewer).is_empty()

  viewer.tab.tap("Watch a bird")
  viewer.look()
  var found = 0
  for index, bird in viewer.twin.birds {
    pixel = pivot + (viewer.pixel_of(bird.at) + 0.5 - pivot) * 3 + pull
    if (pixel - viewer.canvas / 2).length() > 140 { continue }
    color = viewer.tab.color_at(css("canvas"), F64(pixel.x), F64(pixel.y))
    expect color.r < 90 and color.b > color.g
    viewer.finger_down(pixel)
    viewer.tab.finger_up()
    expect viewer.tab.has_text(css(".bird-card header"), "Swallow {index + 1} is")
    found += 1
  }

  expect found >= 2
}

test "an interrupted touch or a tap of two fingers releases nothing, and the next tap still does" {
  set_time_limit(5m)
  viewer = Viewer(on_phone: true)
  viewer.finger_down(vec2(150, 200))
  viewer.tab.cancel_touch()
  viewer.finger_down(vec2(150, 200))
  viewer.finger_down(vec2(200, 200), finger: 2)
  viewer.tab.finger_up()
  viewer.tab.finger_up(finger: 2)
  expect clouds(viewer).is_empty()

  viewer.tab.tap("Release bitter")
  viewer.tab.tap(css("canvas"))
  expect clouds(viewer) == ["40 bitter"]
}

test "the watched bird's card leaves the valley uncovered" {
  set_time_limit(5m)
  viewer = Viewer(on_phone: true)
  viewer.tab.tap("Watch a bird")
  viewer.tab.tap(css("canvas"))
  card = viewer.tab.bounding_box(css(".bird-card"))
  expect not card.overlaps(viewer.tab.bounding_box(css("canvas"))) and card.y + card.height <= 800.0
  viewer.tab.tap("Stop watching")
  expect viewer.tab.count(css(".bird-card")) == 0
}

test "with only a keyboard, the viewer sees where Enter would release, and how wary the bird is there" {
  set_time_limit(5m)
  var viewer = Viewer()
  viewer.play(20s)
  viewer.tab.press_in("Borrow from the Ruby heralds", "enter")
  middle = viewer.middle()
  hoop = List.filled_by(30, k => middle + direction(F32(k)) * (hand.Tool.tasty.reach - 0.15))
  viewer.look()
  unmarked = hoop.sum(at => viewer.color_at(at).r)

  while not viewer.tab.is_focused(css("canvas")) { viewer.tab.press("tab") }
  percent = viewer.twin.local_risk(founders.all[1], middle) / 10
  expect percent > 50 and viewer.tab.texts(css(".hint strong")) == ["{percent}% wary"]
  viewer.look()
  expect hoop.sum(at => viewer.color_at(at).r) < unmarked - 30 * 15
}

test "holding Enter down releases one cloud" {
  set_time_limit(5m)
  viewer = Viewer()
  viewer.tab.focus(css("canvas"))
  viewer.tab.key_down("enter")
  for _ in 0..5 { viewer.tab.key_repeat("enter") }
  viewer.tab.key_up("enter")
  expect clouds(viewer) == ["40 tasty"]
}

type Key = enter | left | up | space

test "however keys are held, the tool is aimed while the valley has the focus, and acts once for each Enter" (
  presses: [(Key, u8); 3],
) {
  set_time_limit(5m)
  tab = open_tab("/?seed=1")
  tab.click("Your clouds")
  tab.press_in("Zoom in", "shift+tab")
  for (key, repeats) in presses {
    expect tab.count(css(".hint strong")) == 1
    tab.key_down(key.name)
    for _ in 0..repeats % 3 { tab.key_repeat(key.name) }
    tab.key_up(key.name)
  }

  tab.press("tab")
  expect tab.count(css(".hint strong")) == 0
  expect tab.count(css(".entry")) == presses.count(((key, _)) => key == :enter)
}
