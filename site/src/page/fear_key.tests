import shading { Vec2, vec2 }
import test_tabs { TestColor, css, wait }
import ../helpers { Viewer, clearing_near, first_pattern, is_central, read_census }
import ../life/founders
import ../rules/mind { Meal, Taste }

with test_tabs

const switch = "Show where your pattern is feared"

fn figures(viewer: Viewer) -> List<Text> { viewer.tab.texts(css(".nest-fears span")) }

// The percentage whose shade on the legend is nearest to the ground's here.
fn read_ground(viewer: Viewer, at: Vec2) -> Int {
  color = viewer.color_at(at)
  List.filled_by(101, level => level).min_by(level => distance(color, level)) else 0
}

fn distance(color: TestColor, level: Int) -> Int {
  below = min(level / 25, 3)
  [(color.r, 16), (color.g, 8), (color.b, 0)].sum(((shown, shift)) => {
    (low, high) =
      (Int(fear_map.scale[below] >> shift) & 255, Int(fear_map.scale[below + 1] >> shift) & 255)
    (low + (high - low) * (level - below * 25) / 25 - shown).abs()
  })
}

test "the map starts off, and then shows 0% in place of every dye until a bird has eaten" {
  set_time_limit(5m)
  viewer = Viewer()
  expect not viewer.tab.is_checked(switch) and viewer.tab.count(css(".legend")) == 0
  viewer.tab.click(switch)
  viewer.look()
  expect viewer.tab.texts(css(".legend span")) == ["0%", "100%"]
  expect figures(viewer) == List.filled(35, "0%")
  for at in [vec2(100, 55), vec2(50, 30), vec2(150, 30), vec2(100, 125), vec2(170, 110)] {
    expect read_ground(viewer, clearing_near(viewer.twin, at)) == 0
  }

  // A line from the middle fashion to the lowest crosses a frontier.
  crossing = List.filled_by(70, k => viewer.color_at(vec2(100, 92 + F32(k) * 0.3)))
  expect crossing.any(color => color.r < 190 and (color.r - color.g).abs() < 8)

  viewer.tab.click(switch)
  expect figures(viewer).is_empty() and viewer.tab.count(css(".legend")) == 0
}

test "the map, the hint and the card agree about one bitter meal, and follow the easel while paused" {
  set_time_limit(5m)
  var viewer = Viewer()
  viewer.tab.click(switch)
  viewer.play(4s)
  index = viewer.twin.birds.find_where(
    bird => is_central(bird.nest)
      and bird.mind.meals == [Meal { wings: founders.all[1], taste: :bitter }]
  ) else panic("no bird has had just that meal")
  bird = viewer.twin.birds[index]
  viewer.tab.click("Watch a bird")
  viewer.tap(bird.at)
  viewer.tab.click("Borrow from the Ruby heralds")
  clearing = clearing_near(viewer.twin, bird.nest)
  expect viewer.twin.birds.min_by(other => (other.nest - clearing).length()) == bird

  for (button, fear) in [("Jade", 80), ("Fill every pane", 0), ("Undo", 80)] {
    viewer.tab.click(button)
    viewer.look()
    expect (read_ground(viewer, clearing) - fear).abs() <= 2
    viewer.point_at(bird.nest)
    expect figures(viewer)[index] == "{fear}%"
    expect viewer.tab.texts(css(".hint strong")) == ["{fear}% wary"]
    expect viewer.tab.texts(css(".gauge span"))[1] == "{fear}%"
  }
}

test "on a phone at night, the map has the legend's shades, and a finger reads it without a release" {
  set_time_limit(5m)
  var viewer = Viewer(on_phone: true)
  viewer.tab.tap(switch)
  viewer.play(32s)
  viewer.look()
  fears = viewer.twin.birds.map(bird => bird.mind.risk(first_pattern) / 10)
  expect figures(viewer) == fears.map(fear => "{fear}%")
  for at in [vec2(50, 30), vec2(100, 125), vec2(70, 115)] {
    clearing = clearing_near(viewer.twin, at)
    expect (
      read_ground(viewer, clearing) - viewer.twin.local_risk(first_pattern, clearing) / 10
    ).abs() <= 2
  }

  wariest = fears.find(fears.max() else 0) else panic("no birds")
  viewer.finger_down(vec2(20, 100))
  viewer.finger_move(viewer.pixel_of(viewer.twin.birds[wariest].nest))
  expect viewer.tab.texts(css(".hint strong")) == ["{fears[wariest]}% wary"] and fears[wariest] > 50
  viewer.tab.finger_up()
  viewer.tab.tap("Your clouds")
  expect viewer.tab.count(css(".entry")) == 0
}

test "each figure stays just under its nest, however the valley is zoomed and dragged" {
  set_time_limit(5m)
  var viewer = Viewer()
  viewer.tab.click(switch)
  nest = copy viewer.twin.birds[10].nest
  viewer.zoom_in(nest)
  wait(200ms)
  (canvas, figure) = (
    viewer.tab.bounding_box(css("canvas")),
    viewer.tab.bounding_box(css(".nest-fears span:nth-child(11)")),
  )
  offset = vec2(F32(figure.x + figure.width / 2.0 - canvas.x), F32(figure.y - canvas.y))
    - viewer.pixel_of(nest)
  expect (offset - vec2(0, 4)).length() < 2
}

test "with the map on and a story open, a valley reaches day 10 with the same census" {
  set_time_limit(10m)
  var viewer = Viewer(on_phone: true)
  viewer.tab.tap(switch)
  viewer.tab.tap("Your clouds")
  for (tool, taste) in [("Release bitter", Taste.bitter), ("Release tasty", Taste.tasty)] {
    viewer.tab.tap(tool)
    viewer.release_in_both(taste, first_pattern)
    viewer.play(163s)
  }

  expect viewer.twin.time.day() == 10 and viewer.tab.count(css(".story")) == 1
  legend = viewer.tab.bounding_box(css(".legend"))
  expect legend.x >= 0.0 and legend.x + legend.width <= 390.0
  expect ["html", "aside", ".story", ".legend"].all(
    part => not viewer.tab.overflows_horizontally(css(part))
  )

  // The twin has been neither mapped nor drawn.
  viewer.tab.tap("Census")
  expect read_census(viewer.tab) == viewer.twins_census()
}
