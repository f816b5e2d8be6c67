import shading { Vec2, direction, vec2 }
import test_tabs { BoundingBox, css, open_tab, wait }
import ./helpers { Viewer, clearing_near, crowd_at, is_central, is_close, press_enter_in_valley }
import ./life/clock
import ./life/founders
import ./life/land
import ./life/valley { Valley }
import ./picture/butterflies
import ./picture/fireflies
import ./picture/light { Light }
import ./picture/wing_shape { forewing, hindwing }
import ./rules/mind { Taste }
import ./rules/wings { Wings }
import ./survey/fashions { Fashions }

with test_tabs

fn heartland(valley: Valley, wings: Wings) -> Vec2 {
  places = valley.population.butterflies.filter(one => one.wings == wings).map(one => one.body.at)
  vec2(places.sum(at => at.x), places.sum(at => at.y)) / F32(places.size)
}

test "the first screen has a stream, a forest, plants, birds and a patch for each fashion" {
  set_time_limit(5m)
  viewer = Viewer()
  viewer.look()
  water = viewer.color_at(vec2(100, land.stream_y(100)))
  expect water.b > water.r + 30
  expect viewer.color_at(clearing_near(viewer.twin, vec2(100, 40))).g > 180
  expect viewer.color_at(vec2(-5, 154)).r < 130

  for bird in viewer.twin.birds {
    color = viewer.color_at(bird.nest)
    expect color.r < 90 and color.b > color.g
  }

  for plant in viewer.twin.land.trees + viewer.twin.land.bushes {
    rim = List.filled_by(8, k => viewer.color_at(plant + direction(F32(k) * 0.8) * 1.4))
    is_hidden = viewer.twin.population.butterflies.any(one => (one.body.at - plant).length() < 4)
    expect is_hidden or rim.any(color => color.g > color.r + 15 and color.g > color.b + 25)
  }

  amber = viewer.color_around(heartland(viewer.twin, founders.tiger))
  azure = viewer.color_around(heartland(viewer.twin, founders.morpho))
  expect amber.r > amber.g + 15 and amber.g > amber.b + 15
  expect azure.b > azure.r + 25
}

test "close up, every pane of a butterfly has the color that it really wears" {
  set_time_limit(5m)
  var viewer = Viewer()
  viewer.play(5s)
  loner = copy viewer.twin.population.butterflies.first_where(
    one => one.body.is_perched()
      and is_central(one.body.at)
      and crowd_at(viewer.twin, one.body.at, 5) == 1
  ) else panic("no loner")
  viewer.zoom_in(loner.body.at)
  viewer.look()

  spread = butterflies.Figure(loner.wings, loner.body, 0).spread
  for wing in [forewing, hindwing] {
    middles = [
      wing.point(0.42, 0.29), wing.point(0.25, 0.5), wing.point(0.75, 0.5), wing.point(0.25, 0.8),
      wing.point(0.75, 0.8), wing.eyespot(),
    ]
    for part, point in middles {
      offset =
        loner.body.heading.perpendicular() * (point.x * spread) - loner.body.heading * point.y
      color = viewer.color_at(loner.body.at + offset * butterflies.half_span)
      expect is_close(color, loner.wings.panes[Int(wing.first_pane) + part].hex)
    }
  }
}

test "close up, a flower has a golden eye" {
  set_time_limit(5m)
  var viewer = Viewer()
  flower = copy viewer.twin.land.flowers.first_where(
    at => is_central(at)
      and crowd_at(viewer.twin, at, 6) == 0
      and viewer.twin.land.flowers.count(other => (other - at).length() < 2) == 1
      and viewer.twin.land.bushes.all(bush => (bush - at).length() > 5)
  ) else panic("no flower is in the open")
  viewer.zoom_in(flower)
  viewer.look()
  expect is_close(viewer.color_at(flower), 0xf2c14b)
}

// The range of brightness along a line across the stripes. The extremes are left out, since the
// line may cross a blade of grass.
fn contrast(viewer: Viewer, center: Vec2) -> Int {
  colors = List.filled_by(24, k => viewer.color_at(center + (F32(k) - 12) / 8))
  levels = colors.map(color => color.r + color.g + color.b).sorted()
  levels[19] - levels[4]
}

test "a patch is striped if it's full of impostors, and plain if it has none" {
  set_time_limit(5m)
  var viewer = Viewer()
  fashion = copy Fashions(viewer.twin).current[each(1, 2)]
  at = clearing_near(viewer.twin, heartland(viewer.twin, fashion.wings))
  viewer.zoom_in(at)
  viewer.look()
  expect (contrast(viewer, at) > 18) == (fashion.tasty > 0)
}

test "birds are drawn where they fly, and a bite leaves a ring in the color of its taste" {
  set_time_limit(5m)
  var viewer = Viewer()
  (taste, hex) = each((Taste.bitter, u32(0x6cc214)), (Taste.tasty, u32(0xff4f8b)))
  viewer.play(8s)
  while fresh_bite(viewer.twin, taste) is none { viewer.play(500ms) }
  at = fresh_bite(viewer.twin, taste) else return
  viewer.look()
  expect List
    .filled_by(60, k => at + direction(F32(k)) * (2 + F32(k) * 0.04))
    .any(place => is_close(viewer.color_at(place), hex))

  for bird in viewer.twin.birds.filter(one => one.activity is :patrolling(_)) {
    is_covered = viewer.twin.birds.count(other => (other.at - bird.at).length() < 6) > 1
    if is_covered { continue }
    color = viewer.color_at(bird.at)
    expect color.r < 90 and color.b > color.g
  }
}

fn fresh_bite(valley: Valley, taste: Taste) -> Vec2? {
  valley.bites.first_where(
    bite => bite.meal.taste == taste and 3 <= valley.time.tick - bite.tick <= 6
  )?.at
}

test "at night the stream is dark, fireflies are out, and a roost shines in its sleepers' color" {
  set_time_limit(5m)
  var viewer = Viewer()
  viewer.play(32s)
  viewer.look()
  water = viewer.color_at(vec2(-3, land.stream_y(-3)))
  expect water.g < 100 and water.b > water.g

  lit = fireflies.swarm(Light(viewer.twin.time, 0, 1)).filter(
    fly => fly.brightness > 0.95 and is_central(fly.at) and crowd_at(viewer.twin, fly.at, 3) == 0
  )
  expect lit.size > 3 and lit.all(fly => viewer.color_at(fly.at).g > 180)

  tigers = viewer.twin.population.butterflies.filter(one => one.wings == founders.tiger)
  colors =
    tigers[..12].map(one => viewer.color_at(one.body.at + one.body.heading.perpendicular() * 0.7))
  expect colors.sum(color => color.r) > 12 * 130 and colors.sum(color => color.b) < 12 * 80
}

test "at night the patches keep their colors" {
  set_time_limit(5m)
  var viewer = Viewer()
  homes = [founders.tiger, founders.morpho].map(wings => heartland(viewer.twin, wings))
  viewer.play(32s)
  viewer.look()

  // A roost's glow could pass for dye, so these places are out of its reach.
  [amber, azure] = homes.map(home => viewer.color_at(clearing_near(viewer.twin, home, room: 8)))
    else panic("there should be two")
  expect amber.r > amber.b + 20 and azure.b > azure.r + 45
  expect amber.g < 100 and azure.g < 100
}

test "time passes at thirty ticks a second, five times as fast, or not at all" {
  set_time_limit(5m)
  viewer = Viewer()
  for (pace, ticks) in [("Pause", 0), ("Play", 60), ("Fast forward", 360)] {
    viewer.tab.click(pace)
    wait(2s)
    expect viewer.shown_tick() is some(shown) and (shown - ticks).abs() <= ticks / 10
  }
}

test "after the GPU is lost, the same valley goes on from where it was" {
  set_time_limit(5m)
  var viewer = Viewer()
  viewer.play(5s)
  viewer.tab.lose_gpu()
  wait(10s)
  viewer.look()
  expect viewer.shown_tick() == viewer.twin.time.tick
  azure = viewer.color_around(heartland(viewer.twin, founders.morpho))
  expect azure.b > azure.r + 25
}

test "news is shown as it happens" {
  set_time_limit(5m)
  var viewer = Viewer()
  viewer.tab.click("Chalk")
  viewer.tab.click("Fill every pane")
  chalk = Wings.plain(:chalk)
  viewer.release_in_both(:tasty, chalk)

  news = "The birds have seen through the Chalk pipers."
  while viewer.twin.birds.all(bird => bird.mind.meals.all(meal => meal.wings != chalk)) {
    expect not viewer.tab.is_visible(news)
    viewer.play(1s)
  }

  viewer.play(2s)
  expect viewer.tab.is_visible(news)
}

test "README.md's first bluff runs as it's shown there" {
  set_time_limit(10m)
  var viewer = Viewer(seed: 1)
  tab = viewer.tab

  // A newcomer takes a moment to find Pause.
  viewer.play(3s)
  tab.click("Borrow from the Ruby heralds")
  expect tab.texts(css(".entry small .tasty"))[0] == "0 tasty"
  viewer.tap(viewer.middle())
  expect tab.texts(css(".entry small .tasty"))[0] == "40 tasty"

  tab.click("Fast forward")
  tab.click("Your clouds")
  while not tab.is_visible("The birds have seen through the Ruby heralds.") {
    expect not tab.is_visible("Day 12")
    wait(2s)
  }

  expect viewer.shown_tick() is some(tick) and tick >= 4 * clock.ticks_a_day
}

test "the field guide opens and closes" {
  tab = open_tab("/")
  tab.click("Field guide")
  expect tab.texts(css(".guide h3"))
    == ["What you're seeing", "The map of fear", "Your clouds' stories", "Things to try"]
  expect tab.has_text(css(".guide"), "A reload starts a new valley")
  expect tab.has_text(css(".guide"), "press “Take back” in its story")
  expect tab.is_visible("Things to try")
  tab.click("Back to the valley")
  expect not tab.is_visible("Things to try")
}

test "on a phone, the field guide opens at its top" {
  tab = open_tab("/")
  tab.resize(390, 800)
  tab.click("Field guide")
  expect tab.bounding_box(css(".guide h2")).y > 0.0
}

test "a browser with no GPU is told why there's no valley" {
  expect open_tab("/").is_visible("This page needs WebGPU.")
}

test "on a tablet, the tools fit and the bird's card leaves the Pause button free" {
  tab = open_tab("/")
  tab.resize(768, 1024)
  tab.click("Watch a bird")
  press_enter_in_valley(tab)
  expect not tab.bounding_box(css(".bird-card")).overlaps(tab.bounding_box("Pause"))
  expect not tab.overflows_horizontally(css("html"))
}

test "in a window of any size, nothing hides a control, or the middle where a bird is followed" {
  set_time_limit(20m)
  var viewer = Viewer()
  viewer.play(50s)
  veteran = viewer.twin.birds.first_where(bird => bird.mind.meals.size > 6 and is_central(bird.at))
    else panic("no bird has two rows of meals")
  viewer.tab.click("Watch a bird")
  viewer.tap(veteran.at)
  viewer.tab.click("Show where your pattern is feared")
  for width in [320, 360, 390, 568, 720, 721, 768, 844, 900, 1000, 1001, 1180, 1181, 1920] {
    for height in [320, 390, 568, 1024] {
      viewer.tab.resize(width, height)
      canvas = viewer.tab.bounding_box(css("canvas"))
      middle = BoundingBox {
        x: canvas.x + canvas.width / 2.0 - 10.0,
        y: canvas.y + canvas.height / 2.0,
        width: 20.0,
        height: 1.0,
      }

      boxes = [
        css(".bird-card"),
        css(".time-bar"),
        css(".toolbar .segmented"),
        css(".legend"),
        "Zoom in",
      ].map(target => viewer.tab.bounding_box(target))
      expect not boxes[0].overlaps(middle) and not viewer.tab.overflows_horizontally(css("html"))
      for index, box in boxes {
        expect box.x >= 0.0 and box.x + box.width <= F64(width)
        expect box.y >= 0.0 and box.y + box.height <= F64(height)
        expect boxes[..index].all(other => not other.overlaps(box))
      }
    }
  }
}

test "in a window of any size, news is seen, and covers neither the bird's card nor the zoom buttons" {
  set_time_limit(40m)
  var viewer = Viewer()
  viewer.play(50s)
  veteran = viewer.twin.birds.first_where(bird => bird.mind.meals.size > 6 and is_central(bird.at))
    else panic("no bird has two rows of meals")

  // Once the valley is full, each release is refused with a notice.
  while viewer.tab.count(css(".toast")) < 3 { press_enter_in_valley(viewer.tab) }
  expect_news_to_keep_clear(viewer, ["Zoom in"])
  viewer.tab.click("Watch a bird")
  viewer.tap(veteran.at)
  expect_news_to_keep_clear(viewer, ["Zoom in", css(".bird-card"), css(".time-bar")])
  viewer.tab.click("Show where your pattern is feared")
  expect_news_to_keep_clear(viewer, ["Zoom in", css(".bird-card"), css(".time-bar")])
}

fn expect_news_to_keep_clear(viewer: Viewer, targets: [Text]) {
  for width in [320, 390, 568, 720, 721, 844, 1000, 1001, 1920] {
    for height in [320, 390, 480, 481, 800] {
      viewer.tab.resize(width, height)
      news = viewer.tab.bounding_box(css(".toasts"))
      latest = viewer.tab.bounding_box(css(".toast:last-child"))
      expect targets.all(target => not news.overlaps(viewer.tab.bounding_box(target)))
      expect latest.y >= news.y - 1.0 and latest.y + latest.height <= news.y + news.height + 1.0
      expect latest.x >= 0.0 and latest.x + latest.width <= news.x + news.width + 1.0
    }
  }

  viewer.tab.resize(1100, 640)
}
