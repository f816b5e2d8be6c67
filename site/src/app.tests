import shading { Vec2, direction, vec2 }
import test_tabs { BrowserTab, TestColor, css, open_blank_tab, open_tab, wait }
import ./life/land
import ./life/founders
import ./life/valley { Valley }
import ./picture/lens { Lens }
import ./rules/wings { Wings }

with test_tabs

fn open_valley() -> BrowserTab {
  tab = open_blank_tab()
  tab.add_gpu()
  tab.resize(960, 600)
  tab.visit("/?seed=1")
  wait(50ms)
  tab.set_frame_rate(10)
  tab
}

// Drawing is slow without a real GPU, so only the last frames are drawn.
fn skip(tab: BrowserTab, time: Duration) {
  tab.set_gpu_drawing(false)
  wait(time)
  tab.set_gpu_drawing(true)
  wait(200ms)
}

fn color_at(tab: BrowserTab, at: Vec2) -> TestColor {
  camera = Lens().camera(vec2(960, 600))
  pixel = (at - camera.top_left) / camera.size * vec2(960, 600)
  tab.color_at(css("canvas"), F64(pixel.x), F64(pixel.y))
}

test "a blue stream runs through a pale meadow in a dark forest" {
  set_time_limit(3m)
  tab = open_valley()
  water = color_at(tab, vec2(100, land.stream_y(100)))
  expect water.b > water.r + 30
  expect color_around(tab, vec2(100, 40)).g > 180
  expect color_at(tab, vec2(-25, 40)).g < 130
}

test "a butterfly is drawn where it is, in its own colors" {
  set_time_limit(3m)
  tab = open_valley()
  tigers = Valley(1).population.butterflies.filter(one => one.wings == founders.tiger)
  for tiger in tigers[..5] {
    color = color_at(tab, tiger.body.at + tiger.body.velocity / 30)
    expect color.b < 100 and color.r >= color.g
  }
}

test "a dark bird starts in each tree" {
  set_time_limit(3m)
  tab = open_valley()
  for bird in Valley(1).birds[..3] {
    color = color_at(tab, bird.nest)
    expect color.r < 90 and color.b > color.g
  }
}

// The mean color of a few places around this one, since a plant or a butterfly may cover any of
// them.
fn color_around(tab: BrowserTab, at: Vec2) -> TestColor {
  colors = List.filled_by(12, k => color_at(tab, at + direction(F32(k) * 2.4) * F32(k)))
  TestColor {
    r: colors.sum(color => color.r) / 12,
    g: colors.sum(color => color.g) / 12,
    b: colors.sum(color => color.b) / 12,
  }
}

fn heartland(wings: Wings) -> Vec2 {
  places =
    Valley(1).population.butterflies.filter(one => one.wings == wings).map(one => one.body.at)
  vec2(places.sum(at => at.x), places.sum(at => at.y)) / F32(places.size)
}

test "each fashion dyes the ground that it holds" {
  set_time_limit(3m)
  tab = open_valley()
  amber = color_around(tab, heartland(founders.tiger))
  azure = color_around(tab, heartland(founders.morpho))
  expect amber.r > amber.g + 15 and amber.g > amber.b + 15
  expect azure.b > azure.r + 25
}

test "the meadow darkens at night" {
  set_time_limit(3m)
  tab = open_valley()
  skip(tab, 32s)
  meadow = color_at(tab, vec2(100, land.stream_y(100)))
  expect meadow.g < 100 and meadow.b > meadow.g
}

test "a browser with no GPU is told why there's no valley" {
  expect open_tab("/").is_visible("This page needs WebGPU.")
}
