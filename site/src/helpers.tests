// What the page's tests share.
import shading { Vec2, direction, vec2 }
import test_tabs { BrowserTab, TestColor, css, open_blank_tab, wait }
import ./life/clock
import ./life/founders
import ./life/land
import ./life/valley { Valley }
import ./page/specimen { css_color }
import ./picture/lens { Lens, closest_zoom }
import ./picture/wing_shape { Part }
import ./rules/mind { Taste }
import ./rules/panes
import ./rules/wings { Pigment, Wings }
import ./survey/stories { Stories }

// What the easel should show at a first visit. It isn't taken from the easel, so that it checks it.
pub const first_pattern = founders.tiger.repainted(panes.hind_eyespot, :azure)

pub const valley_is_full = "The valley is full. Give the birds a moment."

// What the easel calls each of a pattern's panes.
pub const pane_labels =
  ["Forewing", "Hindwing"].flat_map(wing => Part.all.map(part => "{wing} {part.label}"))

pub fn fill_of(pigment: Pigment) -> Text { "{css_color(pigment)}ff" }

pub fn colors_on_easel(tab: BrowserTab) -> List<Text?> {
  pane_labels.map(label => tab.attribute(label, "fill"))
}

// Enter uses the tool that's in hand at the very middle of the view.
pub fn press_enter_in_valley(tab: BrowserTab) { tab.press_in(css("canvas"), "enter") }

// Opens a chapter of the notebook, and reads these parts of it.
pub fn read_chapter(tab: BrowserTab, chapter: Str, parts: Str) -> List<Text> {
  tab.click(chapter)
  tab.texts(css(parts))
}

pub fn read_census(tab: BrowserTab) -> List<Text> { read_chapter(tab, "Census", "tbody tr") }

// A seed decides everything in a valley, so a test can run a twin of the page's own, and learn from
// it what the page ought to say, and where each thing ought to be drawn.
pub data Viewer {
  tab: BrowserTab,
  canvas: Vec2,
  twin: Valley,
  stories: Stories = Stories(),
  lens: Lens = Lens(),
}

// Opens the page, paused. Drawing is slow without a real GPU, so it's off except in `look`.
pub fn Viewer.new(on_phone: Bool = false, seed: u32 = 1) -> Viewer {
  tab = open_blank_tab()
  tab.add_gpu()
  if on_phone {
    tab.add_touch_screen()
    tab.resize(390, 800)
  } else {
    tab.resize(1100, 640)
  }

  tab.set_gpu_drawing(false)
  tab.set_frame_rate(10)
  tab.visit("/?seed={seed}")
  tab.click("Pause")
  wait(300ms)
  box = tab.bounding_box(css("canvas"))
  Viewer { tab, canvas: vec2(F32(box.width), F32(box.height)), twin: Valley(seed) }
}

// Lets about this much of the valley's time pass, and brings the twin up to the page's clock.
pub fn Viewer.play(edit self, time: Duration) {
  @tab.click("Fast forward")
  wait(time / 5)
  @tab.click("Pause")
  tick = @shown_tick() else panic("the page shows no time")
  while @twin.time.tick < tick {
    @twin.step()
    @stories.follow(@twin)
  }
}

// Presses Enter, which should release this taste and these wings, and does just that in the twin.
pub fn Viewer.release_in_both(edit self, taste: Taste, wings: Wings) {
  press_enter_in_valley(@tab)
  expect @twin.release(taste, wings, @middle())
}

// The place in the valley that's at the middle of the view.
pub fn Viewer.middle(self) -> Vec2 { @lens.place_at(@canvas / 2, @canvas) }

pub fn Viewer.shown_tick(self) -> Int? {
  day = try @tab.texts(css(".time-bar strong"))[0].strip_prefix("Day ")?.to_int()
  since_dawn = try @tab.attribute(css(".time-bar progress"), "value")?.to_int()
  (day - 1) * clock.ticks_a_day + since_dawn
}

// The rows that the census ought to have.
pub fn Viewer.twins_census(self) -> List<Text> {
  population = @twin.population
  (bitter, tasty) = (population.ledger(:bitter), population.ledger(:tasty))
  [
    "Released {bitter.released} {tasty.released}",
    "+ Born {bitter.born} {tasty.born}",
    "− Killed by birds {bitter.killed} {tasty.killed}",
    "− Died of age {bitter.died_old} {tasty.died_old}",
    "= Alive {population.alive(:bitter)} {population.alive(:tasty)}",
  ]
}

pub fn Viewer.look(self) {
  @tab.set_gpu_drawing(true)
  wait(200ms)
  @tab.set_gpu_drawing(false)
}

pub fn Viewer.pixel_of(self, at: Vec2) -> Vec2 {
  camera = @lens.camera(@canvas)
  ((at - camera.top_left) / camera.size * @canvas).map(x => x.floor())
}

pub fn Viewer.point_at(self, at: Vec2) {
  @tab.point_at(css("canvas"), F64(@pixel_of(at).x), F64(@pixel_of(at).y))
}

pub fn Viewer.tap(self, at: Vec2) {
  @point_at(at)
  @tab.pointer_down()
  @tab.pointer_up()
}

pub fn Viewer.finger_down(self, pixel: Vec2, finger: Int = 1) {
  @tab.finger_down(css("canvas"), F64(pixel.x), F64(pixel.y), finger)
}

pub fn Viewer.finger_move(self, pixel: Vec2, finger: Int = 1) {
  @tab.finger_move(css("canvas"), F64(pixel.x), F64(pixel.y), finger)
}

// Zooms all the way in, and drags this place to the middle.
pub fn Viewer.zoom_in(edit self, at: Vec2) {
  middle = (@canvas / 2).map(x => x.floor())
  for _ in 0..3 { @tab.click("Zoom in") }
  @lens.drag(middle, middle, closest_zoom, @canvas)

  pull = ((middle - @pixel_of(at)) / 10).map(x => x.floor())
  for _ in 0..10 {
    @tab.point_at(css("canvas"), F64(middle.x), F64(middle.y))
    @tab.pointer_down()

    // Without a detour, a short drag would count as a tap.
    @tab.point_at(css("canvas"), F64(middle.x + 20), F64(middle.y))
    @tab.point_at(css("canvas"), F64(middle.x + pull.x), F64(middle.y + pull.y))
    @tab.pointer_up()
    @lens.drag(middle, middle + pull, 1, @canvas)
  }

  // A pointer that stayed on the canvas would draw its hoop there.
  @tab.hover("Pause")
}

pub fn Viewer.color_at(self, at: Vec2) -> TestColor {
  @tab.color_at(css("canvas"), F64(@pixel_of(at).x), F64(@pixel_of(at).y))
}

// The mean of a few places around this one, since a plant or a butterfly may cover any of them.
pub fn Viewer.color_around(self, at: Vec2) -> TestColor {
  colors = List.filled_by(12, k => @color_at(at + direction(F32(k) * 2.4) * F32(k)))
  TestColor {
    r: colors.sum(color => color.r) / 12,
    g: colors.sum(color => color.g) / 12,
    b: colors.sum(color => color.b) / 12,
  }
}

// How many places within this radius have about this color.
pub fn count_color(viewer: Viewer, center: Vec2, radius: F32, hex: u32, among: Int = 40) -> Int {
  places = List.filled_by(
    among,
    k => center + direction(F32(k) * 2.4) * ((F32(k) / F32(among)).sqrt() * radius),
  )
  places.count(at => is_close(viewer.color_at(at), hex))
}

pub fn is_close(color: TestColor, hex: u32) -> Bool {
  (r, g, b) = (Int(hex >> 16), Int((hex >> 8) & 255), Int(hex & 255))
  max((color.r - r).abs(), max((color.g - g).abs(), (color.b - b).abs())) < 40
}

pub fn crowd_at(valley: Valley, at: Vec2, radius: F32) -> Int {
  valley.population.butterflies.count(one => (one.body.at - at).length() < radius)
    + valley.birds.count(bird => (bird.at - at).length() < radius + 4)
}

pub fn is_central(at: Vec2) -> Bool { land.depth_in_forest(at) < -15 }

// The nearest place that has no plant or water within three units of it, and this much room from
// any creature.
pub fn clearing_near(valley: Valley, center: Vec2, room: F32 = 4) -> Vec2 {
  spiral = List.filled_by(4000, k => center + direction(F32(k) * 2.4) * (F32(k).sqrt() * 0.6))
  spiral.first_where(at => is_clear(valley, at, room)) else panic("there's no clearing")
}

fn is_clear(valley: Valley, at: Vec2, room: F32) -> Bool {
  crowd_at(valley, at, room) == 0
    and land.distance_to_water(at) > 4
    and valley.land.flowers.all(flower => (flower - at).length() > 3)
    and valley.land.bushes.all(bush => (bush - at).length() > 5)
    and valley.land.trees.all(tree => (tree - at).length() > 9)
}
