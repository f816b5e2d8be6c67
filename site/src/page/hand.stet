// The tool in the viewer's hand, and what a tap on the valley does with it.
import shading { Vec2 }
import widgets/toasts
import ../life/valley { Cloud }
import ../picture/markers { Attention }
import ../rules/mind { Taste }
import ../survey/fears { Fear }
import ./easel
import ./game

pub table Tool | label: Str       | reach: F32 | hint: Str {
  tasty        | "Release tasty"  | 8          | "Tap the valley to release 40 tasty butterflies in your pattern."
  bitter       | "Release bitter" | 8          | "Tap the valley to release 40 bitter butterflies, and start a fashion."
  borrow       | "Borrow wings"   | 3          | "Tap a butterfly to copy its pattern to your easel."
  watch        | "Watch a bird"   | 5          | "Tap a bird to see what it has learned. Zoom in to follow it."
}

pub var tool = Tool.tasty
pub var pointer: Vec2? = none
pub var marked_cloud: Int? = none
pub var watched_bird: Int? = none
pub var shows_impostors = false
pub var shows_fear = false

// What the map of fear shows, while it's on.
pub live mapped_fears: List<Fear>? = if @shows_fear {
  fears.of_pattern(game.valley, easel.pattern)
} else {
  none
}

pub live attention = Attention {
  aim: @pointer.map(at => (at, @tool.reach)),
  cloud: @marked_cloud,
  bird: @watched_bird,
  shows_impostors: @shows_impostors,
}

pub fn pick_up(chosen: Tool) { @tool = chosen }

pub fn hover(at: Vec2?) { @pointer = at }

pub fn show_impostors(shows: Bool) { @shows_impostors = shows }

pub fn show_fear(shows: Bool) { @shows_fear = shows }

pub fn toggle_mark(cloud: Int) {
  @marked_cloud = if @marked_cloud == cloud { none } else { cloud }
}

// The button is in the marked cloud's story, which closes.
pub fn take_back(cloud: Cloud) {
  if not game.take_back(cloud.id) { return }
  @marked_cloud = none
  toasts.show("You took back your cloud from day {cloud.time.day()}.")
}

pub fn stop_watching() { @watched_bird = none }

pub fn tap(at: Vec2) {
  match @tool {
    :tasty => release(:tasty, at)
    :bitter => release(:bitter, at)
    :borrow => borrow(at)
    :watch => watch(at)
  }
}

fn release(taste: Taste, at: Vec2) {
  if game.release(taste, easel.pattern, at) {
    @marked_cloud = game.valley.latest_cloud_id()
  } else {
    toasts.show("The valley is full. Give the birds a moment.")
  }
}

fn borrow(at: Vec2) {
  nearest =
    game.valley.population.butterflies.min_by(one => (one.body.at - at).length()) else return
  easel.set_pattern(nearest.wings)
  @tool = :tasty
}

fn watch(at: Vec2) {
  distances = game.valley.birds.map(bird => (bird.at - at).length())
  @watched_bird = distances.find(distances.min() else return)
}
