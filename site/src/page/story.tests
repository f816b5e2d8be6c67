import test_tabs { BrowserTab, css }
import ../helpers { Viewer }
import ../life/founders
import ../picture/wing_shape { Part }
import ./specimen { css_color }

with test_tabs

fn words(tab: BrowserTab) -> List<Text> { tab.texts(css(".story p")) }

fn fills(wings: Wings) -> List<Text?> { wings.panes.map(pigment => "{css_color(pigment)}ff") }

fn fills_on_easel(tab: BrowserTab) -> List<Text?> {
  ["Forewing", "Hindwing"].flat_map(
    wing => Part.all.map(part => tab.attribute("{wing} {part.label}", "fill"))
  )
}

test "a release while paused has a story at once, with the hint's fear, and painting leaves it be" {
  set_time_limit(5m)
  var viewer = Viewer()
  viewer.play(20s)
  pattern = founders.tiger.repainted(11, :azure)
  at = viewer.twin.land.trees.first_where(nest => viewer.twin.local_risk(pattern, nest) > 500)
    else panic("no bird knows tigers")
  percent = viewer.twin.local_risk(pattern, at) / 10
  viewer.tap(at)
  expect viewer.tab.texts(css(".hint strong")) == ["{percent}% wary"]

  viewer.tab.click("Your clouds")
  opening = [
    "40 released + 0 born − 0 killed by birds − 0 died of age = 40 alive",
    "It has lasted 0.0 days, with a peak of 40. Its pattern was {percent}% feared where and when it was released.",
    "No panes differ",
  ]
  expect words(viewer.tab) == opening
  viewer.tab.click("Fill every pane")
  expect words(viewer.tab) == opening

  // Choosing the cloud closes its story, and opens it again.
  viewer.tab.click(css(".entry"))
  expect words(viewer.tab).is_empty()
  viewer.tab.click(css(".entry"))
  expect words(viewer.tab) == opening
}

test "an open story stays current, and either of its wings goes on the easel until Undo" {
  set_time_limit(5m)

  // In this valley, the cloud's last survivors are mutants.
  var viewer = Viewer(seed: 22)
  viewer.tab.click("Your clouds")
  painting = founders.tiger.repainted(11, :azure)
  viewer.tab.press_in(css("canvas"), "enter")
  expect viewer.twin.release(
    :tasty,
    painting,
    viewer.lens.place_at(viewer.canvas / 2, viewer.canvas),
  )
  viewer.play(144s)

  story = viewer.stories.all[0]
  books = viewer.twin.population.cloud_ledger(:tasty, 1)
  expect words(viewer.tab) == [
    "40 released + {books.born} born − {books.killed} killed by birds − {books.died_old} died of age = 2 alive",
    "It has lasted {story.days()}, with a peak of 40. Its pattern was 0% feared where and when it was released.",
    "1 pane differs",
  ]

  // The line falls from 40, at the top, to 2.
  line = viewer.tab.attribute(css(".story .history path"), "d") else ""
  expect line.starts_with("M-9 80V6.6L0 6.6L") and line.ends_with("L300 65.9H309V80Z")

  viewer.tab.click("Fill every pane")
  for (button, wings) in [("Commonest now", story.commonest), ("Painted", painting)] {
    viewer.tab.click(button)
    expect fills_on_easel(viewer.tab) == fills(wings)
    viewer.tab.click("Undo")
    expect fills_on_easel(viewer.tab) == fills(Wings.plain(:azure))
  }
}

test "on a phone, choosing a cloud brings its story into view, and it fits the width" {
  set_time_limit(5m)
  viewer = Viewer(on_phone: true)
  for _ in 0..2 { viewer.tab.tap(css("canvas")) }
  viewer.tab.tap("Your clouds")
  viewer.tab.tap(css("#cloud-1 .entry"))
  (story, notebook) =
    (viewer.tab.bounding_box(css(".story")), viewer.tab.bounding_box(css("aside")))
  expect story.y >= notebook.y and story.y + story.height <= 801.0
  for width in [390, 320] {
    viewer.tab.resize(width, 800)
    expect ["html", "aside", ".story"].all(part => not viewer.tab.overflows_horizontally(css(part)))
  }
}
