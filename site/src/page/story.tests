import shading { direction, vec2 }
import test_tabs { BrowserTab, TestColor, css, open_tab, role, wait }
import ../helpers {
  Viewer, colors_on_easel, count_color, fill_of, first_pattern, press_enter_in_valley, read_census,
  read_chapter, valley_is_full,
}
import ../life/clock { ticks_a_day }

with test_tabs

fn words(tab: BrowserTab) -> List<Text> { tab.texts(css(".story p")) }

fn fills(wings: Wings) -> List<Text?> { wings.panes.map(pigment => fill_of(pigment)) }

test "a release while paused has a story at once, with the hint's fear, and painting leaves it be" {
  set_time_limit(5m)
  var viewer = Viewer()
  viewer.play(20s)
  at = viewer.twin.land.trees.first_where(nest => viewer.twin.local_risk(first_pattern, nest) > 500)
    else panic("no bird knows tigers")
  percent = viewer.twin.local_risk(first_pattern, at) / 10
  viewer.tap(at)
  expect viewer.tab.texts(css(".hint strong")) == ["{percent}% wary"]

  viewer.tab.click("Your clouds")
  opening = [
    "40 released + 0 born − 0 killed by birds − 0 died of age = 40 alive",
    "It has lasted 0.0 days, with a peak of 40. Its pattern was {percent}% feared where and when it was released.",
    "No panes differ",
  ]
  expect words(viewer.tab) == opening
  viewer.tab.click("Fill every pane")
  expect words(viewer.tab) == opening

  // Choosing the cloud closes its story, and opens it again.
  viewer.tab.click(css(".entry"))
  expect words(viewer.tab).is_empty()
  viewer.tab.click(css(".entry"))
  expect words(viewer.tab) == opening
}

test "an open story stays current, and either of its wings goes on the easel until Undo" {
  set_time_limit(20m)

  // In this valley, the cloud's last survivors are mutants.
  var viewer = Viewer(seed: 22)
  viewer.tab.click("Your clouds")
  viewer.release_in_both(:tasty, first_pattern)
  viewer.play(144s)

  story = viewer.stories.all[0]
  books = viewer.twin.population.cloud_ledger(:tasty, 1)
  expect words(viewer.tab) == [
    "40 released + {books.born} born − {books.killed} killed by birds − {books.died_old} died of age = 2 alive",
    "It has lasted {story.days()}, with a peak of 40. Its pattern was 0% feared where and when it was released.",
    "1 pane differs",
  ]

  // The line falls from 40, at the top, to 2.
  line = viewer.tab.attribute(css(".story .history path"), "d") else ""
  expect line.starts_with("M-9 80V6.6L0 6.6L") and line.ends_with("L300 65.9H309V80Z")

  viewer.tab.click("Fill every pane")
  for (button, wings) in [("Commonest now", story.commonest), ("Painted", first_pattern)] {
    viewer.tab.click(button)
    expect colors_on_easel(viewer.tab) == fills(wings)
    viewer.tab.click("Undo")
    expect colors_on_easel(viewer.tab) == fills(Wings.plain(:azure))
  }
}

test "on a phone, choosing a cloud brings its story into view, and it fits the width" {
  set_time_limit(5m)
  viewer = Viewer(on_phone: true)
  for _ in 0..2 { viewer.tab.tap(css("canvas")) }
  viewer.tab.tap("Your clouds")
  viewer.tab.tap(css("#cloud-1 .entry"))
  (story, notebook) =
    (viewer.tab.bounding_box(css(".story")), viewer.tab.bounding_box(css("aside")))
  expect story.y >= notebook.y and story.y + story.height <= 801.0
  for width in [390, 320] {
    viewer.tab.resize(width, 800)
    expect ["html", "aside", ".story"].all(part => not viewer.tab.overflows_horizontally(css(part)))
  }
}

const forty_alive = "40 released + 0 born − 0 killed by birds − 0 died of age = 40 alive"

fn take_back_open_cloud(tab: BrowserTab) {
  tab.click("Your clouds")
  tab.click("Take back")
}

fn news(tab: BrowserTab) -> List<Text> {
  tab.texts(css(".toast")).map(line => line.replace(" ×", ""))
}

// The picture around the middle of the valley, out past a new cloud's rings and ripple.
fn middle_colors(viewer: Viewer) -> List<TestColor> {
  viewer.tab.focus("Pause")
  viewer.look()
  List.filled_by(120, k => viewer.color_at(vec2(100, 75) + direction(F32(k) * 2.4) * (F32(k) / 16)))
}

test "a cloud that's taken back leaves the census, the list and the picture as they were" {
  set_time_limit(20m)
  var viewer = Viewer()
  viewer.zoom_in(vec2(100, 75))
  (books, picture) = (read_census(viewer.tab), middle_colors(viewer))
  expect (books[0], books[4]) == ("Released 760 101", "= Alive 760 101")

  press_enter_in_valley(viewer.tab)
  expect read_census(viewer.tab) == [
    "Released 760 141",
    "+ Born 0 0",
    "− Killed by birds 0 0",
    "− Died of age 0 0",
    "= Alive 760 141",
  ]
  expect middle_colors(viewer) != picture

  take_back_open_cloud(viewer.tab)
  expect viewer.tab.count(css(".entry")) == 0 and words(viewer.tab).is_empty()
  expect news(viewer.tab) == ["You took back your cloud from day 1."]
  expect read_census(viewer.tab) == books and middle_colors(viewer) == picture
}

test "when the first of two clouds on one spot is taken back, the second stays, with the record" {
  set_time_limit(5m)
  var viewer = Viewer()
  viewer.zoom_in(vec2(100, 75))
  for _ in 0..2 { press_enter_in_valley(viewer.tab) }
  expect read_chapter(viewer.tab, "Your clouds", ".lasted") == ["0.0 days", "0.0 days Record"]
  viewer.tab.click(css("#cloud-1 .entry"))
  viewer.tab.click("Take back")
  expect viewer.tab.texts(css(".lasted")) == ["0.0 days Record"] and words(viewer.tab).is_empty()
  viewer.look()
  unmarked = count_color(viewer, vec2(100, 75), 5, 0xffffff, among: 200)

  viewer.tab.click(css("#cloud-2 .entry"))
  expect words(viewer.tab)[0] == forty_alive
  viewer.look()
  expect count_color(viewer, vec2(100, 75), 5, 0xffffff, among: 200) > unmarked + 10
}

test "a fashion goes with its cloud, the easel, tool and pace stay, and no news mourns it" {
  set_time_limit(10m)
  var viewer = Viewer()
  (tab, first_colors) = (viewer.tab, colors_on_easel(viewer.tab))
  first_six = tab.texts(css(".entry"))
  for button in ["Chalk", "Fill every pane", "Release bitter"] { tab.click(button) }
  press_enter_in_valley(tab)
  expect first_six.size == 6 and tab.count(css(".entry")) == 7

  take_back_open_cloud(tab)
  expect read_chapter(tab, "Fashions", ".entry") == first_six
  expect ["Pause", "Release bitter"].all(button => tab.attribute(button, "aria-pressed") == "true")
  expect colors_on_easel(tab) == fills(Wings.plain(:chalk))
  tab.click("Undo")
  expect colors_on_easel(tab) == first_colors

  // News stays for five seconds, so none can slip between two looks.
  var told = List<Text>()
  tab.click("Fast forward")
  while (viewer.shown_tick() else panic("the page shows no time")) < 10 * ticks_a_day {
    wait(2s)
    told += news(tab)
  }

  expect told.has("The wind has brought 16 impostors.")
  expect told.all(line => not line.contains("died out"))
  expect read_chapter(tab, "Your clouds", ".entry").is_empty()
}

test "the notebook lists a displaced fashion again when the stray is taken straight back" {
  set_time_limit(5m)
  tab = open_tab("/?seed=1")
  tab.click("Release bitter")
  for pigment in ["Chalk", "Ink", "Ruby"] {
    for button in [pigment, "Fill every pane"] { tab.click(button) }
    press_enter_in_valley(tab)
  }

  eight = tab.texts(css(".entry"))
  expect tab.texts(css(".entry .words > strong"))[6..] == ["Chalk pipers", "Ink regents"]
  press_enter_in_valley(tab)
  expect tab.texts(css(".entry .words > strong"))[6..] == ["Ink regents", "Ruby dandies"]
  take_back_open_cloud(tab)
  expect read_chapter(tab, "Fashions", ".entry") == eight
}

test "taking back a cloud makes room in a full valley for just one more, with a story of its own" {
  set_time_limit(5m)
  tab = open_tab("/?seed=1")
  for _ in 0..38 { press_enter_in_valley(tab) }
  tab.click("Your clouds")
  tab.click(css("#cloud-1 .entry"))
  tab.click("Take back")

  press_enter_in_valley(tab)
  expect not tab.is_visible(valley_is_full) and tab.texts(css("#cloud-39 .books")) == [forty_alive]
  press_enter_in_valley(tab)
  expect tab.is_visible(valley_is_full) and tab.count(css("#cloud-1")) == 0
  expect tab.texts(css(".entry .figure strong")) == List.filled(38, "40")
}

fn days_lasted(tab: BrowserTab) -> Text { tab.texts(css(".facts strong"))[0] }

test "the button stays through a pause at 0.9 days, and is gone at 1.0" {
  set_time_limit(10m)
  var viewer = Viewer()
  tab = viewer.tab
  for button in ["Borrow from the Ruby heralds", "Release bitter", "Your clouds"] {
    tab.click(button)
  }

  press_enter_in_valley(tab)
  viewer.play(34s)
  expect days_lasted(tab) == "0.9 days" and tab.is_visible("Take back")
  tab.set_frame_rate(1)
  wait(5m)
  expect days_lasted(tab) == "0.9 days" and tab.is_visible("Take back")

  tab.set_frame_rate(10)
  viewer.play(3s)
  expect days_lasted(tab) == "1.0 days" and not tab.is_visible("Take back")
}

test "a cloud that died out in its first day has no button" {
  set_time_limit(5m)
  var viewer = Viewer(seed: 18)
  for button in ["Chalk", "Fill every pane", "Your clouds"] { viewer.tab.click(button) }
  press_enter_in_valley(viewer.tab)
  expect viewer.tab.is_visible("Take back")
  viewer.play(30s)
  expect words(viewer.tab)[1].starts_with("It lasted 0.6 days,")
  expect not viewer.tab.is_visible("Take back")
}

test "when a cloud has died out, its books end at none alive, and its commonest wings are its last" {
  set_time_limit(5m)
  var viewer = Viewer(seed: 18)
  tab = viewer.tab
  for button in ["Chalk", "Fill every pane", "Your clouds"] { tab.click(button) }
  press_enter_in_valley(tab)
  expect tab.texts(css(".likeness small")) == ["Painted", "Commonest now"]

  tab.click("Watch a bird")
  press_enter_in_valley(tab)
  expect tab.texts(css(".bird-card header strong")) == ["Swallow 18 is asleep"]

  viewer.play(30s)
  expect words(tab)[0] == "40 released + 0 born − 40 killed by birds − 0 died of age = 0 alive"
  expect tab.texts(css(".likeness small")) == ["Painted", "Commonest at last"]
}

test "the keyboard takes back yesterday's cloud as time runs, and the news gives its release's day" {
  set_time_limit(5m)
  var viewer = Viewer()
  tab = viewer.tab
  viewer.play(95s)
  tab.click("Release bitter")
  press_enter_in_valley(tab)
  viewer.play(20s)
  expect tab.is_visible("Day 4")
  tab.click("Your clouds")
  tab.click("Play")

  tab.focus(css(".entry"))
  tab.press("tab")
  expect tab.is_focused("Take back")
  tab.press(each("enter", "space"))
  expect tab.is_visible("You took back your cloud from day 3.") and tab.count(css(".entry")) == 0
  expect tab.is_focused(role(:tabpanel)) and tab.attribute("Play", "aria-pressed") == "true"
}

test "on a phone at night, the button is in view with its cloud's entry, and a tap takes it back" {
  set_time_limit(5m)
  var viewer = Viewer(on_phone: true)
  tab = viewer.tab
  viewer.play(30s)
  expect viewer.twin.time.is_night()
  books = read_census(tab)
  tab.tap(css("canvas"))
  expect read_census(tab) != books

  // The release opened the story, so this closes it and opens it again.
  tab.tap("Your clouds")
  for _ in 0..2 { tab.tap(css(".entry")) }
  (button, entry) = (tab.bounding_box("Take back"), tab.bounding_box(css(".entry")))
  expect button.x >= 0.0 and button.x + button.width <= 390.0 and button.y + button.height <= 800.0
  expect entry.y >= tab.bounding_box(css("aside")).y - 1.0
  expect ["html", "aside", ".story"].all(part => not tab.overflows_horizontally(css(part)))

  tab.tap("Take back")
  expect tab.count(css(".entry")) == 0 and read_census(tab) == books
}
