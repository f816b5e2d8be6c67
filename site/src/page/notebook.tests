import shading { vec2 }
import test_tabs { css, open_tab }
import ../rules/mind { Taste }
import ../rules/wings { Wings }
import ../helpers { Viewer, first_pattern, press_enter_in_valley, read_census, read_chapter }
import ../life/founders
import ../life/valley { Valley, set_ticks_left }
import ../survey/fashions { Fashions }

with test_tabs

test "each fashion is listed with its wearers, and a click borrows its pattern" {
  set_time_limit(5m)
  viewer = Viewer()
  current = Fashions(viewer.twin).current
  expect viewer.tab.texts(css(".entry .words > strong")) == current.map(fashion => fashion.name())
  expect viewer.tab.texts(css(".entry .words > small"))[1..4]
    == ["135 bitter, 0 tasty", "100 bitter, 70 tasty", "123 bitter, 25 tasty"]
  expect viewer.tab.texts(css(".entry .figure strong")) == List.filled(6, "0%")

  morphos =
    current.first_where(fashion => fashion.wings == founders.morpho) else panic("no morphos")
  viewer.tab.click("Borrow from the {morphos.name()}")
  expect viewer.tab.attribute("Forewing root", "fill") == "#1f9bffff"
}

test "the viewer's clouds and the census show what really became of each release" {
  set_time_limit(5m)
  var viewer = Viewer()
  viewer.tab.click("Your clouds")
  expect viewer.tab.is_visible("Tap the valley to release your first cloud.")

  for (tool, taste) in [("Release tasty", Taste.tasty), ("Release bitter", Taste.bitter)] {
    viewer.tab.click(tool)
    viewer.release_in_both(taste, first_pattern)
  }

  viewer.play(45s)
  population = viewer.twin.population
  expect viewer.tab.texts(css(".entry .words > strong")) == ["40 bitter", "40 tasty"]
  expect viewer.tab.texts(css(".entry .figure strong"))
    == [2, 1].map(cloud => "{population.butterflies.count(one => one.cloud == cloud)}")

  expect viewer.tab.texts(css(".entry .lasted")) == ["1.2 days", "1.2 days Record"]

  census = read_census(viewer.tab)
  expect viewer.tab.bounding_boxes(css("td")).all(cell => cell.x + cell.width <= 340.0)
  expect census == viewer.twins_census() and census[0] == "Released 800 141"
}

test "the notebook still lists a living cloud after twelve more releases" {
  set_time_limit(5m)
  viewer = Viewer()
  for _ in 0..13 { press_enter_in_valley(viewer.tab) }
  expect read_chapter(viewer.tab, "Your clouds", ".entry .figure strong") == List.filled(13, "40")
}

test "the notebook counts a release under its fashion, though the valley is paused" {
  set_time_limit(5m)
  viewer = Viewer()
  press_enter_in_valley(viewer.tab)
  expect viewer.tab.texts(css(".entry .words > small"))[2] == "100 bitter, 110 tasty"
}

// The sum of the numbers that these texts begin with.
fn total(texts: [Text]) -> Int {
  texts.sum(text => text.cut(' ').0.to_int() else panic("no number"))
}

test "after every release that there's room for, the chapters account for every butterfly" {
  set_time_limit(5m)
  tab = open_tab("/?seed=1")
  for releases in 1..=38 {
    tab.click(if releases % 3 == 0 { "Release bitter" } else { "Release tasty" })
    press_enter_in_valley(tab)
    expect total(read_chapter(tab, "Your clouds", ".entry .figure strong")) == releases * 40

    (bitter, tasty) = (760 + releases / 3 * 40, 101 + (releases - releases / 3) * 40)
    tab.click("Fashions")
    expect total(tab.texts(css(".entry small .bitter"))) == bitter
    expect total(tab.texts(css(".entry small .tasty"))) == tasty
    expect read_census(tab)[4] == "= Alive {bitter} {tasty}"
  }
}

test "of clouds that have died out, the latest twelve and the record are listed, but never the wind's" {
  set_time_limit(3m)
  var valley = Valley(1), tales = Stories()
  expect valley.release(:bitter, founders.tiger, vec2(100, 75))
  for round in 0..14 {
    expect valley.release(:tasty, Wings.plain(:chalk), vec2(100, 75))
    if round > 0 { set_ticks_left(edit valley, Wings.plain(:chalk), 240) }
    doomed = valley.latest_cloud_id()
    while valley.population.butterflies.any(one => one.cloud == doomed) {
      valley.step()
      tales.follow(valley)
    }
  }

  ids = valley.clouds.filter(cloud => cloud.origin == :viewer).map(cloud => cloud.id)
  expect ids.size < valley.clouds.size
  latest = ids[3..].reversed()
  expect listed_clouds(tales, none).map(story => story.cloud.id) == latest + [2, 1]

  // The thirteenth stays while its story is open.
  expect listed_clouds(tales, ids[2]).map(story => story.cloud.id) == latest + [ids[2], 2, 1]
}
