import shading { direction }
import test_tabs { css }
import ../helpers { Viewer, first_pattern }
import ../life/bird { sight_radius }

with test_tabs

test "a watched bird is circled, and its card shows its own hunger, fear and meals" {
  set_time_limit(5m)
  var viewer = Viewer()
  viewer.play(20s)
  index = viewer.twin.birds.find_where(
    one => one.mind.risk(first_pattern) > 500 and 50 < one.at.y < 130 and 20 < one.at.x < 180
  ) else panic("no bird knows tigers")
  watched = viewer.twin.birds[index]
  circle = List.filled_by(30, k => watched.at + direction(F32(k)) * (sight_radius - 0.15))
  viewer.look()
  unmarked = circle.sum(at => viewer.color_at(at).r)

  viewer.tab.click("Watch a bird")
  viewer.tap(watched.at)
  viewer.tab.hover("Pause")
  viewer.look()
  expect circle.sum(at => viewer.color_at(at).r) < unmarked - 30 * 25

  meals = watched.mind.meals
  bitter = meals.count(meal => meal.taste == :bitter)
  expect viewer.tab.has_text(css(".bird-card header"), "Swallow {index + 1} is")
  expect viewer.tab.texts(css(".gauge span"))
    == ["{watched.mind.hunger / 10}%", "{watched.mind.risk(first_pattern) / 10}%"]
  expect viewer.tab.texts(css(".bird-card p"))
    == ["Its last meals: {bitter} bitter, {meals.size - bitter} tasty"]
  expect viewer.tab.count(css(".meals .bitter")) == bitter

  viewer.tab.click("Stop watching")
  expect viewer.tab.count(css(".bird-card")) == 0
}
