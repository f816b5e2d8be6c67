// A fashion that a stray displaced, after each of the three ways back.
import ../life/founders
import ../life/valley { wild_cloud }
import ../rules/wings { Pigment }
import ./visit { Visit }

test "a fashion that a stray displaced is back, with its ground, if no time has passed" {
  set_time_limit(5m)
  var visit = Visit(4)
  visit.play(33_780)
  visit.news.clear()
  (eight, before) = (visit.entries(), copy visit.survey)
  smallest = before.fashions.current.min_by(fashion => fashion.wearers()) else panic("no fashions")
  expect eight.size == 8 and (smallest.bitter, smallest.tasty) == (8, 0)

  stray = visit.release(:tasty, Wings.plain(:chalk))
  expect visit.survey.fashions.slot_of(Wings.plain(:chalk), wild_cloud) == smallest.slot
  expect not visit.names().has(smallest.name())
  visit.take_back(stray)
  expect visit.entries() == eight and visit.survey.patchwork.cells == before.patchwork.cells
  visit.play(60)
  expect visit.mourned().is_empty()
}

test "a displaced fashion is back even if an earlier cloud was taken back before the stray" {
  var visit = Visit(1)
  for pigment in [Pigment.chalk, :ink, :ruby] { visit.release(:bitter, Wings.plain(pigment)) }
  earlier = visit.release(:tasty, founders.tiger)
  visit.play(120)
  density = visit.density(6)
  stray = visit.release(:bitter, Wings.plain(:ruby))
  expect visit.names()[6..] == ["Ink regents", "Ruby dandies"]
  visit.take_back(earlier)
  visit.take_back(stray)
  expect visit.names()[6..] == ["Chalk pipers", "Ink regents"]
  expect density.any(crowd => crowd > 0) and visit.density(6) == density
  expect visit.survey.fashions.current[2].tasty == visit.valley.population.butterflies.count(
    one => one.taste == :tasty and one.wings == founders.tiger
  )
}

test "when a cloud before the latest is taken back, a displaced fashion returns as a newcomer" {
  var visit = Visit(1)
  visit.release(:bitter, Wings.plain(:chalk))
  ink = visit.release(:bitter, Wings.plain(:ink))
  for _ in 0..2 { visit.release(:bitter, Wings.plain(:ruby)) }
  expect visit.entries()[6..]
    == ["Ink regents, 40 bitter, 0 tasty", "Ruby dandies, 80 bitter, 0 tasty"]

  visit.take_back(ink)
  expect visit.entries()[6..]
    == ["Ruby dandies, 80 bitter, 0 tasty", "Chalk sentinels, 40 bitter, 0 tasty"]
}
