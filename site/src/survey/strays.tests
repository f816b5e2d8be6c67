// What a cloud may do to the fashions while it can be taken back, and what it leaves of them.
import shading { vec2 }
import ../life/clock { ticks_a_second }
import ../life/founders
import ../rules/panes { painted }
import ./visit { Visit }

test "a stray's fashion goes with it, though an earlier cloud looks like it" {
  var visit = Visit(1)
  bluff = painted(founders.tiger, :azure, [panes.hind_eyespot, panes.fore_eyespot, panes.fore_root])
  visit.release(:tasty, bluff)
  six = visit.names()
  stray = visit.release(:tasty, painted(bluff, :azure, [panes.fore_front_band, panes.hind_root]))
  expect six.size == 6 and visit.names() == six + ["Amber pipers"]

  ticks = each(0, 60)
  visit.play(ticks)
  visit.take_back(stray)
  expect visit.names() == six
  if ticks == 0 {
    expect visit.entries()[2] == "Amber admirals, 100 bitter, 110 tasty"
  }

  impostors = visit.valley.population.butterflies.count(
    one => one.taste == :tasty and (one.cloud == 1 or one.wings == founders.tiger)
  )
  expect visit.survey.fashions.current[2].tasty == impostors
}

test "a stray's fashion stays, with its ground, if a second cloud would have started it" {
  var visit = Visit(1)
  for _ in 0..2 { visit.release(:bitter, Wings.plain(:chalk)) }
  expect visit.entries()[6..] == ["Chalk pipers, 80 bitter, 0 tasty"]

  // A bird kills one of the second cloud in its first two seconds.
  (ticks, alive) = each((0, 40), (60, 39))
  visit.play(ticks)
  density = visit.density(6)
  visit.take_back(1)
  expect visit.valley.population.cloud_ledger(:bitter, 2).killed == 40 - alive
  expect visit.entries()[6..] == ["Chalk pipers, {alive} bitter, 0 tasty"]
  expect density.any(crowd => crowd > 0) == (ticks > 0) and visit.density(6) == density
  visit.play(60)
  expect visit.mourned().is_empty()
}

test "a stray's fashion doesn't stay with a crowd that was too small to get a slot without it" {
  var visit = Visit(1)
  for pigment in [Pigment.chalk, :ink, :ruby] { visit.release(:bitter, Wings.plain(pigment)) }
  stray = visit.release(:bitter, Wings.plain(:ruby))
  expect visit.names()[6..] == ["Ink regents", "Ruby dandies"]
  visit.play(30)
  visit.take_back(stray)
  expect visit.names()[6..] == ["Ink regents", "Chalk sentinels"]
}

test "a crowd that's waiting for a slot gets it as soon as a stray fashion is taken back" {
  var visit = Visit(1)
  for pigment in [Pigment.chalk, Pigment.ink, Pigment.ruby] {
    visit.release(:bitter, Wings.plain(pigment), vec2(20, 20))
  }

  visit.play(3 * ticks_a_second)
  expect visit.survey.fashions.slot_of(Wings.plain(:ruby), wild_cloud) is none
    and visit.ground_of(6).size > 0

  visit.take_back(1)
  expect visit.survey.fashions.current[6..].map(fashion => fashion.wings)
    == [Wings.plain(:ink), Wings.plain(:ruby)]
  expect visit.survey.patchwork.cells.all(cell => cell.crowds[6] == 0)
}

// It still passes for these wings, but only just.
fn four_panes_off(wings: Wings) -> Wings {
  painted(wings, :amber, [
    panes.fore_front_band,
    panes.fore_front_tip,
    panes.hind_back_band,
    panes.hind_back_tip,
  ])
}

test "a stray that outnumbers the fashion which it joins leaves it its name and ground" {
  set_time_limit(5m)
  var night = Visit(9)
  night.play(13_830)
  night.news.clear()
  for ticks in [0, 90] {
    var visit = copy night
    lancers = copy visit.survey.fashions.current[3]
    stray = visit.release(:tasty, four_panes_off(lancers.wings))
    visit.play(ticks)
    visit.take_back(stray)
    expect visit.names() == [
      "Azure heralds", "Jade jesters", "Lemon admirals", "Ruby lancers", "Violet hussars",
      "Amber corsairs",
    ]
    expect visit.entries()[3] == "Ruby lancers, 11 bitter, 28 tasty"
    expect visit.survey.patchwork.cells == night.survey.patchwork.cells
    expect visit.ground_of(lancers.id).size > 0

    visit.play(60)
    expect visit.news.all(line => not line.contains("lancers") and not line.contains("pipers"))
  }
}

test "a cloud that's kept changes the pattern of the fashion that it joins only when its day is up" {
  set_time_limit(5m)
  var visit = Visit(9)
  visit.play(13_830)
  lancers = copy visit.survey.fashions.current[3]
  visit.release(:bitter, four_panes_off(lancers.wings))

  visit.play_until(14_880)
  expect visit.entries()[3] == "Ruby lancers, 46 bitter, 10 tasty"
  expect visit.survey.fashions.current[3].wings == lancers.wings

  visit.play_until(14_910)
  expect visit.entries()[3] == "Amber lancers, 46 bitter, 10 tasty"
  expect difference(visit.survey.fashions.current[3].wings, lancers.wings) == 4
  expect visit.mourned().all(name => not name.contains("lancers"))
}
