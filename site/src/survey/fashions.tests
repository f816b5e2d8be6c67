import shading { vec2 }
import ../life/clock { ticks_a_second }
import ../life/founders
import ../life/valley { add_wild_crowd, sanctuary, set_ticks_left }
import ../rules/panes { painted }
import ../rules/wings { Pane }
import ./visit { Visit }

test "a new valley has its six founding fashions, which no bird is wary of yet" {
  current = Fashions(Valley(1)).current
  expect current.map(fashion => (fashion.bitter, fashion.tasty))
    == [(135, 0), (135, 0), (100, 70), (123, 25), (135, 0), (132, 6)]
  expect founders.all.all(wings => current.any(fashion => fashion.wings == wings))
  expect current.all(fashion => fashion.wariness == 0)
}

test "a near copy joins a fashion, and a new pattern starts its own" {
  var valley = Valley(1), fashions = Fashions(valley)
  first = copy fashions.current[0]
  near_copy = painted(first.wings, :jade, [panes.fore_root, panes.fore_front_band])
  expect valley.release(:tasty, near_copy, vec2(50, 50))
  expect valley.release(:tasty, Wings.plain(:chalk), vec2(50, 50))
  fashions.review(valley)
  expect fashions.current[0] == Fashion { ..first, tasty: 40 }
  expect fashions.current.size == 7
  expect fashions.current[6].name() == "Chalk pipers" and fashions.current[6].tasty == 40
}

test "a crowd of sixteen starts a fashion, which lasts until fewer than six are left" {
  // Eleven are a pane off, each in its own way, so that they can be made to die one at a time.
  chalk = Wings.plain(:chalk)
  one_offs = List.filled_by(11, pane => chalk.repainted(Pane(pane), :ink))
  var valley = sanctuary()
  add_wild_crowd(edit valley, chalk, 4)
  for wings in one_offs { add_wild_crowd(edit valley, wings, 1) }
  var visit = Visit.to(valley)
  visit.play(ticks_a_second)
  expect visit.entries() == []

  add_wild_crowd(edit visit.valley, chalk, 1)
  visit.play(ticks_a_second)
  expect visit.entries() == ["Chalk heralds, 16 bitter, 0 tasty"]

  for wings in one_offs[..10] { set_ticks_left(edit visit.valley, wings, 1) }
  visit.play(ticks_a_second)
  expect visit.entries() == ["Chalk heralds, 6 bitter, 0 tasty"] and visit.news == []

  set_ticks_left(edit visit.valley, one_offs[10], 1)
  visit.play(ticks_a_second)
  expect visit.entries() == [] and visit.news == ["The Chalk heralds have gone out of fashion."]
}

test "the birds are soon wary of an honest fashion, and less so of one that's full of impostors" {
  var valley = Valley(1)
  while Fashions(valley).current.all(fashion => fashion.tasty < 2 * fashion.bitter) {
    for _ in 0..clock.ticks_a_day { valley.step() }
  }

  current = Fashions(valley).current
  honest = current.min_by(fashion => fashion.tasty) else panic("no fashions")
  bluffing =
    current.max_by(fashion => 100 * fashion.tasty / fashion.wearers()) else panic("no fashions")
  expect honest.wariness > 75 and bluffing.wariness < honest.wariness - 15
}

test "left alone for sixty days, a valley keeps several fashions, while impostors boom and bust" {
  set_time_limit(5m)
  var valley = Valley(each(1, 2)), fashions = Fashions(valley), peak = 0, has_crashed = false
  for _ in 0..60 {
    for _ in 0..clock.ticks_a_day { valley.step() }
    fashions.review(valley)
    everyone = valley.population.butterflies.size
    expect 300 < everyone < 2000
    expect fashions.current.size >= 3
    expect fashions.current.sum(fashion => fashion.wearers()) > everyone * 3 / 4

    tasty = valley.population.alive(:tasty)
    peak = max(peak, tasty)
    if tasty < peak / 2 { has_crashed = true }
  }

  expect peak > 300 and has_crashed
}
