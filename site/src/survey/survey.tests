import shading { vec2 }
import ../life/dice { Dice }
import ../life/founders
import ../life/valley { add_wild_crowd, keep_birds_fooled, sanctuary, set_ticks_left, wild_cloud }
import ../rules/panes { painted }
import ../rules/wings { Pane, Pigment, Wings, difference, look_alike, pane_count }
import ./fashions { Fashion }
import ./visit { Visit }

data Fortune { wariness: Int, ground: Set<Int>, rivals_ground: List<Set<Int>> }

// How the middle fashion stands after each of eleven days, if 120 impostors join it on the second.
fn fortunes(seed: u32, can_wear_thin: Bool) -> List<Fortune> {
  var visit = Visit(seed), days = List<Fortune>()
  wings = copy visit.survey.fashions.current[0].wings
  for day in 1..=11 {
    if day == 2 {
      for at in [vec2(90, 65), vec2(110, 65), vec2(100, 85)] {
        visit.release_unnoticed(:tasty, wings, at)
      }
    }

    for _ in 0..ticks_a_day {
      visit.play(1)
      if not can_wear_thin { keep_birds_fooled(edit visit.valley, wings) }
    }

    current = visit.survey.fashions.current
    days.push(Fortune {
      wariness: current.first_where(fashion => fashion.id == 0)?.wariness else 0,
      ground: visit.ground_of(0),
      rivals_ground: current
        .filter(fashion => fashion.id != 0)
        .map(fashion => visit.ground_of(fashion.id)),
    })
  }

  days
}

test "a fashion spreads while its bluff holds, and loses ground to rivals because it wears thin" {
  set_time_limit(5m)
  seed: u32 = each(1, 2, 3, 4)
  days = fortunes(seed, true)
  (honest, booming, exposed, last) = (days[0], days[4], days[6], days[10])
  expect booming.ground.size > honest.ground.size * 5 / 4
  expect honest.wariness > 80 and exposed.wariness < 50
  expect last.ground.size < booming.ground.size * 2 / 3
  annexed = booming.ground.count(cell => last.rivals_ground.any(ground => ground.has(cell)))
  expect annexed > booming.ground.size / 3

  // The same impostors cost it no ground if the birds never find them out.
  fooled = fortunes(seed, false)[10]
  expect fooled.wariness > 70 and fooled.ground.size > booming.ground.size
}

test "a new fashion doesn't inherit the ground of the one that it displaces" {
  var visit = Visit(1)
  for (pigment, clouds, at) in [
    (Pigment.chalk, 1, vec2(20, 20)),
    (Pigment.ink, 2, vec2(180, 20)),
    (Pigment.ruby, 2, vec2(180, 130)),
  ] {
    for _ in 0..clouds { visit.release_unnoticed(:bitter, Wings.plain(pigment), at) }
    visit.play(3 * ticks_a_second)
  }

  ground = visit.ground_of(8)
  expect ground.size > 0
  expect ground.count(cell => cell / patchwork.columns < patchwork.rows / 2) == 0
}

data Outing { is_tasty: Bool, x: u8, y: u8 }

// The first two fill the slots, and the others are large enough to displace them.
const crowds = [(Pigment.chalk, 1), (Pigment.ink, 1), (Pigment.ruby, 2), (Pigment.violet, 3)]

fn Outing.release(self, edit visit: Visit, crowd: (Pigment, Int)) {
  (pigment, clouds) = crowd
  for _ in 0..clouds {
    visit.release_unnoticed(
      if @is_tasty { :tasty } else { :bitter },
      Wings.plain(pigment),
      vec2(F32(@x), F32(@y)),
    )
  }
}

test "wherever fashions come and go, the map has each only near its own wearers" (
  outings: [Outing; 4],
) {
  set_time_limit(5m)
  var visit = Visit(1)
  for index, outing in outings {
    outing.release(edit visit, crowds[index])
    visit.play(ticks_a_second)
  }

  for slot in 0..fashions.slot_count {
    wearers = visit.valley.population.butterflies.filter(
      one => visit.survey.fashions.slot_of(one.wings, one.cloud) == slot
    )
    for index, cell in visit.survey.patchwork.cells {
      at = vec2(F32(index % patchwork.columns), F32(index / patchwork.columns))
        * patchwork.cell_size
      expect cell.crowds[slot] < 0.6 or wearers.any(one => (one.body.at - at).length() < 50)
      expect cell.impostors[slot] <= cell.crowds[slot]
    }
  }
}

test "there's no news that the birds have seen through a bluff that came while they slept" {
  var visit = Visit(1)
  while not visit.valley.time.is_night() { visit.play(ticks_a_second) }
  visit.news.clear()
  visit.release_unnoticed(:tasty, Wings.plain(:chalk))
  visit.play(ticks_a_second)
  expect visit.news == []
}

test "whatever is released, birds only see through a bluff that they've tasted" (
  outings: [Outing; 4],
) {
  set_time_limit(5m)
  var visit = Visit(1)
  for index, outing in outings {
    outing.release(edit visit, crowds[index])
    visit.news.clear()
    visit.play(ticks_a_second)
    meals = visit.valley.birds.flat_map(bird => bird.mind.meals)
    for fashion in visit.survey.fashions.current {
      is_tasted = meals.any(meal => meal.taste == :tasty and look_alike(meal.wings, fashion.wings))
      expect is_tasted or not visit.news.has("The birds have seen through the {fashion.name()}.")
    }
  }
}

test "a crowd that's waiting for a slot gets it as soon as a stray fashion is taken back" {
  var visit = Visit(1)
  for pigment in [Pigment.chalk, Pigment.ink, Pigment.ruby] {
    visit.release(:bitter, Wings.plain(pigment), vec2(20, 20))
  }

  visit.play(3 * ticks_a_second)
  expect visit.survey.fashions.slot_of(Wings.plain(:ruby), wild_cloud) is none
    and visit.ground_of(6).size > 0

  visit.take_back(1)
  expect visit.survey.fashions.current[6..].map(fashion => fashion.wings)
    == [Wings.plain(:ink), Wings.plain(:ruby)]
  expect visit.survey.patchwork.cells.all(cell => cell.crowds[6] == 0)
}

test "a fashion that has grown at dawn isn't displaced by a crowd that's smaller" {
  var visit = Visit(37)
  six = visit.names()
  for pigment in [Pigment.chalk, :ink, :jade] { visit.release(:bitter, Wings.plain(pigment)) }
  visit.play(2160)
  expect visit.names()[..6] == six
  expect visit.entries()[6..]
    == ["Chalk pipers, 56 bitter, 0 tasty", "Ink regents, 51 bitter, 0 tasty"]
  expect visit.ground_of(6).size > 0 and visit.mourned().is_empty()
}

test "in sixty days alone, only a much smaller fashion is displaced, and its name goes with it" {
  set_time_limit(5m)
  var visit = Visit(13), displacements = 0
  while visit.valley.time.day() <= 60 {
    before = copy visit.survey.fashions
    visit.news.clear()
    visit.play(ticks_a_second)
    expect visit.mourned().all(name => not visit.names().has(name))
    if visit.valley.time.tick == 53_190 {
      expect visit.mourned() == ["Ruby jesters"]
      expect visit.survey.fashions.current.last()?.bitter == 60
    }

    for was in before.current {
      successor = visit.survey.fashions.current.first_where(
        fashion => fashion.slot == was.slot and fashion.id != was.id
      ) else continue
      wearers = visit.valley.population.butterflies.count(
        one => before.slot_of(one.wings, one.cloud) == was.slot
      )
      expect 4 * wearers < 3 * successor.wearers()
      displacements += 1
    }
  }

  expect displacements > 0
}

test "a stray's fashion goes with it, though an earlier cloud looks like it" {
  var visit = Visit(1)
  bluff = painted(founders.tiger, :azure, [panes.hind_eyespot, panes.fore_eyespot, panes.fore_root])
  visit.release(:tasty, bluff)
  six = visit.names()
  stray = visit.release(:tasty, painted(bluff, :azure, [panes.fore_front_band, panes.hind_root]))
  expect six.size == 6 and visit.names() == six + ["Amber pipers"]

  ticks = each(0, 60)
  visit.play(ticks)
  visit.take_back(stray)
  expect visit.names() == six
  if ticks == 0 {
    expect visit.entries()[2] == "Amber admirals, 100 bitter, 110 tasty"
  }

  impostors = visit.valley.population.butterflies.count(
    one => one.taste == :tasty and (one.cloud == 1 or one.wings == founders.tiger)
  )
  expect visit.survey.fashions.current[2].tasty == impostors
}

test "a stray's fashion stays, with its ground, if a second cloud would have started it" {
  var visit = Visit(1)
  for _ in 0..2 { visit.release(:bitter, Wings.plain(:chalk)) }
  expect visit.entries()[6..] == ["Chalk pipers, 80 bitter, 0 tasty"]

  // A bird kills one of the second cloud in its first two seconds.
  (ticks, alive) = each((0, 40), (60, 39))
  visit.play(ticks)
  density = visit.density(6)
  visit.take_back(1)
  expect visit.valley.population.cloud_ledger(:bitter, 2).killed == 40 - alive
  expect visit.entries()[6..] == ["Chalk pipers, {alive} bitter, 0 tasty"]
  expect density.any(crowd => crowd > 0) == (ticks > 0) and visit.density(6) == density
  visit.play(60)
  expect visit.mourned().is_empty()
}

test "a stray's fashion doesn't stay with a crowd that was too small to get a slot without it" {
  var visit = Visit(1)
  for pigment in [Pigment.chalk, :ink, :ruby] { visit.release(:bitter, Wings.plain(pigment)) }
  stray = visit.release(:bitter, Wings.plain(:ruby))
  expect visit.names()[6..] == ["Ink regents", "Ruby dandies"]
  visit.play(30)
  visit.take_back(stray)
  expect visit.names()[6..] == ["Ink regents", "Chalk sentinels"]
}

// It still passes for these wings, but only just.
fn four_panes_off(wings: Wings) -> Wings {
  painted(wings, :amber, [
    panes.fore_front_band,
    panes.fore_front_tip,
    panes.hind_back_band,
    panes.hind_back_tip,
  ])
}

test "a stray that outnumbers the fashion which it joins leaves it its name and ground" {
  set_time_limit(5m)
  var night = Visit(9)
  night.play(13_830)
  night.news.clear()
  for ticks in [0, 90] {
    var visit = copy night
    lancers = copy visit.survey.fashions.current[3]
    stray = visit.release(:tasty, four_panes_off(lancers.wings))
    visit.play(ticks)
    visit.take_back(stray)
    expect visit.names() == [
      "Azure heralds", "Jade jesters", "Lemon admirals", "Ruby lancers", "Violet hussars",
      "Amber corsairs",
    ]
    expect visit.entries()[3] == "Ruby lancers, 11 bitter, 28 tasty"
    expect visit.survey.patchwork.cells == night.survey.patchwork.cells
    expect visit.ground_of(lancers.id).size > 0

    visit.play(60)
    expect visit.news.all(line => not line.contains("lancers") and not line.contains("pipers"))
  }
}

test "a fashion that a stray displaced is back, with its ground, if no time has passed" {
  set_time_limit(5m)
  var visit = Visit(4)
  visit.play(33_780)
  visit.news.clear()
  (eight, before) = (visit.entries(), copy visit.survey)
  smallest = before.fashions.current.min_by(fashion => fashion.wearers()) else panic("no fashions")
  expect eight.size == 8 and (smallest.bitter, smallest.tasty) == (8, 0)

  stray = visit.release(:tasty, Wings.plain(:chalk))
  expect visit.survey.fashions.slot_of(Wings.plain(:chalk), wild_cloud) == smallest.slot
  expect not visit.names().has(smallest.name())
  visit.take_back(stray)
  expect visit.entries() == eight and visit.survey.patchwork.cells == before.patchwork.cells
  visit.play(60)
  expect visit.mourned().is_empty()
}

test "a displaced fashion is back even if an earlier cloud was taken back before the stray" {
  var visit = Visit(1)
  for pigment in [Pigment.chalk, :ink, :ruby] { visit.release(:bitter, Wings.plain(pigment)) }
  earlier = visit.release(:tasty, founders.tiger)
  visit.play(120)
  density = visit.density(6)
  stray = visit.release(:bitter, Wings.plain(:ruby))
  expect visit.names()[6..] == ["Ink regents", "Ruby dandies"]
  visit.take_back(earlier)
  visit.take_back(stray)
  expect visit.names()[6..] == ["Chalk pipers", "Ink regents"]
  expect density.any(crowd => crowd > 0) and visit.density(6) == density
  expect visit.survey.fashions.current[2].tasty == visit.valley.population.butterflies.count(
    one => one.taste == :tasty and one.wings == founders.tiger
  )
}

// Wings that are up to seven panes off some living butterfly's.
fn draw_wings(valley: Valley, edit dice: Dice) -> Wings {
  living = valley.population.butterflies
  model = if living.is_empty() { founders.tiger } else { living[dice.below(living.size)].wings }
  (first, count) = (dice.below(pane_count), dice.below(8))
  pigment = Pigment.all[dice.below(Pigment.all.size)]
  painted(model, pigment, List.filled_by(count, k => Pane((first + k) % pane_count)))
}

// A valley of small crowds and young clouds in related patterns, whose fashions are easily upset.
fn draw_visit(edit dice: Dice) -> Visit {
  var valley = sanctuary()
  for _ in 0..dice.below(40) {
    add_wild_crowd(edit valley, draw_wings(valley, edit dice), 1 + dice.below(20))
  }

  var visit = Visit.to(valley)
  for _ in 0..dice.below(3) { visit.release(:tasty, draw_wings(visit.valley, edit dice)) }

  // Each review can move the fashions on a step, and these let them come to rest.
  for _ in 0..8 { visit.survey.review_fashions(visit.valley) }
  visit.play(ticks_a_second)
  visit
}

// A stray has been taken back in `visit`. `control` has surveyed the same valley without ever
// seeing it. `before` and `during` have the fashions as it was released, and as it was taken back.
data Experiment { visit: Visit, control: Survey, before: List<Fashion>, during: List<Fashion> }

fn without(valley: Valley, cloud: Int) -> Valley {
  var rest = copy valley
  expect rest.take_back(cloud)
  rest
}

fn draw_experiment(edit dice: Dice, later_clouds: Int) -> Experiment {
  var visit = draw_visit(edit dice), control = copy visit.survey
  before = copy control.fashions.current
  stray = visit.release(:tasty, draw_wings(visit.valley, edit dice))
  for _ in 0..later_clouds {
    visit.release(:tasty, draw_wings(visit.valley, edit dice))
    control.notice_release(without(visit.valley, stray))
  }

  for _ in 0..dice.below(3) * ticks_a_second {
    visit.play(1)
    _ = control.follow(without(visit.valley, stray))
  }

  during = copy visit.survey.fashions.current
  visit.take_back(stray)
  control.notice_take_back(visit.valley)
  Experiment { visit, control, before, during }
}

fn lists(listed: [Fashion], fashion: Fashion) -> Bool {
  listed.any(other => other.id == fashion.id)
}

test "a stray's fashion outlasts it only if a like one starts where the stray is never seen" (
  seed: u32,
) {
  set_time_limit(5m)
  var dice = Dice(seed)
  for _ in 0..5 {
    later_clouds = dice.below(2)
    Experiment { visit, control, before, during } = draw_experiment(edit dice, later_clouds)
    started_anyway = control.fashions.current.filter(fashion => not lists(before, fashion))
    unexplained = visit.survey.fashions.current
      .filter(fashion => lists(during, fashion) and not lists(before, fashion))
      .count(fashion => started_anyway.all(other => not look_alike(other.wings, fashion.wings)))

    // A fashion that stays displaced leaves a slot, and wearers, for one that couldn't have
    // started.
    displaced = control.fashions.current.count(
      fashion => lists(before, fashion) and not lists(during, fashion)
    )
    expect unexplained
      <= if before.size + later_clouds < fashions.slot_count { 0 } else { displaced }
  }
}

test "an earlier fashion that a stray doesn't displace fares as it does where it's never seen" (
  seed: u32,
) {
  set_time_limit(5m)
  var dice = Dice(seed)
  for _ in 0..5 {
    Experiment { visit, control, before, during } = draw_experiment(edit dice, 0)
    if before.size == fashions.slot_count and during.any(fashion => not lists(before, fashion)) {
      continue
    }

    for fashion in control.fashions.current.filter(fashion => lists(before, fashion)) {
      expect visit.survey.fashions.current.has(fashion) and not visit.mourned().has(fashion.name())

      // What the stray added to its patch is left to fade.
      for index, cell in control.patchwork.cells {
        expect visit.survey.patchwork.cells[index].crowds[fashion.slot] >= cell.crowds[fashion.slot]
      }
    }
  }
}

// The page shows the latest three notices.
fn shows_a_listed_name_as_gone(visit: Visit) -> Bool {
  showing = visit.news[max(visit.news.size - 3, 0)..]
  visit.names().any(name => showing.has("The {name} have gone out of fashion."))
}

test "as clouds come and go, a name isn't listed while the notice of its end can be showing" (
  seed: u32,
) {
  set_time_limit(5m)
  var dice = Dice(seed), visit = draw_visit(edit dice)
  for _ in 0..20 {
    cloud = visit.release(:bitter, draw_wings(visit.valley, edit dice))
    expect not shows_a_listed_name_as_gone(visit)
    visit.play(ticks_a_second)
    expect not shows_a_listed_name_as_gone(visit)
    if dice.chance(0.7) { visit.take_back(cloud) }
    expect not shows_a_listed_name_as_gone(visit)
  }
}

test "a crowd of sixteen starts a fashion, which lasts until fewer than six are left" {
  // Eleven are a pane off, each in its own way, so that they can be made to die one at a time.
  chalk = Wings.plain(:chalk)
  one_offs = List.filled_by(11, pane => chalk.repainted(Pane(pane), :ink))
  var valley = sanctuary()
  add_wild_crowd(edit valley, chalk, 4)
  for wings in one_offs { add_wild_crowd(edit valley, wings, 1) }
  var visit = Visit.to(valley)
  visit.play(ticks_a_second)
  expect visit.entries() == []

  add_wild_crowd(edit visit.valley, chalk, 1)
  visit.play(ticks_a_second)
  expect visit.entries() == ["Chalk heralds, 16 bitter, 0 tasty"]

  for wings in one_offs[..10] { set_ticks_left(edit visit.valley, wings, 1) }
  visit.play(ticks_a_second)
  expect visit.entries() == ["Chalk heralds, 6 bitter, 0 tasty"] and visit.news == []

  set_ticks_left(edit visit.valley, one_offs[10], 1)
  visit.play(ticks_a_second)
  expect visit.entries() == [] and visit.news == ["The Chalk heralds have gone out of fashion."]
}

test "a cloud that's kept changes the pattern of the fashion that it joins only when its day is up" {
  set_time_limit(5m)
  var visit = Visit(9)
  visit.play(13_830)
  lancers = copy visit.survey.fashions.current[3]
  visit.release(:bitter, four_panes_off(lancers.wings))

  visit.play_until(14_880)
  expect visit.entries()[3] == "Ruby lancers, 46 bitter, 10 tasty"
  expect visit.survey.fashions.current[3].wings == lancers.wings

  visit.play_until(14_910)
  expect visit.entries()[3] == "Amber lancers, 46 bitter, 10 tasty"
  expect difference(visit.survey.fashions.current[3].wings, lancers.wings) == 4
  expect visit.mourned().all(name => not name.contains("lancers"))
}

test "when a cloud before the latest is taken back, a displaced fashion returns as a newcomer" {
  var visit = Visit(1)
  visit.release(:bitter, Wings.plain(:chalk))
  ink = visit.release(:bitter, Wings.plain(:ink))
  for _ in 0..2 { visit.release(:bitter, Wings.plain(:ruby)) }
  expect visit.entries()[6..]
    == ["Ink regents, 40 bitter, 0 tasty", "Ruby dandies, 80 bitter, 0 tasty"]

  visit.take_back(ink)
  expect visit.entries()[6..]
    == ["Ruby dandies, 80 bitter, 0 tasty", "Chalk sentinels, 40 bitter, 0 tasty"]
}

fn chart_of(visit: Visit) -> List<(Int, Int)> {
  visit.survey.history.map(count => (count.bitter, count.tasty))
}

test "the census's chart keeps its counts of a cloud that's taken back, and spans thirty days" {
  set_time_limit(5m)
  var visit = Visit(1)
  stray = visit.release(:bitter, Wings.plain(:chalk))
  visit.play(400)
  counts: List<(Int, Int)> = [(760, 101), (765, 92), (750, 84)]
  expect chart_of(visit) == counts and visit.valley.population.alive(:bitter) == 750

  visit.take_back(stray)
  expect chart_of(visit) == counts and visit.valley.population.alive(:bitter) == 716
  visit.play_until(540)
  expect chart_of(visit) == counts + [(711, 79)]
  visit.play_until(40 * ticks_a_day)
  expect chart_of(visit).size == 180
}
