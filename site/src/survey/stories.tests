import ../life/clock { ticks_a_second }
import ../life/founders
import ../life/valley { sanctuary, set_ticks_left }
import ../rules/mind { Taste }
import ../rules/panes { painted }
import ./visit { Visit }

const amber = Wings.plain(:amber)
const one_off = amber.repainted(panes.fore_root, :jade)
const other_one_off = amber.repainted(panes.fore_front_band, :jade)
const two_off = one_off.repainted(panes.fore_front_band, :jade)

// All who wear this cloud's wings will die at the next tick, unless they're born in it.
fn end_cloud(edit valley: Valley, cloud: Int) {
  for one in valley.population.butterflies.filter(one => one.cloud == cloud) {
    set_ticks_left(edit valley, one.wings, 1)
  }
}

test tenths_of_days {
  0    => 0
  107  => 0
  108  => 1
  1079 => 9
  2520 => 23
}

test "the commonest wings are the most worn, then the nearer the painting, then the first" {
  crowd = List.filled(5, amber) + List.filled(7, two_off) + List.filled(7, one_off)
  expect commonest(crowd, amber) == one_off
  expect commonest(crowd + [two_off], amber) == two_off
  expect commonest([other_one_off, one_off, one_off, other_one_off], amber) == other_one_off
  expect commonest([], amber) is none
}

test "a story stops at its cloud's last death, and the news gives the same days" {
  var visit = Visit.to(sanctuary())
  visit.play(9 * ticks_a_second)
  cloud = visit.release(:tasty, amber)
  last_tick = (2 * 36 + 21) * ticks_a_second
  while visit.valley.time.tick < last_tick {
    expect visit.stories()[0].alive() > 0
    if visit.valley.time.tick == last_tick - 1 { end_cloud(edit visit.valley, cloud) }
    visit.play(1)
  }

  ended = copy visit.stories()[0]
  expect ended.alive() == 0 and ended.days() == "2.3 days" and ended.peak > 40
  visit.play(10 * ticks_a_day)
  expect visit.stories() == [ended]
  expect visit.news.filter(line => line.starts_with("Your"))
    == ["Your cloud from day 1 has died out, after 2.3 days."]
}

// The wings with the most living wearers, then those nearer the painting, then those with the
// oldest wearer. It counts every pair, and asks each butterfly its age.
fn plain_commonest(valley: Valley, cloud: Cloud) -> Wings? {
  living = valley.population.butterflies.filter(one => one.cloud == cloud.id)
  living
    .sorted_by(
      one => (
        -living.count(other => other.wings == one.wings),
        difference(one.wings, cloud.flock.wings),
        -one.body.age,
      )
    )
    .first()?.wings
}

test "at every tick, each story agrees with a plain watch on its butterflies" {
  set_time_limit(5m)
  var visit = Visit(each(1, 2, 3))
  home = copy visit.valley.population.butterflies.first_where(
    one => one.wings == founders.morpho
  )?.body.at else panic("no morpho")
  rough =
    painted(founders.morpho, :ruby, [panes.fore_root, panes.fore_front_band, panes.fore_back_band])
  visit.release_unnoticed(:tasty, rough, home)
  visit.release_unnoticed(:bitter, amber, home)

  var counts: List<List<Int>> = [[40], [40]], last_wings: List<Wings> = [rough, amber]
  for _ in 0..6 * ticks_a_day {
    visit.play(1)
    expect visit.stories().map(story => story.cloud.id) == [1, 2]
    for index, story in visit.stories() {
      alive = visit.valley.population.butterflies.count(one => one.cloud == story.cloud.id)
      if counts[index].last() != 0 { counts[index].push(alive) }
      if plain_commonest(visit.valley, story.cloud) is some(wings) { last_wings[index] = wings }
      expect story.alive() == alive and story.ticks == counts[index].size - 1
      expect story.peak == counts[index].max() and story.peak == story.curve.points.max()
      expect story.commonest == last_wings[index]
    }
  }

  expect visit.stories()[0].alive() == 0
}

test "a dead cloud keeps the last wings that it had, though they aren't the painting" {
  var visit = Visit.to(sanctuary())
  visit.release(:tasty, amber)
  visit.play(ticks_a_day)
  mutant = copy visit.valley.population.butterflies.first_where(one => one.wings != amber)?.wings
    else panic("no child is a mutant")
  for one in copy visit.valley.population.butterflies {
    set_ticks_left(edit visit.valley, one.wings, if one.wings == mutant { 3 } else { 2 })
  }

  for expected in [amber, mutant, mutant, mutant] {
    visit.play(1)
    expect visit.stories()[0].commonest == expected
  }

  expect visit.stories()[0].alive() == 0
}

// Releases a cloud, and watches it for this many ticks. If it's doomed, they all die at the last.
fn watch_cloud(edit visit: Visit, taste: Taste, ticks: Int, is_doomed: Bool = false) {
  cloud = visit.release(taste, amber)
  visit.play(ticks - 1)
  if is_doomed { end_cloud(edit visit.valley, cloud) }
  visit.play(1)
}

test "the record stands against shorter, equal and bitter clouds, until a tasty one outlasts it" {
  set_time_limit(3m)
  var visit = Visit.to(sanctuary())
  expect visit.survey.stories.record() is none

  // So that no cloud ends at dawn, when children hatch.
  visit.play(1)
  watch_cloud(edit visit, :tasty, 4 * ticks_a_day, is_doomed: true)
  for _ in 0..13 { watch_cloud(edit visit, :tasty, 50, is_doomed: true) }
  watch_cloud(edit visit, :bitter, 9 * ticks_a_day, is_doomed: true)
  watch_cloud(edit visit, :tasty, 4 * ticks_a_day)
  expect [0, 14, 15].map(index => visit.stories()[index].days())
    == ["4.0 days", "9.0 days", "4.0 days"]
  expect visit.survey.stories.record() == 0

  visit.play(1)
  expect visit.survey.stories.record() == 15 and visit.stories()[15].alive() > 0
}

test "when the record is taken back, it goes to the best tasty cloud that's left, living or dead" {
  var visit = Visit.to(sanctuary())
  watch_cloud(edit visit, :tasty, 50, is_doomed: true)
  watch_cloud(edit visit, :tasty, 90, is_doomed: true)
  watch_cloud(edit visit, :bitter, 10)
  watch_cloud(edit visit, :tasty, 200)
  watch_cloud(edit visit, :tasty, 20)
  expect visit.survey.stories.record() == 3
  others = visit.stories().filter(story => story.cloud.id != 4)

  visit.take_back(4)
  expect visit.stories() == others and visit.survey.stories.record() == 1
}

type Move = release(Taste) | take_back(which: u8) | play(ticks: u8) | end_all

test "whatever is released and taken back, the stories and the census tell of just the rest" (
  moves: [Move; 24],
) {
  set_time_limit(5m)
  var visit = Visit.to(sanctuary()), kept = List<Int>()

  // So that dusk and dawn both come soon.
  visit.play(24 * ticks_a_second)
  for move in moves {
    match move {
      :release(taste) => kept.push(visit.release(taste, amber))
      :take_back(which) => {
        id = Int(which) % (visit.valley.latest_cloud_id() + 1)
        story = visit.stories().first_where(one => one.cloud.id == id)
        if story is some(one) and one.alive() > 0 and one.days().starts_with("0.") {
          visit.take_back(id)
          kept.retain(other => other != id)
        } else {
          visit.fail_to_take_back(id)
        }
      }
      :play(ticks) => visit.play(ticks)
      :end_all => set_ticks_left(edit visit.valley, amber, 1)
    }

    (valley, all) = (visit.valley, visit.stories())
    deaths_told = visit.news.count(line => line.contains("died out"))
    expect all.map(story => story.cloud.id) == kept
    expect deaths_told <= all.count(story => story.alive() == 0)
    for cloud in valley.clouds.filter(one => one.origin == :viewer) {
      alive = all.first_where(story => story.cloud.id == cloud.id)?.alive() else 0
      expect valley.population.butterflies.count(one => one.cloud == cloud.id) == alive
    }

    for taste in Taste.all {
      clouds = valley.clouds.filter(
        one => one.flock.taste == taste and (kept.has(one.id) or one.origin == :wind)
      )
      expect valley.population.ledger(taste).released == clouds.sum(one => one.flock.size)
    }
  }
}
