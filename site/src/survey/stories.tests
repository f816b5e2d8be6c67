import shading { vec2 }
import ../life/clock { ticks_a_second }
import ../life/founders
import ../life/valley { run_for, sanctuary, set_ticks_left }
import ../rules/mind { Taste }
import ./survey { Survey }

const amber = Wings.plain(:amber)
const one_off = amber.repainted(0, :jade)
const other_one_off = amber.repainted(1, :jade)
const two_off = one_off.repainted(1, :jade)

// All who wear this cloud's wings will die at the next tick, unless they're born in it.
fn end_cloud(edit valley: Valley, cloud: Int) {
  for one in valley.population.butterflies.filter(one => one.cloud == cloud) {
    set_ticks_left(edit valley, one.wings, 1)
  }
}

test tenths_of_days {
  0    => 0
  107  => 0
  108  => 1
  1079 => 9
  2520 => 23
}

test "the commonest wings are the most worn, then the nearer the painting, then the first" {
  crowd = List.filled(5, amber) + List.filled(7, two_off) + List.filled(7, one_off)
  expect commonest(crowd, amber) == one_off
  expect commonest(crowd + [two_off], amber) == two_off
  expect commonest([other_one_off, one_off, one_off, other_one_off], amber) == other_one_off
  expect commonest([], amber) is none
}

test "a story stops at its cloud's last death, and the news gives the same days" {
  var valley = sanctuary(), findings = Survey(valley), news = List<Text>()
  while valley.time.tick < 9 * ticks_a_second { valley.step() }
  expect valley.release(:tasty, amber, vec2(100, 75))
  findings.notice_release(valley)
  while valley.time.tick < (2 * 36 + 21) * ticks_a_second {
    expect findings.stories.all[0].alive() > 0
    if valley.time.tick == (2 * 36 + 21) * ticks_a_second - 1 { end_cloud(edit valley, 1) }
    valley.step()
    news += findings.follow(valley)
  }

  ended = copy findings.stories.all[0]
  expect ended.alive() == 0 and ended.days() == "2.3 days" and ended.peak > 40
  for _ in 0..10 * ticks_a_day {
    valley.step()
    news += findings.follow(valley)
  }

  expect findings.stories.all == [ended]
  expect news.filter(line => line.starts_with("Your"))
    == ["Your cloud from day 1 has died out, after 2.3 days."]
}

// The ticket's rule, by counting every pair and asking each butterfly its age.
fn plain_commonest(valley: Valley, cloud: Cloud) -> Wings? {
  living = valley.population.butterflies.filter(one => one.cloud == cloud.id)
  living
    .sorted_by(
      one => (
        -living.count(other => other.wings == one.wings),
        difference(one.wings, cloud.flock.wings),
        -one.body.age,
      )
    )
    .first()?.wings
}

test "at every tick, each story agrees with a plain watch on its butterflies" {
  set_time_limit(5m)
  var valley = Valley(each(1, 2, 3)), tales = Stories()
  home = valley.population.butterflies.first_where(one => one.wings == founders.morpho)?.body.at
    else panic("no morpho")
  rough = founders.morpho.repainted(0, :ruby).repainted(1, :ruby).repainted(2, :ruby)
  expect valley.release(:tasty, rough, home) and valley.release(:bitter, amber, home)

  var counts: List<List<Int>> = [[40], [40]], last_wings: List<Wings> = [rough, amber]
  for _ in 0..6 * ticks_a_day {
    valley.step()
    tales.follow(valley)
    expect tales.all.map(story => story.cloud.id) == [1, 2]
    for index, story in tales.all {
      alive = valley.population.butterflies.count(one => one.cloud == story.cloud.id)
      if counts[index].last() != 0 { counts[index].push(alive) }
      if plain_commonest(valley, story.cloud) is some(wings) { last_wings[index] = wings }
      expect story.alive() == alive and story.ticks == counts[index].size - 1
      expect story.peak == counts[index].max() and story.peak == story.curve.points.max()
      expect story.commonest == last_wings[index]
    }
  }

  expect tales.all[0].alive() == 0
}

test "a dead cloud keeps the last wings that it had, though they aren't the painting" {
  var valley = sanctuary(), tales = Stories()
  expect valley.release(:tasty, amber, vec2(100, 75))
  while valley.time.day() == 1 { valley.step() }
  mutant = copy valley.population.butterflies.first_where(one => one.wings != amber)?.wings
    else panic("no child is a mutant")
  for one in copy valley.population.butterflies {
    set_ticks_left(edit valley, one.wings, if one.wings == mutant { 3 } else { 2 })
  }

  for expected in [amber, mutant, mutant, mutant] {
    valley.step()
    tales.follow(valley)
    expect tales.all[0].commonest == expected
  }

  expect tales.all[0].alive() == 0
}

// Releases a cloud, and watches it for this many ticks. If it's doomed, they all die at the last.
fn watch_cloud(
  edit valley: Valley,
  edit tales: Stories,
  taste: Taste,
  ticks: Int,
  is_doomed: Bool,
) {
  expect valley.release(taste, amber, vec2(100, 75))
  tales.follow(valley)
  cloud = valley.clouds.size
  for tick in 1..=ticks {
    if is_doomed and tick == ticks { end_cloud(edit valley, cloud) }
    valley.step()
    tales.follow(valley)
  }
}

test "the record stands against shorter, equal and bitter clouds, until a tasty one outlasts it" {
  set_time_limit(3m)
  var valley = sanctuary(), tales = Stories()
  expect tales.record() is none

  // So that no cloud ends at dawn, when children hatch.
  valley.step()
  watch_cloud(edit valley, edit tales, :tasty, 4 * ticks_a_day, true)
  for _ in 0..13 { watch_cloud(edit valley, edit tales, :tasty, 50, true) }
  watch_cloud(edit valley, edit tales, :bitter, 9 * ticks_a_day, true)
  watch_cloud(edit valley, edit tales, :tasty, 4 * ticks_a_day, false)
  expect [0, 14, 15].map(index => tales.all[index].days()) == ["4.0 days", "9.0 days", "4.0 days"]
  expect tales.record() == 0

  valley.step()
  tales.follow(valley)
  expect tales.record() == 15 and tales.all[15].alive() > 0
}

test "when the record is taken back, it goes to the best tasty cloud that's left, living or dead" {
  var valley = sanctuary(), tales = Stories()
  watch_cloud(edit valley, edit tales, :tasty, 50, true)
  watch_cloud(edit valley, edit tales, :tasty, 90, true)
  watch_cloud(edit valley, edit tales, :bitter, 10, false)
  watch_cloud(edit valley, edit tales, :tasty, 200, false)
  watch_cloud(edit valley, edit tales, :tasty, 20, false)
  expect tales.record() == 3
  others = tales.all.filter(story => story.cloud.id != 4)

  expect valley.take_back(4)
  tales.forget_taken_back(valley)
  expect tales.all == others and tales.record() == 1
}

type Move = release(Taste) | take_back(which: u8) | play(ticks: u8) | end_all

test "whatever is released and taken back, the stories and the census tell of just the rest" (
  moves: [Move; 24],
) {
  set_time_limit(5m)
  var valley = sanctuary(), findings = Survey(valley), kept = List<Int>(), deaths_told = 0

  // So that dusk and dawn both come soon.
  run_for(edit valley, 24)
  for move in moves {
    match move {
      :release(taste) => {
        expect valley.release(taste, amber, vec2(100, 75))
        findings.notice_release(valley)
        kept.push(valley.clouds.size)
      }
      :take_back(which) => {
        id = Int(which) % (valley.clouds.size + 1)
        story = findings.stories.all.first_where(one => one.cloud.id == id)
        is_offered = story is some(one) and one.alive() > 0 and one.days().starts_with("0.")
        expect valley.take_back(id) == is_offered
        findings.notice_take_back(valley)
        if is_offered { kept.retain(other => other != id) }
      }
      :play(ticks) => for _ in 0..ticks {
        valley.step()
        deaths_told += findings.follow(valley).count(line => line.contains("died out"))
      }
      :end_all => set_ticks_left(edit valley, amber, 1)
    }

    all = findings.stories.all
    expect all.map(story => story.cloud.id) == kept
    expect deaths_told <= all.count(story => story.alive() == 0)
    for cloud in valley.clouds.filter(one => one.is_viewers) {
      alive = all.first_where(story => story.cloud.id == cloud.id)?.alive() else 0
      expect valley.population.butterflies.count(one => one.cloud == cloud.id) == alive
    }

    for taste in Taste.all {
      clouds = valley.clouds.filter(
        one => one.flock.taste == taste and (kept.has(one.id) or not one.is_viewers)
      )
      expect valley.population.ledger(taste).released == clouds.sum(one => one.flock.size)
    }
  }
}
