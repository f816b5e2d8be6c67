// Who gets a place in the notebook when all eight are taken.
import shading { vec2 }
import ../life/clock { ticks_a_second }
import ./visit { Visit }

test "when every slot is taken, a newcomer displaces only a much smaller fashion" {
  var valley = Valley(1), fashions = Fashions(valley)
  for pigment in [Pigment.chalk, Pigment.ink, Pigment.ruby] {
    expect valley.release(:bitter, Wings.plain(pigment), vec2(50, 50))
    fashions.review(valley)
  }

  expect fashions.slot_of(Wings.plain(:ruby), wild_cloud) is none
  expect valley.release(:bitter, Wings.plain(:ruby), vec2(50, 50))
  fashions.review(valley)
  expect fashions.slot_of(Wings.plain(:ruby), wild_cloud) == 6
    and fashions.current.size == slot_count
}

test "a small crowd that's waiting for a slot doesn't hold up a large one" {
  var valley = Valley(1), fashions = Fashions(valley)
  for (pigment, clouds) in [
    (Pigment.chalk, 1),
    (Pigment.ink, 1),
    (Pigment.ruby, 1),
    (Pigment.violet, 15),
  ] {
    for _ in 0..clouds {
      expect valley.release(:bitter, Wings.plain(pigment), vec2(50, 50))
    }

    fashions.review(valley)
  }

  expect fashions.slot_of(Wings.plain(:violet), wild_cloud) is not none
}

test "whatever the order of releases, no crowd is left out for a much smaller one" (
  sizes: [u8; 8],
) {
  set_time_limit(3m)
  var valley = Valley(1), fashions = Fashions(valley)
  patterns = Pigment.all.map(pigment => Wings.plain(pigment))
  for index, wings in patterns {
    for _ in 0..sizes[index] % 5 { expect valley.release(:bitter, wings, vec2(50, 50)) }
    fashions.review(valley)
  }

  for wings in patterns.filter(pattern => fashions.slot_of(pattern, wild_cloud) is none) {
    crowd = valley.population.butterflies.count(one => one.wings == wings)
    expect crowd == 0 or fashions.current.size == slot_count
    expect fashions.current.all(fashion => fashion.wearers() >= crowd * 3 / 4)
  }
}

test "a fashion that has grown at dawn isn't displaced by a crowd that's smaller" {
  var visit = Visit(37)
  six = visit.names()
  for pigment in [Pigment.chalk, :ink, :jade] { visit.release(:bitter, Wings.plain(pigment)) }
  visit.play(2160)
  expect visit.names()[..6] == six
  expect visit.entries()[6..]
    == ["Chalk pipers, 56 bitter, 0 tasty", "Ink regents, 51 bitter, 0 tasty"]
  expect visit.ground_of(6).size > 0 and visit.mourned().is_empty()
}

test "in sixty days alone, only a much smaller fashion is displaced, and its name goes with it" {
  set_time_limit(5m)
  var visit = Visit(13), displacements = 0
  while visit.valley.time.day() <= 60 {
    before = copy visit.survey.fashions
    visit.news.clear()
    visit.play(ticks_a_second)
    expect visit.mourned().all(name => not visit.names().has(name))
    if visit.valley.time.tick == 53_190 {
      expect visit.mourned() == ["Ruby jesters"]
      expect visit.survey.fashions.current.last()?.bitter == 60
    }

    for was in before.current {
      successor = visit.survey.fashions.current.first_where(
        fashion => fashion.slot == was.slot and fashion.id != was.id
      ) else continue
      wearers = visit.valley.population.butterflies.count(
        one => before.slot_of(one.wings, one.cloud) == was.slot
      )
      expect 4 * wearers < 3 * successor.wearers()
      displacements += 1
    }
  }

  expect displacements > 0
}
