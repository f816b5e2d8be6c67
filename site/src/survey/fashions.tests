import shading { vec2 }
import ../life/clock
import ../life/founders
import ../rules/panes { painted }

test "a new valley has its six founding fashions, which no bird is wary of yet" {
  current = Fashions(Valley(1)).current
  expect current.map(fashion => (fashion.bitter, fashion.tasty))
    == [(135, 0), (135, 0), (100, 70), (123, 25), (135, 0), (132, 6)]
  expect founders.all.all(wings => current.any(fashion => fashion.wings == wings))
  expect current.all(fashion => fashion.wariness == 0)
}

test "a near copy joins a fashion, and a new pattern starts its own" {
  var valley = Valley(1), fashions = Fashions(valley)
  first = copy fashions.current[0]
  near_copy = painted(first.wings, :jade, [panes.fore_root, panes.fore_front_band])
  expect valley.release(:tasty, near_copy, vec2(50, 50))
  expect valley.release(:tasty, Wings.plain(:chalk), vec2(50, 50))
  fashions.review(valley)
  expect fashions.current[0] == Fashion { ..first, tasty: 40 }
  expect fashions.current.size == 7
  expect fashions.current[6].name() == "Chalk pipers" and fashions.current[6].tasty == 40
}

test "when every slot is taken, a newcomer displaces only a much smaller fashion" {
  var valley = Valley(1), fashions = Fashions(valley)
  for pigment in [Pigment.chalk, Pigment.ink, Pigment.ruby] {
    expect valley.release(:bitter, Wings.plain(pigment), vec2(50, 50))
    fashions.review(valley)
  }

  expect fashions.slot_of(Wings.plain(:ruby), wild_cloud) is none
  expect valley.release(:bitter, Wings.plain(:ruby), vec2(50, 50))
  fashions.review(valley)
  expect fashions.slot_of(Wings.plain(:ruby), wild_cloud) == 6
    and fashions.current.size == slot_count
}

test "a small crowd that's waiting for a slot doesn't hold up a large one" {
  var valley = Valley(1), fashions = Fashions(valley)
  for (pigment, clouds) in [
    (Pigment.chalk, 1),
    (Pigment.ink, 1),
    (Pigment.ruby, 1),
    (Pigment.violet, 15),
  ] {
    for _ in 0..clouds {
      expect valley.release(:bitter, Wings.plain(pigment), vec2(50, 50))
    }

    fashions.review(valley)
  }

  expect fashions.slot_of(Wings.plain(:violet), wild_cloud) is not none
}

test "whatever the order of releases, no crowd is left out for a much smaller one" (
  sizes: [u8; 8],
) {
  set_time_limit(3m)
  var valley = Valley(1), fashions = Fashions(valley)
  patterns = Pigment.all.map(pigment => Wings.plain(pigment))
  for index, wings in patterns {
    for _ in 0..sizes[index] % 5 { expect valley.release(:bitter, wings, vec2(50, 50)) }
    fashions.review(valley)
  }

  for wings in patterns.filter(pattern => fashions.slot_of(pattern, wild_cloud) is none) {
    crowd = valley.population.butterflies.count(one => one.wings == wings)
    expect crowd == 0 or fashions.current.size == slot_count
    expect fashions.current.all(fashion => fashion.wearers() >= crowd * 3 / 4)
  }
}

test "when the nicknames come round again, a newcomer doesn't take one that's in use" {
  var valley = Valley(1), fashions = Fashions { ..Fashions(valley), next_id: nicknames.size }
  expect valley.release(:bitter, Wings.plain(:ruby), vec2(50, 50))
  fashions.review(valley)
  expect fashions.current[0].name() == "Ruby heralds"
  expect fashions.current[6].name() == "Ruby pipers"
}

test "the birds are soon wary of an honest fashion, and less so of one that's full of impostors" {
  var valley = Valley(1)
  while Fashions(valley).current.all(fashion => fashion.tasty < 2 * fashion.bitter) {
    for _ in 0..clock.ticks_a_day { valley.step() }
  }

  current = Fashions(valley).current
  honest = current.min_by(fashion => fashion.tasty) else panic("no fashions")
  bluffing =
    current.max_by(fashion => 100 * fashion.tasty / fashion.wearers()) else panic("no fashions")
  expect honest.wariness > 75 and bluffing.wariness < honest.wariness - 15
}

test "left alone for sixty days, a valley keeps several fashions, while impostors boom and bust" {
  set_time_limit(5m)
  var valley = Valley(each(1, 2)), fashions = Fashions(valley), peak = 0, has_crashed = false
  for _ in 0..60 {
    for _ in 0..clock.ticks_a_day { valley.step() }
    fashions.review(valley)
    everyone = valley.population.butterflies.size
    expect 300 < everyone < 2000
    expect fashions.current.size >= 3
    expect fashions.current.sum(fashion => fashion.wearers()) > everyone * 3 / 4

    tasty = valley.population.alive(:tasty)
    peak = max(peak, tasty)
    if tasty < peak / 2 { has_crashed = true }
  }

  expect peak > 300 and has_crashed
}

expect founders.all.map(wings => keynote(wings)) == [:amber, :ruby, :azure, :lemon, :violet, :jade]
