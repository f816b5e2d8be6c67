// Where a whole valley's butterflies sleep.
import shading { Vec2, vec2 }
import ../rules/wings { Pigment, Wings, look_alike }
import ./founders
import ./land
import ./valley { Spot, Valley, add_wild_crowd, run_for, skip_to_dusk, wild_cloud }

test "by the end of the night, butterflies are asleep among their apparent kind" {
  var valley = Valley(each(1, 2, 3))
  add_wild_crowd(edit valley, founders.tiger, 40, taste: :tasty)
  run_for(edit valley, 35)
  everyone = valley.population.butterflies
  expect everyone.all(one => one.body.errand is :sleeping(_))

  var alone = 0
  for one in everyone {
    bedfellows = everyone.filter(other => other.body.bush == one.body.bush)
    expect look_alike(one.wings, bedfellows[0].wings)
    expect (one.body.at - valley.land.bushes[one.body.bush]).length() < 14
    if bedfellows.size == 1 { alone += 1 }
  }

  expect alone < everyone.size / 50
}

fn is_beside_a_stranger(valley: Valley, index: Int) -> Bool {
  one = valley.population.butterflies[index]
  others = valley.population.butterflies.filter(other => other.id != one.id)
  neighbor = others.min_by(other => (other.body.at - one.body.at).length()) else return false
  not look_alike(one.wings, neighbor.wings)
}

test "the viewer's own patterns gather with their kind too, though the bushes are taken" {
  set_time_limit(3m)
  var valley = Valley(1)
  run_for(edit valley, 20)
  for _ in 0..3 {
    for pigment in [Pigment.chalk, Pigment.ink, Pigment.ruby] {
      expect valley.release(:bitter, Wings.plain(pigment), land.size / 2)
    }
  }

  run_for(edit valley, 15)
  var misplaced = 0
  for index, one in valley.population.butterflies {
    if one.cloud != wild_cloud and is_beside_a_stranger(valley, index) { misplaced += 1 }
  }

  expect misplaced < 360 / 20
}

test "a cloud that's released after dark goes straight to roost" {
  var valley = Valley(1)
  run_for(edit valley, 28)
  expect valley.release(:tasty, founders.tiger, vec2(100, 75))
  run_for(edit valley, 7)
  expect valley.population.butterflies.count(
    one => one.cloud == 1 and one.body.errand is :sleeping(_)
  ) == 40
}

data EveningRelease { pigment: Pigment, spot: Spot, is_after_dark: Bool }

test "whatever is released, and wherever, no butterfly's seat touches a stranger's" (
  seed: u32,
  releases: [EveningRelease; 8],
) {
  set_time_limit(3m)
  var valley = Valley(seed)
  skip_to_dusk(edit valley)
  for is_after_dark in [false, true] {
    for release in releases.filter(one => one.is_after_dark == is_after_dark) {
      expect valley.release(:tasty, Wings.plain(release.pigment), release.spot.at())
    }

    valley.step()
  }

  expect_strangers_to_sleep_apart(valley)
}

fn expect_strangers_to_sleep_apart(valley: Valley) {
  var seated = List<(Wings, Vec2)>()
  for one in valley.population.butterflies {
    :homing(seat) | :sleeping(seat) = one.body.errand else panic("it has no seat")
    expect seated.count(
      ((wings, at)) => (at - seat.at).length() < 1.9 and not look_alike(wings, one.wings)
    ) == 0
    seated.push((one.wings, seat.at))
  }
}

fn seats_of(valley: Valley) -> List<Vec2> {
  valley.population.butterflies.map(one => {
    :homing(seat) | :sleeping(seat) = one.body.errand else panic("it has no seat")
    seat.at
  })
}

test "however many strays are taken back in a night, the last sleeps as near as the first" {
  set_time_limit(3m)
  var valley = Valley(1)
  run_for(edit valley, 28)
  (residents, at) = (seats_of(valley), vec2(100, 75))
  wings = each(founders.tiger, Wings.plain(:chalk))

  // Each is taken back only once the next has come, so its seats aren't the outermost.
  expect valley.release(:tasty, wings, at)
  var distances = List<F32>()
  for stray in 1..=200 {
    expect valley.release(:tasty, wings, at) and valley.take_back(stray)
    seats = seats_of(valley)
    expect seats[..residents.size] == residents
      and Set.of(seats.map(seat => "{seat.x} {seat.y}")).size == seats.size
    distances.push(seats[residents.size..].sum(seat => (seat - at).length()) / 40)
  }

  expect distances.all(distance => distance < distances[0] + 5)
}

test "whichever clouds are taken back at night, no later seat touches a stranger's" (
  seed: u32,
  moves: [(Pigment, Bool); 10],
) {
  set_time_limit(3m)
  var valley = Valley(seed)
  skip_to_dusk(edit valley)
  valley.step()
  for index, (pigment, takes_back_the_last) in moves {
    expect valley.release(:tasty, Wings.plain(pigment), land.size / 2)
    if index > 0 and takes_back_the_last { expect valley.take_back(index) }
  }

  expect_strangers_to_sleep_apart(valley)
}
