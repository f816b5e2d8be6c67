import ../life/clock { ticks_a_day, ticks_a_second }
import ../life/valley { keep_birds_fooled }
import ../rules/wings { Pigment, Wings }
import ./draws { Arrival, rival_crowds }
import ./visit { Visit }

test "a new fashion takes over the map where it's released, and nowhere else" {
  var valley = Valley(1), fashions = Fashions(valley), patchwork = Patchwork(valley, fashions)
  for _ in 0..4 {
    expect valley.release(:tasty, Wings.plain(:chalk), vec2(162, 42))
  }

  fashions.review(valley)
  for _ in 0..240 {
    valley.step()
    patchwork.follow(valley, fashions)
  }

  (here, far) = (patchwork.cells[10 * columns + 40], patchwork.cells[30 * columns + 10])
  expect here.crowds.all(crowd => crowd <= here.crowds[6])
  expect here.impostors[6] == here.crowds[6] and here.crowds[6] > 0
  expect far.crowds[6] == 0
}

test "a new fashion doesn't inherit the ground of the one that it displaces" {
  var visit = Visit(1)
  for (pigment, clouds, at) in [
    (Pigment.chalk, 1, vec2(20, 20)),
    (Pigment.ink, 2, vec2(180, 20)),
    (Pigment.ruby, 2, vec2(180, 130)),
  ] {
    for _ in 0..clouds { visit.release_unnoticed(:bitter, Wings.plain(pigment), at) }
    visit.play(3 * ticks_a_second)
  }

  ground = visit.ground_of(8)
  expect ground.size > 0
  expect ground.count(cell => cell / columns < rows / 2) == 0
}

test "wherever fashions come and go, the map has each only near its own wearers" (
  arrivals: [Arrival; 4],
) {
  set_time_limit(5m)
  var visit = Visit(1)
  for index, arrival in arrivals {
    arrival.bring(rival_crowds[index], edit visit)
    visit.play(ticks_a_second)
  }

  for slot in 0..slot_count {
    wearers = visit.valley.population.butterflies.filter(
      one => visit.survey.fashions.slot_of(one.wings, one.cloud) == slot
    )
    for index, cell in visit.survey.patchwork.cells {
      at = vec2(F32(index % columns), F32(index / columns)) * cell_size
      expect cell.crowds[slot] < 0.6 or wearers.any(one => (one.body.at - at).length() < 50)
      expect cell.impostors[slot] <= cell.crowds[slot]
    }
  }
}

data Fortune { wariness: Int, ground: Set<Int>, rivals_ground: List<Set<Int>> }

// How the middle fashion stands after each of eleven days, if 120 impostors join it on the second.
fn fortunes(seed: u32, can_wear_thin: Bool) -> List<Fortune> {
  var visit = Visit(seed), days = List<Fortune>()
  wings = copy visit.survey.fashions.current[0].wings
  for day in 1..=11 {
    if day == 2 {
      for at in [vec2(90, 65), vec2(110, 65), vec2(100, 85)] {
        visit.release_unnoticed(:tasty, wings, at)
      }
    }

    for _ in 0..ticks_a_day {
      visit.play(1)
      if not can_wear_thin { keep_birds_fooled(edit visit.valley, wings) }
    }

    current = visit.survey.fashions.current
    days.push(Fortune {
      wariness: current.first_where(fashion => fashion.id == 0)?.wariness else 0,
      ground: visit.ground_of(0),
      rivals_ground: current
        .filter(fashion => fashion.id != 0)
        .map(fashion => visit.ground_of(fashion.id)),
    })
  }

  days
}

test "a fashion spreads while its bluff holds, and loses ground to rivals because it wears thin" {
  set_time_limit(5m)
  seed: u32 = each(1, 2, 3, 4)
  days = fortunes(seed, true)
  (honest, booming, exposed, last) = (days[0], days[4], days[6], days[10])
  expect booming.ground.size > honest.ground.size * 5 / 4
  expect honest.wariness > 80 and exposed.wariness < 50
  expect last.ground.size < booming.ground.size * 2 / 3
  annexed = booming.ground.count(cell => last.rivals_ground.any(ground => ground.has(cell)))
  expect annexed > booming.ground.size / 3

  // The same impostors cost it no ground if the birds never find them out.
  fooled = fortunes(seed, false)[10]
  expect fooled.wariness > 70 and fooled.ground.size > booming.ground.size
}
