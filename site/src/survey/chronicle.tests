import shading { vec2 }
import ../life/clock { ticks_a_second }
import ../life/dice { Dice }
import ../rules/wings { Wings, look_alike }
import ./draws { Arrival, draw_visit, draw_wings, rival_crowds }
import ./visit { Visit }

test "a fashion's exposure, recovery and end are each told once" {
  var chronicle = Chronicle(), told = List<Text>()
  for (tasty, wariness) in [
    (0, 0), (0, 90), (80, 60), (90, 40), (90, 55), (70, 45), (9, 80), (9, 85),
  ] {
    told += chronicle.fashion_news([
      Fashion {
        id: 0,
        slot: 0,
        wings: Wings.plain(:ruby),
        bitter: 50,
        tasty,
        wariness,
        has_tasted_good: tasty > 0,
      },
    ])
  }

  expect told
    == ["The birds have seen through the Ruby heralds.", "The birds fear the Ruby heralds again."]
  expect chronicle.fashion_news([]) == ["The Ruby heralds have gone out of fashion."]
  expect chronicle.fashion_news([]).is_empty()
}

test "the end of the viewer's hopeless cloud is told, and so is the coming of the wind's" {
  var valley = Valley(1), chronicle = Chronicle(), tales = Stories(), told = List<Text>()
  expect valley.release(:tasty, Wings.plain(:chalk), vec2(100, 75))
  for _ in 0..4 * clock.ticks_a_day {
    valley.step()
    tales.follow(valley)
    told += chronicle.cloud_news(valley, tales)
  }

  expect told.sorted()
    == ["The wind has brought 16 impostors.", "Your cloud from day 1 has died out, after 0.5 days."]
}

test "there's no news that the birds have seen through a bluff that came while they slept" {
  var visit = Visit(1)
  while not visit.valley.time.is_night() { visit.play(ticks_a_second) }
  visit.news.clear()
  visit.release_unnoticed(:tasty, Wings.plain(:chalk))
  visit.play(ticks_a_second)
  expect visit.news == []
}

test "whatever is released, birds only see through a bluff that they've tasted" (
  arrivals: [Arrival; 4],
) {
  set_time_limit(5m)
  var visit = Visit(1)
  for index, arrival in arrivals {
    arrival.bring(rival_crowds[index], edit visit)
    visit.news.clear()
    visit.play(ticks_a_second)
    meals = visit.valley.birds.flat_map(bird => bird.mind.meals)
    for fashion in visit.survey.fashions.current {
      is_tasted = meals.any(meal => meal.taste == :tasty and look_alike(meal.wings, fashion.wings))
      expect is_tasted or not visit.news.has("The birds have seen through the {fashion.name()}.")
    }
  }
}

// The page shows the latest three notices.
fn shows_a_listed_name_as_gone(visit: Visit) -> Bool {
  showing = visit.news[max(visit.news.size - 3, 0)..]
  visit.names().any(name => showing.has("The {name} have gone out of fashion."))
}

test "as clouds come and go, a name isn't listed while the notice of its end can be showing" (
  seed: u32,
) {
  set_time_limit(5m)
  var dice = Dice(seed), visit = draw_visit(edit dice)
  for _ in 0..20 {
    cloud = visit.release(:bitter, draw_wings(visit.valley, edit dice))
    expect not shows_a_listed_name_as_gone(visit)
    visit.play(ticks_a_second)
    expect not shows_a_listed_name_as_gone(visit)
    if dice.chance(0.7) { visit.take_back(cloud) }
    expect not shows_a_listed_name_as_gone(visit)
  }
}
