import shading { vec2 }
import ../life/clock
import ../rules/wings { Wings }

test "a fashion's exposure, recovery and end are each told once" {
  var chronicle = Chronicle(), told = List<Text>()
  for (tasty, wariness) in [
    (0, 0), (0, 90), (80, 60), (90, 40), (90, 55), (70, 45), (9, 80), (9, 85),
  ] {
    told += chronicle.fashion_news([
      Fashion {
        id: 0,
        slot: 0,
        wings: Wings.plain(:ruby),
        bitter: 50,
        tasty,
        wariness,
        has_tasted_good: tasty > 0,
      },
    ])
  }

  expect told
    == ["The birds have seen through the Ruby heralds.", "The birds fear the Ruby heralds again."]
  expect chronicle.fashion_news([]) == ["The Ruby heralds have gone out of fashion."]
  expect chronicle.fashion_news([]).is_empty()
}

test "the end of the viewer's hopeless cloud is told, and so is the coming of the wind's" {
  var valley = Valley(1), chronicle = Chronicle(), tales = Stories(), told = List<Text>()
  expect valley.release(:tasty, Wings.plain(:chalk), vec2(100, 75))
  for _ in 0..4 * clock.ticks_a_day {
    valley.step()
    tales.follow(valley)
    told += chronicle.cloud_news(valley, tales)
  }

  expect told.sorted()
    == ["The wind has brought 16 impostors.", "Your cloud from day 1 has died out, after 0.5 days."]
}
