import ./visit { Visit }

fn chart_of(visit: Visit) -> List<(Int, Int)> {
  visit.survey.history.map(count => (count.bitter, count.tasty))
}

test "the census's chart keeps its counts of a cloud that's taken back, and spans thirty days" {
  set_time_limit(5m)
  var visit = Visit(1)
  stray = visit.release(:bitter, Wings.plain(:chalk))
  visit.play(400)
  counts: List<(Int, Int)> = [(760, 101), (765, 92), (750, 84)]
  expect chart_of(visit) == counts and visit.valley.population.alive(:bitter) == 750

  visit.take_back(stray)
  expect chart_of(visit) == counts and visit.valley.population.alive(:bitter) == 716
  visit.play_until(540)
  expect chart_of(visit) == counts + [(711, 79)]
  visit.play_until(40 * ticks_a_day)
  expect chart_of(visit).size == 180
}
