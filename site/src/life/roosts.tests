import shading { vec2 }
import ../rules/panes
import ../rules/wings { Pigment, pane_count }
import ./dice { Dice }

const amber = Wings.plain(:amber)

test "a butterfly passes an empty bush to join its kind, and leaves strangers for an empty one" {
  meadow = Land { trees: [], bushes: [vec2(50, 50), vec2(60, 50), vec2(140, 50)], flowers: [] }
  var roosts = Roosts(meadow.bushes)
  first = roosts.take_seat(amber, vec2(50, 50), meadow)
  cousin = roosts.take_seat(amber.repainted(panes.fore_front_tip, :ink), vec2(60, 50), meadow)
  stranger = roosts.take_seat(Wings.plain(:azure), vec2(50, 50), meadow)
  expect (first.bush, cousin.bush, stranger.bush) == (0, 0, 1)
  expect (first.at - cousin.at).length() > 2
}

test "with no bush left, a stranger starts a roost on a flower that has room, and its kind follow" {
  meadow = Land { trees: [], bushes: [vec2(50, 50)], flowers: [vec2(52, 50), vec2(70, 50)] }
  var roosts = Roosts(meadow.bushes)
  _ = roosts.take_seat(amber, vec2(50, 50), meadow)
  for _ in 0..3 {
    seat = roosts.take_seat(Wings.plain(:azure), vec2(50, 50), meadow)
    expect seat.bush == 0 and (seat.at - vec2(70, 50)).length() < 3
  }

  expect roosts.all.size == 2
}

// The work of finding a seat grows with the number of roosts.
test "a valleyful of strangers in one spot start few roosts, and none sleeps out of sight" {
  set_time_limit(3m)
  from = each(vec2(3, 3), vec2(100, 3), vec2(100, 75))
  var dice = Dice(each(1, 2))
  meadow = Land(edit dice)
  var roosts = Roosts(meadow.bushes)
  for cloud in 1..=60 {
    var wings = amber
    for pane in 0..pane_count { wings.panes[pane] = Pigment.all[dice.below(8)] }
    seats = List.filled_by(40, _ => roosts.take_seat(wings, from, meadow))
    expect roosts.all.size <= meadow.bushes.size + cloud
    expect seats.all(seat => land.depth_in_forest(seat.at) < 6)
  }
}

test "a seat that's given up goes to the next comer, and an emptied bush even to a stranger" {
  meadow = Land { trees: [], bushes: [vec2(50, 50), vec2(60, 50)], flowers: [] }
  var roosts = Roosts(meadow.bushes)
  seats = List.filled_by(3, _ => roosts.take_seat(amber, vec2(50, 50), meadow))
  roosts.give_up(seats[1])
  expect roosts.take_seat(amber, vec2(50, 50), meadow) == seats[1]

  for seat in seats { roosts.give_up(seat) }
  expect roosts.take_seat(Wings.plain(:azure), vec2(50, 50), meadow) == seats[0]
}
