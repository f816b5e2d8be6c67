// Drawn strays, each compared with a survey that never sees it.
import ../life/clock { ticks_a_second }
import ../life/dice { Dice }
import ../life/valley { Valley }
import ../rules/wings { look_alike }
import ./draws { draw_visit, draw_wings }
import ./fashions { Fashion }
import ./survey { Survey }
import ./visit { Visit }

// A stray has been taken back in `visit`. `control` has surveyed the same valley without ever
// seeing it. `before` and `during` have the fashions as it was released, and as it was taken back.
data Experiment { visit: Visit, control: Survey, before: List<Fashion>, during: List<Fashion> }

fn without(valley: Valley, cloud: Int) -> Valley {
  var rest = copy valley
  expect rest.take_back(cloud)
  rest
}

fn draw_experiment(edit dice: Dice, later_clouds: Int) -> Experiment {
  var visit = draw_visit(edit dice), control = copy visit.survey
  before = copy control.fashions.current
  stray = visit.release(:tasty, draw_wings(visit.valley, edit dice))
  for _ in 0..later_clouds {
    visit.release(:tasty, draw_wings(visit.valley, edit dice))
    control.notice_release(without(visit.valley, stray))
  }

  for _ in 0..dice.below(3) * ticks_a_second {
    visit.play(1)
    _ = control.follow(without(visit.valley, stray))
  }

  during = copy visit.survey.fashions.current
  visit.take_back(stray)
  control.notice_take_back(visit.valley)
  Experiment { visit, control, before, during }
}

fn lists(listed: [Fashion], fashion: Fashion) -> Bool {
  listed.any(other => other.id == fashion.id)
}

test "a stray's fashion outlasts it only if a like one starts where the stray is never seen" (
  seed: u32,
) {
  set_time_limit(5m)
  var dice = Dice(seed)
  for _ in 0..5 {
    later_clouds = dice.below(2)
    Experiment { visit, control, before, during } = draw_experiment(edit dice, later_clouds)
    started_anyway = control.fashions.current.filter(fashion => not lists(before, fashion))
    unexplained = visit.survey.fashions.current
      .filter(fashion => lists(during, fashion) and not lists(before, fashion))
      .count(fashion => started_anyway.all(other => not look_alike(other.wings, fashion.wings)))

    // A fashion that stays displaced leaves a slot, and wearers, for one that couldn't have
    // started.
    displaced = control.fashions.current.count(
      fashion => lists(before, fashion) and not lists(during, fashion)
    )
    expect unexplained
      <= if before.size + later_clouds < fashions.slot_count { 0 } else { displaced }
  }
}

test "an earlier fashion that a stray doesn't displace fares as it does where it's never seen" (
  seed: u32,
) {
  set_time_limit(5m)
  var dice = Dice(seed)
  for _ in 0..5 {
    Experiment { visit, control, before, during } = draw_experiment(edit dice, 0)
    if before.size == fashions.slot_count and during.any(fashion => not lists(before, fashion)) {
      continue
    }

    for fashion in control.fashions.current.filter(fashion => lists(before, fashion)) {
      expect visit.survey.fashions.current.has(fashion) and not visit.mourned().has(fashion.name())

      // What the stray added to its patch is left to fade.
      for index, cell in control.patchwork.cells {
        expect visit.survey.patchwork.cells[index].crowds[fashion.slot] >= cell.crowds[fashion.slot]
      }
    }
  }
}
