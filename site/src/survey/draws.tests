// What the survey's drawn tests are made from.
import ../life/clock { ticks_a_second }
import ../life/dice { Dice }
import ../life/founders
import ../life/valley { Spot, Valley, add_wild_crowd, sanctuary }
import ../rules/mind { Taste }
import ../rules/panes { painted }
import ../rules/wings { Pane, Pigment, Wings, pane_count }
import ./survey { review_again }
import ./visit { Visit }

// Crowds in plain colors, and how many clouds each has. In a new valley the first two fill the
// slots, and the others are large enough to displace them.
pub const rival_crowds = [
  (Pigment.chalk, 1),
  (Pigment.ink, 1),
  (Pigment.ruby, 2),
  (Pigment.violet, 3),
]

// What a crowd tastes like, and where it comes down.
pub data Arrival { taste: Taste, spot: Spot }

pub fn Arrival.bring(self, crowd: (Pigment, Int), edit visit: Visit) {
  (pigment, clouds) = crowd
  for _ in 0..clouds {
    visit.release_unnoticed(@taste, Wings.plain(pigment), @spot.at())
  }
}

// Wings that are up to seven panes off some living butterfly's.
pub fn draw_wings(valley: Valley, edit dice: Dice) -> Wings {
  living = valley.population.butterflies
  model = if living.is_empty() { founders.tiger } else { living[dice.below(living.size)].wings }
  (first, count) = (dice.below(pane_count), dice.below(8))
  pigment = Pigment.all[dice.below(Pigment.all.size)]
  painted(model, pigment, List.filled_by(count, k => Pane((first + k) % pane_count)))
}

// A valley of small crowds and young clouds in related patterns, whose fashions are easily upset.
pub fn draw_visit(edit dice: Dice) -> Visit {
  var valley = sanctuary()
  for _ in 0..dice.below(40) {
    add_wild_crowd(edit valley, draw_wings(valley, edit dice), 1 + dice.below(20))
  }

  var visit = Visit.to(valley)
  for _ in 0..dice.below(3) { visit.release(:tasty, draw_wings(visit.valley, edit dice)) }

  // Each review can move the fashions on a step, and these let them come to rest.
  for _ in 0..8 { review_again(edit visit.survey, visit.valley) }
  visit.play(ticks_a_second)
  visit
}
