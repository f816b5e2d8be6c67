// Flocks that the wind drops into the valley, so that it goes on changing when nobody plays.
import shading { Vec2 }
import ../rules/mind { Taste }
import ../rules/population { Butterfly }
import ../rules/wings { Pigment, Wings }
import ./dice { Dice }
import ./flight { Body }
import ./founders

pub data Flock { taste: Taste, wings: Wings, at: Vec2, size: Size }

// Tasty butterflies that resemble some bitter resident, so the largest fashions attract the most.
pub fn impostors(residents: [Butterfly<Body>], edit dice: Dice) -> Flock? {
  models = residents.filter(one => one.taste == :bitter)
  if models.is_empty() { return none }
  model = models[dice.below(models.size)]
  Flock { taste: :tasty, wings: model.wings, at: model.body.at, size: 16 }
}

// Bitter settlers in a color that has all but left the valley, who come down where there's most
// room.
pub fn pioneers(residents: [Butterfly<Body>], bushes: [Vec2], edit dice: Dice) -> Flock? {
  bright = Pigment.all.filter(pigment => pigment is not :ink | :chalk)
  rarest = try bright.min_by(pigment => wearers(residents, pigment))
  if wearers(residents, rarest) > 30 { return none }

  at = try bushes.min_by(bush => residents.count(one => (one.body.at - bush).length() < 25))
  Flock { taste: :bitter, wings: founders.invented(rarest, edit dice), at, size: 60 }
}

fn wearers(residents: [Butterfly<Body>], pigment: Pigment) -> Int {
  residents.count(one => one.wings.panes.count(pane => pane == pigment) >= 5)
}
