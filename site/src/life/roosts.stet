// Who sleeps where tonight. Butterflies go by looks alone, so impostors sleep among their models.
import shading { Vec2, direction }
import ../rules/wings { Wings, look_alike }

// How much farther a butterfly will fly to avoid sleeping alone, or among strangers, and to avoid
// each sleeper in a crowd.
const dislike_of_solitude: F32 = 15
const dislike_of_strangers: F32 = 60
const dislike_of_crowding: F32 = 0.3

// Turning by this much from seat to seat packs them like a sunflower's seeds.
const golden_angle: F32 = 2.39996

// The first butterfly to choose a bush sets its `look` for the night.
data Roost { at: Vec2, look: Wings? = none, sleepers: Int = 0 }

pub data Seat { bush: Int, at: Vec2, facing: Vec2 }

pub type Roosts { by_bush: List<Roost> }

pub fn Roosts.new(bushes: [Vec2]) -> Roosts { Roosts { by_bush: bushes.map(at => Roost { at }) } }

pub fn Roosts.take_seat(edit self, wings: Wings, from: Vec2) -> Seat {
  bush = @best_bush(wings, from)
  edit roost = @by_bush[bush]
  if roost.look is none { roost.look = wings }
  roost.sleepers += 1

  facing = direction(F32(roost.sleepers) * golden_angle)
  Seat { bush, at: roost.at + facing * ((F32(roost.sleepers) - 0.6).sqrt() * 1.55), facing }
}

fn Roosts.best_bush(self, wings: Wings, from: Vec2) -> Int {
  var best = 0, least = @by_bush[0].drawback(wings, from)
  for bush, roost in @by_bush {
    drawback = roost.drawback(wings, from)
    if drawback < least { (best, least) = (bush, drawback) }
  }

  best
}

fn Roost.drawback(self, wings: Wings, from: Vec2) -> F32 {
  company: F32 = match @look {
    none => dislike_of_solitude
    some(look) if look_alike(look, wings) => 0
    some(_) => dislike_of_strangers
  }

  (@at - from).length() + company + F32(@sleepers) * dislike_of_crowding
}
