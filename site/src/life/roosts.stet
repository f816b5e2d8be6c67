// Who sleeps where tonight. Butterflies go by looks alone, so impostors sleep among their models.
import shading { Vec2, direction }
import ../rules/wings { Wings, look_alike }
import ./land { Land }

// How much farther a butterfly will fly to avoid sleeping alone, or giving up on a bush that
// strangers have taken, and to avoid each sleeper in a crowd.
const dislike_of_solitude: F32 = 15
const dislike_of_strangers: F32 = 60
const dislike_of_crowding: F32 = 0.3

// How much farther it will fly to a flower for each unit of room around it.
const love_of_room: F32 = 4

// It only looks this far, or the next of its kind would start another roost rather than follow.
const flower_range: F32 = 45

// Sleepers keep this far from a roost of strangers.
const elbow_room: F32 = 2

// A roost that has spread this far stops avoiding strangers, or its sleepers would fly all night.
// That leaves half of the meadow's seats to it, and crowding sends butterflies elsewhere long
// before those run out.
const widest_radius: F32 = 70

// Turning by this much from seat to seat packs them like a sunflower's seeds.
const golden_angle: F32 = 2.39996

// The first butterfly to choose a roost sets its `look` for the night. `bush` is the one that it's
// in, or else the nearest. `seats` counts those that have been taken or passed over, and
// `vacant` has those that were given up.
data Roost {
  at: Vec2,
  bush: Int,
  look: Wings? = none,
  sleepers: Int = 0,
  seats: Int = 0,
  vacant: List<Seat> = [],
}

pub data Seat { roost: Int, bush: Int, at: Vec2, facing: Vec2 }

pub type Roosts { all: List<Roost> }

pub fn Roosts.new(bushes: [Vec2]) -> Roosts {
  Roosts { all: List.filled_by(bushes.size, bush => Roost { at: bushes[bush], bush }) }
}

// If strangers have all the bushes nearby, a butterfly starts a roost on a flower.
pub fn Roosts.take_seat(edit self, wings: Wings, from: Vec2, meadow: Land) -> Seat {
  var chosen = @best_roost(wings, from)
  if @all[chosen].is_strange_to(wings) {
    flower = @roomiest_flower(meadow.flowers, from)
    chosen = @all.size
    @all.push(Roost { at: flower, bush: meadow.nearest_bush(flower) })
  }

  if @all[chosen].look is none { @all[chosen].look = wings }
  @all[chosen].sleepers += 1
  loop {
    seat = @all[chosen].next_seat(chosen)
    if land.depth_in_forest(seat.at) > 3 { continue }
    if @all[chosen].radius() > widest_radius or not @is_among_strangers(wings, seat.at) {
      return seat
    }
  }
}

// The next to come may have this seat, and a roost that's left empty may have any look.
pub fn Roosts.give_up(edit self, seat: Seat) {
  edit roost = @all[seat.roost]
  roost.sleepers -= 1
  roost.vacant.push(seat)
  if roost.sleepers == 0 { roost = Roost { at: roost.at, bush: roost.bush } }
}

fn Roosts.is_among_strangers(self, wings: Wings, at: Vec2) -> Bool {
  @all.any(roost => roost.distance_to(at) < elbow_room and roost.is_strange_to(wings))
}

fn Roosts.best_roost(self, wings: Wings, from: Vec2) -> Int {
  var best = 0, least = @all[0].drawback(wings, from)
  for index, roost in @all {
    drawback = roost.drawback(wings, from)
    if drawback < least { (best, least) = (index, drawback) }
  }

  best
}

// With no flower in range, a butterfly stays where it is.
fn Roosts.roomiest_flower(self, flowers: [Vec2], from: Vec2) -> Vec2 {
  near = flowers.filter(flower => (flower - from).length() < flower_range)
  near.min_by(flower => (flower - from).length() - @room_at(flower) * love_of_room) else from
}

fn Roosts.room_at(self, at: Vec2) -> F32 {
  @all.map(roost => roost.distance_to(at)).min() else panic("a meadow has bushes")
}

fn Roost.next_seat(edit self, roost: Int) -> Seat {
  if not @vacant.is_empty() { return @vacant.remove(0) }
  @seats += 1
  facing = direction(F32(@seats) * golden_angle)
  Seat { roost, bush: @bush, at: @at + facing * @radius(), facing }
}

fn Roost.radius(self) -> F32 { max(F32(@seats) - 0.6, 0).sqrt() * 1.55 }

// From its rim, so that it's negative inside.
fn Roost.distance_to(self, at: Vec2) -> F32 { (at - @at).length() - @radius() }

fn Roost.is_strange_to(self, wings: Wings) -> Bool {
  @look is some(look) and not look_alike(look, wings)
}

fn Roost.drawback(self, wings: Wings, from: Vec2) -> F32 {
  company: F32 = match @look {
    none => dislike_of_solitude
    some(look) if look_alike(look, wings) => 0
    some(_) => dislike_of_strangers
  }

  (@at - from).length() + company + F32(@sleepers) * dislike_of_crowding
}
