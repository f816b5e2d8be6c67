// How a bird patrols and hunts. It's shown Sightings and never Butterflies, so it can't see a
// taste.
import shading { Vec2, direction }
import ../rules/mind { Mind, starving }
import ../rules/population { Sighting }
import ../rules/wings { Wings }
import ./clock { Time, tick_seconds }
import ./dice { Dice }
import ./land

part proofs/bird

const territory_radius: F32 = 22
pub const sight_radius: F32 = 11
const beak_reach: F32 = 2.4

const gliding_speed: F32 = 10
const diving_speed: F32 = 23

// A bird looks about it, and feels a pang of hunger, once in this many ticks.
const glance_ticks = 8
const longest_chase = 60
const mouthful_ticks = 18

pub type Activity =
  | patrolling(toward: Vec2)
  | chasing(prey: Int, ticks_left: Int)
  | tasting(ticks_left: Int)
  | going_home
  | nesting

// `wingbeat` is an angle, which turns faster as the bird works harder.
pub type Bird {
  pub mind: Mind = Mind(),
  pub readonly nest: Vec2,
  pub readonly at: Vec2,
  pub readonly heading: Vec2,
  pub readonly speed: F32 = 0,
  pub readonly wingbeat: F32 = 0,
  pub readonly activity: Activity = :nesting,
  until_glance: Int,
}

pub fn Bird.new(nest: Vec2, edit dice: Dice) -> Bird {
  heading = direction(dice.between(-3, 3))
  Bird { nest, at: nest, heading, until_glance: dice.below(glance_ticks) }
}

// The id of the butterfly that it's chasing.
pub spec fn Bird.prey(self) -> Int? {
  if @activity is :chasing(id, _) { id } else { none }
}

// The birds differ in nothing but their minds.
pub spec fn Bird.flies_as(self, other: Bird) -> Bool {
  identical(other, Bird { ..self, mind: other.mind })
}

spec fn Bird.squared_distance(self, seen: Sighting) -> F32 { (seen.at - @at).length_squared() }

spec fn Bird.is_tempted_by(self, seen: Sighting) -> Bool {
  @squared_distance(seen) < sight_radius * sight_radius and @mind.would_attack(seen.wings)
}

// It's chasing a butterfly that tempts it, and none that does is nearer.
spec fn Bird.is_after_the_nearest(self, sightings: [Sighting]) -> Bool {
  any chosen in sightings {
    @prey() == chosen.id and @is_tempted_by(chosen) and every other in sightings {
      not (@is_tempted_by(other) and @squared_distance(other) < @squared_distance(chosen))
    }
  }
}

// Returns the id of the butterfly that the bird has just snapped at, if it has.
pub fn Bird.step(edit self, sightings: [Sighting], time: Time, edit dice: Dice) -> Int? {
  // It only starts a chase after wings that it would attack, and then never changes its prey.
  claim if @prey() is not none and @prey() != old @prey() {
    old @activity is :patrolling(_) and @is_after_the_nearest(sightings)
  }

  // Nor does it pass up such wings when it looks about.
  spec looks_about =
    old @activity is :patrolling(_) and old @until_glance <= 1 and not time.is_night()
  claim if looks_about and @prey() is none {
    every seen in sightings { not @is_tempted_by(seen) }
  }

  // It snaps only at the butterfly that it chose, by day, and once that's within reach.
  claim if result is some(id) {
    old @prey() == id
      and @prey() == id
      and not time.is_night()
      and any seen in sightings { seen.id == id and (seen.at - @at).length() < beak_reach }
  }

  // It learns nothing from flying and looking.
  claim @mind.meals == old @mind.meals
  claim if not looks_about { identical(@mind, old @mind) }

  if time.is_night() and @activity is :patrolling(_) | :chasing(_, _) { @activity = :going_home }
  match @activity {
    :nesting => if not time.is_night() and dice.chance(0.04) { @patrol(edit dice) }
    :going_home => @fly_home()
    :patrolling(toward) => {
      @fly(toward, gliding_speed, 0.08)
      if (toward - @at).length() < 9 { @patrol(edit dice) }
      @glance(sightings)
    }
    :chasing(_, 0) | :tasting(0) => @patrol(edit dice)
    :chasing(prey, ticks_left) => return @chase(sightings, prey, ticks_left)
    :tasting(ticks_left) => {
      @fly(@nest, 3, 0.02)
      @activity = :tasting(ticks_left - 1)
    }
  }

  none
}

// The chance that it only nips at these wings. A bird is gentlest with what it fears most, which is
// why even a bitter butterfly does well to look like its neighbors.
pub fn Bird.caution(self, wings: Wings) -> F32 {
  min(0.45 + F32(@mind.risk(wings)) / starving * 1.4, 0.85)
}

pub fn Bird.start_tasting(edit self) { @activity = :tasting(mouthful_ticks) }

fn Bird.patrol(edit self, edit dice: Dice) {
  @activity = :patrolling(land.inside(dice.near(@nest, territory_radius)))
}

fn Bird.glance(edit self, sightings: [Sighting]) {
  @until_glance -= 1
  if @until_glance > 0 { return }
  @until_glance = glance_ticks
  @mind.grow_hungrier()
  if @choose(sightings) is some(index) { @activity = :chasing(sightings[index].id, longest_chase) }
}

// The position of the nearest butterfly in sight that seems worth the risk. A tie goes to the
// first.
fn Bird.choose(self, sightings: [Sighting]) -> Size? {
  claim @is_best_choice(result, sightings)

  var chosen: Size? = none, nearest = sight_radius * sight_radius
  for index, seen in sightings {
    invariant @is_best_choice(chosen, sightings[..index])
    invariant nearest
      == if chosen is some(best) {
        @squared_distance(sightings[best])
      } else {
        sight_radius * sight_radius
      }

    squared_distance = (seen.at - @at).length_squared()
    if squared_distance < nearest and @mind.would_attack(seen.wings) {
      (chosen, nearest) = (index, squared_distance)
    }
  }

  chosen
}

spec fn Bird.is_best_choice(self, choice: Size?, sightings: [Sighting]) -> Bool {
  best = choice else return every seen in sightings { not @is_tempted_by(seen) }
  best < sightings.size and @is_tempted_by(sightings[best]) and every index, other in sightings {
    if @is_tempted_by(other) {
      (least, distance) = (@squared_distance(sightings[best]), @squared_distance(other))
      if index < best { least < distance } else { least <= distance }
    }
  }
}

// The chase is over once the bird snaps, or if its prey has died in some other way.
fn Bird.chase(edit self, sightings: [Sighting], prey: Int, ticks_left: Int) -> Int? {
  @activity = :chasing(prey, 0)
  seen = try sightings.first_where(one => one.id == prey)
  @fly(seen.at, diving_speed, 0.3)
  if (seen.at - @at).length() < beak_reach { return prey }

  @activity = :chasing(prey, ticks_left - 1)
  none
}

fn Bird.fly_home(edit self) {
  distance = (@nest - @at).length()
  @fly(@nest, min(distance * 2 + 1, 16), 0.25)
  if distance < 0.8 { (@activity, @speed) = (:nesting, 0) }
}

// `agility` is the most that it turns in a tick, in radians.
fn Bird.fly(edit self, goal: Vec2, speed: F32, agility: F32) {
  turn = @heading.cross(goal - @at).atan2(@heading.dot(goal - @at))
  @heading = @heading.rotate(direction(turn.clamp(-agility, agility))).normalize_or_zero()
  @speed += (speed - @speed) * 0.16
  @at += @heading * (@speed * tick_seconds)
  @wingbeat += if @activity is :patrolling(_) { 0.2 } else { 0.6 }
}
