// How a butterfly spends its day. Nothing here knows its taste.
import math { tau }
import shading { Vec2, direction, sin, smoothstep, vec2 }
import ./clock { tick_seconds, ticks_a_day }
import ./dice { Dice }
import ./garden { Garden }
import ./roosts { Seat }

const cruising_speed: F32 = 8
const homing_speed: F32 = 12

pub type Errand =
  | drifting(ticks_left: Int)
  | seeking(flower: Int)
  | sipping(ticks_left: Int)
  | homing(Seat)
  | sleeping(Seat)

// `bush` is where it last slept, and `nectar` is what it has drunk since. `flutter` is an angle
// that keeps turning, and times its swerves and its wingbeats. Ages are in ticks.
pub data Body {
  at: Vec2,
  velocity: Vec2,
  heading: Vec2,
  flutter: F32,
  errand: Errand,
  bush: Int,
  nectar: F32 = 0,
  age: Int = 0,
  lifespan: Int,
}

// A butterfly that has just been let go, and tumbles outward before it looks for a flower.
pub fn Body.new(at: Vec2, bush: Int, edit dice: Dice) -> Body {
  heading = direction(dice.fraction() * tau)
  velocity = heading * dice.between(3, 16)
  flutter = dice.fraction() * tau
  lifespan = 2 * ticks_a_day + dice.below(3 * ticks_a_day)
  Body { at, velocity, heading, flutter, errand: :drifting(10 + dice.below(30)), bush, lifespan }
}

pub fn Body.child(self, edit dice: Dice) -> Body { Body(@at, @bush, edit dice) }

pub fn Body.is_perched(self) -> Bool { @errand is :sipping(_) | :sleeping(_) }

pub fn Body.go_to_bed(edit self, seat: Seat) {
  @bush = seat.bush
  @errand = :homing(seat)
}

// Sleepers face outward, so a roost bursts like a firework at dawn.
pub fn Body.wake(edit self, edit dice: Dice) {
  @nectar = 0
  @velocity = @heading * dice.between(2, 9)
  @errand = :drifting(10 + dice.below(30))
}

pub fn Body.step(edit self, edit garden: Garden, edit dice: Dice) {
  @age += 1
  @flutter += tick_seconds
  @at += @velocity * tick_seconds
  match @errand {
    :drifting(0) | :sipping(0) => @errand = :seeking(garden.choose(@bush, edit dice))
    :drifting(ticks_left) => {
      @velocity *= 0.96
      @errand = :drifting(ticks_left - 1)
    }
    :sipping(ticks_left) => @errand = :sipping(ticks_left - 1)
    :seeking(flower) => if @fly_to(garden.flowers[flower].at, cruising_speed) {
      @nectar += garden.drink(flower)
      @errand = :sipping(15 + dice.below(40))
    }
    :homing(seat) => if @fly_to(seat.at, homing_speed) { @errand = :sleeping(seat) }
    :sleeping(seat) => @settle_into(seat)
  }
}

fn Body.settle_into(edit self, seat: Seat) {
  turn = @heading.cross(seat.facing).atan2(@heading.dot(seat.facing))
  @heading = @heading.rotate(direction(turn * 0.15))
  @at = @at.mix(seat.at, 0.15)
}

// Flies in swerves that straighten out near the goal, and returns true once it has landed there.
fn Body.fly_to(edit self, goal: Vec2, top_speed: F32) -> Bool {
  distance = (goal - @at).length()
  if distance < 0.4 {
    @velocity = Vec2.zero()
    return true
  }

  swerve = (sin(@flutter * 5) * 0.9 + sin(@flutter * 2) * 0.5) * smoothstep(1, 7, distance)
  speed = min(top_speed, 1.5 + distance * 3)
  wanted = (goal - @at).rotate(direction(swerve)) * (speed / distance)
  @velocity = @velocity.mix(wanted, 0.22)
  @heading = (@heading + @velocity * 0.05).normalize_or_zero()
  false
}
