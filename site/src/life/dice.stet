// Chance, in the shapes that the valley needs. The same seed always gives the same throws.
import math { tau }
import shading { Vec2, direction, random }

pub type Dice { throws: u32 }

// Neighboring seeds start far apart, so that one's throws aren't just another's, a little later.
pub fn Dice.new(seed: u32) -> Dice { Dice { throws: seed *% 2654435761 } }

// At least 0 and less than 1.
pub fn Dice.fraction(edit self) -> F32 {
  @throws = @throws +% 1
  random(@throws)
}

pub fn Dice.between(edit self, low: F32, high: F32) -> F32 { low + (high - low) * @fraction() }

pub fn Dice.chance(edit self, probability: F32) -> Bool { @fraction() < probability }

pub fn Dice.below(edit self, count: Int) -> Int {
  require count > 0

  (@fraction() * F32(count)).floor().to_int_clamped(0, count - 1)
}

// Any point in the circle is as likely as any other.
pub fn Dice.near(edit self, center: Vec2, radius: F32) -> Vec2 {
  angle = @fraction() * tau
  center + direction(angle) * (@fraction().sqrt() * radius)
}
