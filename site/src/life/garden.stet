// The flowers' nectar, which all the butterflies compete for.
import shading { Vec2 }
import ./dice { Dice }
import ./land { Land }

// A butterfly feeds within this distance of the bush where it last slept.
const foraging_range: F32 = 25

const refill_seconds: F32 = 22

// `nectar` runs from 0 to 1.
pub data Flower { at: Vec2, nectar: F32 }

// `in_range` lists, for each bush, the flowers that its butterflies visit.
pub type Garden { pub readonly flowers: List<Flower>, in_range: List<List<Int>> }

pub fn Garden.new(land: Land) -> Garden {
  Garden {
    flowers: land.flowers.map(at => Flower { at, nectar: 0.5 }),
    in_range: land.bushes.map(bush => flowers_near(land, bush)),
  }
}

// A bush in a bare corner still has the nearest flower.
fn flowers_near(land: Land, bush: Vec2) -> List<Int> {
  nearest = land.flowers.map(at => (at - bush).length()).min() else 0
  var near = List<Int>()
  for flower, at in land.flowers {
    if (at - bush).length() <= max(foraging_range, nearest) { near.push(flower) }
  }

  near
}

pub fn Garden.refill(edit self, seconds: F32) {
  for edit flower in @flowers {
    flower.nectar = min(flower.nectar + seconds / refill_seconds, 1)
  }
}

// The fuller of two flowers that catch the eye of a butterfly from this bush.
pub fn Garden.choose(self, bush: Int, edit dice: Dice) -> Int {
  near = @in_range[bush]
  one = near[dice.below(near.size)]
  other = near[dice.below(near.size)]
  if @flowers[one].nectar >= @flowers[other].nectar { one } else { other }
}

// Empties a flower, and returns what it held.
pub fn Garden.drink(edit self, flower: Int) -> F32 { replace(edit @flowers[flower].nectar, 0) }
