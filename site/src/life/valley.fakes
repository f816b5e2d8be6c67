// Ways for any folder's tests to set a valley up, or to meddle with it. No build includes them.
import shading { vec2 }
import ../rules/wings { look_alike }

pub fn run_for(edit valley: Valley, seconds: Int) {
  for _ in 0..seconds * clock.ticks_a_second { valley.step() }
}

// Makes the butterflies in these wings die of age after this many more ticks.
pub fn set_ticks_left(edit valley: Valley, wings: Wings, ticks: Int) {
  valley.population.move_each((worn, edit body) => if worn == wings {
    body.lifespan = body.age + ticks
  })
}

// A valley with no birds and no butterflies yet, where a test decides who dies and when.
pub fn sanctuary() -> Valley { Valley { ..Valley.empty(1), birds: [] } }

// A valley with birds, and no butterflies yet.
pub fn empty_valley(seed: u32) -> Valley { Valley.empty(seed) }

pub fn add_wild_crowd(
  edit valley: Valley,
  wings: Wings,
  size: Int,
  taste: Taste = :bitter,
  center: Vec2 = land.size / 2,
) {
  valley.settle(taste, wings, center, size)
}

pub fn with_population(valley: Valley, take population: Population<Body>) -> Valley {
  Valley { ..valley, population }
}

// Moves the clock on to the day's last tick of light, and nothing else.
pub fn skip_to_dusk(edit valley: Valley) { valley.time.tick = clock.dusk - 1 }

// A place for a drawn test to release at. It may be in the meadow, or beyond it in the forest.
pub data Spot { x: u8, y: u8 }

pub fn Spot.at(self) -> Vec2 { vec2(F32(@x), F32(@y)) }

// A control for experiments: any bird that has just eaten an impostor in wings like these remembers
// it as bitter, so their bluff can never wear thin.
pub fn keep_birds_fooled(edit valley: Valley, wings: Wings) {
  for edit bird in valley.birds {
    var meals = copy bird.mind.meals
    latest = meals.pop() else continue
    if latest.taste == :bitter or not look_alike(latest.wings, wings) { continue }
    bird.mind = mind.Mind()
    for meal in meals + [mind.Meal { ..latest, taste: :bitter }] { bird.mind.learn(meal) }
  }
}
