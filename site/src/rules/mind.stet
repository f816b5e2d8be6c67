// What a bird knows, and how it decides. A taste enters a Mind only through `learn`, after a bite.
import ./wings { Wings, likeness }

pub type Taste = bitter | tasty

pub const remembered_meals = 12

// Hunger and risk share a scale, and a bird attacks when its hunger is the greater.
pub const starving = 1000

pub type Hunger = Int where 0 <= it <= starving

// A hunger or a risk, as the viewer is told it.
pub fn percent(level: Int) -> Int { level * 100 / starving }

// A bird gives any wings the benefit of the doubt, which counts for a quarter of a tasty meal.
const doubt = 25

pub data Meal { wings: Wings, taste: Taste }

// The meals run from the oldest to the latest.
pub type Mind { pub readonly meals: List<Meal> = [], pub readonly hunger: Hunger = 0 }
  claim @meals.size <= remembered_meals

pub fn Mind.new() -> Mind { Mind {} }

// How strongly these wings remind a bird of its meals that had this taste.
fn reminder(meals: [Meal], wings: Wings, taste: Taste) -> Int {
  claim result >= 0

  meals.sum(meal => if meal.taste == taste { Int(likeness(meal.wings, wings)) } else { 0 })
}

pub fn Mind.risk(self, wings: Wings) -> Int {
  claim 0 <= result < starving

  // A bird is wary of just those wings that have some likeness to a bitter meal that it remembers.
  claim (result > 0)
    == any meal in @meals { meal.taste == :bitter and likeness(meal.wings, wings) > 0 }

  warning = reminder(@meals, wings, :bitter)
  temptation = doubt + reminder(@meals, wings, :tasty)
  starving * warning / (warning + temptation)
}

pub fn Mind.would_attack(self, wings: Wings) -> Bool {
  // No pattern protects its wearer for ever, and a full bird leaves everyone alone.
  claim if @hunger == starving { result }
  claim if @hunger == 0 { not result }

  // No fear is inborn: a hungry bird that remembers nothing bitter will try anything.
  claim if @hunger > 0 and @meals.all(meal => meal.taste == :tasty) { result }

  @hunger > @risk(wings)
}

// The meal is remembered once, and the only one that's lost is the oldest of a full memory. Any
// bite takes the bird's hunger away, since a tasty one fills it and a bitter one sickens it.
pub spec fn has_learned(before: Mind, after: Mind, meal: Meal) -> Bool {
  forgotten = if before.meals.size == remembered_meals { 1 } else { 0 }
  after.meals == before.meals[forgotten..] + [meal] and after.hunger == 0
}

pub fn Mind.learn(edit self, meal: Meal) {
  claim has_learned(old self, self, meal)

  if @meals.size == remembered_meals { _ = @meals.remove(0) }
  @meals.push(meal)
  @hunger = 0
}

// Hunger comes back quickly at first and then ever more slowly. So a bird soon tries wings that it
// only doubts, and holds out for a long time against those that it dreads.
pub fn Mind.grow_hungrier(edit self) {
  claim @hunger > old @hunger or @hunger == starving
  claim @meals == old @meals

  @hunger += (starving - @hunger).ceil_div(14)
}

// Two birds with the same meals agree about the same markings, whoever is wearing them. If they're
// equally hungry too, they make the same choice.
pub proof fn identical_wings_look_equally_risky(one: Mind, other: Mind, a: Wings, b: Wings) {
  require one.meals == other.meals and a.panes == b.panes
  claim one.risk(a) == other.risk(b)
  claim if one.hunger == other.hunger { one.would_attack(a) == other.would_attack(b) }
}

// A warning works. One bitter meal protects those wings until the bird is over four fifths starved,
// unless it remembers a tasty meal that was something like them.
pub proof fn an_honest_warning_protects(mind: Mind, wings: Wings) {
  require mind.meals.has(Meal { wings, taste: :bitter })
  require every meal in mind.meals { meal.taste == :bitter or likeness(meal.wings, wings) == 0 }
  claim if mind.hunger <= 800 { not mind.would_attack(wings) }
}

// A bluff wears thin. Once a bird remembers as many tasty meals in these wings as it does bitter
// ones in anything like them, it would attack them by the time that it's half starved.
pub proof fn impostors_spoil_a_warning(mind: Mind, wings: Wings) {
  require mind.meals.count(meal => meal.taste == :tasty and meal.wings == wings)
    >= mind.meals.count(meal => meal.taste == :bitter and likeness(meal.wings, wings) > 0)
  claim if mind.hunger >= 500 { mind.would_attack(wings) }

  reminders_follow_counts(mind.meals, wings)
}

proof fn reminders_follow_counts(meals: [Meal], wings: Wings) {
  claim reminder(meals, wings, :tasty)
    >= 100 * meals.count(meal => meal.taste == :tasty and meal.wings == wings)
  claim reminder(meals, wings, :bitter)
    <= 100 * meals.count(meal => meal.taste == :bitter and likeness(meal.wings, wings) > 0)

  if meals.size > 0 { reminders_follow_counts(meals[..meals.size - 1], wings) }
}

// While there's room to remember it, a bitter meal makes no wings look safer, and a tasty one makes
// none look riskier.
pub proof fn meals_teach_the_right_lesson(before: Mind, after: Mind, meal: Meal, seen: Wings) {
  require after.meals == before.meals + [meal]
  claim if meal.taste == :bitter { after.risk(seen) >= before.risk(seen) }
  claim if meal.taste == :tasty { after.risk(seen) <= before.risk(seen) }

  risk_follows_reminders(before, after, seen)
}

// So it is with a full memory, unless the meal pushes out one that had the same taste and was more
// like the wings in question. That can't be so of the wings that were just bitten.
pub proof fn a_full_memory_learns_the_right_lesson(
  before: Mind,
  after: Mind,
  meal: Meal,
  seen: Wings,
) {
  require before.meals.size == remembered_meals and has_learned(before, after, meal)

  spec oldest = before.meals[0]
  spec loses_a_closer_lesson =
    oldest.taste == meal.taste and likeness(oldest.wings, seen) > likeness(meal.wings, seen)
  claim if meal.taste == :bitter and not loses_a_closer_lesson {
    after.risk(seen) >= before.risk(seen)
  }

  claim if meal.taste == :tasty and not loses_a_closer_lesson {
    after.risk(seen) <= before.risk(seen)
  }

  claim if seen == meal.wings { not loses_a_closer_lesson }

  prove before.meals == [oldest] + before.meals[1..]
  risk_follows_reminders(before, after, seen)
  risk_follows_reminders(after, before, seen)
}

proof fn risk_follows_reminders(bold: Mind, wary: Mind, seen: Wings) {
  claim if reminder(bold.meals, seen, :bitter) <= reminder(wary.meals, seen, :bitter)
      and reminder(bold.meals, seen, :tasty) >= reminder(wary.meals, seen, :tasty) {
    bold.risk(seen) <= wary.risk(seen)
  }
}
