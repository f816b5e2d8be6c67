// The warning patterns that a valley starts with.
import ../rules/wings { Pigment, Wings }
import ./dice { Dice }

pub const tiger = painted((:amber, :amber, :ink, :chalk), (:amber, :amber, :amber, :ink))
const postman = painted((:ink, :ruby, :ruby, :ink), (:ink, :chalk, :ruby, :chalk))
pub const morpho = painted((:azure, :azure, :azure, :lemon), (:chalk, :azure, :ink, :azure))
const wasp = painted((:lemon, :ink, :lemon, :ruby), (:lemon, :lemon, :lemon, :ruby))
const emperor = painted((:chalk, :violet, :violet, :amber), (:violet, :ink, :violet, :lemon))
const birdwing = painted((:jade, :chalk, :jade, :violet), (:ruby, :jade, :jade, :amber))

pub const all: List<Wings> = [tiger, postman, morpho, wasp, emperor, birdwing]

// A new pattern that's mostly of one color.
pub fn invented(main: Pigment, edit dice: Dice) -> Wings {
  trim: Pigment = if dice.chance(0.5) { :ink } else { :chalk }
  accent = Pigment.all[dice.below(Pigment.all.size)]
  layouts = [
    (trim, main, main, accent),
    (accent, main, main, trim),
    (main, trim, main, accent),
    (main, accent, main, trim),
    (main, main, trim, main),
  ]
  fore = layouts[dice.below(layouts.size)]
  painted(fore, layouts[dice.below(layouts.size)])
}

// The colors of a wing's root, band, tip and eyespot. The band and the tip have two panes each.
type Colors = (Pigment, Pigment, Pigment, Pigment)

fn painted(fore: Colors, hind: Colors) -> Wings {
  var pattern = Wings.plain(:ink)
  for pane, pigment in panes_of(fore) + panes_of(hind) { pattern.panes[pane] = pigment }
  pattern
}

fn panes_of(colors: Colors) -> List<Pigment> {
  (root, band, tip, eyespot) = colors
  [root, band, band, tip, tip, eyespot]
}

test "a lesson about one founder says nothing about another" {
  expect all.all(one => all.all(other => one == other or wings.likeness(one, other) == 0))
}
