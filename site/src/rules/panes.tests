// Names for a pattern's panes, as the easel labels them, so that a test can say what it paints.
import ./wings { Pane, Pigment, Wings }

pub const fore_root: Pane = 0
pub const fore_front_band: Pane = 1
pub const fore_back_band: Pane = 2
pub const fore_front_tip: Pane = 3
pub const fore_back_tip: Pane = 4
pub const fore_eyespot: Pane = 5
pub const hind_root: Pane = 6
pub const hind_front_band: Pane = 7
pub const hind_back_band: Pane = 8
pub const hind_front_tip: Pane = 9
pub const hind_back_tip: Pane = 10
pub const hind_eyespot: Pane = 11

pub fn painted(wings: Wings, pigment: Pigment, panes: [Pane]) -> Wings {
  var painting = wings
  for pane in panes { painting = painting.repainted(pane, pigment) }
  painting
}
