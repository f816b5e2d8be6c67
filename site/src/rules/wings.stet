// Wing patterns, which are all that a bird or another butterfly can see of a butterfly.
import json { Json }

pub table Pigment | label: Str | hex: u32 {
  ink             | "Ink"      | 0x26202b
  chalk           | "Chalk"    | 0xfffaee
  lemon           | "Lemon"    | 0xffd521
  amber           | "Amber"    | 0xff8214
  ruby            | "Ruby"     | 0xe8254a
  violet          | "Violet"   | 0x9a52f0
  azure           | "Azure"    | 0x1f9bff
  jade            | "Jade"     | 0x12c48f
}

// The forewing has the first six panes and the hindwing has the rest. Left mirrors right.
pub const pane_count = 12

pub type Pane = Int where 0 <= it < pane_count
pub type Likeness = Int where 0 <= it <= 100

pub data Wings { panes: [Pigment; pane_count] }
Wings is Json

pub fn Wings.plain(pigment: Pigment) -> Wings { Wings { panes: [pigment; pane_count] } }

// The viewer's brush and a mutation both change a pattern in this way.
pub fn Wings.repainted(self, pane: Pane, pigment: Pigment) -> Wings {
  claim result.panes[pane] == pigment
  claim every other in 0..pane_count { other == pane or result.panes[other] == @panes[other] }
  claim difference(self, result) <= 1

  var panes = @panes
  panes[pane] = pigment
  Wings { panes }
}

// The number of panes whose colors differ.
pub fn difference(a: Wings, b: Wings) -> Int {
  claim result == range_list(0, pane_count).count(pane => a.panes[pane] != b.panes[pane])

  var differing = 0
  for pane in 0..pane_count {
    if a.panes[pane] != b.panes[pane] { differing += 1 }
  }

  differing
}

// The percentage of a lesson about one pattern that a bird extends to the other.
pub fn likeness(a: Wings, b: Wings) -> Likeness { likeness_at(difference(a, b)) }

// Birds all but overlook two wrong panes. A copy needs that much, since they pick off whichever
// wings they fear least, however slight the difference.
table likeness_at(differing: Int) -> Likeness {
  0    => 100
  1    => 99
  2    => 96
  3    => 60
  4    => 25
  5    => 12
  6    => 5
  7    => 2
  else => 0
}

// Whether two butterflies would take each other for the same kind.
pub fn look_alike(a: Wings, b: Wings) -> Bool { difference(a, b) <= 4 }

pub proof fn closer_wings_are_more_alike(seen: Wings, near: Wings, far: Wings) {
  claim likeness(seen, seen) == 100
  claim if difference(seen, near) <= 2 { likeness(seen, near) >= 95 }
  claim if difference(seen, near) > 0 { likeness(seen, near) < 100 }
  claim likeness(seen, near) == likeness(near, seen)
  claim (likeness(seen, near) > 0) == (difference(seen, near) <= 7)
  claim if difference(seen, near) <= difference(seen, far) {
    likeness(seen, near) >= likeness(seen, far)
  }
}
