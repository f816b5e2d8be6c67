// The outline of a butterfly's wings and their panes, for both the shader and the easel. The body
// is at the origin with its head toward -y, and the wings reach out to about 1.
import shading { Vec2, cos, mix, sin, vec2 }

// A wing fans out between two angles, which are measured from the head. A place on it is given by
// `along`, from 0 at its front edge to 1 at its back, and `out`, from 0 at the body to 1 at its
// rim.
pub data Wing { front: F32, back: F32, length: F32, taper: F32, first_pane: u32 }

pub const forewing = Wing { front: 0.5, back: 1.66, length: 1.16, taper: 0.36, first_pane: 0 }
pub const hindwing = Wing { front: 1.66, back: 2.98, length: 0.74, taper: -0.08, first_pane: 6 }

// Going outward, a wing has a root, a band, a tip and a dark rim. These are where the first three
// end.
pub const root_end: F32 = 0.36
pub const band_end: F32 = 0.62
pub const tip_end: F32 = 0.92

pub const eyespot_radius: F32 = 0.105

// A wing's panes, in their order in a pattern.
pub table Part | label: Str {
  root         | "root"
  front_band   | "front band"
  back_band    | "back band"
  front_tip    | "front tip"
  back_tip     | "back tip"
  eyespot      | "eyespot"
}

fn Wing.reach(self, along: F32) -> F32 {
  @length * (1 - @taper * along) * (1 - (along * 2 - 1).powi(6) * 0.24)
}

// A place on the right wing, as a point.
pub fn Wing.point(self, along: F32, out: F32) -> Vec2 {
  angle = mix(@front, @back, along)
  vec2(sin(angle), -cos(angle)) * (@reach(along) * out)
}

pub fn Wing.eyespot(self) -> Vec2 { @point(0.5, 0.76) }

pub data Place { wing: Wing, along: F32, out: F32, part: Part }

// Where a point falls on the wings of either side, unless it misses them.
pub fn locate(point: Vec2) -> Place? {
  mirrored = vec2(point.x.abs(), point.y)
  angle = mirrored.x.atan2(-mirrored.y)
  if angle < forewing.front or angle > hindwing.back { return none }

  wing = if angle < forewing.back { forewing } else { hindwing }
  along = (angle - wing.front) / (wing.back - wing.front)
  out = point.length() / wing.reach(along)
  if out > 1 { return none }

  is_on_eyespot = (mirrored - wing.eyespot()).length() < eyespot_radius
  Place {
    wing,
    along,
    out,
    part: part_at(is_on_eyespot, out < root_end, out < band_end, along < 0.5),
  }
}

table part_at(
  is_on_eyespot: Bool,
  is_in_root: Bool,
  is_before_tip: Bool,
  is_in_front: Bool,
) -> Part {
  true | _    | _     | _     => :eyespot
  _    | true | _     | _     => :root
  _    | _    | true  | true  => :front_band
  _    | _    | true  | false => :back_band
  _    | _    | false | true  => :front_tip
  _    | _    | false | false => :back_tip
}
