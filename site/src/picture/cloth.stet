// Dyes the meadow like a patchwork quilt. Each patch has the color of the fashion that's commonest
// there, its frontiers are seams, and it wears through in stripes where impostors abound.
import gpu
import math { tau }
import shading { Rgb, Vec2, direction, floor, fract, mix, noise, smoothstep, srgb, vec2, white }
import ../survey/fashions { keynote, slot_count }
import ../survey/patchwork { Cell, cell_size, columns, rows }
import ../survey/survey { Survey }
import ./light { Light, cover }

const linen: Rgb = srgb(0xfffbe8)
const thread: Rgb = srgb(0x26202b)

// Ground is left undyed unless some fashion is denser than this.
const sparsest_crowd: F32 = 0.6

// `dyes` has a color for each slot.
pub type Cloth { cells: gpu.Buffer<Cell>, dyes: gpu.Buffer<Rgb> }

pub fn Cloth.new(survey: Survey) -> Cloth {
  var dyes = List.filled(slot_count, white)
  for fashion in survey.fashions.current { dyes[fashion.slot] = srgb(keynote(fashion.wings).hex) }
  Cloth { cells: gpu.Buffer.of(survey.patchwork.cells), dyes: gpu.Buffer.of(dyes) }
}

// `lead` is 0 on a frontier, and nears 1 where a fashion has no rival. `wear` is its own
// impostors' share.
data Patch { dye: Rgb, lead: F32, wear: F32 }

pub fn Cloth.dyed(self, grass: Rgb, at: Vec2, light: Light) -> Rgb {
  patch = @patch_at(wobbled(at), grass * grass)

  to_thread = (fract((at.x + at.y) / 3) - 0.5).abs() * 2.1
  worn = smoothstep(0.1, 0.3, patch.wear) * cover(to_thread - patch.wear * 0.75, light.pixel)

  // The dye pools along a frontier, and wherever the grass is darker. It deepens at night.
  depth = 0.3 + smoothstep(0.45, 0, patch.lead) * 0.22 + (1 - grass.r) * 0.4
  wash = linen.mix(patch.dye, mix(depth, 1, light.darkness * 0.45) * (1 - worn * 0.58))

  seam = cover(patch.lead - 0.03, light.pixel * 0.14)
  wash.mix(white, seam * 0.9) * light.on_dye()
}

// Only the frontiers, over some other color. They have dark edges, to show on pale ground too.
pub fn Cloth.with_frontiers(self, ground: Rgb, at: Vec2, light: Light) -> Rgb {
  lead = @lead_at(at)
  if lead > 0.3 { return ground }

  // The lead's slope tells how far off a frontier is, so lines stay thin where rivals mingle.
  var rise: F32 = 0.0001
  for k in 0..6 {
    rise = max(rise, @lead_at(at + direction(F32(k) * tau / 6) * 0.5) - lead)
  }

  pixels = lead / rise * 0.5 / light.pixel
  ground.mix(thread, cover(pixels - 1.7, 1) * 0.85).mix(white, cover(pixels - 0.6, 1))
}

fn Cloth.lead_at(self, at: Vec2) -> F32 { @patch_at(wobbled(at), white).lead }

// Frontiers waver, as if they were sewn by hand.
fn wobbled(at: Vec2) -> Vec2 {
  at + (vec2(noise(at * 0.14), noise(at * 0.14 + 31)) - 0.5) * 3
}

fn Cloth.patch_at(self, at: Vec2, undyed: Rgb) -> Patch {
  cell = @blended_cell(at / cell_size - 0.5)
  var dye = undyed, first = sparsest_crowd, second: F32 = 0, impostors: F32 = 0
  for slot in 0..slot_count {
    crowd = cell.crowds[slot]
    if crowd > first {
      (dye, impostors) = (@dyes.items()[slot], cell.impostors[slot])
    }

    (first, second) = (max(first, crowd), max(second, min(first, crowd)))
  }

  Patch {
    dye,
    lead: (first - second) / (first + second),
    wear: impostors / (first + sparsest_crowd),
  }
}

fn Cloth.blended_cell(self, place: Vec2) -> Cell {
  corner = place.map(floor)
  above = blend(@cell(corner), @cell(corner + vec2(1, 0)), place.x - corner.x)
  below = blend(@cell(corner + vec2(0, 1)), @cell(corner + 1), place.x - corner.x)
  blend(above, below, place.y - corner.y)
}

fn Cloth.cell(self, place: Vec2) -> Cell {
  @cells.items()[
    place.y.to_int_clamped(0, rows - 1) * columns + place.x.to_int_clamped(0, columns - 1)
  ]
}

fn blend(a: Cell, b: Cell, share: F32) -> Cell {
  var cell = Cell {}
  for slot in 0..slot_count {
    cell.crowds[slot] = mix(a.crowds[slot], b.crowds[slot], share)
    cell.impostors[slot] = mix(a.impostors[slot], b.impostors[slot], share)
  }

  cell
}
