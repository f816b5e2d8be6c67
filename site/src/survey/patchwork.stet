// A map of where each fashion has lately been worn.
import shading { Vec2, vec2 }
import ../life/valley { Valley }
import ../rules/mind { Taste }
import ./fashions { Fashions, slot_count }

// The cells tile the meadow.
pub const columns = 50
pub const rows = 38
pub const cell_size: F32 = 4

// The butterflies take turns to be mapped, in this many shifts.
const shifts = 20

// The share of the map that's renewed at each tick.
const renewal: F32 = 0.006

// A butterfly counts in the cells that are up to this many away.
const reach = 5

// `crowds` has the density of each fashion's wearers, by slot, and `impostors` has that of its
// tasty ones.
pub data Cell {
  crowds: [F32; slot_count] = [0; slot_count],
  impostors: [F32; slot_count] = [0; slot_count],
}

pub type Patchwork { pub readonly cells: List<Cell> }

pub fn Patchwork.new(valley: Valley, fashions: Fashions) -> Patchwork {
  var patchwork = Patchwork { cells: List.filled(columns * rows, Cell {}) }
  for shift in 0..shifts { patchwork.add_shift(valley, fashions, shift, 1) }
  patchwork
}

// Call this at each tick. The map holds still at night, or it would shrink to the roosts.
pub fn Patchwork.follow(edit self, valley: Valley, fashions: Fashions) {
  if valley.time.is_night() { return }
  for edit cell in @cells {
    for edit crowd in cell.crowds { crowd *= 1 - renewal }
    for edit crowd in cell.impostors { crowd *= 1 - renewal }
  }

  @add_shift(valley, fashions, valley.time.tick % shifts, renewal * shifts)
}

pub fn Patchwork.erase(edit self, slot: Int) {
  for edit cell in @cells { (cell.crowds[slot], cell.impostors[slot]) = (0, 0) }
}

fn Patchwork.add_shift(edit self, valley: Valley, fashions: Fashions, shift: Int, weight: F32) {
  for one in valley.population.butterflies {
    if one.id % shifts == shift and fashions.slot_of(one.wings, one.cloud) is some(slot) {
      @add(one.body.at, slot, one.taste, weight)
    }
  }
}

fn Patchwork.add(edit self, at: Vec2, slot: Int, taste: Taste, weight: F32) {
  center = at / cell_size
  (column, row) = (center.x.to_int_clamped(0, columns - 1), center.y.to_int_clamped(0, rows - 1))
  for y in max(row - reach, 0)..min(row + reach + 1, rows) {
    for x in max(column - reach, 0)..min(column + reach + 1, columns) {
      nearness = max(1 - ((vec2(F32(x), F32(y)) + 0.5 - center) / reach).length_squared(), 0)
      amount = weight * nearness * nearness
      edit cell = @cells[y * columns + x]
      cell.crowds[slot] += amount
      if taste == :tasty { cell.impostors[slot] += amount }
    }
  }
}
