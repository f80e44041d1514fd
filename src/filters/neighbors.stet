// What the filters share: a square's neighbors, and the rows and samples that come from them.

part of bitmap

// The slots of a square and of those to its left and right.
pub type Three = [Slot; 3]

// Those of the row in front of a square, of its own row and of the row behind it.
pub type Around = [Three; 3]

// Three rows of slots, and where a square is in the middle one. Most squares are empty or full, and
// a filter can often settle those without reading the slots around them.
pub type Neighbors { below: [Slot], level: [Slot], above: [Slot], at: Int }

pub inline fn Neighbors.slots(self) -> Around {
  [three(@below, @at), three(@level, @at), three(@above, @at)]
}

// The slot in the square's own place.
inline fn Neighbors.middle(self) -> Slot { @level[@at] }

// Goes through the squares of `area` a row at a time. It visits each with its column, its row, its
// slot, and its neighbors in `source`, which is of the same size.
pub inline fn each_square(area: Bitmap, source: Bitmap, visit: fn(Int, Int, Slot, Neighbors)) {
  for row in 0..area.squares.rows {
    slots = area.squares.row(row)

    // Cutting these to the same size saves checking each index.
    below = source.squares.row(row - 1)[..slots.size]
    level = source.squares.row(row)[..slots.size]
    above = source.squares.row(row + 1)[..slots.size]

    // Each row has the border's slot at both ends.
    for at in 1..slots.size - 1 {
      visit(at - 1, row, slots[at], Neighbors { below, level, above, at })
    }
  }
}

inline fn three(row: [Slot], middle: Int) -> Three {
  [row[middle - 1], row[middle], row[middle + 1]]
}

pub inline fn are_all(around: Around, slot: Slot) -> Bool {
  are_three(around[0], slot) & are_three(around[1], slot) & are_three(around[2], slot)
}

inline fn are_three(slots: Three, slot: Slot) -> Bool {
  (slots[0] == slot) & (slots[1] == slot) & (slots[2] == slot)
}

// Eight rows of a square, which are worked on together.
pub type Rows = [u64; 8]

pub inline fn rows_at(square: Square, first: Int) -> Rows {
  require 0 <= first <= square_size - 8

  var rows = [u64(0); 8]
  for k in 0..8 { rows[k] = square[first + k] }
  rows
}

// Returns eight rows that start `step` into `lower`, and go on into `upper`.
pub inline fn straddling<step>(lower: Rows, upper: Rows) -> Rows {
  claim every k in 0..8 {
    result[k] == if k + step < 8 { lower[k + step] } else { upper[k + step - 8] }
  }

  var rows = lower
  for k in 0..8 {
    rows[k] = if k + step < 8 { lower[(k + step) & 7] } else { upper[(k + step) & 7] }
  }

  rows
}

// These two take a row's word, and the words to its left and right. They return the places that
// have a sample `step` away on both sides, or on either.

pub inline fn on_both_sides(left: u64, own: u64, right: u64, step: Int) -> u64 {
  require 0 < step < 64

  ((own <<% step) | (left >> (64 - step))) & ((own >> step) | (right <<% (64 - step)))
}

inline fn on_either_side(left: u64, own: u64, right: u64, step: Int) -> u64 {
  require 0 < step < 64

  // Grouped like this, each side is one instruction.
  ((own <<% step) | (left >> (64 - step))) | ((own >> step) | (right <<% (64 - step)))
}
