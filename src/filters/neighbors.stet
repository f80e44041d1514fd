// What the filters share: a square's neighbors, and the rows and samples that come from them.

part of bitmap

// The slots of a square and of those to its left and right.
type Three = [squares.Slot; 3]

inline fn three(row: [squares.Slot], middle: Int) -> Three {
  [row[middle - 1], row[middle], row[middle + 1]]
}

inline fn are_full(slots: Three) -> Bool {
  (slots[0] == squares.full) & (slots[1] == squares.full) & (slots[2] == squares.full)
}

inline fn are_empty(slots: Three) -> Bool {
  (slots[0] == squares.empty) & (slots[1] == squares.empty) & (slots[2] == squares.empty)
}

// Eight rows of a square, which are worked on together.
pub type Rows = [u64; 8]

pub inline fn rows_at(square: Square, first: Int) -> Rows {
  require 0 <= first <= square_size - 8

  var rows = [u64(0); 8]
  for k in 0..8 { rows[k] = square[first + k] }
  rows
}

// Returns eight rows that start `step` into `lower`, and go on into `upper`.
pub inline fn straddling<step>(lower: Rows, upper: Rows) -> Rows {
  claim every k in 0..8 {
    result[k] == if k + step < 8 { lower[k + step] } else { upper[k + step - 8] }
  }

  var rows = lower
  for k in 0..8 {
    rows[k] = if k + step < 8 { lower[(k + step) & 7] } else { upper[(k + step) & 7] }
  }

  rows
}

inline fn on_both_sides(left: u64, own: u64, right: u64, step: Int) -> u64 {
  require 0 < step < 64

  ((own <<% step) | (left >> (64 - step))) & ((own >> step) | (right <<% (64 - step)))
}

inline fn on_either_side(left: u64, own: u64, right: u64, step: Int) -> u64 {
  require 0 < step < 64

  (own <<% step) | (left >> (64 - step)) | (own >> step) | (right <<% (64 - step))
}
