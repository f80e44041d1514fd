part of bitmap

// Like that of `shrink_from`, the proof of `spread_from` goes from words, to bits, to samples.

// The samples of a row that have one within `reach` on either side.
spec fn wide_word(words: [Square], slots: Three, k: Int, reach: Int) -> u64 {
  (left, own, right) =
    (word_at(words, slots[0], k), word_at(words, slots[1], k), word_at(words, slots[2], k))
  if not (0 < reach <= spread_radius) { return own }
  wide_word(words, slots, k, reach - 1) | on_either_side(left, own, right, reach)
}

spec fn wide_row(words: [Square], around: Around, y: Int, reach: Int) -> u64 {
  wide_word(words, around[place(y).0], place(y).1, reach)
}

// Whether eight rows have been stored for each of `steps`, and `count` for the next, and no others.
spec fn has_widened(
  wide: WideRows,
  before: WideRows,
  words: [Square],
  slots: Three,
  first: Int,
  to: Int,
  steps: Int,
  count: Int,
) -> Bool {
  every step in 0..spread_radius {
    every at in 0..square_size + 16 {
      if to <= at < to + 8 and (step < steps or (step == steps and at < to + count)) {
        wide[step][at] == wide_word(words, slots, first + at - to, step + 1)
      } else {
        wide[step][at] == before[step][at]
      }
    }
  }
}

spec fn are_wide_rows(wide: WideRows, words: [Square], around: Around, count: Int) -> Bool {
  every step in 0..spread_radius {
    every at in 0..min(count, square_size + 16) {
      wide[step][at] == wide_row(words, around, at - 8, step + 1)
    }
  }
}

// Whether the word has all that spreads to row `y` from the rows before `y + end`.
spec fn has_spread(word: u64, words: [Square], around: Around, y: Int, end: Int) -> Bool {
  every dy in -spread_radius..end {
    wide_row(words, around, y + dy, min(spread_radius, spread_steps - dy.abs())) & ~word == 0
  }
}

proof fn wide_row_has(words: [Square], around: Around, x: Int, y: Int, dx: Int, reach: Int) {
  require 0 <= x < square_size, 0 <= reach <= spread_radius, -reach <= dx <= reach
  require is_set_near(words, around, x + dx, y)
  claim has_bit(wide_row(words, around, y, reach), x)

  if dx.abs() < reach { wide_row_has(words, around, x, y, dx, reach - 1) }
}

proof fn is_seen(source: Bitmap, around: Around, column: Int, row: Int, x: Int, y: Int) {
  require are_around(source, around, column, row),
    -spread_radius <= x < square_size + spread_radius,
    -spread_radius <= y < square_size + spread_radius
  require source.is_set(column * square_size + x, row * square_size + y)
  claim is_set_near(source.squares.words, around, x, y)
}

proof fn spreads_to(source: Bitmap, around: Around, word: u64, x: Int, y: Int, dx: Int, dy: Int) {
  require x >= 0, y >= 0, are_around(source, around, x / square_size, y / square_size)
  require has_spread(word, source.squares.words, around, y % square_size, spread_radius + 1)
    or are_all(around, squares.empty)
  require is_in_spread(dx, dy), source.is_set(x + dx, y + dy)
  claim has_bit(word, x % square_size)

  (column, row) = (x % square_size, y % square_size + dy)
  reach = min(spread_radius, spread_steps - dy.abs())
  is_seen(source, around, x / square_size, y / square_size, column + dx, row)
  wide_row_has(source.squares.words, around, column, row, dx, reach)
}

proof fn misses_nothing(source: Bitmap, around: Around, word: u64, x: Int, y: Int) {
  require x >= 0, y >= 0, are_around(source, around, x / square_size, y / square_size)
  require has_spread(word, source.squares.words, around, y % square_size, spread_radius + 1)
    or are_all(around, squares.empty)
  claim has_bit(word, x % square_size) or source.never_spreads_to(x, y)

  prove every dx: Int, dy: Int {
    if is_in_spread(dx, dy) and source.is_set(x + dx, y + dy) { has_bit(word, x % square_size) }
  } by {
    spreads_to(source, around, word, x, y, dx, dy)
  }
}

proof fn square_misses_nothing(
  source: Bitmap,
  around: Around,
  square: Square,
  column: Int,
  row: Int,
) {
  require are_around(source, around, column, row)
  require are_all(around, squares.empty) or every y in 0..square_size {
    has_spread(square[y], source.squares.words, around, y, spread_radius + 1)
  }

  claim every x: Int, y: Int {
    if x >= 0 and y >= 0 and x / square_size == column and y / square_size == row {
      has_bit(square[y % square_size], x % square_size) or source.never_spreads_to(x, y)
    }
  } by {
    misses_nothing(source, around, square[y % square_size], x, y)
  }
}
