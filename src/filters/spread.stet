// Spreads a picture by 0.3 mm.

part of bitmap

// A sample *spreads* over a disc of this radius. On a grid that's an octagon, which takes up to
// `spread_steps` along the two axes together.
const spread_radius = 6
const spread_steps = 8

pub spec fn is_in_spread(dx: Int, dy: Int) -> Bool {
  max(dx.abs(), dy.abs()) <= spread_radius and dx.abs() + dy.abs() <= spread_steps
}

pub spec fn Bitmap.never_spreads_to(self, x: Int, y: Int) -> Bool {
  every dx: Int, dy: Int {
    if is_in_spread(dx, dy) { not @is_set(x + dx, y + dy) }
  }
}

// Whether it has all that the source spreads over, in the squares before this one.
spec fn Bitmap.is_spread_to(self, source: Bitmap, column: Int, row: Int) -> Bool {
  every x: Int, y: Int {
    if @is_clear(x, y)
        and (y / square_size < row or (y / square_size == row and x / square_size < column)) {
      source.never_spreads_to(x, y)
    }
  }
}

// Becomes all that the samples of `source` spread over.
pub simd fn Bitmap.spread_from(edit self, source: Bitmap) {
  require @has_size_of(source)
  claim @has_size_of(source)
  claim every x: Int, y: Int {
    if @is_clear(x, y) { source.never_spreads_to(x, y) }
  }

  @squares.clear()
  each_square(source, source, (column, row, slot, neighbors) => {
    invariant @is_spread_to(source, column, row)

    if slot == squares.full { return @squares.fill(column, row) }
    around = neighbors.slots()
    if are_all(around, squares.empty) {
      proof square_misses_nothing(source, around, [0; square_size], column, row)
    } else {
      square = spread(source.squares.words, around)
      proof square_misses_nothing(source, around, square, column, row)
      @squares.put(column, row, square)
    }
  })
}

// For each number of steps along x, a square's rows and eight more at each end.
type WideRows = [[u64; square_size + 16]; spread_radius]

inline fn spread(words: [Square], around: Around) -> Square {
  claim every y in 0..square_size { has_spread(result[y], words, around, y, spread_radius + 1) }

  var wide = [[u64(0); square_size + 16]; spread_radius]
  for block in 0..10 {
    invariant are_wide_rows(wide, words, around, 8 * block)

    spread_along(words, around[(block + 7) / 8], (block + 7) % 8 * 8, 8 * block, edit wide)
  }

  var out = [u64(0); square_size]
  for y in 0..square_size {
    for dy in -spread_radius..spread_radius + 1 {
      invariant has_spread(out[y], words, around, y, dy)

      out[y] |= wide[min(spread_radius, spread_steps - dy.abs()) - 1][y + dy + 8]
    }
  }

  out
}

inline fn spread_along(words: [Square], slots: Three, first: Int, to: Int, edit wide: WideRows) {
  require 0 <= first <= square_size - 8, 0 <= to <= square_size + 8
  claim has_widened(wide, old wide, words, slots, first, to, spread_radius, 0)

  left = rows_at(words[slots[0]], first)
  own = rows_at(words[slots[1]], first)
  right = rows_at(words[slots[2]], first)
  var rows = copy own
  for done in 0..spread_radius {
    invariant every k in 0..8 { rows[k] == wide_word(words, slots, first + k, done) }

    for k in 0..8 {
      rows[k] |= on_either_side(left[k], own[k], right[k], done + 1)
    }

    for k in 0..8 {
      invariant has_widened(wide, old wide, words, slots, first, to, done, k)

      wide[done][to + k] = rows[k]
    }
  }
}
