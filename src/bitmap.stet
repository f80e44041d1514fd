// One layer of a part, with a bit for each sample.

part proofs/bitmap, proofs/spread

import ./plane { Area, Sample }
import ./squares { Squares }

pub const square_size = 64

// A word for each row, whose lowest bit is its leftmost sample.
pub type Square = [u64; square_size]

// The width and the height are whole numbers of squares.
pub type Bitmap {
  pub readonly width: Size,
  pub readonly height: Size,
  pub squares: Squares<square_size>,
}

pub fn Bitmap.new(columns: Size, rows: Size) -> Bitmap {
  (width, height) = (columns.round_up(square_size), rows.round_up(square_size))
  Bitmap {
    width,
    height,
    squares: Squares.new<square_size>(width / square_size, height / square_size),
  }
}

pub fn Bitmap.of(width: Size, height: Size, is_inside: fn(Int, Int) -> Bool) -> Bitmap {
  var picture = Bitmap.new(width, height)
  for row in 0..picture.squares.rows {
    for column in 0..picture.squares.columns {
      var square = [u64(0); square_size]
      for y in square_size * row..min(square_size * row + square_size, height) {
        for x in square_size * column..min(square_size * column + square_size, width) {
          if is_inside(x, y) { square[y % square_size] |= u64(1) << (x % square_size) }
        }
      }

      picture.squares.put(column, row, square)
    }
  }

  picture
}

pub spec fn has_bit(word: u64, bit: Int) -> Bool { 0 <= bit < 64 and (word >> bit) & 1 == 1 }

// Returns the bits from one up to another. They may be beyond either end of the word.
pub inline fn bits_between(start: Int, end: Int) -> u64 {
  claim every bit in 0..64 { has_bit(result, bit) == (start <= bit < end) }

  bits_from(start) & ~bits_from(end)
}

inline fn bits_from(start: Int) -> u64 {
  shift = u64(max(start, 0))
  if shift < 64 { u64.max_value() <<% shift } else { 0 }
}

pub spec fn Bitmap.shows(self, sample: Sample) -> Bool { @is_set(sample.column, sample.row) }

pub spec fn Bitmap.is_set(self, x: Int, y: Int) -> Bool {
  x >= 0
    and y >= 0
    and has_bit(@squares.word(x / square_size, y / square_size, y % square_size), x % square_size)
}

// Whether the sample is in the picture, and isn't set.
pub spec fn Bitmap.is_clear(self, x: Int, y: Int) -> Bool {
  0 <= x < @squares.columns * square_size
    and 0 <= y < @squares.rows * square_size
    and not @is_set(x, y)
}

pub fn Bitmap.has_size_of(self, other: Bitmap) -> Bool {
  @squares.columns == other.squares.columns and @squares.rows == other.squares.rows
}

// Whether the area starts and ends on whole squares.
pub spec fn is_whole_squares(area: Area) -> Bool {
  area.left >= 0
    and area.front >= 0
    and area.left % square_size == 0
    and area.front % square_size == 0
    and area.right % square_size == 0
    and area.back % square_size == 0
}

// These three may look just outside the picture.

pub inline fn Bitmap.square(self, column: Int, row: Int) -> read Square {
  @squares.words[@squares.slot(column, row)]
}

pub inline fn Bitmap.word(self, column: Int, y: Int) -> u64 { @square(column, y >> 6)[y & 63] }

pub inline fn Bitmap.has(self, x: Int, y: Int) -> Bool { (@word(x >> 6, y) >> (x & 63)) & 1 == 1 }

pub fn Bitmap.is_empty(self) -> Bool { @squares.is_empty() }

pub simd fn Bitmap.count(self) -> Int {
  var total = 0
  for row in 0..@squares.rows {
    for slot in @squares.row(row) {
      if slot == squares.full {
        total += square_size * square_size
      } else if slot != squares.empty {
        var own: u64 = 0
        for word in @squares.words[slot] { own += u64(word.count_ones()) }
        total += Int(own)
      }
    }
  }

  total
}

// Sets every sample of a rectangle that's made of whole squares.
pub fn Bitmap.fill(edit self, area: Area) {
  proved require is_whole_squares(area)
  claim every sample: Sample {
    @shows(sample) == (area.has(sample) or (old self).shows(sample))
  }

  for row in area.front / square_size..area.back / square_size {
    invariant every sample: Sample {
      @shows(sample)
        == ((area.has(sample) and sample.row / square_size < row) or (old self).shows(sample))
    }

    for column in area.left / square_size..area.right / square_size {
      invariant every sample: Sample {
        @shows(sample)
          == ((area.has(sample) and is_done(sample, column, row)) or (old self).shows(sample))
      }

      @squares.fill(column, row)
    }
  }
}

// Becomes the first `width` samples of the first `height` rows.
pub fn Bitmap.become_block(edit self, width: Size, height: Size) {
  claim @is_in_block(width, height)

  @squares.clear()
  for row in 0..height.ceil_div(square_size) {
    invariant @is_in_block(width, height)

    for column in 0..width.ceil_div(square_size) {
      word = u64.max_value() >> max((column + 1) * square_size - width, 0)
      var square = [u64(0); square_size]
      for k in 0..min(height - row * square_size, square_size) { square[k] = word }
      @squares.put(column, row, square)
    }
  }
}

pub spec fn Bitmap.is_in_block(self, width: Int, height: Int) -> Bool {
  every x: Int, y: Int {
    if @is_set(x, y) { x < width and y < height }
  }
}

// Whether the sample's square comes before this one, going a row at a time.
pub spec fn is_done(sample: Sample, column: Int, row: Int) -> Bool {
  sample.row / square_size < row
    or (sample.row / square_size == row and sample.column / square_size < column)
}

// Visits each sample that has nothing above it, in front of it or to its right.
pub fn Bitmap.each_exposed(self, above: Bitmap, visit: fn(Int, Int)) {
  for y in 0..@height {
    for column in 0..@squares.columns {
      word = @word(column, y)
      if word == 0 { continue }
      right = (word >> 1) | (@word(column + 1, y) <<% 63)
      var exposed = word & ~(above.word(column, y) & @word(column, y - 1) & right)
      while exposed != 0 {
        visit(column * square_size + exposed.trailing_zeros(), y)
        exposed &= exposed - 1
      }
    }
  }
}

// Eight rows of a square, which are worked on together.
pub type Rows = [u64; 8]

pub inline fn rows_at(square: Square, first: Int) -> Rows {
  require 0 <= first <= square_size - 8

  var rows = [u64(0); 8]
  for k in 0..8 { rows[k] = square[first + k] }
  rows
}

// Returns eight rows that start `step` into `lower`, and go on into `upper`.
pub inline fn straddling<step>(lower: Rows, upper: Rows) -> Rows {
  claim every k in 0..8 {
    result[k] == if k + step < 8 { lower[k + step] } else { upper[k + step - 8] }
  }

  var rows = lower
  for k in 0..8 {
    rows[k] = if k + step < 8 { lower[(k + step) & 7] } else { upper[(k + step) & 7] }
  }

  rows
}

pub const shrink_radius = 4

// Becomes the samples of `source`, which is of the same size, that have a whole disc of its samples
// around them.
pub simd fn Bitmap.shrink_from(edit self, source: Bitmap) {
  // This is what keeps the middle of a line half its width from the part's edge.
  claim @is_well_inside(source)

  @squares.clear()
  for row in 0..@squares.rows {
    invariant @is_well_inside(source)

    below = source.squares.row(row - 1)
    level = source.squares.row(row)
    above = source.squares.row(row + 1)
    for at in 1..level.size - 1 {
      if level[at] == squares.empty { continue }
      around = [three(below, at), three(level, at), three(above, at)]
      proof sees_neighbors(source, around, at - 1, row)
      if are_full(around[0]) and are_full(around[1]) and are_full(around[2]) {
        proof full_has_discs(source, around)
        @squares.fill(at - 1, row)
      } else {
        proof disc_words_have_discs(source.squares.words, around)
        @squares.put(at - 1, row, shrunk(source.squares.words, around))
      }
    }
  }
}

// Whether every sample that's set has a whole disc of the source's samples around it.
pub spec fn Bitmap.is_well_inside(self, source: Bitmap) -> Bool {
  every x: Int, y: Int {
    if @is_set(x, y) { source.has_disc(x, y) }
  }
}

spec fn Bitmap.has_disc(self, x: Int, y: Int) -> Bool {
  every dy in -4..=4 {
    every dx in -4..=4 {
      if dx * dx + dy * dy <= 18 { @is_set(x + dx, y + dy) }
    }
  }
}

// The slots of a square and of those to its left and right.
type Three = [squares.Slot; 3]

inline fn three(row: [squares.Slot], middle: Int) -> Three {
  [row[middle - 1], row[middle], row[middle + 1]]
}

inline fn are_full(slots: Three) -> Bool {
  (slots[0] == squares.full) & (slots[1] == squares.full) & (slots[2] == squares.full)
}

// The disc reaches 4 samples to each side in its middle three rows, 3 in the next two above and
// below those, and 1 in its first and last.
inline fn shrunk(words: [Square], around: [Three; 3]) -> Square {
  claim every y in 0..square_size { result[y] == disc_word(words, around, y) }

  var out = [u64(0); square_size]
  var lower = narrowed(words, around[0], square_size - 8), middle = narrowed(words, around[1], 0)
  for block in 0..8 {
    invariant lower.is_at(words, around, 8 * block - 8) and middle.is_at(words, around, 8 * block)

    upper = narrowed(words, around[if block < 7 { 1 } else { 2 }], (8 * block + 8) % square_size)
    prove upper.is_at(words, around, 8 * block + 8)
    reached = [
      straddling<4>(lower.by_one, middle.by_one),
      straddling<5>(lower.by_three, middle.by_three),
      straddling<6>(lower.by_three, middle.by_three),
      straddling<7>(lower.by_four, middle.by_four),
      straddling<1>(middle.by_four, upper.by_four),
      straddling<2>(middle.by_three, upper.by_three),
      straddling<3>(middle.by_three, upper.by_three),
      straddling<4>(middle.by_one, upper.by_one),
    ]

    var kept = copy middle.by_four
    for i in 0..8 {
      invariant every k in 0..8 { kept[k] == common_bits(middle.by_four[k], reached, k, i) }

      for k in 0..8 { kept[k] &= reached[i][k] }
    }

    prove every k in 0..8 { kept[k] == disc_word(words, around, 8 * block + k) } by {
      unfold common_bits(middle.by_four[k], reached, k, 8) 9
    }

    for k in 0..8 { out[8 * block + k] = kept[k] }
    (lower, middle) = (middle, upper)
  }

  out
}

// The samples of some rows that have so many more on each side.
data Narrowed { by_one: Rows, by_three: Rows, by_four: Rows }

inline fn narrowed(words: [Square], slots: Three, first: Int) -> Narrowed {
  require 0 <= first <= square_size - 8
  claim every k in 0..8 {
    result.by_one[k] == narrowed_word(words, slots, first + k, 1)
      and result.by_three[k] == narrowed_word(words, slots, first + k, 3)
      and result.by_four[k] == narrowed_word(words, slots, first + k, 4)
  }

  left = rows_at(words[slots[0]], first)
  own = rows_at(words[slots[1]], first)
  right = rows_at(words[slots[2]], first)
  var by_one = own, by_three = own, by_four = own
  for k in 0..8 {
    by_one[k] = own[k] & on_both_sides(left[k], own[k], right[k], 1)
    by_three[k] = by_one[k]
      & on_both_sides(left[k], own[k], right[k], 2)
      & on_both_sides(left[k], own[k], right[k], 3)
    by_four[k] = by_three[k] & on_both_sides(left[k], own[k], right[k], 4)
  }

  Narrowed { by_one, by_three, by_four }
}

inline fn on_both_sides(left: u64, own: u64, right: u64, step: Int) -> u64 {
  require 0 < step < 64

  ((own <<% step) | (left >> (64 - step))) & ((own >> step) | (right <<% (64 - step)))
}

// Becomes the samples of `source`, which is of the same size, that have a neighbor along each axis.
pub simd fn Bitmap.thick_from(edit self, source: Bitmap) {
  @squares.clear()
  for row in 0..@squares.rows {
    for column, slot in source.squares.row(row)[1..] {
      if slot == squares.empty { continue }
      if slot == squares.full {
        @squares.fill(column, row)
        continue
      }

      (left, right) = (source.square(column - 1, row), source.square(column + 1, row))
      var rows = [u64(0); square_size + 2], kept = [u64(0); square_size]
      for k, word in source.squares.words[slot] { rows[k + 1] = word }
      rows[0] = source.square(column, row - 1)[square_size - 1]
      rows[square_size + 1] = source.square(column, row + 1)[0]
      for k in 0..square_size {
        own = rows[k + 1]
        beside = (own <<% 1) | (left[k] >> 63) | (own >> 1) | (right[k] <<% 63)
        kept[k] = own & beside & (rows[k] | rows[k + 2])
      }

      @squares.put(column, row, kept)
    }
  }
}

// Becomes the samples of `source`, which is of the same size, that have all eight of their
// neighbors.
pub simd fn Bitmap.trim_from(edit self, source: Bitmap) {
  @squares.clear()
  for row in 0..@squares.rows {
    below = source.squares.row(row - 1)
    level = source.squares.row(row)
    above = source.squares.row(row + 1)
    for at in 1..level.size - 1 {
      if level[at] == squares.empty { continue }
      around = [three(below, at), three(level, at), three(above, at)]
      if are_full(around[0]) and are_full(around[1]) and are_full(around[2]) {
        @squares.fill(at - 1, row)
      } else {
        @squares.put(at - 1, row, trimmed(source.squares.words, around))
      }
    }
  }
}

inline fn trimmed(words: [Square], around: [Three; 3]) -> Square {
  var rows = [u64(0); square_size + 2], out = [u64(0); square_size]
  rows[0] = trimmed_row(words, around[0], square_size - 1)
  for k in 0..square_size { rows[k + 1] = trimmed_row(words, around[1], k) }
  rows[square_size + 1] = trimmed_row(words, around[2], 0)
  for k in 0..square_size { out[k] = rows[k] & rows[k + 1] & rows[k + 2] }
  out
}

inline fn trimmed_row(words: [Square], slots: Three, k: Int) -> u64 {
  own = words[slots[1]][k]
  own & on_both_sides(words[slots[0]][k], own, words[slots[2]][k], 1)
}

// Takes each row of `source`, which is of the same size, eight samples at a time. It becomes the
// eights that have any of the samples in `mask`.
pub simd fn Bitmap.gather_from(edit self, source: Bitmap, mask: u8) {
  lowest_bits: u64 = 0x0101_0101_0101_0101
  @squares.clear()
  for row in 0..@squares.rows {
    for column, slot in source.squares.row(row)[1..] {
      if slot == squares.empty { continue }
      var gathered = [u64(0); square_size]
      for k, word in source.squares.words[slot] {
        var bits = word & (lowest_bits * mask)
        for step in [4, 2, 1] { bits |= bits >> step }
        gathered[k] = (bits & lowest_bits) * 0xff
      }

      @squares.put(column, row, gathered)
    }
  }
}

// A wall *reaches* the samples that are up to half a line's width from one of its own along each
// axis. That's a square and not a disc, so that a wall reaches into the corners that it turns.
pub type Selection = reached | missed

// Becomes those samples of `area` that a wall reaches, or those that it misses. All three are of
// the same size.
pub simd fn Bitmap.select_from(edit self, area: Bitmap, wall: Bitmap, selection: Selection) {
  claim @is_within(area)

  flip = if selection is :missed { u64.max_value() } else { 0 }
  @squares.clear()
  for row in 0..@squares.rows {
    invariant @is_within(area)

    slots = area.squares.row(row)
    (below, level, above) =
      (wall.squares.row(row - 1), wall.squares.row(row), wall.squares.row(row + 1))
    for at in 1..slots.size - 1 {
      if slots[at] == squares.empty { continue }
      if slots[at] == squares.full and level[at] == squares.full {
        if selection is :reached { @squares.fill(at - 1, row) }
        continue
      }

      own = area.squares.words[slots[at]]
      var kept = grown(wall.squares.words, [three(below, at), three(level, at), three(above, at)])
      for k in 0..square_size { kept[k] = own[k] & (kept[k] ^ flip) }
      @squares.put(at - 1, row, kept)
    }
  }
}

pub spec fn Bitmap.is_within(self, other: Bitmap) -> Bool {
  every x: Int, y: Int {
    if @is_set(x, y) { other.is_set(x, y) }
  }
}

// Returns the samples of the middle square that those of all nine reach.
inline fn grown(words: [Square], around: [Three; 3]) -> Square {
  var out = [u64(0); square_size]
  var lower = widened(words, around[0], square_size - 8), middle = widened(words, around[1], 0)
  for block in 0..8 {
    upper = widened(words, around[if block < 7 { 1 } else { 2 }], (8 * block + 8) % square_size)
    reached = [
      straddling<4>(lower, middle),
      straddling<5>(lower, middle),
      straddling<6>(lower, middle),
      straddling<7>(lower, middle),
      straddling<1>(middle, upper),
      straddling<2>(middle, upper),
      straddling<3>(middle, upper),
      straddling<4>(middle, upper),
    ]

    var joined = copy middle
    for i in 0..8 {
      for k in 0..8 { joined[k] |= reached[i][k] }
    }

    for k in 0..8 { out[8 * block + k] = joined[k] }
    (lower, middle) = (middle, upper)
  }

  out
}

inline fn widened(words: [Square], slots: Three, first: Int) -> Rows {
  require 0 <= first <= square_size - 8

  left = rows_at(words[slots[0]], first)
  own = rows_at(words[slots[1]], first)
  right = rows_at(words[slots[2]], first)
  var rows = own
  for step in 1..=shrink_radius {
    for k in 0..8 {
      rows[k] |= (own[k] <<% step) | (left[k] >> (64 - step))
      rows[k] |= (own[k] >> step) | (right[k] <<% (64 - step))
    }
  }

  rows
}

pub type Side = inside | outside

// Becomes those samples of `area` that are inside `other`, or those that are outside it.
pub simd fn Bitmap.clip_from(edit self, area: Bitmap, side: Side, other: Bitmap) {
  require @has_size_of(area), @has_size_of(other)
  claim @is_clipped(area, side, other)

  (flip, keeps_none, keeps_all) = match side {
    :inside => (u64(0), squares.empty, squares.full)
    :outside => (u64.max_value(), squares.full, squares.empty)
  }

  @squares.clear()
  for row in 0..@squares.rows {
    invariant @is_clipped(area, side, other)

    (slots, others) = (area.squares.row(row), other.squares.row(row))
    for at in 1..slots.size - 1 {
      if slots[at] == squares.empty or others[at] == keeps_none { continue }
      if slots[at] == squares.full and others[at] == keeps_all {
        @squares.fill(at - 1, row)
        continue
      }

      (own, mask) = (area.squares.words[slots[at]], other.squares.words[others[at]])
      var kept = [u64(0); square_size]
      for k in 0..square_size { kept[k] = own[k] & (mask[k] ^ flip) }
      @squares.put(at - 1, row, kept)
    }
  }
}

pub spec fn Bitmap.is_clipped(self, area: Bitmap, side: Side, other: Bitmap) -> Bool {
  every x: Int, y: Int {
    if @is_set(x, y) {
      area.is_set(x, y) and if side is :inside { other.is_set(x, y) } else { other.is_clear(x, y) }
    }
  }
}

// A sample *spreads* over a disc of this radius. On a grid that's an octagon, which takes up to
// `spread_steps` along the two axes together.
const spread_radius = 6
const spread_steps = 8

pub spec fn is_in_spread(dx: Int, dy: Int) -> Bool {
  max(dx.abs(), dy.abs()) <= spread_radius and dx.abs() + dy.abs() <= spread_steps
}

pub spec fn Bitmap.never_spreads_to(self, x: Int, y: Int) -> Bool {
  every dx: Int, dy: Int {
    if is_in_spread(dx, dy) { not @is_set(x + dx, y + dy) }
  }
}

// Whether it has all that the source spreads over, in the squares before this one.
spec fn Bitmap.is_spread_to(self, source: Bitmap, column: Int, row: Int) -> Bool {
  every x: Int, y: Int {
    if @is_clear(x, y)
        and (y / square_size < row or (y / square_size == row and x / square_size < column)) {
      source.never_spreads_to(x, y)
    }
  }
}

// Becomes all that the samples of `source` spread over.
pub simd fn Bitmap.spread_from(edit self, source: Bitmap) {
  require @has_size_of(source)
  claim @has_size_of(source)
  claim every x: Int, y: Int {
    if @is_clear(x, y) { source.never_spreads_to(x, y) }
  }

  @squares.clear()
  for row in 0..@squares.rows {
    below = source.squares.row(row - 1)
    level = source.squares.row(row)
    above = source.squares.row(row + 1)
    for at in 1..level.size - 1 {
      invariant @is_spread_to(source, at - 1, row)

      around = [three(below, at), three(level, at), three(above, at)]
      if level[at] == squares.full {
        @squares.fill(at - 1, row)
      } else if are_empty(around[0]) & are_empty(around[1]) & are_empty(around[2]) {
        proof square_misses_nothing(source, around, [0; square_size], at - 1, row)
      } else {
        square = spread(source.squares.words, around)
        proof square_misses_nothing(source, around, square, at - 1, row)
        @squares.put(at - 1, row, square)
      }
    }
  }
}

inline fn are_empty(slots: Three) -> Bool {
  (slots[0] == squares.empty) & (slots[1] == squares.empty) & (slots[2] == squares.empty)
}

// For each number of steps along x, a square's rows and eight more at each end.
type WideRows = [[u64; square_size + 16]; spread_radius]

inline fn spread(words: [Square], around: [Three; 3]) -> Square {
  claim every y in 0..square_size { has_spread(result[y], words, around, y, spread_radius + 1) }

  var wide = [[u64(0); square_size + 16]; spread_radius]
  for block in 0..10 {
    invariant are_wide_rows(wide, words, around, 8 * block)

    spread_along(words, around[(block + 7) / 8], (block + 7) % 8 * 8, 8 * block, edit wide)
  }

  var out = [u64(0); square_size]
  for y in 0..square_size {
    for dy in -spread_radius..spread_radius + 1 {
      invariant has_spread(out[y], words, around, y, dy)

      out[y] |= wide[min(spread_radius, spread_steps - dy.abs()) - 1][y + dy + 8]
    }
  }

  out
}

inline fn spread_along(words: [Square], slots: Three, first: Int, to: Int, edit wide: WideRows) {
  require 0 <= first <= square_size - 8, 0 <= to <= square_size + 8
  claim has_widened(wide, old wide, words, slots, first, to, spread_radius, 0)

  left = rows_at(words[slots[0]], first)
  own = rows_at(words[slots[1]], first)
  right = rows_at(words[slots[2]], first)
  var rows = copy own
  for done in 0..spread_radius {
    invariant every k in 0..8 { rows[k] == wide_word(words, slots, first + k, done) }

    for k in 0..8 {
      rows[k] |= on_either_side(left[k], own[k], right[k], done + 1)
    }

    for k in 0..8 {
      invariant has_widened(wide, old wide, words, slots, first, to, done, k)

      wide[done][to + k] = rows[k]
    }
  }
}

inline fn on_either_side(left: u64, own: u64, right: u64, step: Int) -> u64 {
  require 0 < step < 64

  (own <<% step) | (left >> (64 - step)) | (own >> step) | (right <<% (64 - step))
}
