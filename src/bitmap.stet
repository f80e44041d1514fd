// One layer of a part, with a bit for each sample. The files in filters/ make one bitmap from
// others.

part filters/neighbors, filters/broad, filters/clip, filters/select, filters/shrink, filters/spread
part proofs/shrink, proofs/spread

import ./plane { Area, Sample }
import ./squares { Slot, Squares }

pub const square_size = 64

// A word for each row, whose lowest bit is its leftmost sample.
pub type Square = [u64; square_size]

// The width and the height are whole numbers of squares.
pub type Bitmap {
  pub readonly width: Size,
  pub readonly height: Size,
  pub squares: Squares<square_size>,
}

pub fn Bitmap.new(columns: Size, rows: Size) -> Bitmap {
  (width, height) = (columns.round_up(square_size), rows.round_up(square_size))
  Bitmap {
    width,
    height,
    squares: Squares.new<square_size>(width / square_size, height / square_size),
  }
}

pub fn Bitmap.of(width: Size, height: Size, is_inside: fn(Int, Int) -> Bool) -> Bitmap {
  var picture = Bitmap.new(width, height)
  for row in 0..picture.squares.rows {
    for column in 0..picture.squares.columns {
      var square = [u64(0); square_size]
      for y in square_size * row..min(square_size * row + square_size, height) {
        for x in square_size * column..min(square_size * column + square_size, width) {
          if is_inside(x, y) { square[y % square_size] |= u64(1) << (x % square_size) }
        }
      }

      picture.squares.put(column, row, square)
    }
  }

  picture
}

pub spec fn has_bit(word: u64, bit: Int) -> Bool { 0 <= bit < 64 and (word >> bit) & 1 == 1 }

// Returns the bits from one up to another. They may be beyond either end of the word.
pub inline fn bits_between(start: Int, end: Int) -> u64 {
  claim every bit in 0..64 { has_bit(result, bit) == (start <= bit < end) }

  bits_from(start) & ~bits_from(end)
}

inline fn bits_from(start: Int) -> u64 {
  shift = u64(max(start, 0))
  if shift < 64 { u64.max_value() <<% shift } else { 0 }
}

pub spec fn Bitmap.shows(self, sample: Sample) -> Bool { @is_set(sample.column, sample.row) }

pub spec fn Bitmap.is_set(self, x: Int, y: Int) -> Bool {
  x >= 0
    and y >= 0
    and has_bit(@squares.word(x / square_size, y / square_size, y % square_size), x % square_size)
}

// Whether the sample is in the picture, and isn't set.
pub spec fn Bitmap.is_clear(self, x: Int, y: Int) -> Bool {
  0 <= x < @squares.columns * square_size
    and 0 <= y < @squares.rows * square_size
    and not @is_set(x, y)
}

pub spec fn Bitmap.is_within(self, other: Bitmap) -> Bool {
  every x: Int, y: Int {
    if @is_set(x, y) { other.is_set(x, y) }
  }
}

pub fn Bitmap.has_size_of(self, other: Bitmap) -> Bool {
  @squares.columns == other.squares.columns and @squares.rows == other.squares.rows
}

// Whether the area starts and ends on whole squares.
pub spec fn is_whole_squares(area: Area) -> Bool {
  area.left >= 0
    and area.front >= 0
    and area.left % square_size == 0
    and area.front % square_size == 0
    and area.right % square_size == 0
    and area.back % square_size == 0
}

// These three may look just outside the picture.

pub inline fn Bitmap.square(self, column: Int, row: Int) -> read Square {
  @squares.words[@squares.slot(column, row)]
}

pub inline fn Bitmap.word(self, column: Int, y: Int) -> u64 { @square(column, y >> 6)[y & 63] }

pub inline fn Bitmap.has(self, x: Int, y: Int) -> Bool { (@word(x >> 6, y) >> (x & 63)) & 1 == 1 }

pub fn Bitmap.is_empty(self) -> Bool { @squares.is_empty() }

pub simd fn Bitmap.count(self) -> Int {
  var total = 0
  for row in 0..@squares.rows {
    for slot in @squares.row(row) {
      if slot == squares.full {
        total += square_size * square_size
      } else if slot != squares.empty {
        var own: u64 = 0
        for word in @squares.words[slot] { own += u64(word.count_ones()) }
        total += Int(own)
      }
    }
  }

  total
}

// Sets every sample of a rectangle that's made of whole squares.
pub fn Bitmap.fill(edit self, area: Area) {
  proved require is_whole_squares(area)
  claim every sample: Sample {
    @shows(sample) == (area.has(sample) or (old self).shows(sample))
  }

  for row in area.front / square_size..area.back / square_size {
    invariant every sample: Sample {
      @shows(sample)
        == ((area.has(sample) and sample.row / square_size < row) or (old self).shows(sample))
    }

    for column in area.left / square_size..area.right / square_size {
      invariant every sample: Sample {
        @shows(sample)
          == ((area.has(sample) and is_done(sample, column, row)) or (old self).shows(sample))
      }

      @squares.fill(column, row)
    }
  }
}

// Becomes the first `width` samples of the first `height` rows.
pub fn Bitmap.become_block(edit self, width: Size, height: Size) {
  claim @is_in_block(width, height)

  @squares.clear()
  for row in 0..height.ceil_div(square_size) {
    invariant @is_in_block(width, height)

    for column in 0..width.ceil_div(square_size) {
      word = u64.max_value() >> max((column + 1) * square_size - width, 0)
      var square = [u64(0); square_size]
      for k in 0..min(height - row * square_size, square_size) { square[k] = word }
      @squares.put(column, row, square)
    }
  }
}

pub spec fn Bitmap.is_in_block(self, width: Int, height: Int) -> Bool {
  every x: Int, y: Int {
    if @is_set(x, y) { x < width and y < height }
  }
}

// Whether the sample's square comes before this one, going a row at a time.
pub spec fn is_done(sample: Sample, column: Int, row: Int) -> Bool {
  sample.row / square_size < row
    or (sample.row / square_size == row and sample.column / square_size < column)
}

// Visits each sample that has nothing above it, in front of it or to its right.
pub fn Bitmap.each_exposed(self, above: Bitmap, visit: fn(Int, Int)) {
  for y in 0..@height {
    for column in 0..@squares.columns {
      word = @word(column, y)
      if word == 0 { continue }
      right = (word >> 1) | (@word(column + 1, y) <<% 63)
      var exposed = word & ~(above.word(column, y) & @word(column, y - 1) & right)
      while exposed != 0 {
        visit(column * square_size + exposed.trailing_zeros(), y)
        exposed &= exposed - 1
      }
    }
  }
}
