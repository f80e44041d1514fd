// One layer of a part, with a bit for each sample.

pub const word_bits = 32

// Blank rows are kept before and after the picture, and a blank word after each row, so that
// code that looks at a sample's neighbors needs no special case at an edge.
const margin_rows = 5

// The width and the height are whole numbers of words, and x = 0 is a word's lowest bit.
pub type Bitmap {
  pub readonly width: Size,
  pub readonly height: Size,
  stride: Size,
  words: List<u32>,
}

pub fn Bitmap.new(columns: Size, rows: Size) -> Bitmap {
  (width, height) = (columns.round_up(word_bits), rows.round_up(word_bits))
  stride = width / word_bits + 1
  Bitmap { width, height, stride, words: List.filled(stride * (height + 2 * margin_rows), 0) }
}

// The sample may be just outside the picture.
pub inline fn Bitmap.has(self, x: Int, y: Int) -> Bool {
  (@words[@index(x, y)] >> (x & 31)) & 1 == 1
}

inline fn Bitmap.index(self, x: Int, y: Int) -> Int { (y + margin_rows) * @stride + (x >> 5) }

pub const square_size = 64

// A word for each row.
pub type Square = [u64; square_size]

pub fn Bitmap.square(self, column: Int, row: Int) -> Square {
  var words = [u64(0); square_size]
  for k in 0..min(square_size, @height - square_size * row) {
    at = @index(square_size * column, square_size * row + k)
    words[k] = u64(@words[at]) | (u64(@words[at + 1]) << 32)
  }

  words
}

pub fn Bitmap.count(self) -> Int { @words.sum(word => Int(word.count_ones())) }

pub fn Bitmap.clear(edit self) { @words.fill(0) }

// Sets every sample of a rectangle that starts and ends on whole words.
pub fn Bitmap.fill(edit self, x: Size, y: Size, width: Size, height: Size) {
  for row in y..y + height {
    @words[@index(x, row)..@index(x + width, row)].fill(u32.max_value())
  }
}

// Stores a square of samples that starts on a whole word.
pub inline fn Bitmap.put_square(edit self, x: Size, y: Size, rows: [u32; word_bits]) {
  for row, word in rows { @words[@index(x, y + row)] = word }
}

// Visits each sample that has nothing above it, in front of it or to its right.
pub fn Bitmap.each_exposed(self, above: Bitmap, visit: fn(Int, Int)) {
  for y in 0..@height {
    for x in 0..@width by word_bits {
      at = @index(x, y)
      right = (@words[at] >> 1) | (@words[at + 1] <<% 31)
      var exposed = @words[at] & ~(above.words[at] & @words[at - @stride] & right)
      while exposed != 0 {
        visit(x + exposed.trailing_zeros(), y)
        exposed &= exposed - 1
      }
    }
  }
}

// The bitmaps that are passed to the methods below are all of the same size.

pub const shrink_radius = 4

// Becomes the samples of `source` that have a whole disc of its samples around them. The disc is
// made of three rectangles, which reach 4 by 1, 3 by 3 and 1 by 4 samples from its center.
pub simd fn Bitmap.shrink_from(edit self, source: Bitmap) {
  // All the rows are taken as one, since the blank word after each can only shrink to a blank.
  (start, end) = (@index(0, 0), @index(0, @height))
  around = source.words[start - shrink_radius * @stride - 1..]
  shrink_words(around, @stride, edit @words[start..end])
}

// `around` starts one word before the lowest row that the disc reaches.
inline fn shrink_words(around: [u32], stride: Size, edit out: [u32]) {
  require stride < 1 << 32, around.size >= out.size + 8 * stride + 2

  for at in 0..out.size {
    var short = [u32(0); 3], middle = [u32(0); 3], tall = [u32(0); 3]
    for k in 0..3 {
      short[k] =
        around[3 * stride + at + k] & around[4 * stride + at + k] & around[5 * stride + at + k]
      middle[k] = short[k]
        & around[stride + at + k]
        & around[2 * stride + at + k]
        & around[6 * stride + at + k]
        & around[7 * stride + at + k]
      tall[k] = middle[k] & around[at + k] & around[8 * stride + at + k]
    }

    out[at] = narrowed(short, 4) & narrowed(middle, 3) & narrowed(tall, 1)
  }
}

// Returns the bits of the middle word that have `reach` more on each side.
inline fn narrowed(words: [u32; 3], reach: Int) -> u32 {
  var kept = words[1]
  for step in 1..=reach {
    kept &= (words[1] <<% step) | (words[0] >> (word_bits - step))
    kept &= (words[1] >> step) | (words[2] <<% (word_bits - step))
  }

  kept
}

// Becomes the samples of `source` that have none to their left.
pub simd fn Bitmap.mark_left_edges(edit self, source: Bitmap) {
  for at in 1..@words.size {
    @words[at] = source.words[at] & ~((source.words[at] <<% 1) | (source.words[at - 1] >> 31))
  }
}

// Returns the leftmost sample of a row, in the word that has `x` or in a later one.
pub fn Bitmap.first_in_row(self, x: Size, y: Size) -> Int? {
  row = @words[@index(0, y)..@index(@width, y)]
  for at in x / word_bits..row.size {
    if row[at] != 0 { return at * word_bits + row[at].trailing_zeros() }
  }

  none
}

pub inline fn Bitmap.remove(edit self, x: Int, y: Int) {
  @words[@index(x, y)] &= ~(u32(1) << (x & 31))
}
