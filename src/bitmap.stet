// One layer of a part, with a bit for each sample.

pub const word_bits = 32

// Blank rows are kept before and after the picture, and a blank word after each row, so that
// code that looks at a sample's neighbors needs no special case at an edge.
const margin_rows = 5

// The width and the height are whole numbers of words, and x = 0 is a word's lowest bit.
pub type Bitmap {
  pub readonly width: Size,
  pub readonly height: Size,
  stride: Size,
  words: List<u32>,
}

pub fn Bitmap.new(columns: Size, rows: Size) -> Bitmap {
  (width, height) = (columns.round_up(word_bits), rows.round_up(word_bits))
  stride = width / word_bits + 1
  Bitmap { width, height, stride, words: List.filled(stride * (height + 2 * margin_rows), 0) }
}

// The sample may be just outside the picture.
pub inline fn Bitmap.has(self, x: Int, y: Int) -> Bool {
  (@words[@index(x, y)] >> (x & 31)) & 1 == 1
}

inline fn Bitmap.index(self, x: Int, y: Int) -> Int { (y + margin_rows) * @stride + (x >> 5) }

pub fn Bitmap.count(self) -> Int { @words.sum(word => Int(word.count_ones())) }

pub fn Bitmap.clear(edit self) { @words.fill(0) }

// Sets every sample of a rectangle that starts and ends on whole words.
pub fn Bitmap.fill(edit self, x: Size, y: Size, width: Size, height: Size) {
  for row in y..y + height {
    @words[@index(x, row)..@index(x + width, row)].fill(u32.max_value())
  }
}

// Stores a square of samples that starts on a whole word.
pub inline fn Bitmap.put_square(edit self, x: Size, y: Size, rows: [u32; word_bits]) {
  for row, word in rows { @words[@index(x, y + row)] = word }
}

// Visits each sample that has nothing above it, in front of it or to its right.
pub fn Bitmap.each_exposed(self, above: Bitmap, visit: fn(Int, Int)) {
  for y in 0..@height {
    for x in 0..@width by word_bits {
      at = @index(x, y)
      right = (@words[at] >> 1) | (@words[at + 1] <<% 31)
      var exposed = @words[at] & ~(above.words[at] & @words[at - @stride] & right)
      while exposed != 0 {
        visit(x + exposed.trailing_zeros(), y)
        exposed &= exposed - 1
      }
    }
  }
}
