// Fills a layer with straight lines. Only one row of samples in eight is under a line, so that's
// all that is kept of the layers around it.

import masks
import ./bitmap { Bitmap, Square }
import ./grid { samples_per_line }
import ./path { Paths, Spot }
import ./runs { Run }
import ./squares { Squares }

const lines_per_square = bitmap.square_size / samples_per_line
const shortest_run = samples_per_line / 2

pub type Percent = Int where 0 <= it <= 100

// A word for each line that crosses a square.
pub type Words = [u64; lines_per_square]

// The samples under the centers of lines. For lines along y, x and y have changed places.
pub type Lines { is_along_y: Bool, squares: Squares<lines_per_square> }

// It takes the size of a bitmap, in samples.
pub fn Lines.new(width: Size, height: Size, is_along_y: Bool) -> Lines {
  (columns, rows) = (width.ceil_div(bitmap.square_size), height.ceil_div(bitmap.square_size))
  squares = if is_along_y {
    Squares.new<lines_per_square>(rows, columns)
  } else {
    Squares.new<lines_per_square>(columns, rows)
  }

  Lines { is_along_y, squares }
}

pub fn Lines.clear(edit self) { @squares.clear() }

pub simd fn Lines.take_from(edit self, area: Bitmap) {
  @squares.clear()
  for row in 0..area.squares.rows {
    for column, slot in area.squares.row(row)[1..] {
      if slot == squares.empty { continue }
      (along, across) = if @is_along_y { (row, column) } else { (column, row) }
      if slot == squares.full {
        @squares.fill(along, across)
      } else if @is_along_y {
        @squares.put(along, across, middle_columns(area.squares.words[slot]))
      } else {
        @squares.put(along, across, middle_rows(area.squares.words[slot]))
      }
    }
  }
}

inline fn middle_rows(square: Square) -> Words {
  var words = [u64(0); lines_per_square]
  for line in 0..lines_per_square { words[line] = square[8 * line + 4] }
  words
}

// Bit 4 of byte j in row 8 * k + i has to become bit i of byte k in word j.
inline fn middle_columns(square: Square) -> Words {
  // First it goes to bit k of byte j in word i.
  var words = [u64(0); lines_per_square]
  for k in 0..8 {
    for i in 0..8 {
      words[i] |= ((square[8 * k + i] >> 4) & 0x0101_0101_0101_0101) <<% k
    }
  }

  // Then words change places with bits, and then with bytes.
  words = exchanged<1>(words, 1, 0x5555_5555_5555_5555)
  words = exchanged<2>(words, 2, 0x3333_3333_3333_3333)
  words = exchanged<4>(words, 4, 0x0f0f_0f0f_0f0f_0f0f)
  words = exchanged<1>(words, 8, 0x00ff_00ff_00ff_00ff)
  words = exchanged<2>(words, 16, 0x0000_ffff_0000_ffff)
  exchanged<4>(words, 32, 0x0000_0000_ffff_ffff)
}

// Swaps the high fields of each word with the low ones of the word that's `step` after it.
inline fn exchanged<step>(words: Words, field_bits: Int, low_fields: u64) -> Words {
  var swapped = words
  for i in 0..lines_per_square {
    other = words[i ^ step]
    swapped[i] = if i & step == 0 {
      (words[i] & low_fields) | ((other & low_fields) <<% field_bits)
    } else {
      (words[i] & ~low_fields) | ((other >> field_bits) & low_fields)
    }
  }

  swapped
}

// Returns those of the given samples of a square that are in the lines too.
pub inline fn Lines.common(self, column: Int, row: Int, given: Words) -> Words {
  own = @squares.words[@squares.slot(column, row)]
  var both = given
  for line in 0..lines_per_square { both[line] &= own[line] }
  both
}

pub fn Lines.runs(self, edit reader: runs.Reader) -> List<Run> {
  var found = List<Run>()
  reader.add_runs(@squares, samples_per_line / 2, samples_per_line, edit found)
  found
}

// This holds scratch space: where the runs of each line start and end, in one row of squares.
pub type Filler { infill: Percent, ends: List<List<i16>> }

pub fn Filler.new(infill: Percent) -> Filler {
  Filler { infill, ends: List.filled(lines_per_square, []) }
}

// Goes back and forth over the layer, a line's width apart. Each line fills the skin that it
// crosses, and `infill` percent of them fill the whole interior. The skin is what `buried` doesn't
// return, when it's asked about the interior's samples in a square.
pub simd fn Filler.fill(
  edit self,
  interior: Lines,
  buried: fn(Int, Int, Words) -> Words,
  edit out: Paths,
) {
  var is_backward = false
  for row in 0..interior.squares.rows {
    var skin_only = [u64(0); lines_per_square], before = [u64(0); lines_per_square]
    for k in 0..lines_per_square {
      line = row * lines_per_square + k
      skin_only[k] = if (line + 1) * @infill / 100 > line * @infill / 100 {
        0
      } else {
        u64.max_value()
      }
    }

    // The border's square ends the runs that reach the edge.
    var was_empty = true
    for column, slot in interior.squares.row(row)[1..] {
      if slot == squares.empty and was_empty { continue }
      was_empty = slot == squares.empty
      inside = interior.squares.words[slot]
      hidden = buried(column, row, inside)
      var changes = [u64(0); lines_per_square]
      for k in 0..lines_per_square {
        filled = inside[k] & ~(hidden[k] & skin_only[k])
        changes[k] = filled ^ ((filled <<% 1) | (before[k] >> 63))
        before[k] = filled
      }

      @add_ends(column * bitmap.square_size, changes)
    }

    for k, edit ends in @ends {
      across = (row * lines_per_square + k) * samples_per_line + samples_per_line / 2
      if add_runs(ends, across, interior.is_along_y, is_backward, edit out) {
        is_backward = not is_backward
      }

      ends.clear()
    }
  }
}

inline fn Filler.add_ends(edit self, start: Int, changes: Words) {
  var lines: u8 = 0
  for k in 0..lines_per_square {
    lines |= if changes[k] != 0 { u8(1) << k } else { 0 }
  }

  while lines != 0 {
    line = lines.trailing_zeros()
    lines &= lines - 1
    var left = changes[line]
    while left != 0 {
      @ends[line].push(i16(start + masks.first_set_bit(left)))
      left = masks.clear_first_set_bit(left)
    }
  }
}

// Adds the runs of one line that are long enough to print, and says whether there were any.
inline fn add_runs(
  ends: [i16],
  across: Int,
  is_along_y: Bool,
  is_backward: Bool,
  edit out: Paths,
) -> Bool {
  var is_used = false
  for at in 0..ends.size by 2 {
    (from, to) = if is_backward {
      (ends[ends.size - 1 - at], ends[ends.size - 2 - at])
    } else {
      (ends[at], ends[at + 1])
    }

    if (to - from).abs() < shortest_run { continue }
    out.push(spot(from, across, is_along_y))
    out.push(spot(to, across, is_along_y))
    out.end_path()
    is_used = true
  }

  is_used
}

inline fn spot(along: Int, across: Int, is_along_y: Bool) -> Spot {
  if is_along_y { path.spot(2 * across, 2 * along) } else { path.spot(2 * along, 2 * across) }
}
