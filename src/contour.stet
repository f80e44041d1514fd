// Walks between the samples that are inside a bitmap and those that aren't, with the inside on the
// left. Samples that only touch at a corner are apart.
//
// The walk goes down left edges and up right ones, a row at a time. Between two rows it may *jog*
// to either side, and then it carries on or turns back.

import sorted/numbers
import ./bitmap { Bitmap, Square, rows_at, square_size, straddling }
import ./squares

// A corner between samples, with y in the high half and x in the low, so that they sort by row.
pub type Corner = u32

pub const next_row = 1 << 16

inline fn corner(x: Int, y: Int) -> Corner { u32(y * next_row + x) }

// An outline's jogs are followed by at least this many more corners, which mean nothing.
pub const spare_jogs = 16

// A *valley* is the bottom of a left edge where the walk turns back up. An outline starts at its
// lowest.
//
// This only holds scratch space.
pub type Walker { valleys: List<Corner> = [], is_walked: List<Bool> = [], jogs: List<Corner> = [] }

pub fn Walker.new() -> Walker { Walker {} }

// Visits each outline, in the order of their starts, with where each jog ends and how many do. A
// jog starts at the x of the one before. They come between a copy of the last and one of the first.
pub inline fn Walker.each_contour(edit self, area: Bitmap, visit: fn([Corner], Size)) {
  @valleys.clear()
  find_valleys(area, edit @valleys)
  numbers.sort_u32s(edit @valleys)
  @is_walked.clear()
  @is_walked.grow_to(@valleys.size, false)
  for at in 0..@valleys.size {
    if @is_walked[at] { continue }
    count = @walk(area, @valleys[at])
    visit(@jogs, count)
  }
}

simd fn find_valleys(area: Bitmap, edit found: List<Corner>) {
  for row in 0..area.squares.rows {
    (below, level) = (area.squares.row(row - 1), area.squares.row(row))
    for at in 1..level.size - 1 {
      if level[at] == squares.empty { continue }
      if level[at] == squares.full and level[at - 1] == squares.full and below[at] == squares.full {
        continue
      }

      add_valleys(area, at - 1, row, edit found)
    }
  }
}

inline fn add_valleys(area: Bitmap, column: Int, row: Int, edit found: List<Corner>) {
  (own, left) = (area.square(column, row), area.square(column - 1, row))
  var lower = rows_at(area.square(column, row - 1), square_size - 8)
  var lower_left = rows_at(area.square(column - 1, row - 1), square_size - 8)
  var marks = [u64(0); square_size], marked: u64 = 0
  for block in 0..8 {
    (words, left_words) = (rows_at(own, 8 * block), rows_at(left, 8 * block))
    (below, left_below) = (straddling<7>(lower, words), straddling<7>(lower_left, left_words))
    var bits: u8 = 0
    for k in 0..8 {
      mark = valley_marks(words[k], left_words[k], below[k], left_below[k])
      marks[8 * block + k] = mark
      bits |= if mark != 0 { u8(1) << k } else { 0 }
    }

    marked |= u64(bits) << (8 * block)
    (lower, lower_left) = (words, left_words)
  }

  while marked != 0 {
    k = marked.trailing_zeros()
    bit = marks[k].trailing_zeros()
    marks[k] &= marks[k] - 1
    marked &= ~(u64(Int(marks[k] == 0)) << k)

    // A run that reaches the end of the word may go on, and a hole may start before the word does.
    start = (~own[k] & ~(u64.max_value() <<% bit)).bit_width()
    (x, y) = (column * square_size + start, row * square_size + k)
    if (start < bit < 63) or step_down(area, x, y).turns_back { found.push(corner(x, y)) }
  }
}

// Marks the last sample of each run that has nothing below it, and the first after each gap that
// has a floor. Adding 1 at the start of a run of bits carries it to the end.
inline fn valley_marks(word: u64, left: u64, below: u64, left_below: u64) -> u64 {
  (has_left, has_left_below) = ((word <<% 1) | (left >> 63), (below <<% 1) | (left_below >> 63))
  (overhang, floor) = (word & ~below, below & ~word)
  run_ends = overhang & ~(overhang +% (overhang & ~has_left)) & ~(word >> 1)
  gap_starts = has_left_below & ((floor & has_left) | (~has_left & 1))
  run_ends | ((floor +% gap_starts) & word & below)
}

// Lists an outline's jogs, and returns how many there are without the two copies.
simd fn Walker.walk(edit self, area: Bitmap, start: Corner) -> Size {
  var at = Position { x: Int(start) % next_row, y: Int(start) / next_row, count: 1 }
  loop {
    // There's at most one jog for each row, on the way down and on the way up.
    room = at.count + 2 * area.height + square_size + spare_jogs
    if @jogs.size < room { @jogs.grow_to(room, 0) }

    is_first = at.count == 1
    bottom = at.follow<down>(area, edit @jogs)
    if not is_first {
      if bottom == start { break }
      @is_walked[@valleys.partition_point(other => other < bottom)] = true
    }

    _ = at.follow<up>(area, edit @jogs)
  }

  @jogs[0] = @jogs[at.count - 2]
  at.count - 2
}

const down = 0
const up = 1

// The walk is on the edge at x in row y, and has listed `count` jogs.
data Position { x: Int, y: Int, count: Size }

// Goes one way until the walk has turned back, and returns the lower end of the last edge before.
inline fn Position.follow<way>(edit self, area: Bitmap, edit jogs: [Corner]) -> Corner {
  loop {
    if @cross_square<way>(area, edit jogs[@count..@count + square_size]) { continue }

    (from, step) = (@x, if way == up { step_up(area, @x, @y) } else { step_down(area, @x, @y) })
    jogs[@count] = corner(step.to, @y + way)
    @count += Int(step.to != from)
    @x = step.to
    if step.turns_back { return corner(from, @y) }
    @y += 2 * way - 1
  }
}

type Bit = Int where 0 <= it < 64

// Takes all the steps that it can within the square that has the next row, and returns true if it
// reaches the end of that. It stops short of a jog that turns back or may leave the square.
//
// A curve widens for many rows, and then narrows for many, so each of those has its own loop.
inline fn Position.cross_square<way>(edit self, area: Bitmap, edit jogs: [Corner]) -> Bool {
  require jogs.size == square_size

  // The edge is known by the bit that's just inside it.
  (column, next_y) = ((@x - way) >> 6, @y + 2 * way - 1)
  square = area.square(column, next_y >> 6)
  base = column * square_size + way + ((next_y & ~63) + 1 - way) * next_row
  var bit: Bit = (@x - way) & 63, word = area.word(column, @y), row = next_y & 63, count = 0
  var is_stuck = false
  while not is_stuck and 0 <= row < square_size {
    while 0 <= row < square_size {
      next = square[row]
      if not has(next, bit) { break }
      to = widened<way>(word, next, bit) else {
        is_stuck = true
        break
      }

      jogs[count] = u32(base + row * next_row + to)
      count += Int(to != bit)
      (bit, word, row) = (to, next, row + 2 * way - 1)
    }

    while not is_stuck and 0 <= row < square_size {
      next = square[row]
      to = narrowed<way>(word, next, bit) else {
        is_stuck = not has(next, bit)
        break
      }

      jogs[count] = u32(base + row * next_row + to)
      count += Int(to != bit)
      (bit, word, row) = (to, next, row + 2 * way - 1)
    }
  }

  (@x, @y) = (column * square_size + bit + way, (next_y & ~63) + row + 1 - 2 * way)
  @count += count
  not is_stuck
}

inline fn has(word: u64, bit: Bit) -> Bool { (word >> bit) & 1 == 1 }

// Returns the edge's bit in the next row, which has this one.
inline fn widened<way>(word: u64, next: u64, bit: Bit) -> Bit? {
  stops = word | ~next
  if way == up {
    ahead = (stops >> 1) >> bit
    if ahead == 0 { return none }
    to = (bit + ahead.trailing_zeros()) & 63
    if has(next >> 1, to) { none } else { to }
  } else {
    ahead = stops & ~(u64.max_value() <<% bit)
    if ahead == 0 { return none }
    to = ahead.bit_width() & 63
    if has(next <<% 1, to) { none } else { to }
  }
}

// Returns the edge's bit in the next row, if that's no further out.
inline fn narrowed<way>(word: u64, next: u64, bit: Bit) -> Bit? {
  stops = next | ~word
  ahead = if way == up { stops <<% (63 - bit) } else { stops >> bit }
  if ahead == 0 { return none }
  to = (if way == up { bit - ahead.leading_zeros() } else { bit + ahead.trailing_zeros() }) & 63
  if has(word & (if way == up { ~next >> 1 } else { ~next <<% 1 }), to) { to } else { none }
}

// Where the jog from one row to the next ends.
data Step { to: Int, turns_back: Bool }

inline fn step_down(area: Bitmap, x: Int, y: Int) -> Step {
  if area.has(x, y - 1) {
    to = start_of_ledge(area, x, y - 1, y)
    Step { to, turns_back: area.has(to - 1, y - 1) }
  } else {
    to = end_of_ledge(area, x, y, y - 1)
    Step { to, turns_back: not area.has(to, y) }
  }
}

inline fn step_up(area: Bitmap, x: Int, y: Int) -> Step {
  if area.has(x - 1, y + 1) {
    to = end_of_ledge(area, x, y + 1, y)
    Step { to, turns_back: area.has(to, y + 1) }
  } else {
    to = start_of_ledge(area, x, y, y + 1)
    Step { to, turns_back: not area.has(to - 1, y) }
  }
}

// A ledge is a run of samples that one row has and the row beside it lacks. It may have no length.

inline fn end_of_ledge(area: Bitmap, start: Int, inner_y: Int, outer_y: Int) -> Int {
  var x = start
  loop {
    stops = (area.word(x >> 6, outer_y) | ~area.word(x >> 6, inner_y)) >> (x & 63)
    if stops != 0 { return x + stops.trailing_zeros() }
    x = (x | 63) + 1
  }
}

inline fn start_of_ledge(area: Bitmap, end: Int, inner_y: Int, outer_y: Int) -> Int {
  var x = end - 1
  loop {
    stops = (area.word(x >> 6, outer_y) | ~area.word(x >> 6, inner_y)) <<% (63 - (x & 63))
    if stops != 0 { return x + 1 - stops.leading_zeros() }
    x = (x & ~63) - 1
  }
}
