// Walks between the samples that are inside a bitmap and those that aren't, with the inside on the
// left. Samples that only touch at a corner are apart.
//
// The walk goes down left edges and up right ones, a row at a time. Between two rows it may *jog*
// to either side, and then it carries on or turns back.

import sorted/numbers
import ./bitmap { Bitmap, Square, rows_at, square_size, straddling }
import ./squares

// A corner's x or y, counted in samples. Two of them add up to a spot's.
pub type Place = i16 where 0 <= it < 1 << 13

// Where each jog ends. It starts at the x of the one before. Only the first
// `count` are in use.
pub type Jogs {
  pub readonly xs: List<Place> = [],
  pub readonly ys: List<Place> = [],
  pub readonly count: Size = 0,
}

// The lists have at least this many more than are in use.
pub const spare_jogs = 32

// A *valley* is a left edge after which the walk turns back up. An outline's lowest is its start.
// Each is y in the high half and x in the low, so that they sort by row.
type Valley = u32

inline fn valley(x: Int, y: Int) -> Valley { u32((y << 16) | x) }

// This only holds scratch space.
pub type Walker { valleys: List<Valley> = [], is_walked: List<Bool> = [], jogs: Jogs = Jogs {} }

pub fn Walker.new() -> Walker { Walker {} }

// Visits each outline, in the order of their starts. Its jogs come between a copy of the last and
// a copy of the first.
pub inline fn Walker.each_contour(edit self, area: Bitmap, visit: fn(Jogs)) {
  @valleys.clear()
  find_valleys(area, edit @valleys)
  numbers.sort_u32s(edit @valleys)
  @is_walked.clear()
  @is_walked.grow_to(@valleys.size, false)
  for at in 0..@valleys.size {
    if @is_walked[at] { continue }
    @walk(area, @valleys[at])
    visit(@jogs)
  }
}

simd fn find_valleys(area: Bitmap, edit found: List<Valley>) {
  for row in 0..area.squares.rows {
    (below, level) = (area.squares.row(row - 1), area.squares.row(row))
    for at in 1..level.size - 1 {
      if level[at] == squares.empty { continue }
      if level[at] == squares.full and level[at - 1] == squares.full and below[at] == squares.full {
        continue
      }

      add_valleys(area, at - 1, row, edit found)
    }
  }
}

inline fn add_valleys(area: Bitmap, column: Int, row: Int, edit found: List<Valley>) {
  (own, left) = (area.square(column, row), area.square(column - 1, row))
  var lower = rows_at(area.square(column, row - 1), square_size - 8)
  var lower_left = rows_at(area.square(column - 1, row - 1), square_size - 8)
  var marks = [u64(0); square_size], marked: u64 = 0
  for block in 0..8 {
    (words, left_words) = (rows_at(own, 8 * block), rows_at(left, 8 * block))
    (below, left_below) = (straddling<7>(lower, words), straddling<7>(lower_left, left_words))
    var bits: u8 = 0
    for k in 0..8 {
      mark = valley_marks(words[k], left_words[k], below[k], left_below[k])
      marks[8 * block + k] = mark
      bits |= if mark != 0 { u8(1) << k } else { 0 }
    }

    marked |= u64(bits) << (8 * block)
    (lower, lower_left) = (words, left_words)
  }

  while marked != 0 {
    k = marked.trailing_zeros()
    bit = marks[k].trailing_zeros()
    marks[k] &= marks[k] - 1
    marked &= ~(u64(Int(marks[k] == 0)) << k)

    // A run that reaches the end of the word may go on, and a hole may start before the word does.
    start = (~own[k] & ~(u64.max_value() <<% bit)).bit_width()
    (x, y) = (column * square_size + start, row * square_size + k)
    if (start < bit < 63) or step_down(area, x, y).turns_back { found.push(valley(x, y)) }
  }
}

// Marks the last sample of each run that has nothing below it, and the first after each gap that
// has a floor. Adding 1 at the start of a run of bits carries it to the end.
inline fn valley_marks(word: u64, left: u64, below: u64, left_below: u64) -> u64 {
  (has_left, has_left_below) = ((word <<% 1) | (left >> 63), (below <<% 1) | (left_below >> 63))
  (overhang, floor) = (word & ~below, below & ~word)
  run_ends = overhang & ~(overhang +% (overhang & ~has_left)) & ~(word >> 1)
  gap_starts = has_left_below & ((floor & has_left) | (~has_left & 1))
  run_ends | ((floor +% gap_starts) & word & below)
}

simd fn Walker.walk(edit self, area: Bitmap, start: Valley) {
  edit jogs = @jogs
  var x = Int(start & 0xffff), y = Int(start >> 16)
  jogs.count = 1
  loop {
    // There's at most one jog for each row, on the way down and on the way up.
    room = jogs.count + 2 * area.height + spare_jogs
    if jogs.xs.size < room {
      jogs.xs.grow_to(room, 0)
      jogs.ys.grow_to(room, 0)
    }

    is_first = jogs.count == 1
    var turn = jogs.follow<0>(area, x, y)
    if not is_first {
      bottom = valley(turn.from, turn.y)
      if bottom == start { break }
      @is_walked[@valleys.partition_point(other => other < bottom)] = true
    }

    turn = jogs.follow<1>(area, turn.to, turn.y)
    (x, y) = (turn.to, turn.y)
  }

  (jogs.xs[0], jogs.ys[0]) = (jogs.xs[jogs.count - 2], jogs.ys[jogs.count - 2])
}

// The walk turned back, from one edge of a row to another.
data Turn { from: Int, to: Int, y: Int }

// Follows the edge at x in row y, up if `up` is 1 and down if it's 0, until it turns back.
inline fn Jogs.follow<up>(edit self, area: Bitmap, start_x: Int, start_y: Int) -> Turn {
  edit xs = @xs[..]
  edit ys = @ys[..xs.size]
  var count = @count, x = start_x, y = start_y
  loop {
    // While it stays in one column of squares, it's known by the bit that's just inside the edge.
    column = (x - up) >> 6
    var bit = (x - up) & 63, word = area.word(column, y)
    var square: read Square = area.square(column, y >> 6), step = Step { to: 0, turns_back: false }
    loop {
      next_y = y + 2 * up - 1
      if y & 63 == 63 * up { square = area.square(column, next_y >> 6) }
      next = square[next_y & 63]
      step = if up == 1 { climb_word(word, next, bit) } else { descend_word(word, next, bit) }
      if not (0 <= step.to < 64) or step.turns_back { break }

      // Most steps jog and many don't, so this is done without a branch.
      (xs[count], ys[count]) = (i16(column * square_size + step.to + up), i16(y + up))
      count += Int(step.to != bit)
      (bit, word, y) = (step.to, next, next_y)
    }

    x = column * square_size + bit + up
    step = if 0 <= step.to < 64 {
      Step { ..step, to: column * square_size + step.to + up }
    } else if up == 1 {
      step_up(area, x, y)
    } else {
      step_down(area, x, y)
    }

    (xs[count], ys[count]) = (i16(step.to), i16(y + up))
    count += Int(step.to != x)
    if step.turns_back {
      @count = count
      return Turn { from: x, to: step.to, y }
    }

    (x, y) = (step.to, y + 2 * up - 1)
  }
}

// Where the jog from one row to the next ends.
data Step { to: Int, turns_back: Bool }

// These two work within a word. If they can't tell where the jog ends, `to` is outside the word.

inline fn descend_word(word: u64, next: u64, bit: Int) -> Step {
  require 0 <= bit < 64

  widens = (next >> bit) & 1 == 1
  stops = ((word | ~next) <<% 1) <<% (63 - bit)
  (wider, narrower) = (bit - stops.leading_zeros(), bit + ((next | ~word) >> bit).trailing_zeros())
  (to, blocked) = (if widens { wider } else { narrower }, if widens { next <<% 1 } else { ~word })
  Step { to, turns_back: (blocked >> (to & 63)) & 1 == 1 }
}

inline fn climb_word(word: u64, next: u64, bit: Int) -> Step {
  require 0 <= bit < 64

  widens = (next >> bit) & 1 == 1
  stops = (next | ~word) <<% (63 - bit)
  (wider, narrower) =
    (bit + (((word | ~next) >> 1) >> bit).trailing_zeros(), bit - stops.leading_zeros())
  (to, blocked) = (if widens { wider } else { narrower }, if widens { next >> 1 } else { ~word })
  Step { to, turns_back: (blocked >> (to & 63)) & 1 == 1 }
}

// These two work anywhere.

inline fn step_down(area: Bitmap, x: Int, y: Int) -> Step {
  if area.has(x, y - 1) {
    to = start_of_ledge(area, x, y - 1, y)
    Step { to, turns_back: area.has(to - 1, y - 1) }
  } else {
    to = end_of_ledge(area, x, y, y - 1)
    Step { to, turns_back: not area.has(to, y) }
  }
}

inline fn step_up(area: Bitmap, x: Int, y: Int) -> Step {
  if area.has(x - 1, y + 1) {
    to = end_of_ledge(area, x, y + 1, y)
    Step { to, turns_back: area.has(to, y + 1) }
  } else {
    to = start_of_ledge(area, x, y, y + 1)
    Step { to, turns_back: not area.has(to - 1, y) }
  }
}

// A ledge is a run of samples that one row has and the row beside it lacks. It may have no length.

inline fn end_of_ledge(area: Bitmap, start: Int, inner_y: Int, outer_y: Int) -> Int {
  var x = start
  loop {
    stops = (area.word(x >> 6, outer_y) | ~area.word(x >> 6, inner_y)) >> (x & 63)
    if stops != 0 { return x + stops.trailing_zeros() }
    x = (x | 63) + 1
  }
}

inline fn start_of_ledge(area: Bitmap, end: Int, inner_y: Int, outer_y: Int) -> Int {
  var x = end - 1
  loop {
    stops = (area.word(x >> 6, outer_y) | ~area.word(x >> 6, inner_y)) <<% (63 - (x & 63))
    if stops != 0 { return x + 1 - stops.leading_zeros() }
    x = (x & ~63) - 1
  }
}
