// A grid of squares of `n` words each. Most of a layer's squares have no bits set or all of them,
// and those share two slots. So the time and memory that a layer takes follow its outlines.

// Where a square's words are kept.
pub type Slot = u32

pub const empty: Slot = 0
pub const full: Slot = 1

// There's a border of empty squares, so that looking at a neighbor needs no special case.
pub type Squares<n> {
  pub readonly columns: Size,
  pub readonly rows: Size,
  slots: List<Slot>,
  pub readonly words: List<[u64; n]>,
  slots_used: Slot = 2,
}
  claim @slots.size == (@columns + 2) * (@rows + 2) and 2 <= @slots_used <= @words.size
  claim every slot in @slots { slot < @slots_used }
  claim every k in 0..n { @words[empty][k] == 0 and @words[full][k] == u64.max_value() }
  claim are_borders_empty(@slots, @columns, @rows)

spec fn are_borders_empty(slots: [Slot], columns: Int, rows: Int) -> Bool {
  every x: Int, y: Int {
    if -1 <= x <= columns
        and -1 <= y <= rows
        and (x == -1 or x == columns or y == -1 or y == rows) {
      slots.get((y + 1) * (columns + 2) + x + 1) == empty
    }
  }
}

// One word of a square. It's 0 if there's no such word.
pub spec fn Squares.word<n>(self, column: Int, row: Int, k: Int) -> u64 {
  if not (0 <= column < @columns and 0 <= row < @rows and 0 <= k < n) { return 0 }
  slot = @slots.get((row + 1) * (@columns + 2) + column + 1) else return 0
  if slot < @words.size { @words[slot][k] } else { 0 }
}

// Whether every other square is as it was.
pub spec fn Squares.differs_only_at<n>(self, before: Squares<n>, column: Int, row: Int) -> Bool {
  @columns == before.columns and @rows == before.rows and every x: Int, y: Int, k: Int {
    if x != column or y != row { @word(x, y, k) == before.word(x, y, k) }
  }
}

pub fn Squares.new<n>(columns: Size, rows: Size) -> Squares<n> {
  Squares {
    columns,
    rows,
    slots: List.filled((columns + 2) * (rows + 2), empty),
    words: [[0; n], [u64.max_value(); n]],
  }
}

// Makes room for every square to have its own slot.
pub fn Squares.make_room<n>(edit self) { @words.grow_to(2 + @columns * @rows, [0; n]) }

pub fn Squares.clear<n>(edit self) {
  claim every column: Int, row: Int, k: Int { @word(column, row, k) == 0 }

  @slots.fill(empty)
  @slots_used = 2
}

pub simd fn Squares.is_empty<n>(self) -> Bool {
  var joined = empty
  for slot in @slots { joined |= slot }
  joined == empty
}

inline fn Squares.index<n>(self, column: Int, row: Int) -> Int {
  (row + 1) * (@columns + 2) + column + 1
}

// The square may be in the border.
pub inline fn Squares.slot<n>(self, column: Int, row: Int) -> Slot { @slots[@index(column, row)] }

pub spec fn Squares.is_slot_of<n>(self, slot: Slot, column: Int, row: Int) -> Bool {
  slot < @words.size and every k in 0..n { @words[slot][k] == @word(column, row, k) }
}

proof fn has_slot<n>(grid: Squares<n>, column: Int, row: Int) {
  require -1 <= column <= grid.columns, -1 <= row <= grid.rows
  claim grid.slots.get((row + 1) * (grid.columns + 2) + column + 1) is some(slot)
    and grid.is_slot_of(slot, column, row)
}

// Returns the slots of a row, with the border's at each end.
pub inline fn Squares.row<n>(self, row: Int) -> [Slot] {
  require -1 <= row <= @rows
  claim result.size == @columns + 2
  claim every at, slot in result { @is_slot_of(slot, at - 1, row) }

  slots = @slots[@index(-1, row)..@index(-1, row + 1)]
  prove every at, slot in slots { @is_slot_of(slot, at - 1, row) } by {
    has_slot(self, at - 1, row)
  }

  slots
}

pub inline fn Squares.fill<n>(edit self, column: Int, row: Int) {
  require 0 <= column < @columns, 0 <= row < @rows
  claim @differs_only_at(old self, column, row)
  claim every k in 0..n { @word(column, row, k) == u64.max_value() }

  @slots[@index(column, row)] = full
}

// Whether one square has been set, if it was empty, and no other has changed.
pub spec fn Squares.has_put<n>(
  self,
  before: Squares<n>,
  column: Int,
  row: Int,
  square: [u64; n],
) -> Bool {
  @differs_only_at(before, column, row) and every k in 0..n {
    word = @word(column, row, k)
    word == square[k] or (square[k] == 0 and word == before.word(column, row, k))
  }
}

// Sets a square that's still empty.
pub inline fn Squares.put<n>(edit self, column: Int, row: Int, square: [u64; n]) {
  claim @has_put(old self, column, row, square)

  if @slots_used == @words.size { @words.push([0; n]) }
  @put_in_room(column, row, square)
}

// The same, after `make_room`.
pub inline fn Squares.put_in_room<n>(edit self, column: Int, row: Int, square: [u64; n]) {
  require 0 <= column < @columns, 0 <= row < @rows
  claim @has_put(old self, column, row, square)

  var some_have: u64 = 0, all_have = u64.max_value()
  for k in 0..n {
    // These two are why an empty or a full square needs no slot of its own.
    invariant if some_have == 0 {
      every j in 0..k { square[j] == 0 }
    }

    invariant if all_have == u64.max_value() {
      every j in 0..k { square[j] == u64.max_value() }
    }

    some_have |= square[k]
    all_have &= square[k]
  }

  if some_have == 0 { return }
  if all_have == u64.max_value() { return @fill(column, row) }
  at = @index(column, row)
  @slots[at] = @slots_used
  @words[@slots_used] = square
  @slots_used += 1
}
