// A grid of squares of `n` words each. Most of a layer's squares have no bits set or all of them,
// and those share two slots. So the time and memory that a layer takes follow its outlines.

// Where a square's words are kept.
pub type Slot = u32

pub const empty: Slot = 0
pub const full: Slot = 1

// There's a border of empty squares, so that looking at a neighbor needs no special case.
pub type Squares<n> {
  pub readonly columns: Size,
  pub readonly rows: Size,
  slots: List<Slot>,
  pub readonly words: List<[u64; n]>,
  slots_used: Slot = 2,
}

pub fn Squares.new<n>(columns: Size, rows: Size) -> Squares<n> {
  Squares {
    columns,
    rows,
    slots: List.filled((columns + 2) * (rows + 2), empty),
    words: [[0; n], [u64.max_value(); n]],
  }
}

// Makes room for every square to have its own slot.
pub fn Squares.make_room<n>(edit self) { @words.grow_to(2 + @columns * @rows, [0; n]) }

pub fn Squares.clear<n>(edit self) {
  @slots.fill(empty)
  @slots_used = 2
}

inline fn Squares.index<n>(self, column: Int, row: Int) -> Int {
  (row + 1) * (@columns + 2) + column + 1
}

// The square may be in the border.
pub inline fn Squares.slot<n>(self, column: Int, row: Int) -> Slot { @slots[@index(column, row)] }

// Returns the slots of a row, with the border's at each end.
pub inline fn Squares.row<n>(self, row: Int) -> [Slot] {
  @slots[@index(-1, row)..@index(-1, row + 1)]
}

pub inline fn Squares.fill<n>(edit self, column: Int, row: Int) {
  @slots[@index(column, row)] = full
}

// Sets a square that's still empty.
pub inline fn Squares.put<n>(edit self, column: Int, row: Int, square: [u64; n]) {
  if @slots_used == @words.size { @words.push([0; n]) }
  @put_in_room(column, row, square)
}

// The same, after `make_room`.
pub inline fn Squares.put_in_room<n>(edit self, column: Int, row: Int, square: [u64; n]) {
  var some_have: u64 = 0, all_have = u64.max_value()
  for k in 0..n {
    some_have |= square[k]
    all_have &= square[k]
  }

  if some_have == 0 { return }
  if all_have == u64.max_value() { return @fill(column, row) }
  @slots[@index(column, row)] = @slots_used
  @words[@slots_used] = square
  @slots_used += 1
}
