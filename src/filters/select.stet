// Tells the samples that a wall reaches from those that it misses.

part of bitmap

// A wall *reaches* the samples that are up to half a line's width from one of its own along each
// axis. That's a square and not a disc, so that a wall reaches into the corners that it turns.
pub type Selection = reached | missed

// Becomes those samples of `area` that a wall reaches, or those that it misses. All three are of
// the same size.
pub simd fn Bitmap.select_from(edit self, area: Bitmap, wall: Bitmap, selection: Selection) {
  claim @is_within(area)

  flip = if selection is :missed { u64.max_value() } else { 0 }
  @squares.clear()
  each_square(area, wall, (column, row, slot, neighbors) => {
    invariant @is_within(area)

    if slot == squares.empty { return }
    if slot == squares.full and neighbors.middle() == squares.full {
      if selection is :reached { @squares.fill(column, row) }
      return
    }

    own = area.squares.words[slot]
    var kept = grown(wall.squares.words, neighbors.slots())
    for k in 0..square_size { kept[k] = own[k] & (kept[k] ^ flip) }
    @squares.put(column, row, kept)
  })
}

// Returns the samples of the middle square that those of all nine reach.
inline fn grown(words: [Square], around: Around) -> Square {
  var out = [u64(0); square_size]
  var lower = widened(words, around[0], square_size - 8), middle = widened(words, around[1], 0)
  for block in 0..8 {
    upper = widened(words, around[if block < 7 { 1 } else { 2 }], (8 * block + 8) % square_size)
    reached = [
      straddling<4>(lower, middle),
      straddling<5>(lower, middle),
      straddling<6>(lower, middle),
      straddling<7>(lower, middle),
      straddling<1>(middle, upper),
      straddling<2>(middle, upper),
      straddling<3>(middle, upper),
      straddling<4>(middle, upper),
    ]

    var joined = copy middle
    for i in 0..8 {
      for k in 0..8 { joined[k] |= reached[i][k] }
    }

    for k in 0..8 { out[8 * block + k] = joined[k] }
    (lower, middle) = (middle, upper)
  }

  out
}

inline fn widened(words: [Square], slots: Three, first: Int) -> Rows {
  require 0 <= first <= square_size - 8

  left = rows_at(words[slots[0]], first)
  own = rows_at(words[slots[1]], first)
  right = rows_at(words[slots[2]], first)
  var rows = own
  for step in 1..=shrink_radius {
    for k in 0..8 { rows[k] |= on_either_side(left[k], own[k], right[k], step) }
  }

  rows
}
