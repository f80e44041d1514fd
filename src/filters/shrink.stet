// Shrinks a picture by half a line's width.

part of bitmap

pub const shrink_radius = 4

// Becomes the samples of `source`, which is of the same size, that have a whole disc of its samples
// around them.
pub simd fn Bitmap.shrink_from(edit self, source: Bitmap) {
  // This is what keeps the middle of a line half its width from the part's edge.
  claim @is_well_inside(source)

  @squares.clear()
  each_square(source, source, (column, row, slot, neighbors) => {
    invariant @is_well_inside(source)

    if slot == squares.empty { return }
    around = neighbors.slots()
    proof sees_neighbors(source, around, column, row)
    if are_all(around, squares.full) {
      proof full_has_discs(source, around)
      @squares.fill(column, row)
    } else {
      proof disc_words_have_discs(source.squares.words, around)
      @squares.put(column, row, shrunk(source.squares.words, around))
    }
  })
}

// Whether every sample that's set has a whole disc of the source's samples around it.
pub spec fn Bitmap.is_well_inside(self, source: Bitmap) -> Bool {
  every x: Int, y: Int {
    if @is_set(x, y) { source.has_disc(x, y) }
  }
}

spec fn Bitmap.has_disc(self, x: Int, y: Int) -> Bool {
  every dy in -4..=4 {
    every dx in -4..=4 {
      if dx * dx + dy * dy <= 18 { @is_set(x + dx, y + dy) }
    }
  }
}

// The disc reaches 4 samples to each side in its middle three rows, 3 in the next two above and
// below those, and 1 in its first and last.
inline fn shrunk(words: [Square], around: Around) -> Square {
  claim every y in 0..square_size { result[y] == disc_word(words, around, y) }

  var out = [u64(0); square_size]
  var lower = narrowed(words, around[0], square_size - 8), middle = narrowed(words, around[1], 0)
  for block in 0..8 {
    invariant lower.is_at(words, around, 8 * block - 8) and middle.is_at(words, around, 8 * block)

    upper = narrowed(words, around[if block < 7 { 1 } else { 2 }], (8 * block + 8) % square_size)
    prove upper.is_at(words, around, 8 * block + 8)
    reached = [
      straddling<4>(lower.by_one, middle.by_one),
      straddling<5>(lower.by_three, middle.by_three),
      straddling<6>(lower.by_three, middle.by_three),
      straddling<7>(lower.by_four, middle.by_four),
      straddling<1>(middle.by_four, upper.by_four),
      straddling<2>(middle.by_three, upper.by_three),
      straddling<3>(middle.by_three, upper.by_three),
      straddling<4>(middle.by_one, upper.by_one),
    ]

    var kept = copy middle.by_four
    for i in 0..8 {
      invariant every k in 0..8 { kept[k] == common_bits(middle.by_four[k], reached, k, i) }

      for k in 0..8 { kept[k] &= reached[i][k] }
    }

    prove every k in 0..8 { kept[k] == disc_word(words, around, 8 * block + k) } by {
      unfold common_bits(middle.by_four[k], reached, k, 8) 9
    }

    for k in 0..8 { out[8 * block + k] = kept[k] }
    (lower, middle) = (middle, upper)
  }

  out
}

// The samples of some rows that have so many more on each side.
data Narrowed { by_one: Rows, by_three: Rows, by_four: Rows }

inline fn narrowed(words: [Square], slots: Three, first: Int) -> Narrowed {
  require 0 <= first <= square_size - 8
  claim every k in 0..8 {
    result.by_one[k] == narrowed_word(words, slots, first + k, 1)
      and result.by_three[k] == narrowed_word(words, slots, first + k, 3)
      and result.by_four[k] == narrowed_word(words, slots, first + k, 4)
  }

  left = rows_at(words[slots[0]], first)
  own = rows_at(words[slots[1]], first)
  right = rows_at(words[slots[2]], first)
  var by_one = own, by_three = own, by_four = own
  for k in 0..8 {
    by_one[k] = own[k] & on_both_sides(left[k], own[k], right[k], 1)
    by_three[k] = by_one[k]
      & on_both_sides(left[k], own[k], right[k], 2)
      & on_both_sides(left[k], own[k], right[k], 3)
    by_four[k] = by_three[k] & on_both_sides(left[k], own[k], right[k], 4)
  }

  Narrowed { by_one, by_three, by_four }
}
