part of bitmap

// The proof of `shrink_from` goes from whole words, to the bits of one square and its neighbors, to
// the samples of the picture.

spec fn word_at(words: [Square], slot: squares.Slot, k: Int) -> u64 {
  if slot < words.size and 0 <= k < square_size { words[slot][k] } else { 0 }
}

// The samples of a row that have `reach` more on each side.
spec fn narrowed_word(words: [Square], slots: Three, k: Int, reach: Int) -> u64 {
  (left, own, right) =
    (word_at(words, slots[0], k), word_at(words, slots[1], k), word_at(words, slots[2], k))
  by_one = own & on_both_sides(left, own, right, 1)
  by_three = by_one & on_both_sides(left, own, right, 2) & on_both_sides(left, own, right, 3)
  if reach == 1 {
    by_one
  } else if reach == 3 {
    by_three
  } else {
    by_three & on_both_sides(left, own, right, 4)
  }
}

// Which of three squares a column or a row is in, and where it is in that. It counts from the
// middle one.
spec fn place(at: Int) -> (Int, Int) {
  if at < 0 {
    (0, at + square_size)
  } else if at < square_size {
    (1, at)
  } else {
    (2, at - square_size)
  }
}

spec fn row_word(words: [Square], around: Around, y: Int, reach: Int) -> u64 {
  opaque

  narrowed_word(words, around[place(y).0], place(y).1, reach)
}

spec fn Narrowed.is_at(self, words: [Square], around: Around, first: Int) -> Bool {
  every k in 0..8 {
    @by_one[k] == row_word(words, around, first + k, 1)
      and @by_three[k] == row_word(words, around, first + k, 3)
      and @by_four[k] == row_word(words, around, first + k, 4)
  }
}

spec fn disc_word(words: [Square], around: Around, y: Int) -> u64 {
  row_word(words, around, y, 4)
    & row_word(words, around, y - 4, 1)
    & row_word(words, around, y - 3, 3)
    & row_word(words, around, y - 2, 3)
    & row_word(words, around, y - 1, 4)
    & row_word(words, around, y + 1, 4)
    & row_word(words, around, y + 2, 3)
    & row_word(words, around, y + 3, 3)
    & row_word(words, around, y + 4, 1)
}

spec fn common_bits(word: u64, rows: [Rows; 8], k: Int, count: Int) -> u64 {
  require 0 <= k < 8, 0 <= count <= 8

  if count == 0 { word } else { common_bits(word, rows, k, count - 1) & rows[count - 1][k] }
}

spec fn is_set_near(words: [Square], around: Around, x: Int, y: Int) -> Bool {
  has_bit(word_at(words, around[place(y).0][place(x).0], place(y).1), place(x).1)
}

spec fn has_disc_near(words: [Square], around: Around, x: Int, y: Int) -> Bool {
  every dy in -4..=4 {
    every dx in -4..=4 {
      if dx * dx + dy * dy <= 18 { is_set_near(words, around, x + dx, y + dy) }
    }
  }
}

proof fn has_run(words: [Square], around: Around, x: Int, y: Int, dx: Int, reach: Int) {
  require reach is 1 | 3 | 4, -reach <= dx <= reach, has_bit(row_word(words, around, y, reach), x)
  claim is_set_near(words, around, x + dx, y)

  unfold row_word(words, around, y, reach)
  (slots, k) = (around[place(y).0], place(y).1)
  if dx != 0 {
    (left, own, right) =
      (word_at(words, slots[0], k), word_at(words, slots[1], k), word_at(words, slots[2], k))
    prove has_bit(on_both_sides(left, own, right, dx.abs()), x)
  }
}

proof fn disc_word_has(words: [Square], around: Around, x: Int, y: Int, dx: Int, dy: Int) {
  require has_bit(disc_word(words, around, y), x),
    -4 <= dx <= 4,
    -4 <= dy <= 4,
    dx * dx + dy * dy <= 18
  claim is_set_near(words, around, x + dx, y + dy)

  reach = if dy.abs() == 4 { 1 } else if dy.abs() >= 2 { 3 } else { 4 }
  prove has_bit(row_word(words, around, y + dy, reach), x)
  has_run(words, around, x, y + dy, dx, reach)
}

proof fn disc_word_has_disc(words: [Square], around: Around, x: Int, y: Int) {
  require has_bit(disc_word(words, around, y), x)
  claim has_disc_near(words, around, x, y)

  prove every dy in -4..=4 {
    every dx in -4..=4 {
      if dx * dx + dy * dy <= 18 { is_set_near(words, around, x + dx, y + dy) }
    }
  } by {
    disc_word_has(words, around, x, y, dx, dy)
  }
}

proof fn disc_words_have_discs(words: [Square], around: Around) {
  claim every x: Int, y: Int {
    if has_bit(disc_word(words, around, y), x) { has_disc_near(words, around, x, y) }
  } by {
    disc_word_has_disc(words, around, x, y)
  }
}

proof fn full_has_discs(source: Bitmap, around: Around) {
  require are_all(around, squares.full)
  claim every x: Int, y: Int {
    if 0 <= x < square_size and 0 <= y < square_size {
      has_disc_near(source.squares.words, around, x, y)
    }
  }
}

spec fn are_around(source: Bitmap, around: Around, column: Int, row: Int) -> Bool {
  every j in 0..3 {
    every i in 0..3 {
      source.squares.is_slot_of(around[j][i], column + i - 1, row + j - 1)
    }
  }
}

proof fn sees_neighbor(source: Bitmap, around: Around, column: Int, row: Int, x: Int, y: Int) {
  require are_around(source, around, column, row),
    -4 <= x < square_size + 4,
    -4 <= y < square_size + 4
  require is_set_near(source.squares.words, around, x, y)
  claim source.is_set(column * square_size + x, row * square_size + y)

  prove source.squares.is_slot_of(
    around[place(y).0][place(x).0],
    column + place(x).0 - 1,
    row + place(y).0 - 1,
  )
}

proof fn sees_disc(source: Bitmap, around: Around, x: Int, y: Int) {
  require x >= 0, y >= 0, are_around(source, around, x / square_size, y / square_size)
  require has_disc_near(source.squares.words, around, x % square_size, y % square_size)
  claim source.has_disc(x, y)

  prove every dy in -4..=4 {
    every dx in -4..=4 {
      if dx * dx + dy * dy <= 18 { source.is_set(x + dx, y + dy) }
    }
  } by {
    sees_neighbor(
      source,
      around,
      x / square_size,
      y / square_size,
      x % square_size + dx,
      y % square_size + dy,
    )
  }
}

proof fn sees_neighbors(source: Bitmap, around: Around, column: Int, row: Int) {
  require are_around(source, around, column, row)
  claim every x: Int, y: Int {
    if x >= 0
        and y >= 0
        and x / square_size == column
        and y / square_size == row
        and has_disc_near(source.squares.words, around, x % square_size, y % square_size) {
      source.has_disc(x, y)
    }
  } by {
    sees_disc(source, around, x, y)
  }
}
