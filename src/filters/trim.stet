// Trims a picture by one sample, and gathers its samples into eights.

part of bitmap

// Becomes the samples of `source`, which is of the same size, that have all eight of their
// neighbors.
pub simd fn Bitmap.trim_from(edit self, source: Bitmap) {
  @squares.clear()
  each_square(source, :skip_empty, source, (column, row, _, around) => {
    if are_all(around, squares.full) { return @squares.fill(column, row) }
    @squares.put(column, row, trimmed(source.squares.words, around))
  })
}

inline fn trimmed(words: [Square], around: Around) -> Square {
  var rows = [u64(0); square_size + 2], out = [u64(0); square_size]
  rows[0] = trimmed_row(words, around[0], square_size - 1)
  for k in 0..square_size { rows[k + 1] = trimmed_row(words, around[1], k) }
  rows[square_size + 1] = trimmed_row(words, around[2], 0)
  for k in 0..square_size { out[k] = rows[k] & rows[k + 1] & rows[k + 2] }
  out
}

inline fn trimmed_row(words: [Square], slots: Three, k: Int) -> u64 {
  own = words[slots[1]][k]
  own & on_both_sides(words[slots[0]][k], own, words[slots[2]][k], 1)
}

// Takes each row of `source`, which is of the same size, eight samples at a time. It becomes the
// eights that have any of the samples in `mask`.
pub simd fn Bitmap.gather_from(edit self, source: Bitmap, mask: u8) {
  lowest_bits: u64 = 0x0101_0101_0101_0101
  @squares.clear()
  for row in 0..@squares.rows {
    for column, slot in source.squares.row(row)[1..] {
      if slot == squares.empty { continue }
      var gathered = [u64(0); square_size]
      for k, word in source.squares.words[slot] {
        var bits = word & (lowest_bits * mask)
        for step in [4, 2, 1] { bits |= bits >> step }
        gathered[k] = (bits & lowest_bits) * 0xff
      }

      @squares.put(column, row, gathered)
    }
  }
}
