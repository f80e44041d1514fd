// Leaves out a picture's dots and hairlines.

part of bitmap

// Becomes the samples of `source`, which is of the same size, that have a neighbor along each axis.
pub simd fn Bitmap.thick_from(edit self, source: Bitmap) {
  @squares.clear()
  for row in 0..@squares.rows {
    for column, slot in source.squares.row(row)[1..] {
      if slot == squares.empty { continue }
      if slot == squares.full {
        @squares.fill(column, row)
        continue
      }

      (left, right) = (source.square(column - 1, row), source.square(column + 1, row))
      var rows = [u64(0); square_size + 2], kept = [u64(0); square_size]
      for k, word in source.squares.words[slot] { rows[k + 1] = word }
      rows[0] = source.square(column, row - 1)[square_size - 1]
      rows[square_size + 1] = source.square(column, row + 1)[0]
      for k in 0..square_size {
        own = rows[k + 1]
        beside = (own <<% 1) | (left[k] >> 63) | (own >> 1) | (right[k] <<% 63)
        kept[k] = own & beside & (rows[k] | rows[k + 2])
      }

      @squares.put(column, row, kept)
    }
  }
}
