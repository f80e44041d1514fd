// Leaves out a picture's dots and hairlines.

part of bitmap

// Becomes the samples of `source`, which is of the same size, that have a neighbor along each axis.
pub simd fn Bitmap.broad_from(edit self, source: Bitmap) {
  @squares.clear()
  each_square(source, source, (column, row, slot, neighbors) => {
    if slot == squares.empty { return }
    if slot == squares.full { return @squares.fill(column, row) }

    (words, around) = (source.squares.words, neighbors.slots())
    (left, right) = (words[around[1][0]], words[around[1][2]])
    var rows = [u64(0); square_size + 2], kept = [u64(0); square_size]
    for k, word in words[slot] { rows[k + 1] = word }
    rows[0] = words[around[0][1]][square_size - 1]
    rows[square_size + 1] = words[around[2][1]][0]
    for k in 0..square_size {
      own = rows[k + 1]
      kept[k] = own & on_either_side(left[k], own, right[k], 1) & (rows[k] | rows[k + 2])
    }

    @squares.put(column, row, kept)
  })
}
