// Cuts one picture to the inside or the outside of another.

part of bitmap

pub type Side = inside | outside

// Becomes those samples of `area` that are inside `other`, or those that are outside it.
pub simd fn Bitmap.clip_from(edit self, area: Bitmap, side: Side, other: Bitmap) {
  require @has_size_of(area), @has_size_of(other)
  claim @is_clipped(area, side, other)

  (flip, keeps_none, keeps_all) = match side {
    :inside => (u64(0), squares.empty, squares.full)
    :outside => (u64.max_value(), squares.full, squares.empty)
  }

  @squares.clear()
  for row in 0..@squares.rows {
    invariant @is_clipped(area, side, other)

    (slots, others) = (area.squares.row(row), other.squares.row(row))
    for at in 1..slots.size - 1 {
      if slots[at] == squares.empty or others[at] == keeps_none { continue }
      if slots[at] == squares.full and others[at] == keeps_all {
        @squares.fill(at - 1, row)
        continue
      }

      (own, mask) = (area.squares.words[slots[at]], other.squares.words[others[at]])
      var kept = [u64(0); square_size]
      for k in 0..square_size { kept[k] = own[k] & (mask[k] ^ flip) }
      @squares.put(at - 1, row, kept)
    }
  }
}

pub spec fn Bitmap.is_clipped(self, area: Bitmap, side: Side, other: Bitmap) -> Bool {
  every x: Int, y: Int {
    if @is_set(x, y) {
      area.is_set(x, y) and if side is :inside { other.is_set(x, y) } else { other.is_clear(x, y) }
    }
  }
}
