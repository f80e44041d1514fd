part of tile

// Whether a mask has a bit for the sample.
spec fn Frame.covers(self, sample: Sample) -> Bool {
  0 <= sample.column - @left < max_size and 0 <= sample.row - @front < max_size
}

spec fn Frame.has(self, sample: Sample) -> Bool { @plane.has(sample) and @covers(sample) }

spec fn Frame.word_of(self, sample: Sample) -> Int { (sample.column - @left) / square_size }

spec fn Frame.shows(self, mask: Mask, sample: Sample) -> Bool {
  @covers(sample)
    and has_bit(mask[@word_of(sample)][sample.row - @front], (sample.column - @left) % square_size)
}

// Whether the frame starts on a square, and a mask has a bit for each sample of the area.
spec fn Frame.fits(self, area: Area) -> Bool {
  @left >= 0
    and @left % square_size == 0
    and @front >= 0
    and @front % square_size == 0
    and @left <= area.left
    and area.right <= @left + max_size
    and @front <= area.front
    and area.back <= @front + max_size
}

spec fn Frame.is_near(self, node: [u8], near: Area) -> Bool {
  is_cut(node) and @fits(near) and not near.is_empty() and cut.area(node).overlap(near) == near
}

spec fn Frame.has_column(self, area: Area, column: Int) -> Bool {
  area.left - @left < (column + 1) * square_size and column * square_size < area.right - @left
}

// Whether `update` replaces this word.
spec fn Frame.has_word(self, area: Area, column: Int, row: Int) -> Bool {
  first = row / row_step * row_step
  @has_column(area, column)
    and area.front - @front < first + row_step
    and first < area.back - @front
}

spec fn Frame.is_in_a_word(self, area: Area, sample: Sample) -> Bool {
  @covers(sample) and @has_word(area, @word_of(sample), sample.row - @front)
}

spec fn Frame.has_removed(self, mask: Mask, before: Mask, node: [u8], area: Area) -> Bool {
  every sample: Sample {
    if @has(sample) {
      @shows(mask, sample)
        == (@shows(before, sample) and not (area.has(sample) and is_inside(node, sample)))
    }
  }
}

// Whether removing the children from `at` on would finish removing the group.
spec fn Frame.is_adding(self, mask: Mask, before: Mask, group: [u8], at: Int, near: Area) -> Bool {
  0 <= at <= group.size and every sample: Sample {
    if @has(sample) {
      (@shows(mask, sample)
          and not (near.has(sample) and after_all(group[at..], :add, :outside, sample) is :inside))
        == (@shows(before, sample) and not (near.has(sample) and is_inside(group, sample)))
    }
  }
}

// Whether `maybe` has the mask's samples that are inside the children before `at`.
spec fn Frame.is_narrowing(
  self,
  maybe: Mask,
  mask: Mask,
  group: [u8],
  at: Int,
  near: Area,
) -> Bool {
  if not (is_cut(group) and 0 <= at <= group.size) { return false }
  operation = cut.kind(group).operation else return false
  every sample: Sample {
    if @has(sample) and @is_in_a_word(near, sample) {
      if at == cut.header_size {
        @shows(maybe, sample) == @shows(mask, sample)
      } else if near.has(sample) and @shows(mask, sample) {
        so_far: Answer = if @shows(maybe, sample) { :inside } else { :outside }
        (after_all(group[at..], operation, so_far, sample) is :inside) == is_inside(group, sample)
      } else {
        not @shows(maybe, sample)
      }
    }
  }
}

spec fn Runs.is_doubtful(self, k: Int) -> Bool { has_bit(@doubtful, k) }

spec fn Frame.is_in_run(self, runs: Runs, front: Int, sample: Sample) -> Bool {
  k = sample.row - @front - front
  @covers(sample) and 0 <= k < lanes and runs.starts[k] <= sample.column - @left < runs.ends[k]
}

// Whether each run that was doubtful has been sampled and emptied, apart from those that are
// `left`.
spec fn Frame.has_sampled(
  self,
  mask: Mask,
  before: Mask,
  runs: Runs,
  given: Runs,
  front: Int,
  leaf: Solid,
  left: u16,
) -> Bool {
  runs.starts == given.starts
    and (every k in 0..lanes {
      runs.ends[k] == if given.is_doubtful(k) and not has_bit(left, k) { 0 } else { given.ends[k] }
    })
    and every sample: Sample {
      k = sample.row - @front - front
      is_asked = @is_in_run(given, front, sample) and given.is_doubtful(k) and not has_bit(left, k)
      if @has(sample) and (if is_asked { leaf.bounds.has(sample.point) }) {
        @shows(mask, sample)
          == (@shows(before, sample) and not (is_asked and leaf.has(sample.point)))
      }
    }
}

// Whether the first `count` bits are right for the samples that are within the solid's bounds.
pub spec fn is_row_of(
  bits: u64,
  leaf: Solid,
  plane: Plane,
  column: Int,
  row: Int,
  count: Int,
) -> Bool {
  every sample: Sample {
    if plane.has(sample)
        and sample.row == row
        and column <= sample.column < column + count
        and leaf.bounds.has(sample.point) {
      has_bit(bits, sample.column - column) == leaf.has(sample.point)
    }
  }
}

// Whether the tile's squares before this one have been put in the picture, going a column at a
// time.
spec fn Frame.is_copied(
  self,
  outside: Mask,
  picture: Bitmap,
  before: Bitmap,
  tile: Area,
  column: Int,
  row: Int,
) -> Bool {
  every sample: Sample {
    is_done = @word_of(sample) < column
      or (@word_of(sample) == column and sample.row - @front < row * square_size)
    if not (tile.has(sample) and is_done) {
      picture.shows(sample) == before.shows(sample)
    } else if not before.shows(sample) {
      picture.shows(sample) != @shows(outside, sample)
    }
  }
}

// One more child has been kept or removed.
proof fn narrows(
  frame: Frame,
  maybe: Mask,
  before: Mask,
  mask: Mask,
  group: [u8],
  at: Int,
  child: [u8],
  near: Area,
) {
  require frame.is_near(group, near), cut.kind(group) is :subtract | :intersect
  require cut.header_size <= at < group.size,
    are_cuts(group[at..]),
    child == group[at..][..cut.length(group[at..])]
  require frame.is_narrowing(before, mask, group, at, near)
  require every sample: Sample {
    if frame.has(sample) and frame.is_in_a_word(near, sample) {
      is_needed = at == cut.header_size or cut.kind(group) is :intersect
      frame.shows(maybe, sample)
        == (frame.shows(before, sample)
          and (near.has(sample) and is_inside(child, sample)) == is_needed)
    }
  }

  claim frame.is_narrowing(maybe, mask, group, at + child.size, near)

  prove group[at + child.size..] == group[at..][child.size..]
}
