part of cut

// The answers of the children that a group has kept.
spec fn Group.are_answers_right(self, kept: [u8]) -> Bool {
  every sample: Sample {
    if @within.has(sample) {
      answer = after_all(kept, @operation, at_first(@operation), sample)
      (@relevant.has(sample) or (answer is :outside and @operation is not :add))
        and (if @starts_full and @count == 1 { answer is :inside })
    }
  }
}

spec fn Group.has_kept(self, kept: [u8]) -> Bool {
  are_cuts(kept)
    and kept.size <= cut_meaning.max_size
    and @are_answers_right(kept)
    and if @count <= 0 {
      @count == 0 and kept.size == 0 and not @starts_full and @relevant == @within
    } else {
      starts_with_a_node(kept)
        and cut_meaning.are_within(kept, @operation, @joined)
        and (length(kept) == kept.size) == (@count == 1)
    }
    and (if @operation is :add { @relevant == @within })
}

// The cut from `end` on has just been added to those that were kept.
proof fn after_keeping(kept: [u8], end: Int, operation: Operation) {
  require 0 <= end <= kept.size <= cut_meaning.max_size, are_cuts(kept[..end]), is_cut(kept[end..])
  claim are_cuts(kept), starts_with_a_node(kept), (length(kept) == kept.size) == (end == 0)
  claim every sample: Sample {
    after_all(kept, operation, at_first(operation), sample) == after_one(
      operation,
      after_all(kept[..end], operation, at_first(operation), sample),
      is_inside(kept[end..], sample),
    )
  } by {
    cut_meaning.one_more_answer(kept, end, operation, at_first(operation), sample)
  }

  claim every sample: Sample {
    if is_inside(kept[end..], sample) { area(kept[end..]).has(sample) }
  }

  cut_meaning.one_more_cut(kept, end)
  if end > 0 { cut_meaning.split_first(kept, end) } else { prove kept[end..] == kept }
}
