part of cut_meaning

// In both of these, cuts that end at `end` are followed by one more.

pub proof fn one_more_cut(nodes: [u8], end: Int) {
  require 0 <= end <= nodes.size <= max_size, are_cuts(nodes[..end]), is_cut(nodes[end..])
  claim are_cuts(nodes)
  decreases end

  if end > 0 {
    size = cut.length(nodes[..end])
    split_first(nodes, end)
    one_more_cut(nodes[size..], end - size)
  }
}

pub proof fn one_more_answer(
  nodes: [u8],
  end: Int,
  operation: Operation,
  so_far: Answer,
  sample: Sample,
) {
  require 0 <= end <= nodes.size <= max_size, are_cuts(nodes[..end]), is_cut(nodes[end..])
  claim after_all(nodes, operation, so_far, sample) == after_one(
    operation,
    after_all(nodes[..end], operation, so_far, sample),
    is_inside(nodes[end..], sample),
  )
  decreases end

  if end > 0 {
    size = cut.length(nodes[..end])
    split_first(nodes, end)
    one_more_answer(
      nodes[size..],
      end - size,
      operation,
      after_one(operation, so_far, is_inside(nodes[..size], sample)),
      sample,
    )
  }
}

pub proof fn split_first(nodes: [u8], end: Int) {
  require 0 <= end <= nodes.size <= max_size, starts_with_a_node(nodes[..end])

  spec size = cut.length(nodes[..end])
  claim starts_with_a_node(nodes) and cut.length(nodes) == size
}
