part of sweep

// Whether the bytes are nodes laid end to end, each of a solid's length.
pub spec fn are_solids(nodes: [u8]) -> Bool {
  claim if result { nodes.size % tree.solid_size == 0 }
  decreases nodes.size

  if not (tree.solid_size <= nodes.size <= tree.max_size) { return nodes.size == 0 }
  tree.length(nodes) == tree.solid_size and are_solids(nodes[tree.solid_size..])
}

proof fn one_more_solid(nodes: [u8]) {
  spec end = nodes.size - tree.solid_size

  require 0 <= end, nodes.size <= tree.max_size
  require are_solids(nodes[..end]), tree.length(nodes[end..]) == tree.solid_size

  claim are_solids(nodes)

  decreases nodes.size

  if end > 0 {
    rest = nodes[tree.solid_size..]
    one_more_solid(rest)
  }
}

// Whether any of some nodes has the point.
pub spec fn any_has(nodes: [u8], point: Point) -> Bool {
  after_all(nodes, :add, :outside, point) is :inside
}

// A run of a group's children ends where another child starts, or where the group ends.
pub proof fn after_run(nodes: [u8], end: Int, levels: Int) {
  require 0 <= end <= nodes.size, are_siblings(nodes, levels), are_solids(nodes[..end])
  claim are_siblings(nodes[end..], levels)
  decreases end

  if end > 0 {
    after_run(nodes[tree.solid_size..], end - tree.solid_size, levels)
  }
}

// Adding or subtracting each node of a run is the same as doing so once, with all of them.
pub proof fn run_is_one_child(
  nodes: [u8],
  end: Int,
  operation: Operation,
  so_far: Answer,
  point: Point,
) {
  require 0 <= end <= nodes.size <= tree.max_size, are_solids(nodes[..end])
  require operation is not :intersect, so_far is not :not_yet
  claim after_all(nodes, operation, so_far, point) == after_all(
    nodes[end..],
    operation,
    after_one(operation, so_far, any_has(nodes[..end], point)),
    point,
  )
  decreases end

  if end > 0 {
    next = after_one(operation, so_far, is_inside(nodes[..tree.solid_size], point))
    run_is_one_child(nodes[tree.solid_size..], end - tree.solid_size, operation, next, point)
  }
}
