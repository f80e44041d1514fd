part of meaning

// A tree has no point that's outside its bounds.
pub proof fn is_in_bounds(node: [u8], levels: Int, point: Point) {
  require is_tree(node, levels), is_inside(node, point)
  claim tree.bounds(node).has(point)
  decreases (node.size, 0)

  if tree.kind_of(node.load_le32(0)) is some(:group(operation)) {
    children_are_in_bounds(node[header_size..], levels - 1, operation, tree.bounds(node), point)
  }
}

pub proof fn bounds_hold_all(node: [u8], levels: Int) {
  require is_tree(node, levels)
  claim holds_all(tree.bounds(node), node)

  prove every point: Point {
    if is_inside(node, point) { tree.bounds(node).has(point) }
  } by {
    is_in_bounds(node, levels, point)
  }
}

pub proof fn children_are_in_bounds(
  children: [u8],
  levels: Int,
  operation: Operation,
  joined: Bounds,
  point: Point,
) {
  require header_size <= children.size <= tree.max_size
  require are_trees(children, levels, operation, tree.bounds(children), joined)

  spec answer = after_all(children, operation, at_first(operation), point)
  claim answer is :outside or (answer is :inside and joined.has(point))

  decreases (children.size, 1)

  size = tree.length(children)
  first = children[..size]
  if is_inside(first, point) { is_in_bounds(first, levels, point) }
  are_in_bounds(
    children[size..],
    levels,
    operation,
    operation.join(tree.bounds(children), tree.bounds(children)),
    joined,
    after_one(operation, at_first(operation), is_inside(first, point)),
    point,
  )
}

proof fn are_in_bounds(
  nodes: [u8],
  levels: Int,
  operation: Operation,
  joined: Bounds,
  wanted: Bounds,
  so_far: Answer,
  point: Point,
) {
  require are_trees(nodes, levels, operation, joined, wanted)
  require so_far is :outside or (so_far is :inside and joined.has(point))
  claim if after_all(nodes, operation, so_far, point) is :inside { wanted.has(point) }
  decreases (nodes.size, 1)

  if nodes.size > 0 {
    size = tree.length(nodes)
    first = nodes[..size]
    if is_inside(first, point) { is_in_bounds(first, levels, point) }
    are_in_bounds(
      nodes[size..],
      levels,
      operation,
      operation.join(joined, tree.bounds(nodes)),
      wanted,
      after_one(operation, so_far, is_inside(first, point)),
      point,
    )
  }
}

// Trees that end at `end` are followed by one more.
pub proof fn one_more_answer(
  nodes: [u8],
  end: Int,
  levels: Int,
  operation: Operation,
  from: Bounds,
  joined: Bounds,
  so_far: Answer,
  point: Point,
) {
  require 0 <= end <= nodes.size <= tree.max_size
  require are_trees(nodes[..end], levels, operation, from, joined), is_tree(nodes[end..], levels)
  claim after_all(nodes, operation, so_far, point) == after_one(
    operation,
    after_all(nodes[..end], operation, so_far, point),
    is_inside(nodes[end..], point),
  )
  decreases end

  if end > 0 {
    size = tree.length(nodes[..end])
    one_more_answer(
      nodes[size..],
      end - size,
      levels,
      operation,
      operation.join(from, tree.bounds(nodes[..end])),
      joined,
      after_one(operation, so_far, is_inside(nodes[..size], point)),
      point,
    )
  }
}
