part of check

// A tree still fits if it's allowed one more level.
pub proof fn fits_one_more(node: [u8], levels: Int) {
  require is_tree(node, levels)
  claim is_tree(node, levels + 1)
  decreases (node.size, 0)

  if tree.kind_of(node.load_le32(0)) is some(:group(operation)) {
    children = node[header_size..]
    all_fit_one_more(children, levels - 1, operation, tree.bounds(children), tree.bounds(node))
  }
}

proof fn all_fit_one_more(
  nodes: [u8],
  levels: Int,
  operation: Operation,
  from: Bounds,
  to: Bounds,
) {
  require are_trees(nodes, levels, operation, from, to)
  claim are_trees(nodes, levels + 1, operation, from, to)
  decreases (nodes.size, 1)

  if nodes.size > 0 {
    size = tree.length(nodes)
    fits_one_more(nodes[..size], levels)
    all_fit_one_more(nodes[size..], levels, operation, operation.join(from, tree.bounds(nodes)), to)
  }
}

// Trees that end at `end` are followed by one more.
pub proof fn one_more_tree(
  nodes: [u8],
  end: Int,
  levels: Int,
  operation: Operation,
  from: Bounds,
  joined: Bounds,
) {
  require 0 <= end <= nodes.size <= tree.max_size
  require are_trees(nodes[..end], levels, operation, from, joined), is_tree(nodes[end..], levels)
  claim are_trees(nodes, levels, operation, from, operation.join(joined, tree.bounds(nodes[end..])))
  decreases end

  if end > 0 {
    size = tree.length(nodes[..end])
    one_more_tree(
      nodes[size..],
      end - size,
      levels,
      operation,
      operation.join(from, tree.bounds(nodes)),
      joined,
    )
  }
}

pub proof fn has_children(group: [u8], levels: Int) {
  require is_tree(group, levels), tree.kind(group) is :group(_)
  claim group.size > header_size and are_siblings(group[header_size..], levels - 1)

  if tree.kind(group) is :group(operation) {
    children = group[header_size..]
    trees_are_siblings(children, levels - 1, operation, tree.bounds(children), tree.bounds(group))
  }
}

proof fn trees_are_siblings(
  nodes: [u8],
  levels: Int,
  operation: Operation,
  from: Bounds,
  to: Bounds,
) {
  require are_trees(nodes, levels, operation, from, to)
  claim are_siblings(nodes, levels)
  decreases nodes.size

  if nodes.size > 0 {
    trees_are_siblings(
      nodes[tree.length(nodes)..],
      levels,
      operation,
      operation.join(from, tree.bounds(nodes)),
      to,
    )
  }
}
