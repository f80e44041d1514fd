// Decides whether some bytes are a well-formed tree. The rest of the program relies on that.

part proofs/check

import ./space { Bounds }
import ./tree { Operation, header_size, solid_size }

// Trees are walked by recursion, so this many levels have to fit on the stack.
pub const max_levels = 1000

pub table Flaw     | message: Str {
  truncated        | "is cut short"
  unknown_kind     | "is of an unknown kind"
  wrong_length     | "has a length that isn't that of its subtree"
  out_of_range     | "has a number that's out of range"
  too_few_children | "is a group with fewer than two children"
  wrong_bounds     | "has bounds that aren't those of its children"
  too_deep         | "is more than 1,000 levels deep"
}

// `at` is where the node starts in the tree.
pub data Malformed { flaw: Flaw, at: Size }

// Whether the bytes are exactly one tree, of at most that many levels.
pub spec fn is_tree(node: [u8], levels: Int) -> Bool {
  decreases (node.size, 0)

  if levels <= 0 or not (header_size <= node.size <= tree.max_size) { return false }
  kind = tree.kind_of(node.load_le32(0)) else return false
  if tree.length(node) != node.size or not tree.bounds(node).is_in_range() { return false }
  match kind {
    :block => node.size == header_size
    :solid(shape) => node.size == solid_size and tree.read_solid(node, shape).is_valid()
    :group(operation) => {
      children = node[header_size..]
      children.size >= header_size
        and tree.length(children) < children.size
        and are_trees(children, levels - 1, operation, tree.bounds(children), tree.bounds(node))
    }
  }
}

// Whether the bytes are a tree that the check accepts.
pub spec fn is_checked(root: [u8]) -> Bool { is_tree(root, max_levels) }

// Whether the bytes are trees laid end to end, whose bounds turn `so_far` into `wanted`.
pub spec fn are_trees(
  nodes: [u8],
  levels: Int,
  operation: Operation,
  so_far: Bounds,
  wanted: Bounds,
) -> Bool {
  decreases (nodes.size, 1)

  if nodes.size == 0 { return so_far == wanted }
  if not (header_size <= nodes.size <= tree.max_size) { return false }
  size = tree.length(nodes)
  header_size <= size <= nodes.size
    and is_tree(nodes[..size], levels)
    and are_trees(
      nodes[size..],
      levels,
      operation,
      operation.join(so_far, tree.bounds(nodes)),
      wanted,
    )
}

// Whether the bytes are trees laid end to end, whatever their bounds are.
pub spec fn are_siblings(nodes: [u8], levels: Int) -> Bool {
  decreases nodes.size

  if not (header_size <= nodes.size <= tree.max_size) { return nodes.size == 0 }
  size = tree.length(nodes)
  header_size <= size <= nodes.size
    and is_tree(nodes[..size], levels)
    and are_siblings(nodes[size..], levels)
}

pub fn check_tree(bytes: [u8]) fails Malformed {
  claim succeeds == is_tree(bytes, max_levels)
  claim never panics except ["deep recursion"]
  claim terminates
  claim never allocates

  check_node(bytes, 0, max_levels)
}

fn check_node(node: [u8], at: Size, levels: Int) fails Malformed {
  require at + node.size <= 1 << 48, 0 <= levels <= max_levels
  claim succeeds == is_tree(node, levels)
  decreases levels

  if levels == 0 { fail Malformed { flaw: :too_deep, at } }
  if node.size < header_size { fail Malformed { flaw: :truncated, at } }
  kind = tree.kind_of(node.load_le32(0)) else fail Malformed { flaw: :unknown_kind, at }
  if tree.length(node) != node.size { fail Malformed { flaw: :wrong_length, at } }
  if not tree.bounds(node).is_in_range() { fail Malformed { flaw: :out_of_range, at } }

  match kind {
    :block => if node.size != header_size { fail Malformed { flaw: :wrong_length, at } }
    :solid(shape) => {
      if node.size != solid_size { fail Malformed { flaw: :wrong_length, at } }
      if not tree.read_solid(node, shape).is_valid() { fail Malformed { flaw: :out_of_range, at } }
    }
    :group(operation) => {
      children = node[header_size..]
      if children.size < header_size or tree.length(children) == children.size {
        fail Malformed { flaw: :too_few_children, at }
      }

      var start: Size = header_size, joined = tree.bounds(children)
      while start < node.size {
        invariant is_tree(node, levels)
          == (tree.length(children) < children.size
            and are_trees(node[start..], levels - 1, operation, joined, tree.bounds(node)))
        invariant start == header_size or tree.length(children) < children.size

        child = first_node(node[start..], at + start)
        check_node(child, at + start, levels - 1)
        joined = operation.join(joined, tree.bounds(node[start..]))
        start += child.size
      }

      if joined != tree.bounds(node) { fail Malformed { flaw: :wrong_bounds, at } }
    }
  }
}

// Returns as many of the bytes as the first node says that it takes up.
inline fn first_node(nodes: [u8], at: Size) -> [u8] fails Malformed {
  if nodes.size < header_size { fail Malformed { flaw: :truncated, at } }
  size = tree.length(nodes)
  if not (header_size <= size <= nodes.size) { fail Malformed { flaw: :wrong_length, at } }
  nodes[..size]
}
