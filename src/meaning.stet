// Which points are inside a tree. The claims about pruning are written in these terms.

part proofs/meaning

import ./check { are_trees, is_tree }
import ./space { Bounds, Point }
import ./tree { Operation, header_size }

// This asks every solid, and ignores the bounds of groups.
pub spec fn is_inside(node: [u8], point: Point) -> Bool {
  decreases (node.size, 0)

  if not (header_size <= node.size <= tree.max_size) { return false }
  kind = tree.kind_of(node.load_le32(0)) else return false
  match kind {
    :block => tree.bounds(node).has(point)
    :solid(shape) => node.size >= tree.solid_size and tree.read_solid(node, shape).has(point)
    :group(operation) =>
      after_all(node[header_size..], operation, at_first(operation), point) is :inside
  }
}

pub spec fn holds_all(bounds: Bounds, root: [u8]) -> Bool {
  every point: Point {
    if is_inside(root, point) { bounds.has(point) }
  }
}

// What some of a group's children say of a point. A subtraction has no answer before its first.
pub type Answer = inside | outside | not_yet

pub spec fn at_first(operation: Operation) -> Answer {
  match operation {
    :add => :outside
    :intersect => :inside
    :subtract => :not_yet
  }
}

pub spec fn after_one(operation: Operation, so_far: Answer, is_in_child: Bool) -> Answer {
  is_in_group = match operation {
    :add => so_far is :inside or is_in_child
    :intersect => so_far is :inside and is_in_child
    :subtract => if so_far is :not_yet {
      is_in_child
    } else {
      so_far is :inside and not is_in_child
    }
  }

  if is_in_group { :inside } else { :outside }
}

// Whether no later child can change the answer.
pub spec fn is_final(operation: Operation, so_far: Answer) -> Bool {
  if operation is :add { so_far is :inside } else { so_far is :outside }
}

// The answer after some more children, which are laid end to end.
pub spec fn after_all(nodes: [u8], operation: Operation, so_far: Answer, point: Point) -> Answer {
  decreases (nodes.size, 1)
  claim if is_final(operation, so_far) { result == so_far }
  claim if result is :not_yet { so_far is :not_yet }

  if not (header_size <= nodes.size <= tree.max_size) { return so_far }
  size = tree.length(nodes)
  if not (header_size <= size <= nodes.size) { return so_far }
  next = after_one(operation, so_far, is_inside(nodes[..size], point))
  after_all(nodes[size..], operation, next, point)
}
