// The exact bounds of a tree that's all blocks. Pruning can tell whether a region is empty or full
// once no block has a face in it, so space is divided at those faces until it can.

import ./check
import ./meaning { is_inside }
import ./prune { holds_all }
import ./space { Bounds, Point, max_coordinate }
import ./tree

// The work may grow as the cube of their number.
const most_blocks = 100

// Whether the tree has nothing but blocks, and few enough of them.
pub fn are_few(root: [u8]) -> Bool { count(root) is some(blocks) and blocks <= most_blocks }

fn count(node: [u8]) -> Int? {
  if tree.kind(node) is :solid(_) { return none }
  if tree.kind(node) is :block { return 1 }
  var total = 0
  for child in tree.children(node) { total += try count(child) }
  total
}

// The tree has to be all blocks.
pub fn exact_bounds(root: [u8]) -> Bounds {
  proved require check.is_checked(root)
  claim holds_all(result, root)

  // No smaller box would do.
  claim every other: Bounds, point: Point {
    if holds_all(other, root) and result.has(point) { other.has(point) }
  }

  proof prune.bounds_hold_all(root, check.max_levels)
  var found = nothing, scratch = List.filled(root.size, u8(0))
  include(root, tree.bounds(root), edit found, edit scratch)
  found
}

// It's inside out, so its hull with any box is that box.
const nothing = Bounds {
  low: Point { x: max_coordinate, y: max_coordinate, z: max_coordinate },
  high: Point { x: -max_coordinate, y: -max_coordinate, z: -max_coordinate },
}

// Widens `found` just enough to take in the tree's points in a region.
fn include(root: [u8], region: Bounds, edit found: Bounds, edit scratch: [u8]) {
  proved require check.is_checked(root)
  claim every point: Point {
    if (old found).has(point) or (region.has(point) and is_inside(root, point)) { found.has(point) }
  }

  claim every other: Bounds {
    if holds_all(other, root) and is_within(old found, other) { is_within(found, other) }
  }

  claim never allocates

  if region.is_empty() or region.overlap(found) == region { return }
  match prune.prune(root, region, edit scratch) {
    :empty => {}
    :full => {
      spec last = Point { x: region.high.x - 1, y: region.high.y - 1, z: region.high.z - 1 }
      prove is_inside(root, region.low) and is_inside(root, last)
      found = found.hull(region)
    }
    :kept(size) => {
      (first, second) =
        divided(region, scratch[..size]) else panic("a block that's kept has a face here")
      include(root, first, edit found, edit scratch)
      include(root, second, edit found, edit scratch)
    }
  }
}

// Whether the box is `nothing`, or has no side that's beyond the other's.
spec fn is_within(bounds: Bounds, other: Bounds) -> Bool {
  bounds == nothing or bounds.overlap(other) == bounds
}

// Returns the two sides of the first face that cuts through the region.
fn divided(region: Bounds, node: [u8]) -> (Bounds, Bounds)? {
  claim every point: Point {
    if result is some((first, second)) and region.has(point) {
      first.has(point) or second.has(point)
    }
  }

  if tree.kind(node) is :group(_) {
    for child in tree.children(node) {
      if divided(region, child) is some(sides) { return sides }
    }

    return none
  }

  var first = region, second = region
  for Point { x, y, z } in [tree.bounds(node).low, tree.bounds(node).high] {
    if region.low.x < x < region.high.x {
      (first.high.x, second.low.x) = (x, x)
    } else if region.low.y < y < region.high.y {
      (first.high.y, second.low.y) = (y, y)
    } else if region.low.z < z < region.high.z {
      (first.high.z, second.low.z) = (z, z)
    } else {
      continue
    }

    return (first, second)
  }

  none
}
