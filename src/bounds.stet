// Finds a part's bounds. Those that its tree stores don't allow for anything that's subtracted, so
// this asks pruning which regions are empty. A few blocks are searched exactly, and any other tree
// has empty shavings cut from its sides.

import ./check
import ./meaning { holds_all, is_inside }
import ./prune { prune }
import ./space { Bounds, Point, max_coordinate }
import ./tree

// Returns a box that holds all of the tree. It's exact for up to 100 blocks, which are boxes that
// are square to the axes. For any other tree it may be loose, as it only leaves out what pruning
// can tell has been cut from the sides.
pub fn tight_bounds(root: [u8]) -> Bounds {
  proved require check.is_checked(root)
  claim holds_all(result, root)

  if has_few_blocks(root) { return exact_bounds(root) }
  var scratch = List.filled(root.size, u8(0))
  var bounds = quick_bounds(root, edit scratch)
  if only_adds(root) { return bounds }
  for side in Side.all { bounds = trimmed(root, bounds, side, :close, edit scratch) }
  bounds
}

fn only_adds(node: [u8]) -> Bool {
  :group(operation) = tree.kind(node) else return true
  operation is :add and tree.children(node).all(child => only_adds(child))
}

fn quick_bounds(root: [u8], edit scratch: [u8]) -> Bounds {
  proved require check.is_checked(root)
  claim holds_all(result, root)

  proof meaning.bounds_hold_all(root, check.max_levels)
  var bounds = tree.bounds(root)

  // A side may only be seen to be empty after the others have been trimmed.
  for _ in 0..2 {
    for side in Side.all { bounds = trimmed(root, bounds, side, :quick, edit scratch) }
  }

  bounds
}

// This is about half of the space that a model may take up.
const thickest_shaving: i32 = 1 << 23

// A side is left alone unless its `thinnest` shaving is empty. `effort` is for each shaving.
table Search | thinnest: i32 | effort: Int {
  quick      | 1             | 0
  close      | 256           | 1 << 25
}

// Tries a shaving of each power of two, from the thickest down, and cuts off those that are empty.
fn trimmed(root: [u8], bounds: Bounds, side: Side, search: Search, edit scratch: [u8]) -> Bounds {
  proved require check.is_checked(root), holds_all(bounds, root)
  claim holds_all(result, root)
  claim never allocates

  if bounds.is_empty() { return bounds }

  // Pruning only finds a region empty if it would find every part of it empty. So thin shavings,
  // which are quick to try, rule out the thick ones.
  var step = search.thinnest
  while step <= thickest_shaving {
    var effort = search.effort
    if not is_vacant(root, shave(bounds, side, step).0, edit effort, edit scratch) { break }
    step *= 2
  }

  if step == search.thinnest { return bounds }
  var kept = bounds
  while step > 1 and not kept.is_empty() {
    step /= 2
    (shaving, rest) = shave(kept, side, step)
    var effort = search.effort
    if is_vacant(root, shaving, edit effort, edit scratch) { kept = rest }
  }

  kept
}

// A region isn't halved once it's this small each way, which is about the width of a sample.
const smallest_region = 64

// Whether the region surely has no point of the tree. Where pruning can't tell, it asks about each
// half, until it has pruned `effort` bytes.
fn is_vacant(root: [u8], region: Bounds, edit effort: Int, edit scratch: [u8]) -> Bool {
  proved require check.is_checked(root)
  claim every point: Point {
    if result and region.has(point) { not is_inside(root, point) }
  }

  pruned = prune(root, region, edit scratch)
  :kept(size) = pruned else return pruned is :empty
  effort -= root.size
  (side, length) = longest_way(region)
  if effort <= 0 or length <= smallest_region { return false }

  // The halves start from the smaller tree, if there's room to prune it again.
  (first, second) = shave(region, side, length / 2)
  if 2 * size <= scratch.size {
    is_vacant(scratch[..size], first, edit effort, edit scratch[size..])
      and is_vacant(scratch[..size], second, edit effort, edit scratch[size..])
  } else {
    is_vacant(root, first, edit effort, edit scratch)
      and is_vacant(root, second, edit effort, edit scratch)
  }
}

// Returns the side that's farthest from its opposite, and how far that is.
fn longest_way(bounds: Bounds) -> (Side, i32) {
  Bounds { low, high } = bounds
  (width, depth, height) = (high.x - low.x, high.y - low.y, high.z - low.z)
  if width >= max(depth, height) { return (:left, width) }
  if depth >= height { (:front, depth) } else { (:bottom, height) }
}

type Side = left | right | front | back | bottom | top

// Cuts a slice of the given thickness off one side, and returns the slice and the rest.
fn shave(bounds: Bounds, side: Side, thickness: i32) -> (Bounds, Bounds) {
  claim every point: Point {
    if bounds.has(point) { result.0.has(point) or result.1.has(point) }
  }

  var lower = bounds, upper = bounds
  match side {
    :left => lower.high.x = bounds.low.x + thickness
    :front => lower.high.y = bounds.low.y + thickness
    :bottom => lower.high.z = bounds.low.z + thickness
    :right => lower.high.x = bounds.high.x - thickness
    :back => lower.high.y = bounds.high.y - thickness
    :top => lower.high.z = bounds.high.z - thickness
  }

  match side {
    :left | :right => upper.low.x = lower.high.x
    :front | :back => upper.low.y = lower.high.y
    :bottom | :top => upper.low.z = lower.high.z
  }

  if side is :left | :front | :bottom { (lower, upper) } else { (upper, lower) }
}

// The work of finding exact bounds may grow as the cube of the number of blocks.
const most_blocks = 100

// Whether the tree has nothing but blocks, and few enough of them.
fn has_few_blocks(root: [u8]) -> Bool {
  count_blocks(root) is some(blocks) and blocks <= most_blocks
}

fn count_blocks(node: [u8]) -> Int? {
  if tree.kind(node) is :solid(_) { return none }
  if tree.kind(node) is :block { return 1 }
  var total = 0
  for child in tree.children(node) { total += try count_blocks(child) }
  total
}

// The tree has to be all blocks. Pruning can tell whether a region is empty or full once no block
// has a face in it, so space is divided at those faces until it can.
fn exact_bounds(root: [u8]) -> Bounds {
  proved require check.is_checked(root)
  claim holds_all(result, root)

  // No smaller box would do.
  claim every other: Bounds, point: Point {
    if holds_all(other, root) and result.has(point) { other.has(point) }
  }

  proof meaning.bounds_hold_all(root, check.max_levels)
  var found = nothing, scratch = List.filled(root.size, u8(0))
  include(root, tree.bounds(root), edit found, edit scratch)
  found
}

// It's inside out, so its hull with any box is that box.
const nothing = Bounds {
  low: Point { x: max_coordinate, y: max_coordinate, z: max_coordinate },
  high: Point { x: -max_coordinate, y: -max_coordinate, z: -max_coordinate },
}

// Widens `found` just enough to take in the tree's points in a region.
fn include(root: [u8], region: Bounds, edit found: Bounds, edit scratch: [u8]) {
  proved require check.is_checked(root)
  claim every point: Point {
    if (old found).has(point) or (region.has(point) and is_inside(root, point)) { found.has(point) }
  }

  claim every other: Bounds {
    if holds_all(other, root) and is_within(old found, other) { is_within(found, other) }
  }

  claim never allocates

  if region.is_empty() or region.overlap(found) == region { return }
  match prune(root, region, edit scratch) {
    :empty => {}
    :full => {
      spec last = Point { x: region.high.x - 1, y: region.high.y - 1, z: region.high.z - 1 }
      prove is_inside(root, region.low) and is_inside(root, last)
      found = found.hull(region)
    }
    :kept(size) => {
      (first, second) =
        divided(region, scratch[..size]) else panic("a block that's kept has a face here")
      include(root, first, edit found, edit scratch)
      include(root, second, edit found, edit scratch)
    }
  }
}

// Whether the box is `nothing`, or has no side that's beyond the other's.
spec fn is_within(bounds: Bounds, other: Bounds) -> Bool {
  bounds == nothing or bounds.overlap(other) == bounds
}

// Returns the two sides of the first face that cuts through the region.
fn divided(region: Bounds, node: [u8]) -> (Bounds, Bounds)? {
  claim every point: Point {
    if result is some((first, second)) and region.has(point) {
      first.has(point) or second.has(point)
    }
  }

  if tree.kind(node) is :group(_) {
    for child in tree.children(node) {
      if divided(region, child) is some(sides) { return sides }
    }

    return none
  }

  var first = region, second = region
  for Point { x, y, z } in [tree.bounds(node).low, tree.bounds(node).high] {
    if region.low.x < x < region.high.x {
      (first.high.x, second.low.x) = (x, x)
    } else if region.low.y < y < region.high.y {
      (first.high.y, second.low.y) = (y, y)
    } else if region.low.z < z < region.high.z {
      (first.high.z, second.low.z) = (z, z)
    } else {
      continue
    }

    return (first, second)
  }

  none
}
