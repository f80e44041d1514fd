// Rewrites a tree as a smaller one that means the same within a region.

part proofs/prune

import ./blocks
import ./check { are_trees, is_tree }
import ./meaning { Answer, after_all, after_one, at_first, is_inside }
import ./space { Bounds, Point }
import ./tree { Operation, header_size }

pub type Pruned =
  | empty       // no point of the region is inside
  | full        // every point of it is
  | kept(Size)  // a tree of this many bytes was written

// Whether what was written, if anything, is exactly one well-formed tree.
pub spec fn Pruned.is_well_formed(self, out: [u8], levels: Int) -> Bool {
  if self is :kept(size) { size <= out.size and is_tree(out[..size], levels) }
}

pub spec fn Pruned.has(self, out: [u8], point: Point) -> Bool {
  match self {
    :empty => false
    :full => true
    :kept(size) => size <= out.size and is_inside(out[..size], point)
  }
}

// Whether it calls every point of the region inside or outside just as the tree does.
pub spec fn Pruned.agrees(self, out: [u8], node: [u8], region: Bounds) -> Bool {
  every point: Point {
    if region.has(point) { @has(out, point) == is_inside(node, point) }
  }
}

// Prunes a well-formed tree into the start of `out`. The new tree is never the larger.
pub fn prune(root: [u8], region: Bounds, edit out: [u8]) -> Pruned {
  require header_size <= root.size <= out.size
  proved require check.is_checked(root)
  claim result.agrees(out, root, region)

  // Every length in the new tree lands at the end of its subtree.
  claim result.is_well_formed(out, check.max_levels)
  claim if result is :kept(size) { size <= root.size }
  claim never allocates

  prune_node(root, region, edit out, proof_only(check.max_levels))
}

inline fn prune_node(node: [u8], region: Bounds, edit out: [u8], levels: ProofOnly<Int>) -> Pruned {
  proved require is_tree(node, levels), node.size <= out.size
  claim result.agrees(out, node, region), is_tidy(result, out, node, region, levels)

  proof bounds_hold_all(node, levels)

  // Most nodes end here, and are stepped over without being read any further.
  near = region.overlap(tree.bounds(node))
  if near.is_empty() { return :empty }

  match tree.kind(node) {
    :block => if near == region { :full } else { keep(node[..header_size], edit out) }
    :solid(shape) => match tree.read_solid(node, shape).cover(region) {
      :empty => :empty
      :full => :full
      :mixed => keep(node[..tree.solid_size], edit out)
    }
    :group(operation) => prune_group(node, operation, region, edit out, levels)
  }
}

inline fn keep(leaf: [u8], edit out: [u8]) -> Pruned {
  claim result == :kept(leaf.size) and leaf.size <= out.size and out[..leaf.size] == leaf

  out[..leaf.size].copy_from(leaf)
  :kept(leaf.size)
}

// What a child that misses or fills the region does to its group.
pub type Effect = drop_child | empty_group | fill_group | keep_region

pub table effect(operation: Operation, is_first: Bool, child_is_full: Bool) -> Effect {
  :add       | _     | false => :drop_child
  :add       | _     | true  => :fill_group
  :intersect | _     | false => :empty_group
  :intersect | _     | true  => :drop_child
  :subtract  | true  | false => :empty_group
  :subtract  | true  | true  => :keep_region
  :subtract  | false | false => :drop_child
  :subtract  | false | true  => :empty_group
}

fn prune_group(
  group: [u8],
  operation: Operation,
  region: Bounds,
  edit out: [u8],
  levels: ProofOnly<Int>,
) -> Pruned {
  proved require is_tree(group, levels), tree.kind_of(group.load_le32(0)) == :group(operation)
  proved require not region.is_empty(), group.size <= out.size
  claim result.agrees(out, group, region), is_tidy(result, out, group, region, levels)

  // The header is written last, when the length and the bounds are known.
  var end: Size = header_size, count = 0, joined = region
  var relevant = region, starts_full = false
  spec task = Task { group, operation, region, levels: levels - 1 }
  spec var left = group[header_size..], seen = tree.bounds(group[header_size..])
  for child in tree.children(group) {
    invariant left == _rest.rest and header_size <= end <= group.size - left.size
    invariant are_trees(left, levels - 1, operation, seen, tree.bounds(group))
    invariant task.is_under_way(out[header_size..end], count, joined, left)
    invariant relevant == task.relevant(count, joined)
    invariant task.is_full_so_far(out[header_size..end], count, starts_full, left)

    spec kept = out[header_size..end]
    pruned = prune_node(child, relevant, edit out[end..], proof_only(levels - 1))
    prove out[header_size..end] == kept
    proof after_child(task, kept, count, joined, left, pruned, out[end..])
    spec before = left
    spec seen = operation.join(seen, tree.bounds(left))
    spec left = left[child.size..]

    size = if pruned is :kept(written) {
      written
    } else {
      match effect(operation, count == 0, pruned is :full) {
        :drop_child => continue
        :empty_group => return :empty
        :fill_group => return :full
        :keep_region => {
          // There has to be something to subtract from, and no node is smaller than a block.
          tree.write_header(edit out[end..end + header_size], :block, region)
          starts_full = true
          header_size
        }
      }
    }

    spec longer = out[header_size..end + size]
    prove is_tree(out[end..end + size], levels - 1)
    prove Pruned.kept(size).agrees(out[end..], child, relevant)
    proof after_keeping(task, longer, kept.size, count, joined, before)
    prove tree.bounds(longer[kept.size..]) == tree.bounds(out[end..])

    bounds = tree.bounds(out[end..])
    joined = if count == 0 { bounds } else { operation.join(joined, bounds) }
    end += size
    count += 1

    // Outside what's been kept so far, a later child has nothing to subtract from or intersect.
    if operation is not :add { relevant = region.overlap(joined) }
  }

  spec kept = out[header_size..end]
  if count == 0 {
    return if operation is :add { :empty } else { :full }
  }

  if count == 1 and starts_full { return :full }
  if count == 1 {
    out.copy_items(header_size, 0, end - header_size)
    proof only_child(task, kept, joined, left)
    return :kept(end - header_size)
  }

  tree.write_header(edit out[..end], :group(operation), joined)
  prove out[..end][header_size..] == kept
  :kept(end)
}

// Returns a box around the tree that leaves out what's been cut from its sides, where pruning can
// tell. The tree's own bounds don't allow for anything that's subtracted.
pub fn tight_bounds(root: [u8]) -> Bounds {
  proved require check.is_checked(root)
  claim holds_all(result, root)

  if blocks.are_few(root) { return blocks.exact_bounds(root) }
  var scratch = List.filled(root.size, u8(0))
  var bounds = quick_bounds(root, edit scratch)
  if only_adds(root) { return bounds }
  for side in Side.all { bounds = trimmed(root, bounds, side, :close, edit scratch) }
  bounds
}

fn only_adds(node: [u8]) -> Bool {
  :group(operation) = tree.kind(node) else return true
  operation is :add and tree.children(node).all(child => only_adds(child))
}

fn quick_bounds(root: [u8], edit scratch: [u8]) -> Bounds {
  proved require check.is_checked(root)
  claim holds_all(result, root)

  proof bounds_hold_all(root, check.max_levels)
  var bounds = tree.bounds(root)

  // A side may only be seen to be empty after the others have been trimmed.
  for _ in 0..2 {
    for side in Side.all { bounds = trimmed(root, bounds, side, :quick, edit scratch) }
  }

  bounds
}

pub spec fn holds_all(bounds: Bounds, root: [u8]) -> Bool {
  every point: Point {
    if is_inside(root, point) { bounds.has(point) }
  }
}

// This is about half of the space that a model may take up.
const thickest_shaving: i32 = 1 << 23

// A side is left alone unless its `thinnest` shaving is empty. `effort` is for each shaving.
table Search | thinnest: i32 | effort: Int {
  quick      | 1             | 0
  close      | 256           | 1 << 25
}

// Tries a shaving of each power of two, from the thickest down, and cuts off those that are empty.
fn trimmed(root: [u8], bounds: Bounds, side: Side, search: Search, edit scratch: [u8]) -> Bounds {
  proved require check.is_checked(root), holds_all(bounds, root)
  claim holds_all(result, root)
  claim never allocates

  if bounds.is_empty() { return bounds }

  // Pruning only finds a region empty if it would find every part of it empty. So thin shavings,
  // which are quick to try, rule out the thick ones.
  var step = search.thinnest
  while step <= thickest_shaving {
    var effort = search.effort
    if not is_vacant(root, shave(bounds, side, step).0, edit effort, edit scratch) { break }
    step *= 2
  }

  if step == search.thinnest { return bounds }
  var kept = bounds
  while step > 1 and not kept.is_empty() {
    step /= 2
    (shaving, rest) = shave(kept, side, step)
    var effort = search.effort
    if is_vacant(root, shaving, edit effort, edit scratch) { kept = rest }
  }

  kept
}

// A region isn't halved once it's this small each way, which is about the width of a sample.
const smallest_region = 64

// Whether the region surely has no point of the tree. Where pruning can't tell, it asks about each
// half, until it has pruned `effort` bytes.
fn is_vacant(root: [u8], region: Bounds, edit effort: Int, edit scratch: [u8]) -> Bool {
  proved require check.is_checked(root)
  claim every point: Point {
    if result and region.has(point) { not is_inside(root, point) }
  }

  pruned = prune(root, region, edit scratch)
  :kept(size) = pruned else return pruned is :empty
  effort -= root.size
  (side, length) = longest_way(region)
  if effort <= 0 or length <= smallest_region { return false }

  // The halves start from the smaller tree, if there's room to prune it again.
  (first, second) = shave(region, side, length / 2)
  if 2 * size <= scratch.size {
    is_vacant(scratch[..size], first, edit effort, edit scratch[size..])
      and is_vacant(scratch[..size], second, edit effort, edit scratch[size..])
  } else {
    is_vacant(root, first, edit effort, edit scratch)
      and is_vacant(root, second, edit effort, edit scratch)
  }
}

// Returns the side that's farthest from its opposite, and how far that is.
fn longest_way(bounds: Bounds) -> (Side, i32) {
  Bounds { low, high } = bounds
  (width, depth, height) = (high.x - low.x, high.y - low.y, high.z - low.z)
  if width >= max(depth, height) { return (:left, width) }
  if depth >= height { (:front, depth) } else { (:bottom, height) }
}

type Side = left | right | front | back | bottom | top

// Cuts a slice of the given thickness off one side, and returns the slice and the rest.
fn shave(bounds: Bounds, side: Side, thickness: i32) -> (Bounds, Bounds) {
  claim every point: Point {
    if bounds.has(point) { result.0.has(point) or result.1.has(point) }
  }

  var lower = bounds, upper = bounds
  match side {
    :left => lower.high.x = bounds.low.x + thickness
    :front => lower.high.y = bounds.low.y + thickness
    :bottom => lower.high.z = bounds.low.z + thickness
    :right => lower.high.x = bounds.high.x - thickness
    :back => lower.high.y = bounds.high.y - thickness
    :top => lower.high.z = bounds.high.z - thickness
  }

  match side {
    :left | :right => upper.low.x = lower.high.x
    :front | :back => upper.low.y = lower.high.y
    :bottom | :top => upper.low.z = lower.high.z
  }

  if side is :left | :front | :bottom { (lower, upper) } else { (upper, lower) }
}
