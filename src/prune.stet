// Rewrites a tree as a smaller one that means the same within a region.

part proofs/prune

import ./check { are_trees, is_tree }
import ./meaning { Answer, after_all, after_one, at_first, is_inside }
import ./space { Bounds, Point }
import ./tree { Operation, header_size }

pub type Pruned =
  | empty       // no point of the region is inside
  | full        // every point of it is
  | kept(Size)  // a tree of this many bytes was written

// Whether what was written, if anything, is exactly one well-formed tree.
pub spec fn Pruned.is_well_formed(self, out: [u8], levels: Int) -> Bool {
  if self is :kept(size) { size <= out.size and is_tree(out[..size], levels) }
}

pub spec fn Pruned.has(self, out: [u8], point: Point) -> Bool {
  match self {
    :empty => false
    :full => true
    :kept(size) => size <= out.size and is_inside(out[..size], point)
  }
}

// Whether it calls every point of the region inside or outside just as the tree does.
pub spec fn Pruned.agrees(self, out: [u8], node: [u8], region: Bounds) -> Bool {
  every point: Point {
    if region.has(point) { @has(out, point) == is_inside(node, point) }
  }
}

// Prunes a well-formed tree into the start of `out`. The new tree is never the larger.
pub fn prune(root: [u8], region: Bounds, edit out: [u8]) -> Pruned {
  require header_size <= root.size <= out.size
  proved require check.is_checked(root)
  claim result.agrees(out, root, region)

  // Every length in the new tree lands at the end of its subtree.
  claim result.is_well_formed(out, check.max_levels)
  claim if result is :kept(size) { size <= root.size }
  claim never allocates

  prune_node(root, region, edit out, proof_only(check.max_levels))
}

inline fn prune_node(node: [u8], region: Bounds, edit out: [u8], levels: ProofOnly<Int>) -> Pruned {
  proved require is_tree(node, levels), node.size <= out.size
  claim result.agrees(out, node, region), is_tidy(result, out, node, region, levels)

  proof meaning.bounds_hold_all(node, levels)

  // Most nodes end here, and are stepped over without being read any further.
  near = region.overlap(tree.bounds(node))
  if near.is_empty() { return :empty }

  match tree.kind(node) {
    :block => if near == region { :full } else { keep(node[..header_size], edit out) }
    :solid(shape) => match tree.read_solid(node, shape).cover(region) {
      :empty => :empty
      :full => :full
      :mixed => keep(node[..tree.solid_size], edit out)
    }
    :group(operation) => prune_group(node, operation, region, edit out, levels)
  }
}

inline fn keep(leaf: [u8], edit out: [u8]) -> Pruned {
  claim result == :kept(leaf.size) and leaf.size <= out.size and out[..leaf.size] == leaf

  out[..leaf.size].copy_from(leaf)
  :kept(leaf.size)
}

// What a child that misses or fills the region does to its group.
pub type Effect = drop_child | empty_group | fill_group | keep_region

pub table effect(operation: Operation, is_first: Bool, child_is_full: Bool) -> Effect {
  :add       | _     | false => :drop_child
  :add       | _     | true  => :fill_group
  :intersect | _     | false => :empty_group
  :intersect | _     | true  => :drop_child
  :subtract  | true  | false => :empty_group
  :subtract  | true  | true  => :keep_region
  :subtract  | false | false => :drop_child
  :subtract  | false | true  => :empty_group
}

fn prune_group(
  group: [u8],
  operation: Operation,
  region: Bounds,
  edit out: [u8],
  levels: ProofOnly<Int>,
) -> Pruned {
  proved require is_tree(group, levels), tree.kind_of(group.load_le32(0)) == :group(operation)
  proved require not region.is_empty(), group.size <= out.size
  claim result.agrees(out, group, region), is_tidy(result, out, group, region, levels)

  // The header is written last, when the length and the bounds are known.
  var end: Size = header_size, count = 0, joined = region
  var relevant = region, starts_full = false
  spec task = Task { group, operation, region, levels: levels - 1 }
  spec var left = group[header_size..], seen = tree.bounds(group[header_size..])
  for child in tree.children(group) {
    invariant left == _rest.rest and header_size <= end <= group.size - left.size
    invariant are_trees(left, levels - 1, operation, seen, tree.bounds(group))
    invariant task.is_under_way(out[header_size..end], count, joined, left)
    invariant relevant == task.relevant(count, joined)
    invariant task.is_full_so_far(out[header_size..end], count, starts_full, left)

    spec kept = out[header_size..end]
    pruned = prune_node(child, relevant, edit out[end..], proof_only(levels - 1))
    prove out[header_size..end] == kept
    proof after_child(task, kept, count, joined, left, pruned, out[end..])
    spec before = left
    spec seen = operation.join(seen, tree.bounds(left))
    spec left = left[child.size..]

    size = if pruned is :kept(written) {
      written
    } else {
      match effect(operation, count == 0, pruned is :full) {
        :drop_child => continue
        :empty_group => return :empty
        :fill_group => return :full
        :keep_region => {
          // There has to be something to subtract from, and no node is smaller than a block.
          tree.write_header(edit out[end..end + header_size], :block, region)
          starts_full = true
          header_size
        }
      }
    }

    spec longer = out[header_size..end + size]
    prove is_tree(out[end..end + size], levels - 1)
    prove Pruned.kept(size).agrees(out[end..], child, relevant)
    proof after_keeping(task, longer, kept.size, count, joined, before)
    prove tree.bounds(longer[kept.size..]) == tree.bounds(out[end..])

    bounds = tree.bounds(out[end..])
    joined = if count == 0 { bounds } else { operation.join(joined, bounds) }
    end += size
    count += 1

    // Outside what's been kept so far, a later child has nothing to subtract from or intersect.
    if operation is not :add { relevant = region.overlap(joined) }
  }

  spec kept = out[header_size..end]
  if count == 0 {
    return if operation is :add { :empty } else { :full }
  }

  if count == 1 and starts_full { return :full }
  if count == 1 {
    out.copy_items(header_size, 0, end - header_size)
    proof only_child(task, kept, joined, left)
    return :kept(end - header_size)
  }

  tree.write_header(edit out[..end], :group(operation), joined)
  prove out[..end][header_size..] == kept
  :kept(end)
}
