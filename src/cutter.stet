// Prunes a slab's tree to one layer, and writes it as a cut.

import ./cut { Group }
import ./plane { Area, Plane }
import ./profile
import ./prune { Pruned }
import ./tree { Operation }

// `levels` is at least how deep the groups of the cut go.
pub type Cutter { plane: Plane, pub readonly levels: Int = 0 }

pub fn Cutter.new(plane: Plane) -> Cutter { Cutter { plane } }

pub fn Cutter.cut(edit self, root: [u8], within: Area, edit out: [u8]) -> Pruned {
  require out.size >= cut.growth * root.size
  claim never allocates

  @cut_node(root, within, 1, edit out)
}

inline fn Cutter.cut_node(
  edit self,
  node: [u8],
  within: Area,
  level: Int,
  edit out: [u8],
) -> Pruned {
  if not @plane.crosses(tree.bounds(node)) { return :empty }
  match tree.kind(node) {
    :group(operation) => @cut_group(node, operation, within, level, edit out)
    :block => {
      near = @plane.area(tree.bounds(node)).overlap(within)
      if near.is_empty() {
        :empty
      } else if near == within {
        :full
      } else {
        cut.write_block(edit out, near)
      }
    }
    :solid(shape) => {
      near = @plane.area(tree.bounds(node)).overlap(within)
      if near.is_empty() { return :empty }
      (reach, outline) = profile.of(tree.read_solid(node, shape), @plane, near)
      if reach.is_empty() { :empty } else { cut.write_section(edit out, node, reach, outline) }
    }
  }
}

simd fn Cutter.cut_group(
  edit self,
  node: [u8],
  operation: Operation,
  within: Area,
  level: Int,
  edit out: [u8],
) -> Pruned {
  @levels = max(@levels, level)
  var group = Group.new(operation, within)
  for child in tree.children(node) {
    pruned = @cut_node(child, group.relevant, level + 1, edit out[group.end..])
    if group.add(pruned, edit out) is some(settled) { return settled }
  }

  group.finish(edit out)
}
