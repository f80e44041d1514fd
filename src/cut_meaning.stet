// What a well-formed cut is, and which samples are inside one. The claims about cuts are written
// in these terms.

part proofs/cut_meaning

import ./cut { Kind, header_size, patch_size, section_size }
import ./meaning { Answer, after_one, at_first, is_final }
import ./plane { Area, Sample }
import ./prune { Pruned }
import ./solid { Solid }
import ./tree { Operation }

// No list is longer.
pub const max_size = 1 << 48

// Whether the bytes are exactly one cut: every length lands at the end of its subtree, and every
// group has two or more children, and an area that holds all its samples.
pub spec fn is_cut(node: [u8]) -> Bool {
  decreases (node.size, 0)

  if not (starts_with_a_node(node) and cut.length(node) == node.size) { return false }
  if cut.kind(node).operation is some(operation) {
    children = node[header_size..]
    return starts_with_a_node(children)
      and cut.length(children) < children.size
      and are_cuts(children)
      and are_within(children, operation, cut.area(node))
  }

  match cut.kind(node) {
    :patch => node.size == patch_size and cut.area(node).is_in_one_square()
    :section => has_a_solid(node) and solid_of(node).is_valid()
    else => node.size == header_size
  }
}

// Whether a group of the children has no sample that's outside the area.
pub spec fn are_within(children: [u8], operation: Operation, area: Area) -> Bool {
  every sample: Sample {
    if after_all(children, operation, at_first(operation), sample) is :inside { area.has(sample) }
  }
}

// Whether the bytes are cuts laid end to end.
pub spec fn are_cuts(nodes: [u8]) -> Bool {
  decreases (nodes.size, 1)

  if not starts_with_a_node(nodes) { return nodes.size == 0 }
  is_cut(nodes[..cut.length(nodes)]) and are_cuts(nodes[cut.length(nodes)..])
}

pub spec fn starts_with_a_node(nodes: [u8]) -> Bool {
  header_size <= nodes.size <= max_size
    and nodes.load_le32(0) < Kind.all.size
    and header_size <= nodes.load_le64(8) <= nodes.size
}

pub spec fn has_a_solid(section: [u8]) -> Bool {
  section.size == section_size and tree.kind_of(section.load_le32(cut.solid_at)) is some(:solid(_))
}

pub spec fn solid_of(section: [u8]) -> Solid {
  require has_a_solid(section)

  some(:solid(shape)) = tree.kind_of(section.load_le32(cut.solid_at)) else never
  tree.read_solid(section[cut.solid_at..], shape)
}

pub spec fn is_inside(node: [u8], sample: Sample) -> Bool {
  decreases (node.size, 0)

  if not (starts_with_a_node(node) and cut.area(node).has(sample)) { return false }
  if cut.kind(node).operation is some(operation) {
    return after_all(node[header_size..], operation, at_first(operation), sample) is :inside
  }

  match cut.kind(node) {
    :patch => node.size == patch_size and patch_has(node, sample)
    :section => has_a_solid(node) and solid_of(node).has(sample.point)
    else => true
  }
}

pub spec fn patch_has(patch: [u8], sample: Sample) -> Bool {
  require patch.size == patch_size

  (patch.load_le64(header_size + 8 * sample.row.floor_mod(64)) >> sample.column.floor_mod(64)) & 1
    == 1
}

// A group's answer after some more children, which are laid end to end.
pub spec fn after_all(nodes: [u8], operation: Operation, so_far: Answer, sample: Sample) -> Answer {
  decreases (nodes.size, 1)
  claim if is_final(operation, so_far) { result == so_far }
  claim if result is :not_yet { so_far is :not_yet and not starts_with_a_node(nodes) }

  if not starts_with_a_node(nodes) { return so_far }
  size = cut.length(nodes)
  after_all(
    nodes[size..],
    operation,
    after_one(operation, so_far, is_inside(nodes[..size], sample)),
    sample,
  )
}

// These two are about what a rewrite returned, and the buffer that it wrote to.

pub spec fn is_well_formed(pruned: Pruned, out: [u8]) -> Bool {
  if pruned is :kept(size) { size <= out.size and is_cut(out[..size]) }
}

pub spec fn has(pruned: Pruned, out: [u8], sample: Sample) -> Bool {
  match pruned {
    :empty => false
    :full => true
    :kept(size) => size <= out.size and is_inside(out[..size], sample)
  }
}
