// A *cut* is a tree that's been pruned to one layer. Like any tree, it's bytes in preorder, and no
// node refers to its own position. Every node starts the same way, with little-endian numbers:
//
//   u32       its kind
//   u32       0
//   u64       the length of its whole subtree, these 32 bytes included
//   4 x i32   its area, in samples: left, front, right and back
//
// A block is just its area. A patch has the samples of the square that its area is in, as 64 u64s.
// A section has a solid's profile, as 20 F32s, and then that solid's own node. A group has its two
// or more children. Nothing outside a node's area is inside the node.

part proofs/cut

import ./bitmap { Square, square_size }
import ./cut_meaning {
  after_all, are_cuts, has, is_cut, is_inside, is_well_formed, starts_with_a_node,
}
import ./meaning { Answer, after_one, at_first, is_final }
import ./plane { Area, Plane, Sample }
import ./profile { Band, Profile }
import ./prune { Pruned }
import ./solid { Shape, Solid }
import ./tree { Operation }

pub const header_size = 32
const band_size = 6 * 4
pub const solid_at = header_size + 3 * band_size + 2 * 4
pub const patch_size = header_size + 8 * square_size
pub const section_size = solid_at + tree.solid_size

// A cut is at most this many times the size of its tree.
pub const growth = section_size.ceil_div(tree.solid_size)

pub table Kind | operation: Operation? {
  block        | none
  patch        | none
  section      | none
  add          | :add
  subtract     | :subtract
  intersect    | :intersect
}

table group_kind(operation: Operation) -> Kind {
  :add       => :add
  :subtract  => :subtract
  :intersect => :intersect
}

// These read the node that the bytes start with.

pub inline fn kind(node: [u8]) -> Kind {
  require node.size >= header_size, node.load_le32(0) < Kind.all.size

  Kind.all[node.load_le32(0)]
}

pub inline fn length(node: [u8]) -> Size {
  require node.size >= header_size, node.load_le64(8) <= 1 << 48

  Int(node.load_le64(8))
}

pub inline fn area(node: [u8]) -> Area {
  require node.size >= header_size

  Area {
    left: i32.wrap(node.load_le32(16)),
    front: i32.wrap(node.load_le32(20)),
    right: i32.wrap(node.load_le32(24)),
    back: i32.wrap(node.load_le32(28)),
  }
}

pub inline fn patch_bytes(patch: [u8]) -> [u8] { patch[header_size..patch_size] }

pub inline fn read_shape(section: [u8]) -> Shape {
  :solid(shape) = tree.kind(section[solid_at..]) else panic("a section has a solid")
  shape
}

pub inline fn read_solid(section: [u8]) -> Solid {
  tree.read_solid(section[solid_at..], read_shape(section))
}

pub inline fn read_profile(section: [u8]) -> Profile {
  numbers = section[header_size..solid_at]
  Profile {
    bands: [load_band(numbers, 0), load_band(numbers, 6), load_band(numbers, 12)],
    lean: load(numbers, 18),
    drop: load(numbers, 19),
  }
}

inline fn load_band(numbers: [u8], at: Size) -> Band {
  Band {
    per_column: load(numbers, at),
    columns_per_unit: load(numbers, at + 1),
    per_row: load(numbers, at + 2),
    start: load(numbers, at + 3),
    outer: load(numbers, at + 4),
    inner: load(numbers, at + 5),
  }
}

inline fn load(numbers: [u8], at: Size) -> F32 { F32.from_bits(numbers.load_le32(4 * at)) }

// Returns the child that starts so far into a group.
pub inline fn child_at(group: [u8], at: Size) -> [u8] {
  proved require at < group.size, are_cuts(group[at..])
  claim is_cut(result), at + result.size <= group.size, are_cuts(group[at + result.size..])
  claim every sample: Sample, operation: Operation, so_far: Answer {
    after_all(group[at..], operation, so_far, sample) == after_all(
      group[at + result.size..],
      operation,
      after_one(operation, so_far, is_inside(result, sample)),
      sample,
    )
  }

  child = group[at..at + length(group[at..at + header_size])]
  child
}

// Each of these writes a node at the start of `out`.

inline fn write_header(edit out: [u8], node_kind: Kind, size: Size, node_area: Area) -> Pruned {
  proved require header_size <= size <= out.size
  claim result == :kept(size) and starts_with_a_node(out[..size])
  claim kind(out[..size]) == node_kind
    and length(out[..size]) == size
    and area(out[..size]) == node_area
  claim out[header_size..] == (old out)[header_size..]

  edit header = out[..header_size]
  header.store_le64(0, u64(Int(node_kind)))
  header.store_le64(8, u64(size))
  header.store_le32(16, u32.wrap(node_area.left))
  header.store_le32(20, u32.wrap(node_area.front))
  header.store_le32(24, u32.wrap(node_area.right))
  header.store_le32(28, u32.wrap(node_area.back))
  :kept(size)
}

pub inline fn write_block(edit out: [u8], block: Area) -> Pruned {
  require out.size >= header_size
  claim result == :kept(header_size) and is_well_formed(result, out)
  claim every sample: Sample { has(result, out, sample) == block.has(sample) }

  write_header(edit out, :block, header_size, block)
}

// It writes nothing for a square with no samples.
pub inline fn write_patch(edit out: [u8], patch: Area, square: Square) -> Pruned {
  proved require patch.is_in_one_square()
  claim is_well_formed(result, out), result is not :full

  var some_have: u64 = 0, all_have = u64.max_value()
  edit words = out[header_size..patch_size]
  for k in 0..square_size {
    words.store_le64(8 * k, square[k])
    (some_have, all_have) = (some_have | square[k], all_have & square[k])
  }

  if some_have == 0 { return :empty }
  if all_have == u64.max_value() { return write_block(edit out, patch) }
  write_header(edit out, :patch, patch_size, patch)
}

pub inline fn write_section(edit out: [u8], leaf: [u8], reach: Area, outline: Profile) -> Pruned {
  proved require leaf.size == tree.solid_size,
    tree.kind_of(leaf.load_le32(0)) is some(:solid(shape))
      and tree.read_solid(leaf, shape).is_valid()
  claim is_well_formed(result, out)
  claim every sample: Sample {
    has(result, out, sample) == (reach.has(sample) and meaning.is_inside(leaf, sample.point))
  }

  edit numbers = out[header_size..solid_at]
  for i in 0..3 {
    band = outline.bands[i]
    row = [band.per_column, band.columns_per_unit, band.per_row, band.start, band.outer, band.inner]
    for k in 0..6 { numbers.store_le32(i * band_size + 4 * k, row[k].bits()) }
  }

  numbers.store_le32(3 * band_size, outline.lean.bits())
  numbers.store_le32(3 * band_size + 4, outline.drop.bits())
  out[solid_at..section_size].copy_from(leaf[..tree.solid_size])
  written = write_header(edit out, :section, section_size, reach)
  prove out[..section_size][solid_at..] == leaf
  prove out[..section_size].load_le32(solid_at) == leaf.load_le32(0)
  written
}

// Builds a group at the start of a buffer, from children that are pruned to `relevant` and written
// at `end`. The header is written last, when the length and the area are known.
pub type Group {
  pub readonly operation: Operation,
  pub readonly within: ProofOnly<Area>,
  pub readonly relevant: Area,
  pub readonly end: Size = header_size,
  count: Int = 0,
  joined: Area,
  starts_full: Bool = false,
}

// Whether the buffer holds the children that have been added.
pub spec fn Group.is_in(self, out: [u8]) -> Bool {
  header_size <= @end and (@end == header_size or @end <= out.size) and @has_kept(@kept(out))
}

pub spec fn Group.kept(self, out: [u8]) -> [u8] {
  if header_size < @end <= out.size { out[header_size..@end] } else { [] }
}

// What those children say of a sample.
pub spec fn Group.answer(self, out: [u8], sample: Sample) -> Answer {
  after_all(@kept(out), @operation, at_first(@operation), sample)
}

pub inline fn Group.new(operation: Operation, within: Area) -> Group {
  Group { operation, within: proof_only(within), relevant: within, joined: within }
}

// Returns the whole group's outcome, if this child settles it.
pub inline fn Group.add(edit self, child: Pruned, edit out: [u8]) -> Pruned? {
  proved require @is_in(out),
    if child is :kept(_) { @end <= out.size and is_well_formed(child, out[@end..]) }
  claim @operation == old @operation and @within == old @within
  claim if result is none { @is_in(out) }
  claim result is not some(:kept(_))
  claim if @operation is :add and child is not :full { result is none }
  claim every sample: Sample {
    next = after_one(
      @operation,
      (old self).answer(old out, sample),
      has(child, (old out)[min(old @end, out.size)..], sample),
    )
    if @within.has(sample) {
      match result {
        none => @answer(out, sample) == next
        some(settled) => is_final(@operation, next) and (next is :inside) == (settled is :full)
      }
    }
  }

  spec kept = @kept(out)
  var size: Size = header_size
  if child is :kept(written) {
    size = written
  } else {
    match prune.effect(@operation, @count == 0, child is :full) {
      :drop_child => return none
      :empty_group => return Pruned.empty
      :fill_group => return Pruned.full
      :keep_region => {
        _ = write_block(edit out[@end..], @relevant)
        @starts_full = true
      }
    }
  }

  spec longer = out[header_size..@end + size]
  prove longer[..kept.size] == kept and longer[kept.size..] == out[@end..][..size]
  proof after_keeping(longer, kept.size, @operation)
  prove area(longer[kept.size..]) == area(out[@end..@end + header_size])

  added = area(out[@end..@end + header_size])
  if @operation is :add {
    @joined = if @count == 0 { added } else { @joined.hull(added) }
  } else if @operation is :intersect or @count == 0 {
    @joined = if @count == 0 { added } else { @joined.overlap(added) }
    @relevant = @relevant.overlap(added)
  }

  @end += size
  @count += 1
  none
}

pub inline fn Group.finish(self, edit out: [u8]) -> Pruned {
  proved require @is_in(out)
  claim is_well_formed(result, out)
  claim every sample: Sample {
    if @within.has(sample) {
      has(result, out, sample) == (@answer(old out, sample) is not :outside)
    }
  }

  spec kept = @kept(out)
  if @count == 0 {
    return if @operation is :add { :empty } else { :full }
  }

  if @count == 1 and @starts_full { return :full }
  if @count == 1 {
    out.copy_items(header_size, 0, @end - header_size)
    prove out[..@end - header_size] == kept and kept[..length(kept)] == kept
    return :kept(@end - header_size)
  }

  written = write_header(edit out, group_kind(@operation), @end, @joined)
  prove out[..@end][header_size..] == kept
  written
}

// Whether what was written calls every sample of the tile inside or outside just as a cut does.
pub spec fn agrees(pruned: Pruned, out: [u8], node: [u8], plane: Plane, tile: Area) -> Bool {
  every sample: Sample {
    if plane.has(sample) and tile.has(sample) {
      has(pruned, out, sample) == is_inside(node, sample)
    }
  }
}

// Prunes a cut to a tile, into the start of `out`. The new cut is never the larger. For each solid
// that's kept and is larger than the tile, it adds to `effort` by how slow that is to sample.
pub fn crop(root: [u8], plane: Plane, tile: Area, edit effort: Int, edit out: [u8]) -> Pruned {
  proved require is_cut(root)
  claim is_well_formed(result, out)
  claim agrees(result, out, root, plane, tile)
  claim never allocates

  if area(root).overlap(tile).is_empty() { return :empty }
  crop_node(root, plane, tile, edit effort, edit out)
}

// Sampling a solid takes about this many times as long if none of its rows can be sure.
const unsolved_effort = 8

inline fn crop_node(
  node: [u8],
  plane: Plane,
  tile: Area,
  edit effort: Int,
  edit out: [u8],
) -> Pruned {
  proved require is_cut(node)
  claim is_well_formed(result, out), agrees(result, out, node, plane, tile)

  own = area(node)
  if kind(node) is :section {
    if own.right - own.left >= tile.right - tile.left
        and own.back - own.front >= tile.back - tile.front {
      leaf = read_solid(node)
      match leaf.cover(plane.region(tile)) {
        :empty => return :empty
        :full => if own.overlap(tile) == tile { return :full }
        :mixed => effort += if profile.is_solved(leaf) { 1 } else { unsolved_effort }
      }
    }

    out[..section_size].copy_from(node[..section_size])
    return :kept(section_size)
  }

  if kind(node).operation is some(operation) {
    return crop_group(node, operation, plane, tile, edit effort, edit out)
  }

  if kind(node) is :patch {
    out[..patch_size].copy_from(node[..patch_size])
    return :kept(patch_size)
  }

  if own.overlap(tile) == tile { :full } else { write_block(edit out, own) }
}

simd fn crop_group(
  node: [u8],
  operation: Operation,
  plane: Plane,
  tile: Area,
  edit effort: Int,
  edit out: [u8],
) -> Pruned {
  proved require is_cut(node), kind(node).operation == operation
  claim is_well_formed(result, out), agrees(result, out, node, plane, tile)

  var group = Group.new(operation, tile), at = header_size
  while at <= node.size - header_size {
    invariant 0 <= at <= node.size and are_cuts(node[at..])
    invariant group.operation == operation and group.within == tile and group.is_in(out)
    invariant every sample: Sample {
      if plane.has(sample) and tile.has(sample) {
        after_all(node[at..], operation, group.answer(out, sample), sample)
          == after_all(node[header_size..], operation, at_first(operation), sample)
      }
    }

    child = child_at(node, at)
    spec kept = group.kept(out)

    // Most nodes end here, and are stepped over without being read any further.
    pruned = if area(child).overlap(group.relevant).is_empty() {
      Pruned.empty
    } else {
      crop_node(child, plane, group.relevant, edit effort, edit out[group.end..])
    }

    prove group.kept(out) == kept
    if group.add(pruned, edit out) is some(settled) { return settled }
    at += child.size
  }

  group.finish(edit out)
}
