// Samples a cut at every point of a tile, which is up to four squares each way.

import ./bitmap { Bitmap, square_size }
import ./cut
import ./plane { Area, Plane }
import ./profile { lanes }
import ./solid { Shape, Solid, distance }

const max_squares = 4
pub const max_size = max_squares * square_size

// Rows are worked on from a multiple of this, so some past the last may be read and written back.
const row_step = 8

// For each column of squares, a word for each row.
pub type Mask = [[u64; max_size + lanes]; max_squares]

pub fn blank_mask() -> Mask { [[0; max_size + lanes]; max_squares] }

// How many masks it takes to sample a cut whose groups go so deep.
pub fn masks_needed(levels: Int) -> Int { 1 + 2 * levels }

// The tile starts and ends on whole squares, and those are still empty in the picture.
pub simd fn draw(root: [u8], plane: Plane, tile: Area, edit masks: [Mask], edit picture: Bitmap) {
  sample(root, plane, tile, edit masks)
  for column in 0..(tile.right - tile.left) / square_size {
    for row in 0..(tile.back - tile.front) / square_size {
      outside = masks[0][column][row * square_size..(row + 1) * square_size]
      var inside = [u64(0); square_size]
      for block in 0..8 {
        for k in 0..8 { inside[8 * block + k] = ~outside[8 * block + k] }
      }

      picture.squares.put_in_room(
        tile.left / square_size + column,
        tile.front / square_size + row,
        inside,
      )
    }
  }
}

// Leaves the samples that are outside in the first mask.
inline fn sample(root: [u8], plane: Plane, tile: Area, edit masks: [Mask]) {
  claim never allocates

  frame = Frame { plane, left: tile.left, front: tile.front }
  frame.update(tile, edit masks[0], (_, _, _) => u64.max_value())
  frame.remove(root, tile, edit masks[0], edit masks[1..])
}

// Where a mask's first sample is in the plane.
data Frame { plane: Plane, left: i32, front: i32 }

// Clears the samples of an area that are inside the node. It leaves the rest of the mask alone.
inline fn Frame.remove(self, node: [u8], within: Area, edit mask: Mask, edit spare: [Mask]) {
  near = cut.area(node).overlap(within)
  if near.is_empty() { return }
  match cut.kind(node) {
    :block => @remove_block(near, edit mask)
    :patch => @remove_patch(node, near, edit mask)
    :section => @remove_section(node, near, edit mask)
    :add | :subtract | :intersect => @remove_group(node, near, edit mask, edit spare)
  }
}

simd fn Frame.remove_group(self, group: [u8], near: Area, edit mask: Mask, edit spare: [Mask]) {
  if cut.kind(group) is :add {
    _ = cut.each_child<()>(group, child => {
      @remove(child, near, edit mask, edit spare)
      none
    })

    return
  }

  // `spare[0]` has the samples that may yet be inside.
  @update(near, edit spare[0], (column, row, _) => mask[column][row])
  var is_first = true
  _ = cut.each_child<()>(group, child => {
    if is_first or cut.kind(group) is :intersect {
      @keep(child, near, edit spare[0], edit spare[1..])
    } else {
      @remove(child, near, edit spare[0], edit spare[1..])
    }

    is_first = false
    none
  })

  @update(near, edit mask, (column, row, word) => word & ~spare[0][column][row])
}

// Clears the samples that aren't both in the area and inside the node, in each word of the area.
inline fn Frame.keep(self, node: [u8], near: Area, edit mask: Mask, edit spare: [Mask]) {
  @update(near, edit spare[0], (column, row, _) => mask[column][row])
  @remove(node, near, edit spare[0], edit spare[1..])
  @update(near, edit mask, (column, row, word) => word & ~spare[0][column][row])
}

type Column = Int where 0 <= it < max_squares
type Row = Int where 0 <= it < max_size + lanes

// Replaces each word that has a sample of the area, and perhaps some in the rows next to those.
inline fn Frame.update(self, area: Area, edit mask: Mask, change: fn(Column, Row, u64) -> u64) {
  for column in @first_column(area)..@last_column(area) + 1 {
    for row in @first_row(area)..@end_row(area) by row_step {
      for k in 0..row_step {
        mask[column][row + k] = change(column, row + k, mask[column][row + k])
      }
    }
  }
}

inline fn Frame.first_column(self, area: Area) -> Column { (area.left - @left) >> 6 }

inline fn Frame.last_column(self, area: Area) -> Column { (area.right - 1 - @left) >> 6 }

type Edge = Int where 0 <= it <= max_size

inline fn Frame.first_row(self, area: Area) -> Edge { (area.front - @front) & ~(row_step - 1) }

inline fn Frame.end_row(self, area: Area) -> Edge { area.back - @front }

// Returns the bits from one up to another. They may be beyond either end of the word.
pub inline fn bits_between(start: Int, end: Int) -> u64 { bits_from(start) & ~bits_from(end) }

inline fn bits_from(start: Int) -> u64 {
  shift = u64(max(start, 0))
  if shift < 64 { u64.max_value() <<% shift } else { 0 }
}

inline fn Frame.remove_block(self, block: Area, edit mask: Mask) {
  for column in @first_column(block)..@last_column(block) + 1 {
    start = @left + column * square_size
    outside = ~bits_between(block.left - start, block.right - start)
    for edit word in mask[column][block.front - @front..@end_row(block)] { word &= outside }
  }
}

inline fn Frame.remove_patch(self, patch: [u8], near: Area, edit mask: Mask) {
  columns =
    bits_between(near.left % square_size, near.left % square_size + (near.right - near.left))
  inside = cut.patch_bytes(patch)[8 * (near.front % square_size)..]
  for k, edit word in mask[@first_column(near)][near.front - @front..@end_row(near)] {
    word &= ~(inside.load_le64(8 * k) & columns)
  }
}

simd fn Frame.remove_section(self, section: [u8], near: Area, edit mask: Mask) {
  // Each shape gets its own copy of the loop, with no branch in it.
  match cut.read_shape(section) {
    :box => @remove_spans(section, :box, near, edit mask)
    :sphere => @remove_spans(section, :sphere, near, edit mask)
    :cone | :torus => @remove_spans(section, :cone, near, edit mask)
  }
}

inline fn Frame.remove_spans(self, section: [u8], shape: Shape, near: Area, edit mask: Mask) {
  (outline, own) = (cut.read_profile(section), cut.area(section))
  wanted = Area {
    left: near.left - own.left,
    front: near.front - own.front,
    right: near.right - own.left,
    back: near.back - own.front,
  }

  (first_column, last_column) = (@first_column(near), @last_column(near))
  shift = F32(own.left - @left)
  for row in @first_row(near)..@end_row(near) by lanes {
    spans = outline.spans(shape, @front + i32(row) - own.front, wanted)
    var starts = [i32(0); lanes], ends = [i32(0); lanes]
    for k in 0..lanes {
      starts[k] = i32((spans.first[k] + shift).to_int_clamped(0, max_size))
      ends[k] = i32((spans.last[k] + (shift + 1.0)).to_int_clamped(0, max_size))
    }

    if spans.doubtful != 0 {
      @remove_sampled(section, row, spans.doubtful, starts, edit ends, edit mask)
    }

    var wide_starts = [0; lanes], wide_ends = [0; lanes]
    for k in 0..lanes { (wide_starts[k], wide_ends[k]) = (starts[k], ends[k]) }
    for column in first_column..last_column + 1 {
      left = column * square_size
      for k in 0..lanes {
        mask[column][row + k] &= ~bits_between(wide_starts[k] - left, wide_ends[k] - left)
      }
    }
  }
}

// Asks the solid itself about each sample of some spans that's still in the mask, and empties
// those spans.
simd fn Frame.remove_sampled(
  self,
  section: [u8],
  front: Int,
  rows: u16,
  starts: [i32; lanes],
  edit ends: [i32; lanes],
  edit mask: Mask,
) {
  leaf = cut.read_solid(section)
  var left = rows
  while left != 0 {
    k = left.trailing_zeros()
    left &= left - 1
    for column in starts[k] / square_size..ends[k].ceil_div(square_size) {
      edit word = mask[column][front + k]
      wanted = word & bits_between(starts[k] - column * square_size, ends[k] - column * square_size)
      if wanted == 0 { continue }
      word &= ~(wanted & sample_row(leaf, @plane, @left + column * square_size, @front + front + k))
    }

    ends[k] = 0
  }
}

// Returns a bit for each of 64 samples. It's only right for those within the solid's bounds.
pub inline fn sample_row(leaf: Solid, plane: Plane, column: Int, row: Int) -> u64 {
  match leaf.shape {
    :box => sample_shape(leaf, :box, plane, column, row)
    :sphere => sample_shape(leaf, :sphere, plane, column, row)
    :cone => sample_shape(leaf, :cone, plane, column, row)
    :torus => sample_shape(leaf, :torus, plane, column, row)
  }
}

// These ranges are wider than any grid needs. They show that a sample's position can't overflow.
type Pitch = i32 where 1 <= it <= 1 << 24
type Start = i32 where -(1 << 30) <= it <= 1 << 30

inline fn sample_shape(leaf: Solid, shape: Shape, plane: Plane, column: Int, row: Int) -> u64 {
  (first, low) = (plane.point(column, row), leaf.bounds.low)
  start: Start = first.x - low.x
  pitch: Pitch = plane.pitch
  (y, z) = (distance(low.y, first.y), distance(low.z, first.z))
  var inside: u64 = 0
  for block in 0..square_size / lanes {
    var xs = [F32(0); lanes], bits: u16 = 0
    for k in 0..lanes { xs[k] = F32(start + pitch * i32(lanes * block + k)) }
    for k in 0..lanes {
      x = xs[k]
      is_inside = shape.has(leaf.ratio, leaf.u.at(x, y, z), leaf.v.at(x, y, z), leaf.w.at(x, y, z))
      bits |= if is_inside { u16(1) << k } else { 0 }
    }

    inside |= u64(bits) << (lanes * block)
  }

  inside
}
