// Samples a tree at every point of a small square, a row of samples at a time.

import ./bitmap
import ./solid { Shape, Solid, distance }
import ./space { Bounds }
import ./tree { Operation }

pub const size = bitmap.square_size

// These ranges are wider than any grid needs. They show that a sample's position can't overflow.
pub type Pitch = i32 where 1 <= it <= 1 << 24
pub type Start = i32 where -(1 << 30) <= it <= 1 << 30

// The samples start at x and y, and are `pitch` apart.
pub data Tile { x: Start, y: Start, z: i32, pitch: Pitch }

// A word for each row, with a bit for each sample that's inside.
pub type Mask = bitmap.Square

// A group of more bytes than this is crowded, and is skimmed by trying one child in so many.
const crowded_size = 64 * tree.solid_size
const skim_step = 24

pub fn sample(root: [u8], tile: Tile) -> Mask { sample_node(root, tile, [u64.max_value(); size]) }

// Returns those of the wanted samples that are inside. Rows with none aren't looked at.
simd fn sample_node(node: [u8], tile: Tile, wanted: Mask) -> Mask {
  match tree.kind(node) {
    :block => sample_bounds(tree.bounds(node), tile, wanted)
    :solid(shape) => {
      leaf = tree.read_solid(node, shape)

      // Each shape gets its own copy of the loop, with no branch in it.
      match shape {
        :box => sample_solid(leaf, :box, tile, wanted)
        :sphere => sample_solid(leaf, :sphere, tile, wanted)
        :cone => sample_solid(leaf, :cone, tile, wanted)
        :torus => sample_solid(leaf, :torus, tile, wanted)
      }
    }
    :group(operation) => {
      // Children that overlap are often in order, so a few that are far apart settle the most.
      var unsettled = wanted
      if node.size > crowded_size { settle(node, operation, tile, skim_step, edit unsettled) }
      settle(node, operation, tile, 1, edit unsettled)
      if operation is :add { without(wanted, unsettled) } else { unsettled }
    }
  }
}

// Removes the samples whose answer is settled by one child, trying every `step`th. What no child
// settles is outside a group that adds, and inside any other.
inline fn settle(group: [u8], operation: Operation, tile: Tile, step: Int, edit unsettled: Mask) {
  var index = -1
  for child in tree.children(group) {
    var left: u64 = 0
    for row in unsettled { left |= row }
    if left == 0 { return }
    index += 1
    if index % step != 0 { continue }

    inside = sample_node(child, tile, unsettled)
    must_be_inside = operation is :intersect or (operation is :subtract and index == 0)
    unsettled = if must_be_inside { inside } else { without(unsettled, inside) }
  }
}

inline fn without(mask: Mask, removed: Mask) -> Mask {
  var rest = mask
  for row in 0..size { rest[row] &= ~removed[row] }
  rest
}

inline fn sample_bounds(bounds: Bounds, tile: Tile, wanted: Mask) -> Mask {
  var columns: u64 = 0, mask = [u64(0); size]
  if not (bounds.low.z <= tile.z < bounds.high.z) { return mask }
  for column in 0..size {
    x = tile.x + tile.pitch * i32(column)
    columns |= if (bounds.low.x <= x) & (x < bounds.high.x) { u64(1) << column } else { 0 }
  }

  for row in 0..size {
    y = tile.y + tile.pitch * i32(row)
    mask[row] = if (bounds.low.y <= y) & (y < bounds.high.y) { columns & wanted[row] } else { 0 }
  }

  mask
}

inline fn sample_solid(leaf: Solid, shape: Shape, tile: Tile, wanted: Mask) -> Mask {
  var mask = sample_bounds(leaf.bounds, tile, wanted), xs = [F32(0); size]
  for column in 0..size {
    xs[column] = distance(leaf.bounds.low.x, tile.x + tile.pitch * i32(column))
  }

  z = distance(leaf.bounds.low.z, tile.z)

  // A `for` with an `if` would be unrolled, and then work out even the rows that it should skip.
  var rows: u64 = 0
  for row in 0..size {
    rows |= if mask[row] != 0 { u64(1) << row } else { 0 }
  }

  while rows != 0 {
    row = rows.trailing_zeros()
    rows &= rows - 1
    y = distance(leaf.bounds.low.y, tile.y + tile.pitch * i32(row))
    var inside: u64 = 0
    for column in 0..size {
      x = xs[column]
      is_inside = shape.has(leaf.ratio, leaf.u.at(x, y, z), leaf.v.at(x, y, z), leaf.w.at(x, y, z))
      inside |= if is_inside { u64(1) << column } else { 0 }
    }

    mask[row] &= inside
  }

  mask
}
