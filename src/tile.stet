// Samples a tree at every point of a small square, a row of samples at a time.

import ./bitmap
import ./solid { Shape, Solid, distance }
import ./space { Bounds }
import ./tree

pub const size = bitmap.word_bits

// These ranges are wider than any grid needs. They show that a sample's position can't overflow.
pub type Pitch = i32 where 1 <= it <= 1 << 24
pub type Start = i32 where -(1 << 30) <= it <= 1 << 30

// The samples start at x and y, and are `pitch` apart.
pub data Tile { x: Start, y: Start, z: i32, pitch: Pitch }

// A word for each row, with a bit for each sample that's inside.
pub type Mask = [u32; size]

pub simd fn sample(node: [u8], tile: Tile) -> Mask {
  match tree.kind(node) {
    :block => sample_bounds(tree.bounds(node), tile)
    :solid(shape) => {
      leaf = tree.read_solid(node, shape)

      // Each shape gets its own copy of the loop, with no branch in it.
      match shape {
        :box => sample_solid(leaf, :box, tile)
        :sphere => sample_solid(leaf, :sphere, tile)
        :cone => sample_solid(leaf, :cone, tile)
        :torus => sample_solid(leaf, :torus, tile)
      }
    }
    :group(operation) => {
      var mask = [u32(0); size], is_first = true
      for child in tree.children(node) {
        other = sample(child, tile)
        match if is_first { tree.Operation.add } else { operation } {
          :add => for row in 0..size { mask[row] |= other[row] }
          :subtract => for row in 0..size { mask[row] &= ~other[row] }
          :intersect => for row in 0..size { mask[row] &= other[row] }
        }

        is_first = false
      }

      mask
    }
  }
}

inline fn sample_bounds(bounds: Bounds, tile: Tile) -> Mask {
  var columns: u32 = 0, mask = [u32(0); size]
  if not (bounds.low.z <= tile.z < bounds.high.z) { return mask }
  for column in 0..size {
    x = tile.x + tile.pitch * i32(column)
    columns |= if (bounds.low.x <= x) & (x < bounds.high.x) { u32(1) << column } else { 0 }
  }

  for row in 0..size {
    y = tile.y + tile.pitch * i32(row)
    mask[row] = if (bounds.low.y <= y) & (y < bounds.high.y) { columns } else { 0 }
  }

  mask
}

inline fn sample_solid(leaf: Solid, shape: Shape, tile: Tile) -> Mask {
  var mask = sample_bounds(leaf.bounds, tile), xs = [F32(0); size]
  for column in 0..size {
    xs[column] = distance(leaf.bounds.low.x, tile.x + tile.pitch * i32(column))
  }

  z = distance(leaf.bounds.low.z, tile.z)
  for row in 0..size {
    if mask[row] == 0 { continue }
    y = distance(leaf.bounds.low.y, tile.y + tile.pitch * i32(row))
    var inside: u32 = 0
    for column in 0..size {
      x = xs[column]
      is_inside = shape.has(leaf.ratio, leaf.u.at(x, y, z), leaf.v.at(x, y, z), leaf.w.at(x, y, z))
      inside |= if is_inside { u32(1) << column } else { 0 }
    }

    mask[row] &= inside
  }

  mask
}
