import random
import ./cutter { Cutter }
import ./helpers { random_script, random_sweep, tree_of }
import ./space { Point }
import ./sweep

// Returns a group's children, and fails the test unless their lengths fill it exactly.
fn children_of(group: [u8]) -> List<List<u8>> {
  var found = List<List<u8>>(), at = header_size
  while at < group.size {
    found.push(copy group[at..at + length(group[at..])])
    at += length(group[at..])
  }

  expect at == group.size and found.size >= 2
  found
}

// Returns what a cut says of each sample, the slow and obvious way. It checks every length too.
fn answers(node: [u8], plane: Plane, samples: [(Int, Int)]) -> List<Bool> {
  expect length(node) == node.size
  own = area(node)
  inside = match kind(node) {
    :block => {
      expect node.size == header_size
      samples.map(_ => true)
    }
    :patch => {
      expect node.size == patch_size
      samples.map(((x, y)) => (patch_bytes(node).load_le64(8 * (y % 64)) >> (x % 64)) & 1 == 1)
    }
    :section => {
      expect node.size == section_size
      samples.map(((x, y)) => read_solid(node).has(plane.point(x, y)))
    }
    :add | :subtract | :intersect => {
      parts = children_of(node).map(child => answers(child, plane, samples))
      List.filled_by(samples.size, at => match kind(node) {
        :add => parts.any(child => child[at])
        :intersect => parts.all(child => child[at])
        else => parts[0][at] and not parts[1..].any(child => child[at])
      })
    }
  }

  List.filled_by(samples.size, at => {
    (x, y) = samples[at]
    inside[at] and own.left <= x < own.right and own.front <= y < own.back
  })
}

fn random_part(edit rng: random.Rng, of: Area) -> Area {
  (width, depth) = (of.right - of.left, of.back - of.front)
  (left, front) =
    (of.left + i32(rng.below(width / 3 + 1)), of.front + i32(rng.below(depth / 3 + 1)))
  Area { left, front, right: left + (2 * width + 2) / 3, back: front + (2 * depth + 2) / 3 }
}

// Each buffer starts out dirty, and has no room to spare.
fn check_crops(whole: [u8], plane: Plane, all: Area, edit rng: random.Rng) {
  var buffer = List.filled(growth * whole.size, u8(0xAA)), tile = all, effort = 0
  var layer_cutter = Cutter.new(whole.size, all), sweeps = sweep.Sweeps.new(plane, whole.size)
  sweeps.find(whole, plane)
  var pruned = layer_cutter.cut(cutter.Job { root: whole, sweeps, plane }, tile, edit buffer)
  for _ in 0..7 {
    samples = List.filled_by(
      60,
      _ => (rng.between(tile.left, tile.right - 1), rng.between(tile.front, tile.back - 1)),
    )
    expected = samples.map(((x, y)) => tree.has(whole, plane.point(x, y)))
    :kept(size) = pruned else {
      expect expected.all(is_inside => is_inside == (pruned is :full))
      return
    }

    source = copy buffer[..size]
    expect answers(source, plane, samples) == expected
    tile = random_part(edit rng, tile)
    buffer = List.filled(size, 0xAA)
    pruned = crop(source, plane, tile, edit effort, edit buffer)
  }
}

test "cropped again and again, a cut stays well-formed and agrees with the whole" (seed: u32) {
  var rng = random.new(seed)
  whole = tree_of(random_script(edit rng, 0.003))
  plane = Plane { first: Point { x: -24, y: -24, z: i32(rng.between(-12, 12)) }, pitch: 1 }
  check_crops(whole, plane, Area { left: 0, front: 0, right: 48, back: 48 }, edit rng)
}

test "cropped again and again, a cut with a sweep stays well-formed and agrees with the whole" (
  seed: u32,
) {
  var rng = random.new(seed)
  whole = tree_of(random_sweep(edit rng))
  plane = Plane { first: Point { x: -4800, y: -4800, z: i32(rng.between(-900, 900)) }, pitch: 50 }
  check_crops(whole, plane, Area { left: 0, front: 0, right: 192, back: 192 }, edit rng)
}
