import random
import sim
import ./bounds { tight_bounds }
import ./check
import ./helpers { random_script, tree_of }
import ./space { Point }
import ./tree

fn volume(text: Str) -> F64 {
  root = tree_of(text)
  grid = Grid.over(tree.bounds(root), 20, 20)
  var slicer = Slicer.new(root, grid), picture = grid.new_bitmap(), count = 0
  for layer in 0..grid.layers {
    slicer.draw(layer, edit picture)
    count += picture.count()
  }

  F64(count) * 0.02.powi(3)
}

test "the samples of each solid add up to its volume" {
  (text, expected) = each(
    ("box 1 2 0.5", 1.0),
    ("turn x 20 turn z 30 box 1 1 0.5", 0.5),
    ("sphere 0.6", 0.9048),
    ("turn y 50 cylinder 0.5 0.5", 0.3927),
    ("turn x 10 cone 0.2 0.6 0.6", 0.3267),
    ("torus 0.6 0.2", 0.4737),
  )

  expect (volume(text) / expected - 1.0).abs() < 0.01
}

// A pitch of 1 puts samples on faces, and the finest grid has more than one of the largest tiles.
test "a slice agrees with the whole tree, whichever layer came before" (seed: u32) {
  var rng = random.new(seed)
  (unit, pitch) =
    [(0.002, i32(1)), (1.0, i32(333)), (1.0, i32(100)), (20.0, i32(700))][rng.below(4)]
  root = tree_of(random_script(edit rng, unit))
  if tree.bounds(root).is_empty() { return }
  grid = Grid.over(tree.bounds(root), pitch, pitch)
  var slicer = Slicer.new(root, grid), picture = grid.new_bitmap()
  for _ in 0..3 {
    layer = rng.below(grid.layers)
    slicer.draw(layer, edit picture)

    // This tries both ends of every run in a few rows, which is where a mistake would show.
    for _ in 0..6 {
      y = rng.below(picture.height)
      for x in 0..picture.width {
        is_inside = picture.has(x, y)
        if x % 16 == 0 or is_inside != picture.has(x - 1, y) or is_inside != picture.has(x + 1, y) {
          expect is_inside == tree.has(root, grid.point(x, y, layer))
        }
      }
    }
  }
}

// Compares every sample of one square with the whole tree.
fn check_square(root: [u8], first: Point, pitch: i32) {
  grid = Grid { first, pitch, layer_height: 1, columns: 64, rows: 64, layers: 1 }
  var slicer = Slicer.new(root, grid), picture = grid.new_bitmap()
  slicer.draw(0, edit picture)
  for y in 0..64 {
    for x in 0..64 {
      expect picture.has(x, y) == tree.has(root, grid.point(x, y, 0))
    }
  }
}

test "a tile's samples agree with a tree that hasn't been pruned" (seed: u32) {
  var rng = random.new(seed)
  root = tree_of(random_script(edit rng, 0.003))
  check_square(root, Point { x: -31, y: -31, z: i32(rng.between(-15, 15)) }, i32(rng.between(1, 2)))
}

test "a crowded group is sampled exactly" {
  operation = each("add", "subtract", "intersect")
  var text = "{operation} \{ sphere 12"
  for n in 0..80 {
    radius = if operation == "intersect" { 21 } else { 2 }
    text.add(" turn z {n * 4} move 12 0 0 sphere {radius}")
  }

  check_square(tree_of(text + " }"), Point { x: -15_500, y: -15_500, z: 0 }, 500)
}

// A file can hold solids that no script makes, such as flat ones or ones with backward bounds.
test "any tree that the check accepts is sliced exactly" (seed: u32, changes: List<(u16, u32)>) {
  var rng = random.new(seed)
  var root = tree_of(random_script(edit rng, 1.0))
  for (position, word) in changes {
    var changed = copy root
    changed.store_le32(Int(position) * 4 % root.size, word)
    check.check_tree(changed) catch _ { continue }
    root = changed
  }

  bounds = tight_bounds(root)
  if bounds.is_empty() { return }
  pitch = max(bounds.high.x - bounds.low.x, bounds.high.y - bounds.low.y).ceil_div(40)
  grid = Grid.over(bounds, pitch, pitch)
  var slicer = Slicer.new(root, grid), picture = grid.new_bitmap()
  layer = rng.below(grid.layers)
  slicer.draw(layer, edit picture)
  for _ in 0..200 {
    (x, y) = (rng.below(grid.columns), rng.below(grid.rows))
    expect picture.has(x, y) == tree.has(root, grid.point(x, y, layer))
  }
}

test "the first and last layers of a slab keep their own solids" {
  root = tree_of("row 40 0.1 0 0.2 box 0.1 0.1 0.2")
  grid = Grid.over(tree.bounds(root), 100, 200)
  var slicer = Slicer.new(root, grid), picture = grid.new_bitmap()
  for layer in 0..40 {
    slicer.draw(layer, edit picture)
    expect picture.count() == 1 and picture.has(layer, 0)
  }
}

test "drawing allocates nothing, even the first time" {
  root = tree_of(
    each(
      "ring 200 move 5 0 0 sphere 1",
      "subtract \{ torus 3 1 intersect \{ cone 4 1 2 turn x 9 box 9 2 1 } cylinder 3 1 }",
    )
  )
  grid = Grid.over(tree.bounds(root), 50, 100)
  var slicer = Slicer.new(root, grid), picture = grid.new_bitmap()
  expect sim.bytes_allocated(() => for layer in 0..grid.layers { slicer.draw(layer, edit picture) })
    == 0
}
