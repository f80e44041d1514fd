import random
import ./cutter { Cutter }
import ./grid { Grid }
import ./helpers { random_sweep, tree_of }
import ./slicer { Slicer }
import ./space { Point }
import ./sweep { Sweeps }

// The first of each pair of samples that differ, side by side or one in front of the other, has to
// agree with the whole tree, and so does the second. So does a sample of each word.
fn check_edges(root: [u8], grid: Grid, layer: Size, rows: [Int]) {
  var slicer = Slicer.new(root, grid), picture = grid.new_bitmap()
  slicer.draw(layer, edit picture)
  for y in rows {
    for x in 0..picture.width {
      is_inside = picture.has(x, y)
      is_edge = [(x - 1, y), (x + 1, y), (x, y - 1), (x, y + 1)].any(
        ((a, b)) => picture.has(a, b) != is_inside
      )
      if is_edge or x % 64 == 0 { expect is_inside == tree.has(root, grid.point(x, y, layer)) }
    }
  }
}

test "a sweep has exactly its spheres' samples" (seed: u32) {
  var rng = random.new(seed)

  // At the smallest scale, the spheres' bounds cut off samples that they'd otherwise have.
  (scale, pitch) =
    [(1.0, i32(50)), (1.0, i32(23)), (0.02, i32(1)), (300.0, i32(20_000))][rng.below(4)]
  root = tree_of("scale {scale} {scale} {scale} {random_sweep(edit rng)}")
  if tree.bounds(root).is_empty() { return }
  grid = Grid.over(tree.bounds(root), pitch, pitch)
  check_edges(root, grid, rng.below(grid.layers), List.filled_by(60, _ => rng.below(grid.rows)))
}

// Many samples are a whole radius from a center, as (3, 4, 0) is 5 from the origin.
test "rounding decides a sweep's samples as it does each sphere's" {
  root = tree_of("move 0.0005 0.0005 0.0005 row 70 0.001 0 0 sphere 0.025")
  grid = Grid.over(tree.bounds(root), 1, 1)
  check_edges(root, grid, each(0, 1, 17, 24, 39, 48, 49), List.filled_by(grid.rows, y => y))
}

fn cut_size(text: Str) -> Size {
  root = tree_of(text)
  grid = Grid.over(tree.bounds(root), 50, 200)
  plane = grid.plane(grid.layers / 2)
  var sweeps = Sweeps.new(plane, root.size), layer_cutter = Cutter.new(root.size, grid.area())
  var out = List.filled(cut.growth * root.size, u8(0))
  sweeps.find(root, plane)
  pruned = layer_cutter.cut(cutter.Job { root, sweeps, plane }, grid.area(), edit out)
  :kept(size) = pruned else panic("the layer is partly inside")
  size
}

test "a sweep is collapsed, unless that would make it larger" {
  expect cut_size("ring 1000 move 1 0 0 sphere 2") <= cut.header_size + 4 * cut.patch_size
  expect cut_size("ring 64 move 1 0 0 sphere 40") == cut.header_size + 64 * cut.section_size
}

// The spheres jump to and fro, so no piece is short enough to keep whole, or can be ruled out.
test "there's room for a sweep that has to be divided all the way, in every area" {
  width = each(64, 65, 129, 200, 520)
  var text = "add \{"
  for n in 0..70 { text.add(" move {n % 2 * 30} 0 0 sphere 300") }
  root = tree_of(text + " }")
  first = Point { x: 0, y: 299_000 - 20 * i32(width), z: 0 }
  grid = Grid { first, pitch: 40, layer_height: 1, columns: width, rows: width, layers: 1 }
  check_edges(root, grid, 0, List.filled_by(40, y => width / 2 + y - 20))
}
