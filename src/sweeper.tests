import random
import ./cutter { Cutter }
import ./grid { Grid }
import ./helpers { across_a_surface, plane_through, random_sweep, random_turns, tree_of }
import ./slicer { Slicer }
import ./solid { Solid }
import ./space { Point }
import ./sweep { Sweeps, ball_of }

// The first of each pair of samples that differ, side by side or one in front of the other, has to
// agree with the whole tree, and so does the second. So does a sample of each word.
fn check_edges(root: [u8], grid: Grid, layer: Size, rows: [Int]) {
  var slicer = Slicer.new(root, grid), picture = grid.new_bitmap()
  slicer.draw(layer, edit picture)
  for y in rows {
    for x in 0..picture.width {
      is_inside = picture.has(x, y)
      is_edge = [(x - 1, y), (x + 1, y), (x, y - 1), (x, y + 1)].any(
        ((a, b)) => picture.has(a, b) != is_inside
      )
      if is_edge or x % 64 == 0 { expect is_inside == tree.has(root, grid.point(x, y, layer)) }
    }
  }
}

test "a sweep has exactly its spheres' samples" (seed: u32) {
  var rng = random.new(seed)

  // At the smallest scale, the spheres' bounds cut off samples that they'd otherwise have.
  (scale, pitch) =
    [(1.0, i32(50)), (1.0, i32(23)), (0.02, i32(1)), (300.0, i32(20_000))][rng.below(4)]
  root = tree_of("scale {scale} {scale} {scale} {random_sweep(edit rng)}")
  if tree.bounds(root).is_empty() { return }
  grid = Grid.over(tree.bounds(root), pitch, pitch)
  check_edges(root, grid, rng.below(grid.layers), List.filled_by(60, _ => rng.below(grid.rows)))
}

// Many samples are a whole radius from a center, as (3, 4, 0) is 5 from the origin.
test "rounding decides a sweep's samples as it does each sphere's" {
  root = tree_of("move 0.0005 0.0005 0.0005 row 70 0.001 0 0 sphere 0.025")
  grid = Grid.over(tree.bounds(root), 1, 1)
  check_edges(root, grid, each(0, 1, 17, 24, 39, 48, 49), List.filled_by(grid.rows, y => y))
}

fn cut_size(text: Str) -> Size {
  root = tree_of(text)
  grid = Grid.over(tree.bounds(root), 50, 200)
  plane = grid.plane(grid.layers / 2)
  var sweeps = Sweeps.new(plane, root.size), layer_cutter = Cutter.new(root.size, grid.area())
  var out = List.filled(cut.growth * root.size, u8(0))
  sweeps.find(root, plane)
  pruned = layer_cutter.cut(cutter.Job { root, sweeps, plane }, grid.area(), edit out)
  :kept(size) = pruned else panic("the layer is partly inside")
  size
}

test "a sweep is collapsed, unless that would make it larger" {
  expect cut_size("ring 1000 move 1 0 0 sphere 2") <= cut.header_size + 4 * cut.patch_size
  expect cut_size("ring 64 move 1 0 0 sphere 40") == cut.header_size + 64 * cut.section_size
}

// The spheres jump to and fro, so no piece is short enough to keep whole, or can be ruled out.
test "there's room for a sweep that has to be divided all the way, in every area" {
  width = each(64, 65, 129, 200, 520)
  var text = "add \{"
  for n in 0..70 { text.add(" move {n % 2 * 30} 0 0 sphere 300") }
  root = tree_of(text + " }")
  first = Point { x: 0, y: 299_000 - 20 * i32(width), z: 0 }
  grid = Grid { first, pitch: 40, layer_height: 1, columns: width, rows: width, layers: 1 }
  check_edges(root, grid, 0, List.filled_by(40, y => width / 2 + y - 20))
}

// It may be slightly stretched. As in a model file, its bounds may cut into it, or leave it lots of
// room.
fn random_sphere(edit rng: random.Rng) -> Solid {
  radius = [0.02, 0.3, 5.0, 100.0, 2000.0][rng.below(5)] * (0.5 + rng.float())
  stretch = [1.0, 1.0, 1.000001, 1.00003][rng.below(4)]
  shift = F64(rng.below(1000)) / 7000.0
  text = "move {shift} {shift} {shift} {random_turns(edit rng)} scale 1 {stretch} 1 sphere {radius}"
  var leaf = tree.read_solid(tree_of(text), :sphere)
  size = leaf.bounds.high.x - leaf.bounds.low.x
  extra = [i32(0), 0, -size / 8, min(4 * size, 4_000_000)][rng.below(4)]
  leaf.bounds.low.x -= extra
  leaf.u.offset -= leaf.u.x * F32(extra)
  leaf.v.offset -= leaf.v.x * F32(extra)
  leaf.w.offset -= leaf.w.x * F32(extra)
  if rng.chance(0.2) { leaf.bounds.high.y -= size / 8 }
  leaf
}

fn Disc.has(self, column: i32, row: i32) -> Bool {
  square = Area {
    left: column & -64,
    front: row & -64,
    right: (column | 63) + 1,
    back: (row | 63) + 1,
  }

  (@words(square, row & 48)[row % lanes] >> (column % 64)) & 1 == 1
}

test "at a sphere's very surface, its core has no sample too many and its hull none too few" (
  seed: u32,
) {
  var rng = random.new(seed)
  leaf = random_sphere(edit rng)
  for _ in 0..100 {
    for point in across_a_surface(edit rng, leaf.bounds, point => leaf.has(point)) {
      (plane, column, row) = plane_through(edit rng, point)

      // The balls are measured from the bottom of a slab.
      rise = i32(rng.below(2) * rng.below(6000))
      bottom = Plane { ..plane, first: Point { ..plane.first, z: point.z - rise } }
      balls = [ball_of(leaf, bottom) else return]
      source = Source { spheres: [], balls, plane, z: F32(F64(rise) / F64(plane.pitch)) }
      sample = Area { left: column, front: row, right: column + 1, back: row + 1 }
      if leaf.has(point) {
        hull = source.enlarged(0, 0.0, 0.0)
        expect hull.has(column, row) and hull.touches(sample)
      } else {
        expect not source.core(0).has(column, row) and not source.core(0).fills(sample)
      }
    }
  }
}

fn Disc.reaches(self, x: F64, y: F64) -> Bool {
  (x - F64(@x)).powi(2) + (y - F64(@y)).powi(2) <= F64(@radius_squared)
}

test "a piece's hull goes all the way around each of its spheres" (seed: u32) {
  var rng = random.new(seed)
  root = tree_of(random_sweep(edit rng))
  plane = Plane { first: Point { x: 0, y: 0, z: 0 }, pitch: 50 }
  var sweeps = Sweeps.new(plane, root.size)
  sweeps.find(root, plane)
  for run in sweeps.all.items() {
    balls = sweeps.balls_of(run)
    var piece = Piece { first: 0, last: u32(balls.size - 1) }
    while piece.can_divide() {
      for ball in balls[piece.first..=piece.last] {
        rise = ball.outer * F32(rng.between(-9, 9)) / 10.0
        source = Source { spheres: [], balls, plane, z: ball.z + rise }
        (first, last) = source.hull(piece)
        radius = (F64(ball.outer).powi(2) - (F64(source.z) - F64(ball.z)).powi(2)).sqrt()
        for degrees in 0..360 by 15 {
          angle = F64(degrees).to_radians()
          (x, y) = (F64(ball.x) + radius * angle.cos(), F64(ball.y) + radius * angle.sin())
          expect first.reaches(x, y) or last.reaches(x, y)
        }
      }

      if rng.chance(0.5) { piece.first = piece.middle() } else { piece.last = piece.middle() }
    }
  }
}
