import random
import ./grid { Grid }
import ./slicer { Slicer }
import ./space { Bounds, Point }
import ./tree

// Tenths and twenty-fifths aren't exact as floats, so many samples are on a surface but for
// rounding. Some terms are zero, tiny or huge, which makes edges level and ellipses endless.
fn random_axis(edit rng: random.Rng, step: F32, center: F32) -> Axis {
  terms = List.filled_by(3, _ => match rng.below(12) {
    0 | 1 | 2 => F32(0)
    3 => [F32(1e-30), 1e-15, -1e-9, 1e-5, 1e3][rng.below(5)]
    else => F32(rng.between(-4, 4)) * step
  })

  Axis { x: terms[0], y: terms[1], z: terms[2], offset: -center * (terms[0] + terms[1] + terms[2]) }
}

test "a section has exactly its solid's samples, even where rounding decides" (
  shape: Shape,
  seed: u32,
) {
  var rng = random.new(seed)
  center = [i32(32), 32, 1000, 20_000][rng.below(4)]
  step = [F32(0.1), 0.04, 0.02][rng.below(3)]
  leaf = Solid {
    shape,
    bounds: Bounds {
      low: Point { x: 0, y: 0, z: 0 },
      high: Point { x: center + 30, y: center + 30, z: center + 30 },
    },
    u: random_axis(edit rng, step, F32(center)),
    v: random_axis(edit rng, step, F32(center)),
    w: random_axis(edit rng, step, F32(center)),
    ratio: if shape is :cone | :torus { [F32(0), 0.0, 0.0, 0.3][rng.below(4)] } else { 0.0 },
  }

  var root = List<u8>()
  tree.add_solid(edit root, leaf)
  first = Point { x: center - 32, y: center - 32, z: center }
  grid = Grid { first, pitch: 1, layer_height: 5, columns: 64, rows: 64, layers: 3 }
  var slicer = Slicer.new(root, grid), picture = grid.new_bitmap()
  for layer in 0..grid.layers {
    slicer.draw(layer, edit picture)
    for y in 0..64 {
      for x in 0..64 {
        expect picture.has(x, y) == leaf.has(grid.point(x, y, layer))
      }
    }
  }
}
