import random
import ./bounds { tight_bounds }
import ./helpers { random_script, tree_of }
import ./plain { Picture }
import ./space { Point }
import ./tree

type Side = i32 where 1 <= it <= 16_000_000
type Samples = i32 where 1 <= it <= 200

test "a block shows, whatever its proportions" (width: Side, depth: Side, samples: Samples) {
  low = Point { x: -8_000_000, y: -8_000_000, z: 0 }
  bounds = Bounds { low, high: Point { x: low.x + width, y: low.y + depth, z: 1 } }
  var root = List<u8>()
  tree.add_block(edit root, bounds)
  expect not draw(root, bounds, 0, samples).is_blank()
}

// Returns a script for some thin walls, rings and pins, which may be beside something larger.
fn random_wires(edit rng: random.Rng) -> Text {
  var text = if rng.chance(0.3) { random_script(edit rng, 0.3) } else { "" }
  for _ in 0..rng.between(1, 4) {
    (size, width) = (2.0 + 6.0 * rng.float(), 0.2 + 0.6 * rng.float())
    shape = [
      "box {size} {width} 1",
      "subtract \{ box {size} {size} 1  box {size - 2.0 * width} {size - 2.0 * width} 2 }",
      "subtract \{ cylinder {size / 2.0} 1  cylinder {size / 2.0 - width} 2 }",
      "cylinder {width / 2.0} 1",
    ][rng.below(4)]

    degrees = if rng.chance(0.5) { 0 } else { rng.below(180) }
    text.add(" move {rng.below(60)}e-1 {rng.below(60)}e-1 0 turn z {degrees} {shape}")
  }

  text
}

// Returns the squares that a drawing fills.
fn squares_in(drawing: Str, columns: Size) -> Picture {
  lines = drawing.lines().reversed().map(line => line.char_list())
  Picture.of(columns, 2 * lines.size, (x, y) => {
    shown = lines[y / 2].get(x) else ' '
    shown == '█' or shown == (if y % 2 == 0 { '▄' } else { '▀' })
  })
}

fn Picture.has_any_around(self, x: Int, y: Int) -> Bool {
  [-1, 0, 1].any(dx => [-1, 0, 1].any(dy => @has(x + dx, y + dy)))
}

test "all that's thick enough to print is in or beside a filled square, and no more is added" (
  seed: u32,
) {
  var rng = random.new(seed)
  text = random_wires(edit rng)
  count = i32(if rng.chance(0.9) { rng.between(1, 16) } else { rng.between(17, 300) })
  trace((text, count))
  root = tree_of(text)
  bounds = tight_bounds(root)
  Bounds { low, high } = bounds
  (width, depth) = (high.x - low.x, high.y - low.y)
  side = max(width, depth).ceil_div(count)
  (columns, rows) = (width.ceil_div(side), depth.ceil_div(side))
  middles = Picture.of(columns, rows, (x, y) => {
    (dx, dy) = (min(side, width) / 2 + x * side, min(side, depth) / 2 + y * side)
    tree.has(root, Point { x: i32(low.x + dx), y: i32(low.y + dy), z: 0 })
  })

  samples = Picture.of(width.ceil_div(50), depth.ceil_div(50), (x, y) => {
    tree.has(root, Point { x: i32(low.x + 50 * x + 25), y: i32(low.y + 50 * y + 25), z: 0 })
  })

  thick = samples.reached_by(samples.shrunk())
  var holding = Set<(Int, Int)>()
  for y in 0..thick.height {
    for x in 0..thick.width {
      if thick.has(x, y) { holding.add(((50 * x + 25) / side, (50 * y + 25) / side)) }
    }
  }

  drawn = squares_in(draw(root, bounds, 0, count), columns)
  for (x, y) in holding { expect drawn.has_any_around(x, y) }

  missed = Picture.of(columns, rows, (x, y) => {
    holding.has((x, y)) and not middles.has_any_around(x, y)
  })

  expect drawn == Picture.of(columns, rows.round_up(2), (x, y) => {
    middles.has(x, y) or (holding.has((x, y)) and missed.has_any_around(x, y))
  })
}
