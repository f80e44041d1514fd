import random
import ./helpers { random_script, tree_of }
import ./slicing { Laid, paths_of }
import ./tree

// Returns each layer's paths. With these samples, a millimeter is 40 in a Spot.
fn paths(text: Str, style: Style) -> List<List<List<(Int, Int)>>> {
  root = tree_of(text)
  grid = Grid.over(tree.bounds(root), 50, 200)
  var layers = List.filled(grid.layers, List<List<(Int, Int)>>())
  for Laid { layer, spots, .. } in paths_of(root, grid, style) {
    layers[layer].push(spots.map(at => (Int(at.x), Int(at.y))))
  }

  layers
}

test "a small block, worked by hand" {
  wall = [(8, 8), (72, 8), (72, 56), (8, 56), (8, 8)]
  expect paths("box 2 1.6 0.6", Style { walls: 1, skin: 1, infill: 0 }) == [
    [wall, [(16, 24), (64, 24)], [(64, 40), (16, 40)]],
    [wall],
    [wall, [(16, 24), (64, 24)], [(64, 40), (16, 40)]],
  ]
}

test "walls are a line's width apart, for as many as there's room for" {
  [layer] = paths("box 2 2 0.2", Style { walls: 9, skin: 0, infill: 0 }) else panic("one layer")
  expect layer[..2].map(path => path[0]) == [(8, 8), (24, 24)]
  expect layer[2..] == [[(40, 33), (40, 47)]]  // This fills the gap where the third would be.
}

test "infill has the share of lines that's asked for, and crosses the layer below" {
  infill = each(0, 10, 25, 100)
  layers = paths("box 8.8 8.8 0.4", Style { walls: 1, skin: 0, infill })
  expect layers[0][1..].count(line => line[0].1 == line[1].1) == 20 * infill / 100
  expect layers[1][1..].count(line => line[0].0 == line[1].0) == 20 * infill / 100
}

test "there's skin under and over a cavity" {
  layers = paths("subtract \{ box 4 4 4  box 1 1 0.4 }", Style { walls: 1, skin: 2, infill: 0 })
  filled = List.filled_by(20, n => n).filter(n => layers[n].any(path => path.size == 2))
  expect filled == [0, 1, 7, 8, 11, 12, 18, 19]
}

// A line reaches 4 samples to each side. Smoothing and simplifying a wall may take up to 1.5 of
// those, which leaves this many halves of a sample.
const sure_reach = 5

// Visits every sample whose center is within that reach of some point of a move.
fn each_sample_under(from: Spot, to: Spot, visit: fn(Int, Int)) {
  (dx, dy) = (Int(to.x) - from.x, Int(to.y) - from.y)
  (steps, length_squared) = (max(dx.abs(), dy.abs()) / 8 + 1, dx * dx + dy * dy)
  for step in 0..=steps {
    (near_x, near_y) = ((from.x + dx * step / steps) / 2, (from.y + dy * step / steps) / 2)
    for row in near_y - 5..=near_y + 5 {
      for column in near_x - 5..=near_x + 5 {
        (x, y) = (2 * column + 1 - from.x, 2 * row + 1 - from.y)
        (along, aside) = (x * dx + y * dy, x * dy - y * dx)
        beyond = along - along.clamp(0, length_squared)
        if aside * aside + beyond * beyond <= sure_reach * sure_reach * length_squared {
          visit(column, row)
        }
      }
    }
  }
}

// Asks the whole tree about every sample under every move, and returns how many paths there were.
fn check_every_move(root: [u8], grid: Grid, style: Style) -> Int {
  var is_asked = List.filled(grid.columns * grid.rows * grid.layers, false), count = 0
  for Laid { layer, spots: path, .. } in paths_of(root, grid, style) {
    count += 1
    for at in 1..path.size {
      expect path[at - 1] != path[at]
      each_sample_under(path[at - 1], path[at], (column, row) => {
        expect 0 <= column < grid.columns and 0 <= row < grid.rows
        if not replace(edit is_asked[(layer * grid.rows + row) * grid.columns + column], true) {
          expect tree.has(root, grid.point(column, row, layer))
        }
      })
    }
  }

  count
}

test "every move is over the part all the way, in any style" (seed: u32, style: Style) {
  var rng = random.new(seed)

  // This part is large enough for the walls, and has only two layers.
  large = tree_of(random_script(edit rng, 0.15 + 0.02 * F64(style.walls)))
  bounds = tree.bounds(large)
  if not bounds.is_empty() {
    height = (bounds.high.z - bounds.low.z).ceil_div(2)
    _ = check_every_move(large, Grid.over(bounds, 50, height), style)
  }

  // This one has more, with room for infill between its skins.
  small = tree_of(random_script(edit rng, 0.25))
  if tree.bounds(small).is_empty() { return }
  sparse = Style { walls: rng.between(1, 2), skin: rng.below(2), infill: rng.below(101) }
  _ = check_every_move(small, Grid.over(tree.bounds(small), 50, 1500), sparse)
}

test "every move is over the part with 20 walls, and around small holes and thin slits" {
  (text, fewest_paths) = each(
    ("turn z 17 subtract \{ box 18 18 0.2  move 9 0 0 cylinder 0.3 1 }", 20),
    (
      "subtract \{ cylinder 3 0.2  ring 7 move 1.7 0 0 cylinder 0.04 1  turn z 40 box 9 0.06 1 }",
      8,
    ),
    ("ring 9 move 2 0 0 turn z 30 box 3 0.55 0.2", 1),
  )

  root = tree_of(text)
  style = Style { walls: 20, skin: 0, infill: 100 }
  expect check_every_move(root, Grid.over(tree.bounds(root), 50, 200), style) >= fewest_paths
}

test "every stroke is over the part, in gaps that wind between small holes" (seed: u32) {
  var rng = random.new(seed), text = "subtract \{ box 8 8 0.2"
  for _ in 0..rng.between(10, 50) {
    (x, y) = (8.0 * rng.float() - 4.0, 8.0 * rng.float() - 4.0)
    hole = ["cylinder 0.04 1", "cylinder 0.3 1", "box 0.06 2 1"][rng.below(3)]
    text.add(" move {x} {y} 0 turn z {rng.below(180)} {hole}")
  }

  root = tree_of(text + " }")
  style = Style { walls: rng.between(2, 3), skin: 0, infill: 0 }
  _ = check_every_move(root, Grid.over(tree.bounds(root), 50, 200), style)
}
