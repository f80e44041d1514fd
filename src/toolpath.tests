import random
import ./crew { Board, Schedule, Worker }
import ./helpers { random_script, tree_of }
import ./tree

fn plan<E>(root: [u8], grid: Grid, style: Style, visit: fn(Size, [Spot]) fails E) {
  with Board = Schedule.new(root, grid, style, 1) {
    var worker = Worker.new(root, grid, style)
    each_path(grid, style, (edit layer) => worker.fetch(edit layer), visit)
  }
}

// Returns each layer's paths. With these samples, a millimeter is 40 in a Spot.
fn paths(text: Str, style: Style) -> List<List<List<(Int, Int)>>> {
  root = tree_of(text)
  grid = Grid.over(tree.bounds(root), 50, 200)
  var layers = List.filled(grid.layers, List<List<(Int, Int)>>())
  plan(
    root,
    grid,
    style,
    (layer, path) => layers[layer].push(path.map(at => (Int(at.x), Int(at.y)))),
  )
  layers
}

test "a small block, worked by hand" {
  wall = [(8, 8), (72, 8), (72, 56), (8, 56), (8, 8)]
  expect paths("box 2 1.6 0.6", Style { walls: 1, skin: 1, infill: 0 }) == [
    [wall, [(16, 24), (64, 24)], [(64, 40), (16, 40)]],
    [wall],
    [wall, [(16, 24), (64, 24)], [(64, 40), (16, 40)]],
  ]
}

test "walls are a line's width apart, for as many as there's room for" {
  [layer] = paths("box 2 2 0.2", Style { walls: 9, skin: 0, infill: 0 }) else panic("one layer")
  expect layer.map(path => path[0]) == [(8, 8), (24, 24)]
}

test "infill has the share of lines that's asked for, and crosses the layer below" {
  infill = each(0, 10, 25, 100)
  layers = paths("box 8.8 8.8 0.4", Style { walls: 1, skin: 0, infill })
  expect layers[0][1..].count(line => line[0].1 == line[1].1) == 20 * infill / 100
  expect layers[1][1..].count(line => line[0].0 == line[1].0) == 20 * infill / 100
}

test "there's skin under and over a cavity" {
  layers = paths("subtract \{ box 4 4 4  box 1 1 0.4 }", Style { walls: 1, skin: 2, infill: 0 })
  filled = List.filled_by(20, n => n).filter(n => layers[n].any(path => path.size == 2))
  expect filled == [0, 1, 7, 8, 11, 12, 18, 19]
}

test "the nozzle stays within the part, by the whole tree's account" (seed: u32) {
  var rng = random.new(seed)
  root = tree_of(random_script(edit rng, 0.25))
  if tree.bounds(root).is_empty() { return }
  grid = Grid.over(tree.bounds(root), 50, 1500)
  style = Style { walls: rng.between(1, 2), skin: rng.below(2), infill: rng.below(101) }
  plan(root, grid, style, (layer, path) => {
    for at in 1..path.size {
      (a, b, share) = (path[at - 1], path[at], rng.below(101))

      // A line is 8 samples wide, so a sample that's 2 to either side is still under it.
      x = (Int(a.x) * share + Int(b.x) * (100 - share)) / 200 + rng.between(-2, 2)
      y = (Int(a.y) * share + Int(b.y) * (100 - share)) / 200
      expect tree.has(root, grid.point(x, y, layer))
    }
  })
}
