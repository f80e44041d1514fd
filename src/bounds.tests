import random
import ./helpers { cube, points, random_region, random_script, random_turns, tree_of }

test "tight bounds leave out what's been cut off" {
  dome = tree_of("subtract \{ sphere 5 move 0 0 -4 box 20 20 10 }")
  expect tight_bounds(dome).low.z == 1000 and tight_bounds(dome).high.z == 5000
  expect tight_bounds(tree_of("subtract \{ sphere 1 box 3 3 3 }")).is_empty()
}

test "tight bounds leave out no point of the part" (seed: u32) {
  var rng = random.new(seed)
  whole = tree_of(random_script(edit rng, 0.0004))
  bounds = tight_bounds(whole)
  for point in points(random_region(edit rng, cube(-6, 6))) {
    expect bounds.has(point) or not tree.has(whole, point)
  }
}

test "a block that's cut from larger solids has its own bounds, to half a millimeter" (seed: u32) {
  var rng = random.new(seed)
  (x, y, z) = (rng.between(1, 40), rng.between(1, 40), rng.between(1, 40))
  long = rng.between(50, 2000)
  cut_out = [
    "intersect \{ box {x} {long} {long}  box {long} {y} {long}  box {long} {long} {z} }",
    "subtract \{ box {long} {y} {z}  ring 2 move {F64(long + x) / 2.0} 0 0 box {long} 50 50 }",
    "subtract \{ box {long} {y} {z}  ring 2 move {F64(long + x) / 2.0} -20 0 row 3 0 20 0 box {long} 25 50 }",
  ][rng.below(3)]
  turns = random_turns(edit rng)
  own = tree.bounds(tree_of("{turns} box {x} {y} {z}"))
  found = tight_bounds(tree_of("{turns} {cut_out}"))
  for (a, b) in [(own.low, found.low), (own.high, found.high)] {
    expect [a.x - b.x, a.y - b.y, a.z - b.z].all(gap => gap.abs() <= 500)
  }
}

// The boxes' faces are all between the cells of a grid that's 6 each way, so that many of them
// meet. `edges` has the grid's planes along each axis, in micrometers.
fn random_boxes(edit rng: random.Rng, edges: [List<i32>], count: Int) -> Text {
  if count == 1 {
    var middles = "", sizes = ""
    for planes in edges {
      first = if rng.chance(0.4) { 0 } else { rng.below(6) }
      last = if rng.chance(0.4) { 6 } else { rng.between(first + 1, 6) }
      middles.add(" {F64(planes[first] + planes[last]) / 2000.0}")
      sizes.add(" {planes[last] - planes[first]}e-3")
    }

    return "move{middles} box{sizes}"
  }

  var text = ["add", "subtract", "subtract", "subtract", "intersect"][rng.below(5)] + " \{"
  var left = count
  while left > 0 {
    share = rng.between(1, min(left, count - 1))
    text.add(" {random_boxes(edit rng, edges, share)}")
    left -= share
  }

  text + " }"
}

test "up to 100 boxes that are square to the axes have exact bounds" (seed: u32) {
  var rng = random.new(seed)
  edges = List.filled_by(3, _ => {
    var at = -1_000_000
    List.filled_by(7, _ => {
      at += rng.between(1, [3, 300, 300_000][rng.below(3)])
      i32(at)
    })
  })

  text = random_boxes(edit rng, edges, [100, rng.between(2, 100), rng.between(2, 12)][rng.below(3)])
  trace(text)
  whole = tree_of(text)
  var exact: Bounds? = none
  for cell in points(cube(0, 6)) {
    low = Point { x: edges[0][cell.x], y: edges[1][cell.y], z: edges[2][cell.z] }
    high = Point { x: edges[0][cell.x + 1], y: edges[1][cell.y + 1], z: edges[2][cell.z + 1] }
    if tree.has(whole, low) {
      exact = (exact else Bounds { low, high }).hull(Bounds { low, high })
    }
  }

  found = tight_bounds(whole)
  expect if exact is none { found.is_empty() } else { found == exact }
}

fn plain_quick_bounds(root: [u8]) -> Bounds {
  var bounds = tree.bounds(root), scratch = List.filled(root.size, u8(0))
  for _ in 0..2 {
    for side in Side.all {
      for power in reverse 0..24 {
        if bounds.is_empty() { return bounds }
        (shaving, rest) = shave(bounds, side, i32(1 << power))
        if prune(root, shaving, edit scratch) is :empty { bounds = rest }
      }
    }
  }

  bounds
}

test "quick bounds are those that trying every shaving gives" (seed: u32) {
  var rng = random.new(seed)
  whole = tree_of(random_script(edit rng, [0.001, 0.03, 1.0, 100.0][rng.below(4)]))
  var scratch = List.filled(whole.size, u8(0))
  expect quick_bounds(whole, edit scratch) == plain_quick_bounds(whole)
}
