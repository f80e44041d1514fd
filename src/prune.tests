import random
import ./check
import ./helpers { random_script, random_turns, tree_of }
import ./space { Point }

fn cube(low: i32, high: i32) -> Bounds {
  Bounds { low: Point { x: low, y: low, z: low }, high: Point { x: high, y: high, z: high } }
}

// The buffer starts out dirty, and has no room to spare.
fn pruned(root: [u8], region: Bounds) -> (Pruned, List<u8>) {
  var out = List.filled(root.size, u8(0xAA))
  outcome = prune(root, region, edit out)
  out.truncate(if outcome is :kept(size) { size } else { 0 })
  (outcome, out)
}

// The region is 2 mm across, around the origin. `whole` fills it and `away` misses it.
fn prune_script(text: Str) -> (Pruned, List<u8>) {
  expanded = text.replace("whole", "sphere 9").replace("away", "move 9 0 0 sphere 1")
  pruned(tree_of(expanded), cube(-1000, 1000))
}

test "a group that misses or fills the region leaves no tree" {
  (text, outcome) = each(
    ("away away", Pruned.empty),
    ("sphere 1 whole", Pruned.full),
    ("torus 5 1", Pruned.empty),
    ("intersect \{ sphere 1 away }", Pruned.empty),
    ("intersect \{ whole whole }", Pruned.full),
    ("subtract \{ away sphere 1 }", Pruned.empty),
    ("subtract \{ sphere 1 whole }", Pruned.empty),
    ("subtract \{ whole away }", Pruned.full),
  )

  expect prune_script(text).0 == outcome
}

test "branches that can't matter are dropped, and trivial groups collapse" {
  (text, smaller) = each(
    ("away sphere 1 away box 1 1 1", "sphere 1 box 1 1 1"),
    ("intersect \{ whole subtract \{ add \{ away sphere 1 } away } }", "sphere 1"),
    ("subtract \{ whole away sphere 1 }", "subtract \{ box 2 2 2 sphere 1 }"),
    ("subtract \{ sphere 0.2 move 0.7 0 0 sphere 0.2 }", "sphere 0.2"),
    ("intersect \{ sphere 0.2 sphere 0.5 }", "sphere 0.2"),
  )

  expect prune_script(text).1 == tree_of(smaller)
}

fn random_range(edit rng: random.Rng, low: i32, high: i32) -> (i32, i32) {
  size = rng.between((high - low + 2) / 3, high - low)
  start = rng.between(low, high - size)
  (i32(start), i32(start + size))
}

fn random_part(edit rng: random.Rng, of: Bounds) -> Bounds {
  x = random_range(edit rng, of.low.x, of.high.x)
  y = random_range(edit rng, of.low.y, of.high.y)
  z = random_range(edit rng, of.low.z, of.high.z)
  Bounds { low: Point { x: x.0, y: y.0, z: z.0 }, high: Point { x: x.1, y: y.1, z: z.1 } }
}

fn points(region: Bounds) -> List<Point> {
  var all = List<Point>()
  for x in region.low.x..region.high.x {
    for y in region.low.y..region.high.y {
      for z in region.low.z..region.high.z { all.push(Point { x, y, z }) }
    }
  }

  all
}

// The parts are micrometers across, so that every point of a region can be tried.
test "pruned again and again, a tree stays well-formed and agrees with the whole" (seed: u32) {
  var rng = random.new(seed)
  whole = tree_of(random_script(edit rng, 0.001))
  var region = random_part(edit rng, cube(-8, 8)), current = copy whole
  for _ in 0..8 {
    region = random_part(edit rng, region)
    (outcome, smaller) = pruned(current, region)
    if outcome is not :kept(_) {
      for point in points(region) { expect tree.has(whole, point) == (outcome is :full) }
      return
    }

    check.check_tree(smaller)
    for point in points(region) { expect tree.has(smaller, point) == tree.has(whole, point) }
    current = smaller
  }
}

test "tight bounds leave out what's been cut off" {
  dome = tree_of("subtract \{ sphere 5 move 0 0 -4 box 20 20 10 }")
  expect tight_bounds(dome).low.z == 1000 and tight_bounds(dome).high.z == 5000
  expect tight_bounds(tree_of("subtract \{ sphere 1 box 3 3 3 }")).is_empty()
}

test "tight bounds leave out no point of the part" (seed: u32) {
  var rng = random.new(seed)
  whole = tree_of(random_script(edit rng, 0.0004))
  bounds = tight_bounds(whole)
  for point in points(random_part(edit rng, cube(-6, 6))) {
    expect bounds.has(point) or not tree.has(whole, point)
  }
}

test "a block that's cut from larger solids has its own bounds, to half a millimeter" (seed: u32) {
  var rng = random.new(seed)
  (x, y, z) = (rng.between(1, 40), rng.between(1, 40), rng.between(1, 40))
  long = rng.between(50, 2000)
  cut_out = [
    "intersect \{ box {x} {long} {long}  box {long} {y} {long}  box {long} {long} {z} }",
    "subtract \{ box {long} {y} {z}  ring 2 move {F64(long + x) / 2.0} 0 0 box {long} 50 50 }",
    "subtract \{ box {long} {y} {z}  ring 2 move {F64(long + x) / 2.0} -20 0 row 3 0 20 0 box {long} 25 50 }",
  ][rng.below(3)]
  turns = random_turns(edit rng)
  own = tree.bounds(tree_of("{turns} box {x} {y} {z}"))
  found = tight_bounds(tree_of("{turns} {cut_out}"))
  for (a, b) in [(own.low, found.low), (own.high, found.high)] {
    expect [a.x - b.x, a.y - b.y, a.z - b.z].all(gap => gap.abs() <= 500)
  }
}

// The boxes' faces are all between the cells of a grid that's 6 each way, so that many of them
// meet. `edges` has the grid's planes along each axis, in micrometers.
fn random_boxes(edit rng: random.Rng, edges: [List<i32>], count: Int) -> Text {
  if count == 1 {
    var middles = "", sizes = ""
    for planes in edges {
      first = if rng.chance(0.4) { 0 } else { rng.below(6) }
      last = if rng.chance(0.4) { 6 } else { rng.between(first + 1, 6) }
      middles.add(" {F64(planes[first] + planes[last]) / 2000.0}")
      sizes.add(" {planes[last] - planes[first]}e-3")
    }

    return "move{middles} box{sizes}"
  }

  var text = ["add", "subtract", "subtract", "subtract", "intersect"][rng.below(5)] + " \{"
  var left = count
  while left > 0 {
    share = rng.between(1, min(left, count - 1))
    text.add(" {random_boxes(edit rng, edges, share)}")
    left -= share
  }

  text + " }"
}

test "up to 100 boxes that are square to the axes have exact bounds" (seed: u32) {
  var rng = random.new(seed)
  edges = List.filled_by(3, _ => {
    var at = -1_000_000
    List.filled_by(7, _ => {
      at += rng.between(1, [3, 300, 300_000][rng.below(3)])
      i32(at)
    })
  })

  text = random_boxes(edit rng, edges, [100, rng.between(2, 100), rng.between(2, 12)][rng.below(3)])
  trace(text)
  whole = tree_of(text)
  var exact: Bounds? = none
  for cell in points(cube(0, 6)) {
    low = Point { x: edges[0][cell.x], y: edges[1][cell.y], z: edges[2][cell.z] }
    high = Point { x: edges[0][cell.x + 1], y: edges[1][cell.y + 1], z: edges[2][cell.z + 1] }
    if tree.has(whole, low) {
      exact = (exact else Bounds { low, high }).hull(Bounds { low, high })
    }
  }

  found = tight_bounds(whole)
  expect if exact is none { found.is_empty() } else { found == exact }
}

fn plain_quick_bounds(root: [u8]) -> Bounds {
  var bounds = tree.bounds(root)
  for _ in 0..2 {
    for side in Side.all {
      for power in reverse 0..24 {
        if bounds.is_empty() { return bounds }
        (shaving, rest) = shave(bounds, side, i32(1 << power))
        if pruned(root, shaving).0 is :empty { bounds = rest }
      }
    }
  }

  bounds
}

test "quick bounds are those that trying every shaving gives" (seed: u32) {
  var rng = random.new(seed)
  whole = tree_of(random_script(edit rng, [0.001, 0.03, 1.0, 100.0][rng.below(4)]))
  var scratch = List.filled(whole.size, u8(0))
  expect quick_bounds(whole, edit scratch) == plain_quick_bounds(whole)
}
