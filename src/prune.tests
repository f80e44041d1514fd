import random
import ./check
import ./helpers { cube, points, random_region, random_script, tree_of }

// The buffer starts out dirty, and has no room to spare.
fn pruned(root: [u8], region: Bounds) -> (Pruned, List<u8>) {
  var out = List.filled(root.size, u8(0xAA))
  outcome = prune(root, region, edit out)
  out.truncate(if outcome is :kept(size) { size } else { 0 })
  (outcome, out)
}

// The region is 2 mm across, around the origin. `whole` fills it and `away` misses it.
fn prune_script(text: Str) -> (Pruned, List<u8>) {
  expanded = text.replace("whole", "sphere 9").replace("away", "move 9 0 0 sphere 1")
  pruned(tree_of(expanded), cube(-1000, 1000))
}

test "a group that misses or fills the region leaves no tree" {
  (text, outcome) = each(
    ("away away", Pruned.empty),
    ("sphere 1 whole", Pruned.full),
    ("torus 5 1", Pruned.empty),
    ("intersect \{ sphere 1 away }", Pruned.empty),
    ("intersect \{ whole whole }", Pruned.full),
    ("subtract \{ away sphere 1 }", Pruned.empty),
    ("subtract \{ sphere 1 whole }", Pruned.empty),
    ("subtract \{ whole away }", Pruned.full),
  )

  expect prune_script(text).0 == outcome
}

test "branches that can't matter are dropped, and trivial groups collapse" {
  (text, smaller) = each(
    ("away sphere 1 away box 1 1 1", "sphere 1 box 1 1 1"),
    ("intersect \{ whole subtract \{ add \{ away sphere 1 } away } }", "sphere 1"),
    ("subtract \{ whole away sphere 1 }", "subtract \{ box 2 2 2 sphere 1 }"),
    ("subtract \{ sphere 0.2 move 0.7 0 0 sphere 0.2 }", "sphere 0.2"),
    ("intersect \{ sphere 0.2 sphere 0.5 }", "sphere 0.2"),
  )

  expect prune_script(text).1 == tree_of(smaller)
}

// The parts are micrometers across, so that every point of a region can be tried.
test "pruned again and again, a tree stays well-formed and agrees with the whole" (seed: u32) {
  var rng = random.new(seed)
  whole = tree_of(random_script(edit rng, 0.001))
  var region = random_region(edit rng, cube(-8, 8)), current = copy whole
  for _ in 0..8 {
    region = random_region(edit rng, region)
    (outcome, smaller) = pruned(current, region)
    if outcome is not :kept(_) {
      for point in points(region) { expect tree.has(whole, point) == (outcome is :full) }
      return
    }

    check.check_tree(smaller)
    for point in points(region) { expect tree.has(smaller, point) == tree.has(whole, point) }
    current = smaller
  }
}
