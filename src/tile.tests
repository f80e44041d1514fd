import random
import ./helpers { across_a_surface, plane_through, random_turns, tree_of }
import ./model { Model }
import ./tree

fn random_solid(edit rng: random.Rng) -> Text {
  size = [0.03, 1.0, 30.0, 1000.0][rng.below(4)]
  (a, b, c) = (size * (0.1 + rng.float()), size * (0.1 + rng.float()), size * (0.1 + rng.float()))
  shape = [
    "box {a} {b} {c}",
    "sphere {a}",
    "cylinder {a} {b}",
    "cone {a} {b} {c}",
    "torus {a} {b / 4.0}",
  ][rng.below(5)]
  squash = [1.0, 1.0, 0.1, 0.001][rng.below(4)]
  "{random_turns(edit rng)} scale 1 {squash} 1 {random_turns(edit rng)} {shape}"
}

type Case { frame: Frame, runs: Runs, front: Int, leaf: Solid, near: Area, sample: Sample }

fn Case.of(leaf: Solid, outline: Profile, plane: Plane, own: Area, sample: Sample) -> Case {
  (left, front) = (sample.column & -max_size, sample.row & -max_size)
  near = own.overlap(Area { left, front, right: left + max_size, back: front + max_size })
  (frame, row) = (Frame { plane, left, front }, (sample.row - front) & -lanes)
  shape = if leaf.shape is :torus { Shape.cone } else { leaf.shape }
  Case { frame, runs: frame.runs(outline, shape, own, near, row), front: row, leaf, near, sample }
}

// This tries the very words that the proofs suppose. A model is never generated, so only the test's
// own calls are tried.
fn check_run(_part: Model, case: Case) {
  tested claim case.frame.is_run_right(case.runs, case.front, case.leaf, case.near, case.sample)
}

test "at a solid's very surface, its reach and its runs are right" (seed: u32) {
  var rng = random.new(seed)
  part = Model.of(tree_of(random_solid(edit rng)))
  :solid(shape) = tree.kind(part.tree) else return
  leaf = tree.read_solid(part.tree, shape)
  if leaf.bounds.is_empty() { return }
  for _ in 0..100 {
    for point in across_a_surface(edit rng, leaf.bounds, point => leaf.has(point)) {
      if not leaf.bounds.has(point) { continue }
      (plane, column, row) = plane_through(edit rng, point)
      all = Area { left: 0, front: 0, right: 5056, back: 5056 }
      (own, outline) = profile.of(leaf, plane, plane.area(leaf.bounds).overlap(all))
      if not (own.left <= column < own.right and own.front <= row < own.back) {
        expect not leaf.has(point)
        continue
      }

      check_run(part, Case.of(leaf, outline, plane, own, Sample { column, row, point }))
    }
  }
}
