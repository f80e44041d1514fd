import random
import ./helpers { random_script, tree_of }
import ./model { Model }

fn plain_answer(part: Model, point: Point) -> Bool {
  tested claim result == is_inside(part.tree, point)

  tree.has(part.tree, point)
}

test "the proofs and the other tests mean the same by inside" (seed: u32) {
  var rng = random.new(seed)
  part = Model.of(tree_of(random_script(edit rng, 0.001)))
  for x in i32(-6)..6 {
    point = Point { x, y: i32(rng.between(-6, 6)), z: i32(rng.between(-6, 6)) }
    if plain_answer(part, point) { expect tree.bounds(part.tree).has(point) }
  }
}
