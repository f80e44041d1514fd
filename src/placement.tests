import random

fn leaf(place: Placement, shape: Shape, ratio: F64) -> List<u8> {
  var out = List<u8>()
  place.add_leaf(edit out, shape, ratio)
  out
}

test "a box that's square to the axes is stored as its bounds alone" {
  place = identity().moved([100.0, 0.0, 0.0]).turned(:z, -270.0).moved([5.0, 0.0, 0.0])
  node = leaf(place.scaled([10.0, -20.0, 30.0]), :box, 0.0)
  expect tree.kind(node) == :block
  expect tree.bounds(node)
    == Bounds { low: Point { x: 80, y: -5, z: -30 }, high: Point { x: 120, y: 15, z: 30 } }
}

test "a box whose turns add up to quarter turns is stored as its bounds alone" {
  degrees = each(30.0, 45.0, 12.345)
  place =
    identity().turned(:z, degrees).turned(:x, 10.0).turned(:x, -10.0).turned(:z, 90.0 - degrees)
  expect leaf(place.scaled([10.0, 20.0, 30.0]), :box, 0.0)
    == leaf(identity().scaled([20.0, 10.0, 30.0]), :box, 0.0)
}

test "turns are counterclockwise" {
  expect identity().turned(:x, 90.0).moved([0.0, 1.0, 0.0]).shift == [0.0, 0.0, 1.0]
  expect identity().turned(:y, 90.0).moved([0.0, 0.0, 1.0]).shift == [1.0, 0.0, 0.0]
  expect identity().turned(:z, 90.0).moved([1.0, 0.0, 0.0]).shift == [0.0, 1.0, 0.0]
}

// Returns how far a point is outside a unit shape, roughly. It's negative inside.
fn clearance(shape: Shape, ratio: F64, p: Vector) -> F64 {
  match shape {
    :box => max(p[0].abs(), max(p[1].abs(), p[2].abs())) - 1.0
    :sphere => p[0].hypot(p[1]).hypot(p[2]) - 1.0
    :cone => max(p[2].abs() - 1.0, p[0].hypot(p[1]) - (1.0 - ratio * (p[2] + 1.0)))
    :torus => (p[0].hypot(p[1]) - ratio).hypot(p[2]) - 1.0
  }
}

// This goes from the shape to the world, and so checks both the inverse and the bounds.
test "a placed shape has the points that the placement takes it to" (shape: Shape, seed: u32) {
  var rng = random.new(seed)
  var place = identity().moved(vector(_ => (rng.float() - 0.5) * 1e6))
  for direction in Direction.all {
    place = place.turned(direction, rng.float() * 360.0)
    place = place.scaled(vector(_ => (10.0 + 20.0 * rng.float()).copysign(rng.float() - 0.3)))
  }

  ratio = match shape {
    :box | :sphere => 0.0
    :cone => rng.float() / 2.0
    :torus => 1.5
  }

  node = leaf(place, shape, ratio)
  for _ in 0..100 {
    p = vector(_ => (rng.float() - 0.5) * 2.4 * (1.0 + ratio))
    at = place.moved(p).shift.map(n => i32(n.floor().to_int() else panic("it's finite")))
    gap = clearance(shape, ratio, p)
    if gap.abs() > 0.002 {
      expect tree.has(node, Point { x: at[0], y: at[1], z: at[2] }) == (gap < 0.0)
    }
  }
}

test "there's no crack where two turned boxes meet" {
  halves = [-7000.0, 7000.0].map(
    x => leaf(identity().turned(:z, 45.0).moved([x, 0.0, 0.0]).scaled([7000.0; 3]), :box, 0.0)
  )

  // The centers of these points are exactly on the shared face.
  for x in i32(-4000)..4000 {
    expect halves.any(half => tree.has(half, Point { x, y: -x - 1, z: 0 }))
  }
}

test "a solid that can't be stored is refused" {
  expect leaf(identity().scaled([8_000_001.0; 3]), :sphere, 0.0) fails :too_far
  expect leaf(identity().moved([F64.nan(); 3]), :box, 0.0) fails :too_far
  expect leaf(identity().scaled([1.0, 1e-12, 1.0]), :sphere, 0.0) fails :too_thin
}
