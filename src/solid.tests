import random

fn cube(low: i32, high: i32) -> Bounds {
  Bounds { low: Point { x: low, y: low, z: low }, high: Point { x: high, y: high, z: high } }
}

// A unit is 100 micrometers, and the shape's center is at the origin.
fn upright(shape: Shape, ratio: F32) -> Solid {
  Solid {
    shape,
    bounds: cube(-400, 400),
    u: Axis { x: 0.01, y: 0.0, z: 0.0, offset: -4.0 },
    v: Axis { x: 0.0, y: 0.01, z: 0.0, offset: -4.0 },
    w: Axis { x: 0.0, y: 0.0, z: 0.01, offset: -4.0 },
    ratio,
  }
}

fn point(x: i32, y: i32, z: i32) -> Point { Point { x, y, z } }

test "each shape has the points that it should" {
  box = upright(:box, 0.0)
  expect box.has(point(99, -99, 99)) and not box.has(point(0, 101, 0))
  sphere = upright(:sphere, 0.0)
  expect sphere.has(point(57, 57, -57)) and not sphere.has(point(58, 58, -58))
  cone = upright(:cone, 0.5)
  expect cone.has(point(98, 0, -99)) and cone.has(point(0, 49, 0))
  expect not cone.has(point(0, 51, 0)) and not cone.has(point(0, 0, 150))
  torus = upright(:torus, 2.0)
  expect torus.has(point(299, 0, 0)) and torus.has(point(0, -200, 99))
  expect not torus.has(point(99, 0, 0)) and not torus.has(point(0, 301, 0))
}

test "a region that's clearly inside or outside is decided" {
  expect upright(each(:box, :sphere, :cone), 0.0).cover(cube(-20, 20)) == :full
  expect upright(each(:box, :sphere, :cone), 0.0).cover(cube(110, 120)) == :empty
  expect upright(:sphere, 0.0).cover(cube(50, 70)) == :mixed
  expect upright(:torus, 2.0).cover(cube(-20, 20)) == :empty
  expect upright(:torus, 0.5).cover(cube(20, 40)) == :full
}

test "a solid ends at its bounds" {
  clipped = Solid { ..upright(:box, 0.0), bounds: cube(-400, 0) }
  expect clipped.has(point(-1, -1, -1)) and not clipped.has(point(0, -1, -1))
  expect clipped.cover(cube(-20, 20)) == :mixed
}

// Tenths aren't exact as floats, so many of these points are on a surface but for rounding.
fn random_axis(edit rng: random.Rng) -> Axis {
  x = F32(rng.between(-3, 3)) * 0.1
  y = F32(rng.between(-3, 3)) * 0.1
  z = F32(rng.between(-3, 3)) * 0.1
  Axis { x, y, z, offset: -6.0 * (x + y + z) }
}

test "what's said of a region is true of each of its points" (shape: Shape, seed: u32) {
  var rng = random.new(seed)
  solid = Solid {
    shape,
    bounds: cube(0, 12),
    u: random_axis(edit rng),
    v: random_axis(edit rng),
    w: random_axis(edit rng),
    ratio: match shape {
      :box | :sphere => 0.0
      :cone => F32(rng.below(6)) * 0.1
      :torus => F32(rng.below(20)) * 0.1
    },
  }

  low = point(i32(rng.below(12)), i32(rng.below(12)), i32(rng.below(12)))
  size = i32(rng.between(1, 4))
  region = Bounds { low, high: point(low.x + size, low.y + size, low.z + size) }
  cover = solid.cover(region)
  if cover is :mixed { return }
  for x in low.x..region.high.x {
    for y in low.y..region.high.y {
      for z in low.z..region.high.z { expect solid.has(point(x, y, z)) == (cover is :full) }
    }
  }
}
