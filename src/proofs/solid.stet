part of solid

// The proof of `Solid.cover` follows one point through the arithmetic, and shows that each value
// that's computed from it stays in the matching span.

// Whether the number is in the span, and the span is no more than `limit` from 0.
spec fn holds(span: Span, number: F32, limit: F32) -> Bool {
  -limit <= span.low <= number <= span.high <= limit
}

proof fn cover_agrees(solid: Solid, region: Bounds, point: Point) {
  require solid.is_valid(), region.has(point)
  claim agrees(solid.estimate(region), solid.has(point))

  if solid.bounds.has(point) {
    near = region.overlap(solid.bounds)
    from = solid.bounds.low
    xs = distances(from.x, near.low.x, near.high.x)
    ys = distances(from.y, near.low.y, near.high.y)
    zs = distances(from.z, near.low.z, near.high.z)
    (x, y, z) = (distance(from.x, point.x), distance(from.y, point.y), distance(from.z, point.z))

    // The argument is the same on each axis, though the prover can find some of it alone.
    distances_hold(from.x, near.low.x, near.high.x, point.x)
    distances_hold(from.y, near.low.y, near.high.y, point.y)
    distances_hold(from.z, near.low.z, near.high.z, point.z)
    axis_holds(solid.u, xs, ys, zs, x, y, z)
    axis_holds(solid.v, xs, ys, zs, x, y, z)
    axis_holds(solid.w, xs, ys, zs, x, y, z)
    shape_agrees(
      solid.shape,
      solid.ratio,
      solid.u.over(xs, ys, zs),
      solid.v.over(xs, ys, zs),
      solid.w.over(xs, ys, zs),
      solid.u.at(x, y, z),
      solid.v.at(x, y, z),
      solid.w.at(x, y, z),
    )
  }
}

proof fn distances_hold(from: i32, low: i32, high: i32, at: i32) {
  require low <= at < high
  claim holds(distances(from, low, high), distance(from, at), 5e9)
}

proof fn axis_holds(axis: Axis, xs: Span, ys: Span, zs: Span, x: F32, y: F32, z: F32) {
  require axis.is_valid(), holds(xs, x, 5e9), holds(ys, y, 5e9), holds(zs, z, 5e9)
  claim holds(axis.over(xs, ys, zs), axis.at(x, y, z), 2e18)

  // Each product stays in its span, and so does each sum, from the innermost out.
  product_holds(xs, x, axis.x)
  product_holds(ys, y, axis.y)
  product_holds(zs, z, axis.z)
  inner = zs.times(axis.z).shifted(axis.offset)
  shift_holds(zs.times(axis.z), axis.z * z, axis.offset)
  sum_holds(ys.times(axis.y), axis.y * y, inner, axis.z * z + axis.offset)
  sum_holds(
    xs.times(axis.x),
    axis.x * x,
    ys.times(axis.y).plus(inner),
    axis.y * y + (axis.z * z + axis.offset),
  )
}

proof fn shift_holds(span: Span, number: F32, by: F32) {
  require holds(span, number, 3.5e18), is_tame(by)
  claim holds(span.shifted(by), number + by, 4e18)
  claim if holds(span, number, 6e17) { holds(span.shifted(by), number + by, 7e17) }
}

proof fn sum_holds(a_span: Span, a: F32, b_span: Span, b: F32) {
  require holds(a_span, a, 6e17), holds(b_span, b, 1.35e18)
  claim holds(a_span.plus(b_span), a + b, 2e18)
  claim if holds(b_span, b, 7e17) { holds(a_span.plus(b_span), a + b, 1.35e18) }
}

proof fn product_holds(span: Span, number: F32, factor: F32) {
  require holds(span, number, 5e9), is_tame(factor)
  claim holds(span.times(factor), factor * number, 6e17)
}

proof fn square_holds(span: Span, number: F32) {
  require holds(span, number, 4e18)
  claim holds(span.squared(), number * number, 2e37), span.squared().low >= 0.0
  claim if holds(span, number, 2e18) { span.squared().high <= 5e36 }
}

proof fn root_holds(span: Span, number: F32) {
  require holds(span, number, 1.1e37), span.low >= 0.0
  claim holds(span.sqrt(), number.sqrt(), 3.5e18)
}

proof fn shape_agrees(
  shape: Shape,
  ratio: F32,
  us: Span,
  vs: Span,
  ws: Span,
  u: F32,
  v: F32,
  w: F32,
) {
  require holds(us, u, 2e18), holds(vs, v, 2e18), holds(ws, w, 2e18)
  require 0.0 <= ratio <= if shape is :cone { 0.5 } else { max_number }
  claim agrees(shape.cover(ratio, us, vs, ws), shape.has(ratio, u, v, w))

  square_holds(us, u)
  square_holds(vs, v)
  square_holds(ws, w)
  radial = us.squared().plus(vs.squared())
  prove holds(radial, u * u + v * v, 1.1e37) and radial.low >= 0.0
  match shape {
    :box => {
      prove holds(us.abs(), u.abs(), 2e18)
      prove holds(vs.abs(), v.abs(), 2e18)
      prove holds(ws.abs(), w.abs(), 2e18)
    }
    :sphere => total_holds(radial, u * u + v * v, ws.squared(), w * w)
    :cone => {
      prove holds(ws.abs(), w.abs(), 2e18)
      if -1.0 <= w <= 1.0 {
        cone_narrows(ratio, larger(ws.low, -1.0), w)
        if ws.high <= 1.0 { cone_narrows(ratio, w, ws.high) }
      }
    }
    :torus => {
      root_holds(radial, u * u + v * v)
      shift_holds(radial.sqrt(), (u * u + v * v).sqrt(), -ratio)
      square_holds(radial.sqrt().shifted(-ratio), (u * u + v * v).sqrt() + -ratio)
      total_holds(
        radial.sqrt().shifted(-ratio).squared(),
        square((u * u + v * v).sqrt() + -ratio),
        ws.squared(),
        w * w,
      )
    }
  }
}

proof fn cone_narrows(ratio: F32, lower: F32, upper: F32) {
  require 0.0 <= ratio <= 0.5, -1.0 <= lower <= upper <= 1.0
  claim square(cone_radius(ratio, upper)) <= square(cone_radius(ratio, lower))
}

proof fn total_holds(a_span: Span, a: F32, b_span: Span, b: F32) {
  require holds(a_span, a, 2e37), holds(b_span, b, 2e37)
  claim holds(a_span.plus(b_span), a + b, 5e37)
}

// In a prism, u and v don't depend on the height, and w stays between its values at the two ends.
proof fn prism_is_even(solid: Solid, low: i32, high: i32, a: Point, b: Point) {
  require solid.is_valid(),
    solid.is_upright(),
    solid.is_between_ends(low),
    solid.is_between_ends(high)
  require solid.bounds.low.z <= low, high < solid.bounds.high.z
  require a.x == b.x, a.y == b.y, low <= a.z <= high, low <= b.z <= high
  claim solid.has(a) == solid.has(b)

  from = solid.bounds.low
  (x, y) = (distance(from.x, a.x), distance(from.y, a.y))
  (bottom, top) = (distance(from.z, low), distance(from.z, high))
  (a_z, b_z) = (distance(from.z, a.z), distance(from.z, b.z))
  ignores_height(solid.u, x, y, a_z, b_z)
  ignores_height(solid.v, x, y, a_z, b_z)
  stays_between_ends(solid.w, x, y, bottom, a_z, top)
  stays_between_ends(solid.w, x, y, bottom, b_z, top)
  has_straight_sides(
    solid.shape,
    solid.ratio,
    solid.u.at(x, y, a_z),
    solid.v.at(x, y, a_z),
    solid.w.at(x, y, a_z),
    solid.u.at(x, y, b_z),
    solid.v.at(x, y, b_z),
    solid.w.at(x, y, b_z),
  )
}

proof fn ignores_height(axis: Axis, x: F32, y: F32, z: F32, other_z: F32) {
  require axis.is_valid(), axis.z == 0.0
  require x.abs() <= 5e9, y.abs() <= 5e9, z.abs() <= 5e9, other_z.abs() <= 5e9
  claim axis.at(x, y, z) == axis.at(x, y, other_z), axis.at(x, y, z).abs() <= 2e18

  prove axis.z * z + axis.offset == axis.z * other_z + axis.offset
}

proof fn stays_between_ends(axis: Axis, x: F32, y: F32, bottom: F32, z: F32, top: F32) {
  require axis.is_valid(), axis.x == 0.0, axis.y == 0.0
  require x.abs() <= 5e9, y.abs() <= 5e9, -5e9 <= bottom <= z <= top <= 5e9
  require axis.at(0.0, 0.0, bottom).abs() <= 1.0, axis.at(0.0, 0.0, top).abs() <= 1.0
  claim axis.at(x, y, z).abs() <= 1.0

  only_has_height(axis, x, y, z)
  only_has_height(axis, 0.0, 0.0, bottom)
  only_has_height(axis, 0.0, 0.0, top)
  product_holds(Span { low: bottom, high: top }, z, axis.z)
  shift_holds(Span { low: bottom, high: top }.times(axis.z), axis.z * z, axis.offset)
}

proof fn only_has_height(axis: Axis, x: F32, y: F32, z: F32) {
  require axis.is_valid(),
    axis.x == 0.0,
    axis.y == 0.0,
    x.abs() <= 5e9,
    y.abs() <= 5e9,
    z.abs() <= 5e9
  claim axis.at(x, y, z) == axis.z * z + axis.offset
}

proof fn has_straight_sides(
  shape: Shape,
  ratio: F32,
  u: F32,
  v: F32,
  w: F32,
  other_u: F32,
  other_v: F32,
  other_w: F32,
) {
  require shape is :box | :cone, ratio == 0.0, u.abs() <= 2e18, v.abs() <= 2e18
  require u == other_u, v == other_v, w.abs() <= 1.0, other_w.abs() <= 1.0
  claim shape.has(ratio, u, v, w) == shape.has(ratio, other_u, other_v, other_w)

  prove cone_radius(ratio, w) == 1.0 and cone_radius(ratio, other_w) == 1.0
  prove u * u == other_u * other_u and v * v == other_v * other_v
}
