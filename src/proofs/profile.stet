part of profile

proof fn slack_covers_rounding(axis: Axis, low: Point, high: Point, point: Point) {
  spec bounds = Bounds { low, high }

  require axis.is_valid(), bounds.is_in_range(), bounds.has(point)

  spec (width, depth, height) = (F32(high.x - low.x), F32(high.y - low.y), F32(high.z - low.z))
  claim 4.0 * rounding(axis, low, point) <= slack_within(axis, width, depth, height)

  distance_fits(low.x, point.x, high.x)
  distance_fits(low.y, point.y, high.y)
  distance_fits(low.z, point.z, high.z)
  rounding_is_small(
    axis,
    distance(low.x, point.x),
    distance(low.y, point.y),
    distance(low.z, point.z),
    width,
    depth,
    height,
  )
}

proof fn distance_fits(low: i32, at: i32, high: i32) {
  require -8_000_000 <= low <= at < high <= 8_000_000
  claim 0.0 <= distance(low, at) <= F32(high - low) <= 2e7

  prove 0 <= Int(at) - low <= Int(high) - low
  prove distance(low, at) <= distance(low, high)
  prove F32(high - low) == distance(low, high)
  prove distance(low, low) <= distance(low, at) and distance(low, low) == 0.0
  prove distance(low, high) <= 2e7
}

proof fn rounding_is_small(
  axis: Axis,
  x: F32,
  y: F32,
  z: F32,
  width: F32,
  depth: F32,
  height: F32,
) {
  require axis.is_valid(),
    0.0 <= x <= width <= 2e7,
    0.0 <= y <= depth <= 2e7,
    0.0 <= z <= height <= 2e7
  claim 4.0 * rounding_at(axis, x, y, z) <= slack_within(axis, width, depth, height)

  term_is_close(axis.x, x, width)
  term_is_close(axis.y, y, depth)
  term_is_close(axis.z, z, height)
  sum_is_close(
    [axis.x * x, axis.y * y, axis.z * z],
    [F64(axis.x) * F64(x), F64(axis.y) * F64(y), F64(axis.z) * F64(z)],
    [axis.x.abs() * width, axis.y.abs() * depth, axis.z.abs() * height],
    axis.offset,
  )
}

// Whether a term is no larger than `most`, and has only been rounded once.
spec fn is_close(term: F32, exact: F64, most: F32) -> Bool {
  0.0 <= most <= 3e15
    and -4e15 <= exact <= 4e15
    and -4e15 <= term <= 4e15
    and F64(term).abs() <= 1.001 * F64(most) + 1e-20
    and (F64(term) - exact).abs() <= 7e-8 * F64(most) + 1e-20
}

proof fn term_is_close(factor: F32, at: F32, size: F32) {
  require -1e8 <= factor <= 1e8, 0.0 <= at <= size <= 2e7
  claim is_close(factor * at, F64(factor) * F64(at), factor.abs() * size)

  cases factor >= 0.0
}

proof fn sum_is_close(terms: [F32; 3], exact: [F64; 3], most: [F32; 3], offset: F32) {
  require is_close(terms[0], exact[0], most[0]),
    is_close(terms[1], exact[1], most[1]),
    is_close(terms[2], exact[2], most[2])
  require -1e8 <= offset <= 1e8

  spec sum = terms[0] + (terms[1] + (terms[2] + offset))
  claim 4.0 * (F64(sum) - (exact[0] + exact[1] + (exact[2] + F64(offset)))).abs()
    <= slack_per_term * F64(most[0] + most[1] + (most[2] + offset.abs()) + 1.0)

  // Each error is measured against one number, which is about the sum of the terms' sizes.
  (a, b, c, d) = (F64(terms[0]), F64(terms[1]), F64(terms[2]), F64(offset))
  size = F64(most[0]) + F64(most[1]) + F64(most[2]) + F64(offset.abs()) + 1.0
  total = F64(most[0] + most[1] + (most[2] + offset.abs()) + 1.0)
  prove total >= 0.999 * size and 1.0 <= size <= 1e16
  prove a.abs() + b.abs() + c.abs() + d.abs() <= 1.002 * size
  prove a.abs() <= 2.0 * size
    and b.abs() <= 2.0 * size
    and c.abs() <= 2.0 * size
    and d.abs() <= 2.0 * size
  three_roundings(terms[0], terms[1], terms[2], offset, size)
  within_size(terms[0], exact[0], most[0], size)
  within_size(terms[1], exact[1], most[1], size)
  within_size(terms[2], exact[2], most[2], size)
  errors_add_up(a, exact[0], b, exact[1], size)
  errors_add_up(c, exact[2], d, d, size)
  halves_add_up(a + b, exact[0] + exact[1], c + d, exact[2] + d, size)
  gaps_add_up(F64(sum), a + b + (c + d), exact[0] + exact[1] + (exact[2] + d), size, total)
}

proof fn three_roundings(a: F32, b: F32, c: F32, d: F32, size: F64) {
  require 1.0 <= size <= 1e16,
    F64(a).abs() + F64(b).abs() + F64(c).abs() + F64(d).abs() <= 1.002 * size
  require -4e15 <= a <= 4e15, -4e15 <= b <= 4e15, -4e15 <= c <= 4e15, -4e15 <= d <= 4e15
  claim (F64(a + (b + (c + d))) - (F64(a) + F64(b) + (F64(c) + F64(d)))).abs() <= 2.5e-7 * size

  prove F64(c + d).abs() <= 1.01 * size and F64(b + (c + d)).abs() <= 1.02 * size
  prove F64(a + (b + (c + d))).abs() <= 1.03 * size
  prove (F64(c + d) - (F64(c) + F64(d))).abs() <= 7.5e-8 * size
  prove (F64(b + (c + d)) - (F64(b) + F64(c + d))).abs() <= 7.5e-8 * size
  prove (F64(a + (b + (c + d))) - (F64(a) + F64(b + (c + d)))).abs() <= 7.5e-8 * size
}

// Whether two numbers differ by at most a share of the size, and the first is at most so many times
// it.
spec fn are_close(a: F64, b: F64, size: F64, share: F64, times: F64) -> Bool {
  -times * size <= a <= times * size and (a - b).abs() <= share * size and -1e18 <= b <= 1e18
}

proof fn within_size(term: F32, exact: F64, most: F32, size: F64) {
  require is_close(term, exact, most), 1.0 <= size <= 1e16, F64(most) <= 1.001 * size
  claim are_close(F64(term), exact, size, 7.1e-8, 2.0)
}

proof fn errors_add_up(a: F64, exact_a: F64, b: F64, exact_b: F64, size: F64) {
  require 1.0 <= size <= 1e16
  claim if are_close(a, exact_a, size, 7.1e-8, 2.0) and are_close(b, exact_b, size, 7.1e-8, 2.0) {
    are_close(a + b, exact_a + exact_b, size, 1.5e-7, 5.0)
  }

  claim if are_close(a, exact_a, size, 7.1e-8, 2.0) and b == exact_b and b.abs() <= 2.0 * size {
    are_close(a + b, exact_a + exact_b, size, 7.5e-8, 5.0)
  }
}

proof fn halves_add_up(a: F64, exact_a: F64, b: F64, exact_b: F64, size: F64) {
  require 1.0 <= size <= 1e16,
    are_close(a, exact_a, size, 1.5e-7, 5.0),
    are_close(b, exact_b, size, 7.5e-8, 5.0)
  claim are_close(a + b, exact_a + exact_b, size, 2.4e-7, 11.0)

  prove -6.0 * size <= exact_a <= 6.0 * size and -6.0 * size <= exact_b <= 6.0 * size
  prove a + b - (exact_a + exact_b) <= 2.4e-7 * size
  prove a + b - (exact_a + exact_b) >= -2.4e-7 * size
}

proof fn gaps_add_up(sum: F64, middle: F64, exact: F64, size: F64, total: F64) {
  require 1.0 <= size <= 1e16, 0.999 * size <= total <= 1e17, sum.abs() <= 1e17
  require (sum - middle).abs() <= 2.5e-7 * size, are_close(middle, exact, size, 2.4e-7, 11.0)
  claim 4.0 * (sum - exact).abs() <= slack_per_term * total
}
