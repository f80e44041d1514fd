// Small helpers for floats of either size.

// Unlike min and max, these two are one instruction each. If either number is NaN, they return `b`.

pub inline fn smaller<T: Float + Ordered>(a: T, b: T) -> T {
  if a < b { a } else { b }
}

pub inline fn larger<T: Float + Ordered>(a: T, b: T) -> T {
  if a > b { a } else { b }
}

pub inline fn dot<T: Float>(a: [T; 3], b: [T; 3]) -> T { a[0] * b[0] + a[1] * b[1] + a[2] * b[2] }
