// A solid's cross-section in one layer, in a form that says where each row enters and leaves it.
//
// That's worked out by algebra, which doesn't round as `Solid.has` does. So it's done for a solid
// that's a little larger, and a row is only *sure* if both its ends are in one that's a little
// smaller. Those two are convex, so the rest of the row then is too. Other rows have to be sampled.

part proofs/profile

import ./floats { dot, larger, smaller }
import ./plane { Area, Plane }
import ./solid { Axis, Shape, Solid, distance }
import ./space { Bounds, Point, max_coordinate }

// How far rounding may move u, v or w, as a share of the sum of the sizes of their terms. This is
// 33 roundings of an F32. `Solid.has` makes at most 4, and finding a row's ends at most 15.
const slack_per_term = 2e-6

// A row that's level with an edge is tilted by this much, which is far less than the slack.
const least_slope = 1e-15

// This many rows are worked on at a time.
pub const lanes = 16

// A number that changes evenly, from `start` at the first sample of a profile's area.
data Slope { per_column: F64, per_row: F64, start: F64 }

// A slope that rises along each row, and how far from 0 it may be and surely can be.
pub data Band {
  per_column: F32,
  columns_per_unit: F32,
  per_row: F32,
  start: F32,
  outer: F32,
  inner: F32,
}

// A box is where three bands meet. For other shapes, the first band is one axis of an ellipse, and
// `lean` and `drop` give the other, which is the same all along a row. That band's limits are then
// on the sum of their squares. A cone or a torus has a second band, between its top and bottom.
pub data Profile { bands: [Band; 3], lean: F32, drop: F32 }

// Whether any row can be sure. A tapered cone or a torus is only known to be inside a cylinder.
pub inline fn is_solved(leaf: Solid) -> Bool { leaf.ratio == 0.0 and leaf.shape is not :torus }

// Returns the part of an area that the solid may reach, and its profile there. The area has to be
// within the solid's bounds. The profile is of no use if the part is empty.
pub inline fn of(leaf: Solid, plane: Plane, area: Area) -> (Area, Profile) {
  (u, v, w) = (
    slope(leaf, leaf.u, plane, area),
    slope(leaf, leaf.v, plane, area),
    slope(leaf, leaf.w, plane, area),
  )
  (u_slack, v_slack, w_slack) = (slack(leaf, leaf.u), slack(leaf, leaf.v), slack(leaf, leaf.w))
  var reach = Reach {
    left: 0.0,
    front: 0.0,
    right: F64(area.right - area.left - 1),
    back: F64(area.back - area.front - 1),
  }

  third = Strip.of(w, w_slack)
  if leaf.shape is :box {
    (first, second) = (Strip.of(u, u_slack), Strip.of(v, v_slack))
    reach.narrow_to_crossing(first, second)
    reach.narrow_to_crossing(first, third)
    reach.narrow_to_crossing(second, third)
    part = reach.within(area)
    (columns, rows) = (F64(part.left - area.left), F64(part.front - area.front))
    bands = [first.band(columns, rows), second.band(columns, rows), third.band(columns, rows)]
    return (part, Profile { bands, lean: 0.0, drop: 0.0 })
  }

  is_ball = leaf.shape is :sphere
  radius = if leaf.shape is :torus { F64(leaf.ratio) + 1.0 } else { 1.0 }
  margin = u_slack + v_slack + (if is_ball { w_slack } else { slack_per_term * radius })
  level = Slope { per_column: 0.0, per_row: 0.0, start: 0.0 }
  sure_radius = if is_solved(leaf) { 1.0 - margin } else { 0.0 }
  oval = Oval.of(u, v, if is_ball { w } else { level }, radius + margin, sure_radius)
  reach.narrow_to_oval(oval)
  part = reach.within(area)
  (columns, rows) = (F64(part.left - area.left), F64(part.front - area.front))
  ends = third.band(columns, rows)
  profile = Profile {
    bands: [oval.strip.band(columns, rows), ends, ends],
    lean: F32(oval.lean),
    drop: F32(oval.drop + oval.lean * rows),
  }

  (part, profile)
}

inline fn slope(leaf: Solid, axis: Axis, plane: Plane, area: Area) -> Slope {
  (corner, low) = (plane.point(area.left, area.front), leaf.bounds.low)
  (x, y, z) = (F64(corner.x - low.x), F64(corner.y - low.y), F64(corner.z - low.z))
  Slope {
    per_column: F64(axis.x) * F64(plane.pitch),
    per_row: F64(axis.y) * F64(plane.pitch),
    start: F64(axis.x) * x + F64(axis.y) * y + (F64(axis.z) * z + F64(axis.offset)),
  }
}

inline fn slack(leaf: Solid, axis: Axis) -> F64 {
  // The rounding in `Solid.has` takes up no more than a quarter of it, anywhere in the solid.
  claim every point: Point {
    if axis.is_valid() and leaf.bounds.is_in_range() and leaf.bounds.has(point) {
      4.0 * rounding(axis, leaf.bounds.low, point) <= result
    }
  } by {
    slack_covers_rounding(axis, leaf.bounds.low, leaf.bounds.high, point)
  }

  (low, high) = (leaf.bounds.low, leaf.bounds.high)
  slack_within(axis, F32(high.x - low.x), F32(high.y - low.y), F32(high.z - low.z))
}

inline fn slack_within(axis: Axis, width: F32, depth: F32, height: F32) -> F64 {
  terms = axis.x.abs() * width + axis.y.abs() * depth + (axis.z.abs() * height + axis.offset.abs())
  slack_per_term * F64(terms + 1.0)
}

// How far `Axis.at` is from the same sum in F64s, which is what a slope follows.
spec fn rounding(axis: Axis, low: Point, point: Point) -> F64 {
  rounding_at(axis, distance(low.x, point.x), distance(low.y, point.y), distance(low.z, point.z))
}

spec fn rounding_at(axis: Axis, x: F32, y: F32, z: F32) -> F64 {
  exact = F64(axis.x) * F64(x) + F64(axis.y) * F64(y) + (F64(axis.z) * F64(z) + F64(axis.offset))
  (F64(axis.at(x, y, z)) - exact).abs()
}

// A band, before it's rounded.
data Strip { slope: Slope, columns_per_unit: F64, outer: F64, inner: F64 }

inline fn Strip.of(given: Slope, margin: F64) -> Strip {
  sign = if given.per_column < 0.0 { -1.0 } else { 1.0 }
  per_column = larger(given.per_column.abs(), least_slope)
  Strip {
    slope: Slope { per_column, per_row: sign * given.per_row, start: sign * given.start },
    columns_per_unit: 1.0 / per_column,
    outer: 1.0 + margin,
    inner: 1.0 - margin,
  }
}

// The band starts from the sample that's so many columns and rows further on.
inline fn Strip.band(self, columns: F64, rows: F64) -> Band {
  Band {
    per_column: F32(@slope.per_column),
    columns_per_unit: F32(@columns_per_unit),
    per_row: F32(@slope.per_row),
    start: F32(@slope.start + @slope.per_column * columns + @slope.per_row * rows),
    outer: F32(@outer),
    inner: F32(@inner),
  }
}

data Oval { strip: Strip, lean: F64, drop: F64 }

// Turns the three axes so that only the first changes along a row, and the third doesn't change.
inline fn Oval.of(u: Slope, v: Slope, w: Slope, outer: F64, inner: F64) -> Oval {
  var across = [u.per_column, v.per_column, w.per_column]
  if dot(across, across) < least_slope * least_slope { across = [least_slope, 0.0, 0.0] }
  per_column = dot(across, across).sqrt()
  columns_per_unit = 1.0 / per_column
  unit = [across[0] * columns_per_unit, across[1] * columns_per_unit, across[2] * columns_per_unit]
  (per_row, rest_per_row) = split([u.per_row, v.per_row, w.per_row], unit)
  (start, rest) = split([u.start, v.start, w.start], unit)
  lean = dot(rest_per_row, rest_per_row).sqrt()
  drop = if lean > 0.0 { dot(rest_per_row, rest) / lean } else { 0.0 }
  fixed = dot(rest, rest) - drop * drop
  strip = Strip {
    slope: Slope { per_column, per_row, start },
    columns_per_unit,
    outer: outer * outer - fixed,
    inner: if inner > 0.0 { inner * inner - fixed } else { -1.0 },
  }

  Oval { strip, lean, drop }
}

// Returns how far a vector goes along a unit vector, and what's left of it.
inline fn split(vector: [F64; 3], unit: [F64; 3]) -> (F64, [F64; 3]) {
  along = dot(vector, unit)
  (along, [vector[0] - along * unit[0], vector[1] - along * unit[1], vector[2] - along * unit[2]])
}

// The columns and rows that a solid may reach, inclusive, from the first sample of an area.
data Reach { left: F64, front: F64, right: F64, back: F64 }

inline fn Reach.narrow(edit self, x: F64, x_reach: F64, y: F64, y_reach: F64) {
  (@left, @right) = (larger(x - x_reach, @left), smaller(x + x_reach, @right))
  (@front, @back) = (larger(y - y_reach, @front), smaller(y + y_reach, @back))
}

inline fn Reach.narrow_to_oval(edit self, oval: Oval) {
  Strip { slope: along, columns_per_unit, outer, .. } = oval.strip
  if outer < 0.0 {
    @right = -1.0
  } else if oval.lean > least_slope {
    (radius, rows_per_unit) = (outer.sqrt(), 1.0 / oval.lean)
    (y, skew) = (-oval.drop * rows_per_unit, along.per_row * rows_per_unit)
    x = -(along.per_row * y + along.start) * columns_per_unit
    @narrow(x, radius * (1.0 + skew * skew).sqrt() * columns_per_unit, y, radius * rows_per_unit)
  }
}

// Two strips cross in a parallelogram, unless they're too nearly parallel to tell.
inline fn Reach.narrow_to_crossing(edit self, first: Strip, second: Strip) {
  (a, b) = (first.slope, second.slope)
  (one_way, other_way) = (a.per_column * b.per_row, b.per_column * a.per_row)
  if (one_way - other_way).abs() <= 1e-6 * (one_way.abs() + other_way.abs()) { return }
  scale = 1.0 / (one_way - other_way)
  @narrow(
    (a.per_row * b.start - b.per_row * a.start) * scale,
    (first.outer * b.per_row.abs() + second.outer * a.per_row.abs()) * scale.abs(),
    (b.per_column * a.start - a.per_column * b.start) * scale,
    (first.outer * b.per_column + second.outer * a.per_column) * scale.abs(),
  )
}

inline fn Reach.within(self, area: Area) -> Area {
  (width, depth) = (area.right - area.left, area.back - area.front)
  if @left > @right or @front > @back { return Area { ..area, right: area.left } }
  Area {
    left: area.left + i32(@left.ceil().to_int_clamped(0, width)),
    front: area.front + i32(@front.ceil().to_int_clamped(0, depth)),
    right: area.left + i32(@right.to_int_clamped(0, width)) + 1,
    back: area.front + i32(@back.to_int_clamped(0, depth)) + 1,
  }
}

// The first and last columns of each row that may be inside. If the first is the greater, none is.
pub data Spans { first: [F32; lanes], last: [F32; lanes], doubtful: u16 }

// Looks at the rows from `front` on, but only within `area`. All of this counts from the first
// sample of the profile's own area.
pub inline fn Profile.spans(self, shape: Shape, front: i32, area: Area) -> Spans {
  var firsts = [F32(0); lanes], lasts = [F32(0); lanes], doubtful: u16 = 0
  (start, low, high) = (F32(front), F32(area.front), F32(area.back))
  (left, right) = (F32(area.left), F32(area.right - 1))
  (a, b, c) = (@bands[0], @bands[1], @bands[2])
  for k in 0..lanes {
    row = start + F32(k)
    (at_a, at_b, at_c) = (a.at_row(row), b.at_row(row), c.at_row(row))
    off = @lean * row + @drop
    room = if shape is :box { a.outer } else { a.outer - off * off }
    half = if shape is :box {
      room
    } else {
      (if room > 0.0 { room } else { 0.0 }).sqrt()
    }

    var ends = a.narrowed((left, right), at_a, half)
    if shape is not :sphere { ends = b.narrowed(ends, at_b, b.outer) }
    if shape is :box { ends = c.narrowed(ends, at_c, c.outer) }

    (first, last) = (ends.0.ceil(), ends.1.floor())
    most = a.farthest(at_a, first, last)
    var is_unsure = (if shape is :box { most } else { most * most + off * off }) > a.inner
    if shape is not :sphere {
      is_unsure = is_unsure | (b.farthest(at_b, first, last) > b.inner)
    }

    if shape is :box {
      is_unsure = is_unsure | (c.farthest(at_c, first, last) > c.inner)
    }

    is_used = (room >= 0.0) & (low <= row) & (row < high) & (first <= last)
    firsts[k] = if is_used { first } else { 0.0 }
    lasts[k] = if is_used { last } else { -1.0 }
    doubtful |= if is_used & is_unsure { u16(1) << k } else { 0 }
  }

  Spans { first: firsts, last: lasts, doubtful }
}

inline fn Band.at_row(self, row: F32) -> F32 { @per_row * row + @start }

inline fn Band.narrowed(self, ends: (F32, F32), at_row: F32, half: F32) -> (F32, F32) {
  (first, last) = ((-half - at_row) * @columns_per_unit, (half - at_row) * @columns_per_unit)
  (larger(first, ends.0), smaller(last, ends.1))
}

// How far the band gets from 0 between two columns.
inline fn Band.farthest(self, at_row: F32, first: F32, last: F32) -> F32 {
  (below, above) = (-(@per_column * first + at_row), @per_column * last + at_row)
  larger(below, above)
}
