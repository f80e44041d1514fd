// The simple solids: which points are inside one, and what can be said of a whole region.
//
// A solid is a unit shape, and a map from the world to that shape's own coordinates u, v and w. The
// map holds whatever moved, turned or scaled it.
//
// A region is judged by the same arithmetic as a point, in the same order, on the ends of each
// range. Rounding never reverses the order of two numbers, so this allows for rounding exactly.
// Regrouping a sum on one side alone would break that.

part proofs/solid

must not panic

import ./floats { larger, smaller }
import ./space { Bounds, Cover, Point }

// This keeps every value that's computed from a solid finite.
const max_number: F32 = 1e8

pub type Shape =
  | box     // from -1 to 1 on each axis
  | sphere  // of radius 1
  | cone    // from w = -1, where its radius is 1, to w = 1, where it's 1 - 2 * ratio
  | torus   // a tube of radius 1, along a circle of radius `ratio` around the w axis

// One of a shape's coordinates, as a function of the distances from the low corner of its bounds.
pub data Axis { x: F32, y: F32, z: F32, offset: F32 }

pub data Solid { shape: Shape, bounds: Bounds, u: Axis, v: Axis, w: Axis, ratio: F32 }

// The numbers from low to high, inclusive.
data Span { low: F32, high: F32 }

pub fn Solid.is_valid(self) -> Bool {
  ratio_fits = match @shape {
    :box | :sphere => @ratio == 0.0
    :cone => 0.0 <= @ratio <= 0.5
    :torus => 0.0 <= @ratio <= max_number
  }

  ratio_fits and @u.is_valid() and @v.is_valid() and @w.is_valid()
}

pub fn Axis.is_valid(self) -> Bool {
  is_tame(@x) and is_tame(@y) and is_tame(@z) and is_tame(@offset)
}

fn is_tame(number: F32) -> Bool { -max_number <= number <= max_number }

// Whether the point is inside. The bounds are part of the solid: nothing outside them is.
pub fn Solid.has(self, point: Point) -> Bool {
  x = distance(@bounds.low.x, point.x)
  y = distance(@bounds.low.y, point.y)
  z = distance(@bounds.low.z, point.z)
  @bounds.has(point) and @shape.has(@ratio, @u.at(x, y, z), @v.at(x, y, z), @w.at(x, y, z))
}

pub inline fn distance(from: i32, to: i32) -> F32 { F32(Int(to) - from) }

// The term in x is added last, so that a row of samples shares the rest.
pub inline fn Axis.at(self, x: F32, y: F32, z: F32) -> F32 {
  @x * x + (@y * y + (@z * z + @offset))
}

pub inline fn Shape.has(self, ratio: F32, u: F32, v: F32, w: F32) -> Bool {
  match self {
    :box => (u.abs() <= 1.0) & (v.abs() <= 1.0) & (w.abs() <= 1.0)
    :sphere => u * u + v * v + w * w <= 1.0
    :cone => (w.abs() <= 1.0) & (u * u + v * v <= square(cone_radius(ratio, w)))
    :torus => square((u * u + v * v).sqrt() + -ratio) + w * w <= 1.0
  }
}

inline fn cone_radius(ratio: F32, w: F32) -> F32 { 1.0 - ratio * (w + 1.0) }

inline fn square(number: F32) -> F32 { number * number }

// Whether the solid surely has the same points at every height from one to the other, inclusive.
pub fn Solid.is_prism(self, low: i32, high: i32) -> Bool {
  claim every a: Point, b: Point {
    if result
        and @is_valid()
        and a.x == b.x
        and a.y == b.y
        and low <= a.z <= high
        and low <= b.z <= high {
      @has(a) == @has(b)
    }
  } by {
    prism_is_even(self, low, high, a, b)
  }

  @bounds.low.z <= low
    and high < @bounds.high.z
    and @is_upright()
    and @is_between_ends(low)
    and @is_between_ends(high)
}

fn Solid.is_upright(self) -> Bool {
  has_straight_sides = @shape is :box | :cone and @ratio == 0.0
  has_straight_sides and @u.z == 0.0 and @v.z == 0.0 and @w.x == 0.0 and @w.y == 0.0
}

fn Solid.is_between_ends(self, z: i32) -> Bool {
  @w.at(0.0, 0.0, distance(@bounds.low.z, z)).abs() <= 1.0
}

// Says whether the solid misses the whole region or fills it, where that's easy to tell.
pub inline fn Solid.cover(self, region: Bounds) -> Cover {
  claim every point: Point {
    if @is_valid() and region.has(point) { agrees(result, @has(point)) }
  } by {
    cover_agrees(self, region, point)
  }

  @estimate(region)
}

inline fn Solid.estimate(self, region: Bounds) -> Cover {
  near = region.overlap(@bounds)
  if near.is_empty() { return :empty }

  x = distances(@bounds.low.x, near.low.x, near.high.x)
  y = distances(@bounds.low.y, near.low.y, near.high.y)
  z = distances(@bounds.low.z, near.low.z, near.high.z)
  cover = @shape.cover(@ratio, @u.over(x, y, z), @v.over(x, y, z), @w.over(x, y, z))
  if cover is :full and near != region { :mixed } else { cover }
}

// Whether a point's own answer bears out what was said of its region.
spec fn agrees(cover: Cover, is_inside: Bool) -> Bool {
  match cover {
    :empty => not is_inside
    :full => is_inside
    :mixed => true
  }
}

inline fn distances(from: i32, low: i32, high: i32) -> Span {
  require low < high

  Span { low: distance(from, low), high: distance(from, high - 1) }
}

inline fn Axis.over(self, x: Span, y: Span, z: Span) -> Span {
  x.times(@x).plus(y.times(@y).plus(z.times(@z).shifted(@offset)))
}

inline fn Shape.cover(self, ratio: F32, u: Span, v: Span, w: Span) -> Cover {
  match self {
    :box => both(u.abs().up_to_one(), both(v.abs().up_to_one(), w.abs().up_to_one()))
    :sphere => u.squared().plus(v.squared()).plus(w.squared()).up_to_one()
    :cone => cone_cover(ratio, u.squared().plus(v.squared()), w)
    :torus =>
      u.squared().plus(v.squared()).sqrt().shifted(-ratio).squared().plus(w.squared()).up_to_one()
  }
}

// `radial` is the square of the distance from the cone's axis.
inline fn cone_cover(ratio: F32, radial: Span, w: Span) -> Cover {
  height = w.abs().up_to_one()
  if height is :empty or radial.low > square(cone_radius(ratio, larger(w.low, -1.0))) {
    :empty
  } else if height is :full and radial.high <= square(cone_radius(ratio, w.high)) {
    :full
  } else {
    :mixed
  }
}

inline fn both(a: Cover, b: Cover) -> Cover {
  if a is :empty or b is :empty { :empty } else if a is :full { b } else { :mixed }
}

inline fn Span.up_to_one(self) -> Cover {
  if @low > 1.0 { :empty } else if @high <= 1.0 { :full } else { :mixed }
}

inline fn Span.plus(self, other: Span) -> Span {
  Span { low: @low + other.low, high: @high + other.high }
}

inline fn Span.shifted(self, by: F32) -> Span { Span { low: @low + by, high: @high + by } }

inline fn Span.times(self, factor: F32) -> Span {
  a = factor * @low
  b = factor * @high
  Span { low: smaller(a, b), high: larger(a, b) }
}

inline fn Span.abs(self) -> Span {
  Span { low: larger(larger(@low, -@high), 0.0), high: larger(-@low, @high) }
}

inline fn Span.squared(self) -> Span {
  size = @abs()
  Span { low: square(size.low), high: square(size.high) }
}

// The prover only knows a square root to within its rounding, so this leaves a little room.
inline fn Span.sqrt(self) -> Span {
  Span { low: @low.sqrt() * 0.999999 - 1e-9, high: @high.sqrt() * 1.000001 + 1e-9 }
}
