// Moving, turning and scaling. These are worked out as a model is built and stored in its solids,
// so a tree has no nodes for them. Lengths here are in micrometers.

import ./solid { Axis, Shape, Solid }
import ./space { Bounds, Point, max_coordinate }
import ./tree

pub type Vector = [F64; 3]
pub type Direction = x | y | z

// Takes a point p to rows * p + shift.
pub type Placement { rows: [Vector; 3], shift: Vector }

pub table Misfit | message: Str {
  too_far        | "the solid reaches more than 8 m from the origin"
  too_thin       | "the solid is too thin to be stored"
}

pub fn identity() -> Placement {
  Placement { rows: [[1.0, 0.0, 0.0], [0.0, 1.0, 0.0], [0.0, 0.0, 1.0]], shift: [0.0; 3] }
}

// Each of these acts on a shape first, before the rest of the placement does.

pub fn Placement.moved(self, by: Vector) -> Placement {
  Placement { ..self, shift: vector(i => @shift[i] + dot(@rows[i], by)) }
}

pub fn Placement.scaled(self, factors: Vector) -> Placement {
  var placed = self
  for edit row in placed.rows { row = vector(i => row[i] * factors[i]) }
  placed
}

// The turn is counterclockwise, as seen from the positive end of the axis.
pub fn Placement.turned(self, around: Direction, degrees: F64) -> Placement {
  (sin, cos) = sin_and_cos(degrees.floor_mod(360.0))
  a = (Int(around) + 1) % 3
  b = (Int(around) + 2) % 3
  var placed = self
  for edit row in placed.rows {
    (row[a], row[b]) = (row[a] * cos + row[b] * sin, row[b] * cos - row[a] * sin)
  }

  placed
}

// Quarter turns are exact, so that they leave a box square to the axes.
fn sin_and_cos(degrees: F64) -> (F64, F64) {
  (sin, cos) = (degrees.to_radians().sin(), degrees.to_radians().cos())
  if degrees.floor_mod(90.0) == 0.0 { (sin.round(), cos.round()) } else { (sin, cos) }
}

// Adds a unit shape to the end of a tree, where this placement puts it.
pub fn Placement.add_leaf(self, edit out: List<u8>, shape: Shape, ratio: F64) fails Misfit {
  bounds = Bounds { low: @corner(shape, ratio, -1.0), high: @corner(shape, ratio, 1.0) }
  if shape is :box and @is_square_to_axes() { return tree.add_block(edit out, bounds) }

  leaf = Solid {
    shape,
    bounds,
    u: @axis(0, shape, bounds.low),
    v: @axis(1, shape, bounds.low),
    w: @axis(2, shape, bounds.low),
    ratio: F32(ratio),
  }

  if not leaf.is_valid() { fail :too_thin }
  tree.add_solid(edit out, leaf)
}

fn Placement.is_square_to_axes(self) -> Bool { @rows.all(row => row.count(n => n != 0.0) == 1) }

// Returns the low corner of the shape's bounds if side is -1, and the high one if it's 1.
fn Placement.corner(self, shape: Shape, ratio: F64, side: F64) -> Point fails Misfit {
  edges = vector(i => @shift[i] + side * reach(shape, ratio, vector(k => side * @rows[i][k])))
  Point { x: nearest(edges[0]), y: nearest(edges[1]), z: nearest(edges[2]) }
}

// Returns the largest dot product of `toward` with any point of the unit shape.
fn reach(shape: Shape, ratio: F64, toward: Vector) -> F64 {
  across = toward[0].hypot(toward[1])
  match shape {
    :box => toward[0].abs() + toward[1].abs() + toward[2].abs()
    :sphere => norm(toward)
    :cone => max(across - toward[2], (1.0 - 2.0 * ratio) * across + toward[2])
    :torus => ratio * across + norm(toward)
  }
}

// The nudge settles a tie the same way for two faces that meet, whatever rounding did to each.
fn nearest(edge: F64) -> i32 fails Misfit {
  i32((edge + 0.001).round().to_int(-max_coordinate, max_coordinate) else fail :too_far)
}

// Returns one row of the inverse map, which starts from the center of the point `low`.
fn Placement.axis(self, index: Size, shape: Shape, low: Point) -> Axis {
  normal = cross(@column((index + 1) % 3), @column((index + 2) % 3))
  volume = dot(normal, @column(index))

  // A flat face moves out by a quarter of a micrometer, so that rounding can't open a crack where
  // two of them meet.
  is_flat = shape is :box or (shape is :cone and index == 2)
  widened = volume + (if is_flat { 0.25 * norm(normal).copysign(volume) } else { 0.0 })
  slope = vector(i => normal[i] / widened)
  start = [F64(low.x), F64(low.y), F64(low.z)]
  offset = dot(slope, vector(i => start[i] + 0.5 - @shift[i]))
  Axis { x: F32(slope[0]), y: F32(slope[1]), z: F32(slope[2]), offset: F32(offset) }
}

fn Placement.column(self, index: Size) -> Vector { vector(i => @rows[i][index]) }

pub fn vector(part: fn(Size) -> F64) -> Vector { [part(0), part(1), part(2)] }

fn dot(a: Vector, b: Vector) -> F64 { a[0] * b[0] + a[1] * b[1] + a[2] * b[2] }

fn norm(a: Vector) -> F64 { dot(a, a).sqrt() }

fn cross(a: Vector, b: Vector) -> Vector {
  [a[1] * b[2] - a[2] * b[1], a[2] * b[0] - a[0] * b[2], a[0] * b[1] - a[1] * b[0]]
}
