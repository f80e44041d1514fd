// Moving, turning and scaling. These are worked out as a model is built and stored in its solids,
// so a tree has no nodes for them. Lengths here are in micrometers.
//
// A solid's numbers are rounded, and that mustn't open a crack where two solids share a surface. So
// either both are stored to round the same way, or the surface moves by as much as rounding might,
// in the direction that gives the part more. That can leave a film on a flush cut, which is about a
// millionth as thick as the solids are large.

import ./floats { dot }
import ./solid { Axis, Shape, Solid }
import ./space { Bounds, Point, max_coordinate }
import ./tree

pub type Vector = [F64; 3]
pub type Direction = x | y | z

// Takes a point p to rows * p + shift. `is_cut` says that a solid there takes away from the part.
pub type Placement { rows: [Vector; 3], shift: Vector, is_cut: Bool = false }

pub table Misfit | message: Str {
  too_far        | "the solid reaches more than 8 m from the origin"
  too_thin       | "the solid is too thin to be stored"
}

pub fn identity() -> Placement {
  Placement { rows: [[1.0, 0.0, 0.0], [0.0, 1.0, 0.0], [0.0, 0.0, 1.0]], shift: [0.0; 3] }
}

// This is for a shape that's subtracted. What's cut from a cut adds to the part.
pub fn Placement.subtracted(self) -> Placement { Placement { ..self, is_cut: not @is_cut } }

// Each of these acts on a shape first, before the rest of the placement does.

pub fn Placement.moved(self, by: Vector) -> Placement {
  Placement { ..self, shift: vector(i => @shift[i] + dot(@rows[i], by)) }
}

pub fn Placement.scaled(self, factors: Vector) -> Placement {
  var placed = self
  for edit row in placed.rows { row = vector(i => row[i] * factors[i]) }
  placed
}

// The turn is counterclockwise, as seen from the positive end of the axis.
pub fn Placement.turned(self, around: Direction, degrees: F64) -> Placement {
  (sin, cos) = sin_and_cos(degrees.floor_mod(360.0))
  @rotated((Int(around) + 1) % 3, (Int(around) + 2) % 3, sin, cos)
}

fn Placement.rotated(self, a: Size, b: Size, sin: F64, cos: F64) -> Placement {
  var placed = self
  for edit row in placed.rows {
    (row[a], row[b]) = (sum(row[a] * cos, row[b] * sin), sum(row[b] * cos, -row[a] * sin))
  }

  placed
}

// Numbers that are this close, as a share of their size, only differ by an F64's rounding.
const noise = 1e-12

// Terms that cancel leave exactly 0, so that turns which add up to a quarter turn are exact too.
fn sum(a: F64, b: F64) -> F64 {
  if (a + b).abs() < noise * a.abs() { 0.0 } else { a + b }
}

// Quarter turns are exact, so that they leave a box square to the axes.
fn sin_and_cos(degrees: F64) -> (F64, F64) {
  (sin, cos) = (degrees.to_radians().sin(), degrees.to_radians().cos())
  if degrees.floor_mod(90.0) == 0.0 { (sin.round(), cos.round()) } else { (sin, cos) }
}

// Adds a unit shape to the end of a tree, where this placement puts it.
pub fn Placement.add_leaf(self, edit out: List<u8>, shape: Shape, ratio: F64) fails Misfit {
  bounds = Bounds { low: @corner(shape, ratio, -1.0), high: @corner(shape, ratio, 1.0) }
  if shape is :box and @is_square_to_axes() { return tree.add_block(edit out, bounds) }

  leaf = @unspun(shape).solid(shape, ratio, bounds)
  if not leaf.is_valid() { fail :too_thin }
  tree.add_solid(edit out, leaf)
}

fn Placement.is_square_to_axes(self) -> Bool { @rows.all(row => axes_crossed(row) == 1) }

// Returns the low corner of the shape's bounds if side is -1, and the high one if it's 1.
fn Placement.corner(self, shape: Shape, ratio: F64, side: F64) -> Point fails Misfit {
  edges = vector(i => @shift[i] + side * reach(shape, ratio, vector(k => side * @rows[i][k])))
  Point { x: nearest(edges[0]), y: nearest(edges[1]), z: nearest(edges[2]) }
}

// Returns the largest dot product of `toward` with any point of the unit shape.
fn reach(shape: Shape, ratio: F64, toward: Vector) -> F64 {
  across = toward[0].hypot(toward[1])
  match shape {
    :box => toward[0].abs() + toward[1].abs() + toward[2].abs()
    :sphere => norm(toward)
    :cone => max(across - toward[2], (1.0 - 2.0 * ratio) * across + toward[2])
    :torus => ratio * across + norm(toward)
  }
}

// This settles a tie the same way for two faces that meet, whatever rounding did to each.
const nudge = 0.001

fn nearest(edge: F64) -> i32 fails Misfit {
  i32((edge + nudge).round().to_int(-max_coordinate, max_coordinate) else fail :too_far)
}

// Takes out any turn that leaves a round shape as it was. So a sphere or a torus is stored the same
// way, and rounds the same way, however the script put it there.
fn Placement.unspun(self, shape: Shape) -> Placement {
  match shape {
    :box => self
    :sphere => @cleared(0, 0, 1).cleared(0, 0, 2).cleared(1, 1, 2)
    :cone | :torus => {
      widths = vector(i => @rows[i][0].hypot(@rows[i][1]))
      @cleared(widths.find_where(width => width > 0.3 * norm(widths)) else 0, 0, 1)
    }
  }
}

// Turns the shape so that one row has 0 in column b, and nothing negative in column a.
fn Placement.cleared(self, row: Size, a: Size, b: Size) -> Placement {
  length = @rows[row][a].hypot(@rows[row][b])
  if length == 0.0 { return self }
  @rotated(a, b, @rows[row][b] / length, @rows[row][a] / length)
}

fn Placement.solid(self, shape: Shape, ratio: F64, bounds: Bounds) -> Solid {
  (u, v, w) = (@coordinate(0, bounds), @coordinate(1, bounds), @coordinate(2, bounds))
  whole = (-1.0, 1.0)
  (u_ends, v_ends, w_ends, stored_ratio) = match shape {
    :box => (@faces(u), @faces(v), @faces(w), ratio)
    :sphere | :torus => (whole, whole, whole, ratio)
    :cone => {
      // The side is at `radius - ratio * w`, and the ends move along it, as far as its tip.
      radius = 1.0 - ratio + @growth() * @side_slack(u, v, w, ratio)
      (bottom, top) = @faces(w)
      (wide, narrow) = (radius - ratio * bottom, max(radius - ratio * top, 0.0))
      ends = (bottom, if narrow > 0.0 { top } else { radius / ratio })
      ((-wide, wide), (-wide, wide), ends, (1.0 - narrow / wide) / 2.0)
    }
  }

  Solid {
    shape,
    bounds,
    u: u.between(u_ends),
    v: v.between(v_ends),
    w: w.between(w_ends),
    ratio: F32(stored_ratio),
  }
}

fn Placement.growth(self) -> F64 {
  if @is_cut { -1.0 } else { 1.0 }
}

// A cylinder along an axis needs none, since its side is stored the same way whatever its length.
// The limit only matters to a cone that's thousands of times longer than it's wide, or flatter.
fn Placement.side_slack(self, u: Coordinate, v: Coordinate, w: Coordinate, ratio: F64) -> F64 {
  if ratio == 0.0 and axes_crossed(@column(2)) == 1 { return 0.0 }
  min(u.slack.hypot(v.slack) + ratio * w.slack, 0.01)
}

// Returns where to put the flat faces that are at -1 and 1, the lower first.
fn Placement.faces(self, across: Coordinate) -> (F64, F64) {
  (a, b) = (@face(across, -1.0), @face(across, 1.0))
  (min(a, b), max(a, b))
}

fn Placement.face(self, across: Coordinate, at: F64) -> F64 {
  Coordinate { slope, offset, slack } = across

  // A face that's square to the axes is also a side of the bounds, which place it exactly.
  if axes_crossed(slope) == 1 { return at + at * slack }

  // At 45°, points lie in planes beside the face, and a film would have all of one. So the face
  // moves away from the nearest, which leaves no film and no crack. The nudges differ, so that they
  // can't cancel.
  step = max(slope[0].abs(), max(slope[1].abs(), slope[2].abs()))
  if 4.0 * slack < step and slope.all(n => n == 0.0 or step - n.abs() < noise * step) {
    planes = (at - offset + dot(slope, [nudge, nudge / 2.0, nudge / 4.0])) / step
    return at + slack.copysign(planes - planes.round())
  }

  at + at * @growth() * slack
}

fn axes_crossed(direction: Vector) -> Int { direction.count(n => n != 0.0) }

// One row of the inverse map, which starts from the center of the low corner of a solid's bounds.
// `slack` is how far its rounding as an Axis, and the nudge, may move it within those.
data Coordinate { slope: Vector, offset: F64, slack: F64 }

// Storing an Axis and using it come to no more than three roundings of the sum of its terms' sizes.
const slack_per_term = 1.5 * F64(F32.epsilon())

fn Placement.coordinate(self, index: Size, bounds: Bounds) -> Coordinate {
  normal = cross(@column((index + 1) % 3), @column((index + 2) % 3))
  volume = dot(normal, @column(index))
  slope = vector(i => normal[i] / volume)
  (low, high) = (position(bounds.low), position(bounds.high))
  offset = dot(slope, vector(i => low[i] + 0.5 - @shift[i]))
  per_axis = vector(i => slack_per_term * (high[i] - low[i]) + nudge)
  slack = dot(vector(i => slope[i].abs()), per_axis) + slack_per_term * (offset.abs() + 1.0)
  Coordinate { slope, offset, slack }
}

// Returns the axis that's -1 and 1 at the two ends.
fn Coordinate.between(self, ends: (F64, F64)) -> Axis {
  (middle, half) = ((ends.0 + ends.1) / 2.0, (ends.1 - ends.0) / 2.0)
  Axis {
    x: F32(@slope[0] / half),
    y: F32(@slope[1] / half),
    z: F32(@slope[2] / half),
    offset: F32((@offset - middle) / half),
  }
}

fn position(point: Point) -> Vector { [F64(point.x), F64(point.y), F64(point.z)] }

fn Placement.column(self, index: Size) -> Vector { vector(i => @rows[i][index]) }

pub fn vector(part: fn(Size) -> F64) -> Vector { [part(0), part(1), part(2)] }

fn norm(a: Vector) -> F64 { dot(a, a).sqrt() }

fn cross(a: Vector, b: Vector) -> Vector {
  vector(i => sum(a[(i + 1) % 3] * b[(i + 2) % 3], -a[(i + 2) % 3] * b[(i + 1) % 3]))
}
