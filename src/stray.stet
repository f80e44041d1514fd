// Finds the point of a path that strays most from the line between two others.

import masks
import ./floats { larger, smaller }
import ./path { Spot }

// Leaving a point out may move a path by this many halves of a sample.
pub const tolerance = 1.5

// This many points are measured at a time, so some past the last may be read and ignored.
pub const lanes = 16

// Estimates are within a few roundings of the truth, so one that's less than this share of another
// is surely the smaller.
const surely_less: F32 = 0.99999

// If no point is too far, `at` is just the position of some point between the two.
pub data Stray { at: Int, is_too_far: Bool }

// There has to be a point between the first and the last.
pub inline fn worst(points: [Spot], first: Size, last: Size) -> Stray {
  line = Line.new(points[first], points[last])
  (between, count) = (points[first + 1..], last - first - 1)

  // Each lane keeps its farthest point, and how far the one after that is.
  var best = line.estimate(between[..lanes], count)
  var second = [F32(0); lanes]
  var starts = [u32(0); lanes]
  for done in lanes..count by lanes {
    (estimates, start) = (line.estimate(between[done..done + lanes], count - done), u32(done))
    for k in 0..lanes {
      second[k] = larger(second[k], smaller(best[k], estimates[k]))
      starts[k] = if best[k] < estimates[k] { start } else { starts[k] }
      best[k] = larger(best[k], estimates[k])
    }
  }

  most = greatest(best)
  limit = F32(tolerance * tolerance) * F32(max(line.length_squared, 1))
  rivals = masks.bitmask_x16(k => best[k] >= most * surely_less)
  hidden = masks.bitmask_x16(k => second[k] >= most * surely_less)
  is_too_far = most * surely_less > limit
  lane = rivals.trailing_zeros()
  has_one_rival = ((rivals & (rivals -% 1)) | hidden) == 0
  if (most < limit * surely_less) | (is_too_far & has_one_rival) {
    return Stray { at: first + 1 + starts[lane] + lane, is_too_far }
  }

  if hidden != 0 { return worst_exactly(points, first, last) }
  var farthest = Farthest { at: first + 1 }, left = rivals
  while left != 0 {
    k = left.trailing_zeros()
    left &= left - 1
    farthest.consider(line, points, first + 1 + starts[k] + k)
  }

  farthest.stray()
}

// This gives the same answer, a point at a time.
fn worst_exactly(points: [Spot], first: Size, last: Size) -> Stray {
  line = Line.new(points[first], points[last])
  var farthest = Farthest { at: first + 1 }
  for at in first + 1..last { farthest.consider(line, points, at) }
  farthest.stray()
}

data Line { from: Spot, dx: i16, dy: i16, length_squared: i32 }

inline fn Line.new(from: Spot, to: Spot) -> Line {
  (dx, dy) = (to.x - from.x, to.y - from.y)
  Line { from, dx, dy, length_squared: i32(dx) * i32(dx) + i32(dy) * i32(dy) }
}

// Estimates the squares of the first `count` points' distances, times that of the line's length. A
// line of no length is taken to point along x, with a scale of 1.
inline fn Line.estimate(self, points: [Spot], count: Int) -> [F32; lanes] {
  require points.size == lanes

  (dx, dy) = (@dx | i16(Int(@length_squared == 0)), @dy)
  (back, used) = (-dx, i32(min(count, lanes)))
  var estimates = [F32(0); lanes]
  for k in 0..lanes {
    (x, y) = (i32(points[k].x - @from.x), i32(points[k].y - @from.y))
    along = x * i32(dx) + y * i32(dy)
    aside = F32(x * i32(dy) + y * i32(back))
    beyond = F32(along - min(max(along, 0), @length_squared))
    estimates[k] = if i32(k) < used { aside * aside + beyond * beyond } else { 0.0 }
  }

  estimates
}

// `distance` is the square of the distance.
data Farthest { at: Int, distance: F64 = 0.0 }

// Points are often equally far, and then it's this arithmetic's rounding that picks one, so any
// change to it changes the G-code. If that's a tie too, the first wins.
inline fn Farthest.consider(edit self, line: Line, points: [Spot], at: Int) {
  per_length = 1.0 / F64(max(line.length_squared, 1))
  (x, y) = (Int(points[at].x - line.from.x), Int(points[at].y - line.from.y))
  along = F64(min(max(x * line.dx + y * line.dy, 0), line.length_squared)) * per_length
  (off_x, off_y) = (F64(x) - along * F64(line.dx), F64(y) - along * F64(line.dy))
  distance = off_x * off_x + off_y * off_y
  @at = if distance > @distance { at } else if distance >= @distance { min(at, @at) } else { @at }
  @distance = if distance > @distance { distance } else { @distance }
}

inline fn Farthest.stray(self) -> Stray {
  Stray { at: @at, is_too_far: @distance > tolerance * tolerance }
}

inline fn greatest(numbers: [F32; lanes]) -> F32 {
  var most = numbers
  for step in 0..4 {
    before = most
    for k in 0..lanes { most[k] = larger(before[k], before[k ^ (8 >> step)]) }
  }

  most[0]
}
