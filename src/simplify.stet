// Leaves out the points of a path that make little difference. This is the Douglas-Peucker method:
// split a line at the point that strays most, until none does.
//
// Many paths are taken at once, and their lines wait in one queue. So the processor can start on a
// line before it has finished the one before.

import masks
import ./path { Paths, Spot }

// Leaving a point out may move a path by this many halves of a sample.
const tolerance = 1.5

// This many points are measured at a time.
const lanes = 16

// Estimates are within a few roundings of the truth, so one that's less than this share of another
// is surely the smaller.
const surely_less: F32 = 0.99999

// Whether to keep a point is looked up for this many at a time.
const flags_at_once = 64

// The points have to be followed by this many more, which are read and ignored.
pub const padding = lanes

// The positions of the first and last points of a path, or of a part of one.
pub data Stretch { first: u32, last: u32 }

// This only holds scratch space.
pub type Simplifier { queue: List<Stretch> = [], is_kept: List<Bool> = [], strays: List<F32> = [] }

pub fn Simplifier.new() -> Simplifier { Simplifier {} }

// Adds a simpler path for each of the stretches, which are in order and have three points or more.
pub simd fn Simplifier.add_paths(edit self, points: [Spot], stretches: [Stretch], edit out: Paths) {
  @is_kept.clear()
  @is_kept.grow_to(points.size + flags_at_once, false)
  @strays.grow_to(points.size + 4 * lanes, 0.0)

  // Each line in the queue has a point of its own: where it's split, or one that it leaves out.
  @queue.grow_to(points.size, Stretch { first: 0, last: 0 })
  @queue[..stretches.size].copy_from(stretches)
  split_lines(points, stretches.size, edit @queue, edit @is_kept, edit @strays)

  for stretch in stretches {
    (first, last) = (Int(stretch.first), Int(stretch.last))
    out.push(points[first])
    for at in first..last by flags_at_once {
      flags = @is_kept[at..at + flags_at_once]
      var kept = masks.bitmask_x64(k => flags[k])
      kept &= u64.max_value() >> max(at + flags_at_once - last, 0)
      while kept != 0 {
        out.push(points[at + kept.trailing_zeros()])
        kept &= kept - 1
      }
    }

    out.push(points[last])
    out.end_path()
  }
}

simd fn split_lines(
  points: [Spot],
  count: Size,
  edit queue: [Stretch],
  edit is_kept: [Bool],
  edit strays: [F32],
) {
  var done = 0, queued: Int = count
  while done < queued {
    Stretch { first, last } = queue[done]
    done += 1
    (split, is_too_far) = worst_stray(points, Int(first), Int(last), edit strays)

    // There's no telling which way this goes, so it's done without a branch.
    is_kept[split] = is_too_far
    queue[queued] = Stretch { first, last: u32(split) }
    queued += Int(is_too_far & (split - first > 1))
    queue[queued] = Stretch { first: u32(split), last }
    queued += Int(is_too_far & (last - split > 1))
  }
}

// Finds the point that's farthest from the line between two others, and whether it's too far. If
// it isn't, the position is just that of some point between them.
inline fn worst_stray(points: [Spot], first: Size, last: Size, edit strays: [F32]) -> (Int, Bool) {
  line = Line.new(points[first], points[last])
  limit = F32(tolerance * tolerance) * F32(max(line.length_squared, 1))
  count = last - first - 1
  if count <= lanes {
    estimates = line.estimate(points[first + 1..first + 1 + lanes], count)
    most = greatest(estimates)
    rivals = masks.bitmask_x16(k => estimates[k] >= most * surely_less)
    is_too_far = most * surely_less > limit
    at = first + 1 + rivals.trailing_zeros()
    is_sure = (most < limit * surely_less) | (is_too_far & ((rivals & (rivals -% 1)) == 0))
    if is_sure { return (at, is_too_far) }

    var worst = Worst { at }
    worst.consider(line, points, first + 1, rivals)
    return (worst.at, worst.distance > tolerance * tolerance)
  }

  var highest = [F32(0); lanes]
  for done in 0..count by lanes {
    estimates = line.estimate(points[first + 1 + done..first + 1 + done + lanes], count - done)
    edit saved = strays[done..done + lanes]
    for k in 0..lanes {
      saved[k] = estimates[k]
      highest[k] = larger(highest[k], estimates[k])
    }
  }

  most = greatest(highest)
  var worst = Worst { at: first + 1 }
  if most < limit * surely_less { return (worst.at, false) }
  for done in 0..count by 4 * lanes {
    saved = strays[done..done + 4 * lanes]
    rivals = masks.bitmask_x64(k => saved[k] >= most * surely_less)
    worst.consider(
      line,
      points,
      first + 1 + done,
      rivals & (u64.max_value() >> max(done + 4 * lanes - count, 0)),
    )
  }

  (worst.at, worst.distance > tolerance * tolerance)
}

data Line { from: Spot, dx: i16, dy: i16, length_squared: i32 }

inline fn Line.new(from: Spot, to: Spot) -> Line {
  (dx, dy) = (to.x - from.x, to.y - from.y)
  Line { from, dx, dy, length_squared: i32(dx) * i32(dx) + i32(dy) * i32(dy) }
}

// Estimates the squares of the first `count` points' distances, times that of the line's length. A
// line of no length is taken to point along x, with a scale of 1.
inline fn Line.estimate(self, points: [Spot], count: Int) -> [F32; lanes] {
  require points.size == lanes

  (dx, dy) = (@dx | i16(Int(@length_squared == 0)), @dy)
  (back, used) = (-dx, i32(min(count, lanes)))
  var estimates = [F32(0); lanes]
  for k in 0..lanes {
    (x, y) = (i32(points[k].x - @from.x), i32(points[k].y - @from.y))
    along = x * i32(dx) + y * i32(dy)
    aside = F32(x * i32(dy) + y * i32(back))
    beyond = F32(along - min(max(along, 0), @length_squared))
    estimates[k] = if i32(k) < used { aside * aside + beyond * beyond } else { 0.0 }
  }

  estimates
}

// `distance` is the square of the distance.
data Worst { at: Int, distance: F64 = 0.0 }

// Measures the points that have a bit set. Points are often equally far, and then it's this
// arithmetic's rounding that picks one, so any change to it changes the G-code.
inline fn Worst.consider(edit self, line: Line, points: [Spot], start: Int, rivals: u64) {
  per_length = 1.0 / F64(max(line.length_squared, 1))
  var left = rivals
  while left != 0 {
    at = start + left.trailing_zeros()
    left &= left - 1
    (x, y) = (Int(points[at].x - line.from.x), Int(points[at].y - line.from.y))
    along = F64(min(max(x * line.dx + y * line.dy, 0), line.length_squared)) * per_length
    (off_x, off_y) = (F64(x) - along * F64(line.dx), F64(y) - along * F64(line.dy))
    distance = off_x * off_x + off_y * off_y
    @at = if distance > @distance { at } else { @at }
    @distance = if distance > @distance { distance } else { @distance }
  }
}

inline fn greatest(numbers: [F32; lanes]) -> F32 {
  var most = numbers
  for step in 0..4 {
    before = most
    for k in 0..lanes { most[k] = larger(before[k], before[k ^ (8 >> step)]) }
  }

  most[0]
}

inline fn larger(a: F32, b: F32) -> F32 {
  if a > b { a } else { b }
}
