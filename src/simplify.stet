// Leaves out the points of a path that make little difference. This is the Douglas-Peucker method:
// split a line at the point that strays most, until none does.
//
// Many paths are taken at once. Their lines wait in one queue, and are judged 16 at a time.

import masks
import ./floats { larger }
import ./path { Paths, Spot }
import ./stray { lanes }

// Whether to keep a point is looked up for this many at a time.
const flags_at_once = 64

// The points have to be followed by this many more, which are read and ignored.
pub const padding = lanes

// The positions of the first and last points of a path, or of a part of one.
pub data Stretch { first: u32, last: u32 }

// This only holds scratch space.
pub type Simplifier {
  queue: List<Stretch> = [],
  is_kept: List<Bool> = [],
  xs: List<F32> = [],
  ys: List<F32> = [],
}

pub fn Simplifier.new() -> Simplifier { Simplifier {} }

// Chooses the points to keep in each of the stretches, which have three points or more.
pub simd fn Simplifier.choose(edit self, points: [Spot], stretches: [Stretch]) {
  @is_kept.clear()
  @is_kept.grow_to(points.size + flags_at_once, false)
  @xs.grow_to(points.size, 0.0)
  @ys.grow_to(points.size, 0.0)
  edit xs = @xs[..points.size]
  edit ys = @ys[..points.size]
  for at, point in points { (xs[at], ys[at]) = (F32(point.x), F32(point.y)) }

  // Each line in the queue has a point of its own: where it's split, or one that it leaves out.
  @queue.grow_to(points.size, Stretch { first: 0, last: 0 })
  @queue[..stretches.size].copy_from(stretches)
  split_lines(points, xs, ys, stretches.size, edit @queue, edit @is_kept)
}

// Adds the chosen points of one of those stretches, as a path.
pub inline fn Simplifier.add_path(self, points: [Spot], stretch: Stretch, edit out: Paths) {
  (first, last) = (Int(stretch.first), Int(stretch.last))
  out.push(points[first])
  for at in first..last by flags_at_once {
    flags = @is_kept[at..at + flags_at_once]
    var kept = masks.bitmask_x64(k => flags[k])
    kept &= u64.max_value() >> max(at + flags_at_once - last, 0)
    while kept != 0 {
      out.push(points[at + kept.trailing_zeros()])
      kept &= kept - 1
    }
  }

  out.push(points[last])
  out.end_path()
}

simd fn split_lines(
  points: [Spot],
  xs: [F32],
  ys: [F32],
  count: Size,
  edit queue: [Stretch],
  edit is_kept: [Bool],
) {
  var done = 0, queued: Int = count, scores = Scores {}
  while done < queued {
    end = min(done + lanes, queued)
    scores.measure(xs, ys, queue[done..end])
    Verdicts { offsets, too_far, unsure } = scores.judge()
    used = u32.max_value() >> (32 - (end - done))
    var splits = copy offsets, to_split = u32(too_far) & used, to_check = u32(unsure) & used
    while to_check != 0 {
      k = to_check.trailing_zeros()
      to_check &= to_check - 1
      Stretch { first, last } = queue[done + k]
      found = stray.worst(points, Int(first), Int(last))
      splits[k] = u32(found.at - first - 1)
      to_split |= u32(Int(found.is_too_far)) << k
    }

    while to_split != 0 {
      k = to_split.trailing_zeros()
      to_split &= to_split - 1
      Stretch { first, last } = queue[done + k]
      split = first + 1 + splits[k]
      is_kept[split] = true
      queue[queued] = Stretch { first, last: split }
      queued += Int(split - first > 1)
      queue[queued] = Stretch { first: split, last }
      queued += Int(last - split > 1)
    }

    done = end
  }
}

// A point's *score* is the square of its distance from a line, times that of the line's length.
// It's the bits of an F32, which sort as the numbers do, with its position in place of the last
// few.
type Row = [u32; lanes]
const most_points = 256

// Scores are only this exact, once they've lost those bits.
const surely_less: F32 = 0.9999

// Up to this length, the sums that make up a score are whole or half numbers that an F32 holds
// exactly.
const longest_squared: F32 = 65_536.0

// For each of 16 lines, the two highest scores among every 16th point, and the square of its
// length.
type Scores {
  best: [Row; lanes] = [[0; lanes]; lanes],
  second: [Row; lanes] = [[0; lanes]; lanes],
  lengths: [F32; lanes] = [0.0; lanes],
}

simd fn Scores.measure(edit self, xs: [F32], ys: [F32], lines: [Stretch]) {
  require ys.size == xs.size, lines.size <= lanes

  var x0s = [F32(0); lanes], y0s = [F32(0); lanes], x1s = [F32(0); lanes], y1s = [F32(0); lanes]
  for j, Stretch { first, last } in lines {
    (x0s[j], y0s[j], x1s[j], y1s[j]) = (xs[first], ys[first], xs[last], ys[last])
  }

  // A line of no length is taken to point along x, with a scale of 1. `along` is measured from a
  // line's middle.
  var dxs = [F32(0); lanes], dys = [F32(0); lanes], halves = [F32(0); lanes]
  var alongs = [F32(0); lanes], asides = [F32(0); lanes]
  for j in 0..lanes {
    (across, dy) = (x1s[j] - x0s[j], y1s[j] - y0s[j])
    length_squared = across * across + dy * dy
    dx = if length_squared > 0.0 { across } else { 1.0 }
    (dxs[j], dys[j], halves[j]) = (dx, dy, 0.5 * length_squared)
    alongs[j] = x0s[j] * dx + y0s[j] * dy + 0.5 * length_squared
    asides[j] = y0s[j] * dx - x0s[j] * dy
    @lengths[j] = length_squared
  }

  for j, Stretch { first, last } in lines {
    count = Int(last) - first - 1
    if not (0 < count <= most_points and Int(last) + lanes <= xs.size) {
      @lengths[j] = F32.infinity()
      continue
    }

    line = Line { dx: dxs[j], dy: dys[j], half: halves[j], along: alongs[j], aside: asides[j] }
    at = Int(first) + 1
    var best = line.scores(xs[at..at + lanes], ys[at..at + lanes], 0, u32(count))
    var second = [u32(0); lanes]
    for done in lanes..count by lanes {
      more = line.scores(
        xs[at + done..at + done + lanes],
        ys[at + done..at + done + lanes],
        u32(done),
        u32(count),
      )
      for k in 0..lanes {
        second[k] = max(second[k], min(best[k], more[k]))
        best[k] = max(best[k], more[k])
      }
    }

    for k in 0..lanes { (@best[j][k], @second[j][k]) = (best[k], second[k]) }
  }
}

data Line { dx: F32, dy: F32, half: F32, along: F32, aside: F32 }

// The points have the positions from `start` on, and those from `end` on score nothing.
inline fn Line.scores(self, xs: [F32], ys: [F32], start: u32, end: u32) -> Row {
  require xs.size == lanes, ys.size == lanes, start < most_points

  var row = [u32(0); lanes]
  for k in 0..lanes {
    along = xs[k].mul_add(@dx, ys[k].mul_add(@dy, -@along))
    aside = xs[k].mul_add(@dy, (-ys[k]).mul_add(@dx, @aside))
    beyond = larger(along.abs() - @half, 0.0)
    bits = beyond.mul_add(beyond, aside * aside).bits() & ~u32(most_points - 1)
    row[k] = if start + u32(k) < end { bits | (start + u32(k)) } else { 0 }
  }

  row
}

// For each line, how far past its second point the farthest is. It has a bit in `too_far` if that's
// surely the farthest and too far, and in `unsure` if it has to be measured again.
data Verdicts { offsets: Row, too_far: u16, unsure: u16 }

inline fn Scores.judge(self) -> Verdicts {
  (best, second) = folded<1, 2>(folded<2, 4>(folded<4, 8>(folded<8, 16>((@best, @second)))))
  var offsets = [u32(0); lanes], too_far: u16 = 0, near: u16 = 0
  for k in 0..lanes {
    (most, next) = (F32.from_bits(best[0][k]), F32.from_bits(second[0][k]))
    limit = F32(stray.tolerance * stray.tolerance) * larger(@lengths[k], 1.0)
    is_exact = @lengths[k] <= longest_squared
    offsets[k] = best[0][k] % most_points
    too_far |= if is_exact & (most * surely_less > larger(limit, next)) { u16(1) << k } else { 0 }
    near |= if is_exact & (most < limit * surely_less) { u16(1) << k } else { 0 }
  }

  Verdicts { offsets, too_far, unsure: ~(too_far | near) }
}

// Merges each of the first `half` rows with the one that's `half` later, and each lane with the one
// that's `half` away. After all four folds, the first row has a lane for each line.
inline fn folded<half, size>(rows: ([Row; size], [Row; size])) -> ([Row; half], [Row; half]) {
  var best = [[u32(0); lanes]; half], second = [[u32(0); lanes]; half]
  for j in 0..half {
    (a, b) = paired<half>(rows.0[j], rows.0[j + half])
    (c, d) = paired<half>(rows.1[j], rows.1[j + half])
    for k in 0..lanes {
      best[j][k] = max(a[k], b[k])
      second[j][k] = max(min(a[k], b[k]), max(c[k], d[k]))
    }
  }

  (best, second)
}

inline fn paired<half>(low: Row, high: Row) -> (Row, Row) {
  var own = low, other = low
  for k in 0..lanes {
    own[k] = if k & half == 0 { low[k] } else { high[k] }
    other[k] = if k & half == 0 { low[k ^ half] } else { high[k ^ half] }
  }

  (own, other)
}
