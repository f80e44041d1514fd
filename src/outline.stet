// Finds the outlines of a bitmap, as closed paths with few points.

import ./bitmap { Bitmap }
import ./contour { Jogs, Walker }
import ./path { Coordinate, Paths, Spot, spot }
import ./simplify { Simplifier, Stretch }

// Outlines are simplified in batches of about this many points, which fit in the fastest cache.
const batch_size = 2048

// This many jogs are smoothed at a time.
const lanes = 16

// This only holds scratch space.
pub type Tracer { walker: Walker, batch: Batch }

// Only the first `count` of the points are in use.
type Batch {
  points: List<Spot> = [],
  count: Size = 0,
  outlines: List<Stretch> = [],
  simplifier: Simplifier = Simplifier.new(),
}

pub fn Tracer.new() -> Tracer { Tracer { walker: Walker.new(), batch: Batch {} } }

// Adds each outline. It ends where it starts, and has the inside on its left.
pub fn Tracer.add_outlines(edit self, area: Bitmap, edit out: Paths) {
  edit batch = @batch
  @walker.each_contour(area, jogs => {
    batch.add_smoothed(jogs)
    if batch.count >= batch_size { batch.simplify(edit out) }
  })

  if batch.count > 0 { batch.simplify(edit out) }
}

// A step of one sample is part of a slope, so it's replaced by its midpoint. Other corners are
// real. Each jog has a corner at each end.
simd fn Batch.add_smoothed(edit self, jogs: Jogs) {
  room = @count + 2 * (jogs.count + lanes) + simplify.padding
  if @points.size < room { @points.grow_to(room, spot(0, 0)) }

  var count = @count
  for at in 0..jogs.count - 2 by lanes {
    (xs, ys) = (jogs.xs[at..at + lanes + 2], jogs.ys[at..at + lanes + 2])
    used = i16(min(jogs.count - 2 - at, lanes))
    var starts = [spot(0, 0); lanes], ends = [spot(0, 0); lanes]
    var keeps_start = [u16(0); lanes], keeps_end = [u16(0); lanes]
    for k in 0..lanes {
      (from, x, y) = (xs[k], xs[k + 1], ys[k + 1])
      is_short = is_one_step(from, x)
      (is_short_before, is_short_after) = (is_one_step(ys[k], y), is_one_step(y, ys[k + 2]))
      starts[k] = Spot { x: from + (if is_short { x } else { from }), y: y + y }
      ends[k] = Spot { x: x + x, y: y + (if is_short_after { ys[k + 2] } else { y }) }
      keeps_start[k] = if (i16(k) < used) & (is_short | (not is_short_before)) { 1 } else { 0 }
      keeps_end[k] = if (i16(k) < used) & (is_short_after | (not is_short)) { 1 } else { 0 }
    }

    edit out = @points[count..count + 2 * lanes]
    var added = 0
    for k in 0..lanes {
      out[added] = starts[k]
      added += keeps_start[k]
      out[added] = ends[k]
      added += keeps_end[k]
    }

    count += added
  }

  @points[count] = @points[@count]
  @outlines.push(Stretch { first: u32(@count), last: u32(count) })
  @count = count + 1
}

inline fn is_one_step(a: contour.Place, b: contour.Place) -> Bool { (a - b).abs() == 1 }

fn Batch.simplify(edit self, edit out: Paths) {
  @simplifier.add_paths(@points[..@count + simplify.padding], @outlines, edit out)
  @count = 0
  @outlines.clear()
}
