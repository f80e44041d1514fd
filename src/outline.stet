// Finds the outlines of a bitmap, as closed paths with few points.

import ./bitmap { Bitmap }
import ./contour { Corner, Walker }
import ./memo { Memo, Sighting }
import ./path { Coordinate, Paths, Spot, spot }
import ./simplify { Simplifier, Stretch }

// Outlines are simplified in batches of about this many points, which fit in the fastest cache.
const batch_size = 2048

// This many jogs are smoothed at a time.
const lanes = contour.spare_jogs

// No corner's x or y may be more than this, so that two add up to a spot's.
const max_place = (1 << 13) - 1
const x_bits: Corner = max_place
const y_bits: Corner = max_place * contour.next_row

// This only holds scratch space.
pub type Tracer { walker: Walker, batch: Batch }

// Only the first `count` of the points are in use. They're packed as corners are, but count in
// halves.
type Batch {
  packed: List<u32> = [],
  points: List<Spot> = [],
  count: Size = 0,
  outlines: List<Outline> = [],
  stretches: List<Stretch> = [],  // There's one for each outline that isn't known.
  simplifier: Simplifier = Simplifier.new(),
  seen: Memo = Memo.new(),
}

data Outline { first_jog: Corner, sighting: Sighting }

pub fn Tracer.new() -> Tracer { Tracer { walker: Walker.new(), batch: Batch {} } }

// Adds each outline. It ends where it starts, and has the inside on its left.
pub fn Tracer.add_outlines(edit self, area: Bitmap, edit out: Paths) {
  require area.width <= max_place, area.height <= max_place

  edit batch = @batch
  @walker.each_contour(area, (jogs, count) => {
    sighting = batch.seen.look_up(jogs, count)
    batch.outlines.push(Outline { first_jog: jogs[0], sighting })
    if sighting is not :known(_) { batch.add_smoothed(jogs, count) }
    if batch.count >= batch_size { batch.simplify(edit out) }
  })

  if not batch.outlines.is_empty() { batch.simplify(edit out) }
}

// A step of one sample is part of a slope, so it's replaced by its midpoint. Other corners are
// real. Each jog has a corner at each end.
simd fn Batch.add_smoothed(edit self, jogs: [Corner], total: Size) {
  room = @count + 2 * (total + lanes) + simplify.padding
  if @packed.size < room { @packed.grow_to(room, 0) }

  var count = @count
  for at in 0..total by lanes {
    (before, own, after) = (lanes_at(jogs, at), lanes_at(jogs, at + 1), lanes_at(jogs, at + 2))
    used = i32(min(total - at, lanes))
    var starts = [u32(0); lanes], ends = [u32(0); lanes]
    var keeps_start = [u32(0); lanes], keeps_end = [u32(0); lanes]
    for k in 0..lanes {
      start = (before[k] & x_bits) | (own[k] & y_bits)
      (end, next) = (own[k] & (x_bits | y_bits), (own[k] & x_bits) | (after[k] & y_bits))
      is_short = distance(start, end) == 1
      is_short_before = distance(before[k] & y_bits, own[k] & y_bits) == contour.next_row
      is_short_after = distance(end, next) == contour.next_row
      starts[k] = start + (if is_short { end } else { start })
      ends[k] = end + (if is_short_after { next } else { end })
      keeps_start[k] = if (i32(k) < used) & (is_short | (not is_short_before)) { 1 } else { 0 }
      keeps_end[k] = if (i32(k) < used) & (is_short_after | (not is_short)) { 1 } else { 0 }
    }

    edit out = @packed[count..count + 2 * lanes]
    var added = 0
    for k in 0..lanes {
      out[added] = starts[k]
      added += keeps_start[k]
      out[added] = ends[k]
      added += keeps_end[k]
    }

    count += added
  }

  @packed[count] = @packed[@count]
  @stretches.push(Stretch { first: u32(@count), last: u32(count) })
  @count = count + 1
}

inline fn lanes_at(jogs: [Corner], at: Size) -> [Corner; lanes] {
  var row = [u32(0); lanes]
  near = jogs[at..at + lanes]
  for k in 0..lanes { row[k] = near[k] }
  row
}

inline fn distance(a: u32, b: u32) -> u32 { max(a, b) - min(a, b) }

simd fn Batch.simplify(edit self, edit out: Paths) {
  size = @count + simplify.padding
  @packed.grow_to(size, 0)
  @points.grow_to(size, spot(0, 0))
  edit points = @points[..size]
  for at, both in @packed[..size] {
    points[at] = Spot {
      x: i16(both & (2 * max_place + 1)),
      y: i16((both >> 16) & (2 * max_place + 1)),
    }
  }

  @simplifier.choose(points, @stretches)
  var next = 0
  for Outline { first_jog, sighting } in @outlines {
    origin = spot(2 * (first_jog & x_bits), 2 * (first_jog / contour.next_row))
    if sighting is :known(id) {
      @seen.add_path(id, origin, edit out)
      continue
    }

    @simplifier.add_path(points, @stretches[next], edit out)
    next += 1
    if sighting is :to_learn(id) { @seen.learn(id, origin, out.last()) }
  }

  @seen.make_room()
  @count = 0
  @stretches.clear()
  @outlines.clear()
}
