// Finds the outlines of a bitmap, as closed paths with few points.

import ./bitmap { Bitmap }

// A place in a layer, in halves of a sample's width. The sample (0, 0) reaches from 0 to 2.
pub data Spot { x: Int, y: Int }

// Leaving a point out may move a path by this many halves of a sample.
const tolerance = 1.5

// This only holds scratch space.
pub type Tracer {
  untraced: Bitmap,
  corners: List<Spot> = [],
  points: List<Spot> = [],
  pending: List<Size> = [],
  path: List<Spot> = [],
}

pub fn Tracer.new(width: Size, height: Size) -> Tracer {
  Tracer { untraced: Bitmap.new(width, height) }
}

// Visits each outline. It ends where it starts, and has the inside on its left.
pub fn Tracer.each_outline<E>(edit self, area: Bitmap, visit: fn([Spot]) fails E) {
  @untraced.mark_left_edges(area)
  for y in 0..area.height {
    var x = 0
    while @untraced.first_in_row(x, y) is some(found) {
      x = found
      @follow(area, x, y)
      @smooth()
      @simplify()
      visit(@path)
    }
  }
}

// Walks between the samples that are inside and those that aren't, and lists the corners. It starts
// as if it had just come down the outline's lowest left edge, where there has to be a corner.
fn Tracer.follow(edit self, area: Bitmap, start_x: Int, start_y: Int) {
  @corners.clear()
  var x = start_x, y = start_y, dx = 0, dy = -1
  loop {
    has_ahead_left = area.has(x + ((dx - dy) >> 1), y + ((dy + dx) >> 1))
    has_ahead_right = area.has(x + ((dx + dy) >> 1), y + ((dy - dx) >> 1))
    if has_ahead_right or not has_ahead_left {
      @corners.push(Spot { x: 2 * x, y: 2 * y })
      (dx, dy) = if has_ahead_left { (dy, -dx) } else { (-dy, dx) }
    }

    x += dx
    y += dy
    if dy == -1 {
      @untraced.remove(x, y)
      if x == start_x and y == start_y { return }
    }
  }
}

// A step of one sample is part of a slope, so it's replaced by its midpoint. Other corners are
// real.
fn Tracer.smooth(edit self) {
  @points.clear()
  var before = @corners[@corners.size - 1]
  for at, corner in @corners {
    after = @corners[if at + 1 == @corners.size { 0 } else { at + 1 }]
    if is_one_step(corner, after) {
      @points.push(Spot { x: (corner.x + after.x) / 2, y: (corner.y + after.y) / 2 })
    } else if not is_one_step(before, corner) {
      @points.push(corner)
    }

    before = corner
  }

  @points.push(@points[0])
}

fn is_one_step(a: Spot, b: Spot) -> Bool { (a.x - b.x).abs() + (a.y - b.y).abs() == 2 }

// This is the Douglas-Peucker method: split a line at the point that strays most, until none does.
fn Tracer.simplify(edit self) {
  @path.clear()
  @path.push(@points[0])
  @pending.push(@points.size - 1)
  var start = 0
  while @pending.last() is some(end) {
    if worst_stray(@points[start..end + 1]) is some(stray) {
      @pending.push(start + stray)
    } else {
      @path.push(@points[end])
      start = end
      _ = @pending.pop()
    }
  }
}

// Finds the point that's farthest from the line between the first and the last, if it's too far.
fn worst_stray(points: [Spot]) -> Size? {
  (first, last) = (points[0], points[points.size - 1])
  (dx, dy) = (last.x - first.x, last.y - first.y)
  length_squared = dx * dx + dy * dy
  per_length = if first == last { 0.0 } else { 1.0 / F64(length_squared) }
  var worst: Size? = none, farthest = tolerance * tolerance
  for at in 1..points.size - 1 {
    (x, y) = (points[at].x - first.x, points[at].y - first.y)
    along = F64((x * dx + y * dy).clamp(0, length_squared)) * per_length
    (off_x, off_y) = (F64(x) - along * F64(dx), F64(y) - along * F64(dy))
    distance = off_x * off_x + off_y * off_y
    if distance > farthest { (worst, farthest) = (at, distance) }
  }

  worst
}
