// Finds the outlines of a bitmap, as closed paths with few points.

import ./bitmap { Bitmap }
import ./path { Paths, Spot, spot }
import ./simplify { Simplifier, Stretch }

// Outlines are simplified in batches of about this many points, which fit in the fastest cache.
const batch_size = 2048

// This only holds scratch space.
pub type Tracer {
  untraced: Bitmap,
  corners: List<Spot> = [],
  points: List<Spot> = [],
  outlines: List<Stretch> = [],
  simplifier: Simplifier = Simplifier.new(),
}

pub fn Tracer.new(width: Size, height: Size) -> Tracer {
  Tracer { untraced: Bitmap.new(width, height) }
}

// Adds each outline. It ends where it starts, and has the inside on its left.
pub fn Tracer.add_outlines(edit self, area: Bitmap, edit out: Paths) {
  @untraced.mark_left_edges(area)
  for y in 0..area.height {
    var x = 0
    while @untraced.first_in_row(x, y) is some(found) {
      x = found
      @follow(area, x, y)
      @smooth()
      if @points.size >= batch_size { @simplify(edit out) }
    }
  }

  @simplify(edit out)
}

// Walks between the samples that are inside and those that aren't, and lists the corners. It starts
// as if it had just come down the outline's lowest left edge, where there has to be a corner.
fn Tracer.follow(edit self, area: Bitmap, start_x: Int, start_y: Int) {
  @corners.clear()
  var x = start_x, y = start_y, dx = 0, dy = -1
  loop {
    has_ahead_left = area.has(x + ((dx - dy) >> 1), y + ((dy + dx) >> 1))
    has_ahead_right = area.has(x + ((dx + dy) >> 1), y + ((dy - dx) >> 1))
    if has_ahead_right or not has_ahead_left {
      @corners.push(spot(2 * x, 2 * y))
      (dx, dy) = if has_ahead_left { (dy, -dx) } else { (-dy, dx) }
    }

    x += dx
    y += dy
    if dy == -1 {
      @untraced.remove(x, y)
      if x == start_x and y == start_y { return }
    }
  }
}

// A step of one sample is part of a slope, so it's replaced by its midpoint. Other corners are
// real.
fn Tracer.smooth(edit self) {
  first = @points.size
  var before = @corners[@corners.size - 1]
  for at, corner in @corners {
    after = @corners[if at + 1 == @corners.size { 0 } else { at + 1 }]
    if is_one_step(corner, after) {
      @points.push(Spot { x: (corner.x + after.x) / 2, y: (corner.y + after.y) / 2 })
    } else if not is_one_step(before, corner) {
      @points.push(corner)
    }

    before = corner
  }

  @outlines.push(Stretch { first: u32(first), last: u32(@points.size) })
  @points.push(@points[first])
}

fn is_one_step(a: Spot, b: Spot) -> Bool { (a.x - b.x).abs() + (a.y - b.y).abs() == 2 }

fn Tracer.simplify(edit self, edit out: Paths) {
  @points.grow_by(simplify.padding, spot(0, 0))
  @simplifier.add_paths(@points, @outlines, edit out)
  @points.clear()
  @outlines.clear()
}
