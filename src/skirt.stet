// Plans the skirt: loops around the part's bounds, which get the nozzle flowing before the part.

import ./path { Paths, Spot, spacing, spot }
import ./printer { line_width, space_size }
import ./space { Bounds }

pub type Loops = Int where 0 <= it <= 10

// The middle of the innermost line is this many micrometers outside the bounds.
const clearance = 3000

const spots_per_line = line_width / spacing

// A rectangle's corners in the order that they're visited, which ends with the first.
pub type Loop = [Spot; 5]

// The outermost loop is first, and it's `reach` spots outside the bounds.
pub data Skirt { reach: Size, loops: List<Loop> }

pub fn Skirt.paths(self) -> Paths {
  var out = Paths.new()
  for corners in @loops {
    for corner in corners { out.push(corner) }
    out.end_path()
  }

  out
}

// The bounds are to be centered on the bed. It leaves out the loops that would then be off it.
pub fn plan(bounds: Bounds, wanted: Loops) -> Skirt {
  require not bounds.is_empty()

  // It has the loops that are wanted, up to the first that would be off the bed.
  claim result.loops.size <= wanted
  claim result.loops.size == wanted
    or max(bounds.high.x - bounds.low.x, bounds.high.y - bounds.low.y)
        + 2 * (3000 + 400 * result.loops.size)
      > 250_000

  claim every corners in result.loops {
    every at in 0..4 { is_safe(corners[at], corners[at + 1], bounds) }
  }

  (width, depth) = (Int(bounds.high.x) - bounds.low.x, Int(bounds.high.y) - bounds.low.y)
  room = (space_size - max(width, depth)) / 2
  if wanted == 0 or room < clearance { return Skirt { reach: 0, loops: [] } }

  count = min(wanted, (room - clearance) / line_width + 1)
  reach = clearance / spacing + (count - 1) * spots_per_line

  // Rounding down keeps the far sides on the bed whenever the near ones are.
  (right, back) = (width / spacing, depth / spacing)
  loops = List.filled_by(count, at => {
    outside = reach - at * spots_per_line
    rectangle(-outside, -outside, right + outside, back + outside)
  })

  Skirt { reach, loops }
}

// Whether a move stays on the bed, and stays more than 2.95 mm beyond one side of the bounds.
spec fn is_safe(from: Spot, to: Spot, bounds: Bounds) -> Bool {
  (width, depth) = (bounds.high.x - bounds.low.x, bounds.high.y - bounds.low.y)
  (least_x, most_x) = (25 * min(from.x, to.x), 25 * max(from.x, to.x))
  (least_y, most_y) = (25 * min(from.y, to.y), 25 * max(from.y, to.y))
  (left, front) = ((250_000 - width) / 2, (250_000 - depth) / 2)
  0 <= left + least_x
    and left + most_x <= 250_000
    and 0 <= front + least_y
    and front + most_y <= 250_000
    and (most_x < -2950 or least_x > width + 2950 or most_y < -2950 or least_y > depth + 2950)
}

fn rectangle(left: Int, front: Int, right: Int, back: Int) -> Loop {
  [spot(left, front), spot(right, front), spot(right, back), spot(left, back), spot(left, front)]
}
