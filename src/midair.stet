// Finds the pieces of a layer that start in midair. Only the overhang is gone through, as that's
// usually small. A connected area of it is a whole piece, unless more of the part is beside it.

import ./bitmap { Bitmap, bits_between, square_size }
import ./footprint { Footprint }
import ./grid { Grid }
import ./runs { Run }

// A piece has room for a wall. Anything narrower is a crumb that a wall's corner reaches.
const narrowest_piece = 2 * bitmap.shrink_radius + 1

// What's within 0.25 mm of a sample is in one of these rectangles, which go so many samples each
// way.
const roof_reach = [(5, 0), (4, 3), (3, 4), (0, 5)]

// This holds scratch space. `links` leads from each run to an earlier one in the same area, and at
// last to the area's first run, which is linked to itself.
pub type Search {
  overhang: Bitmap,
  reader: runs.Reader = runs.Reader.new(),
  rows: List<Run> = [],
  links: List<u32> = [],
  is_loose: List<Bool> = [],
}

pub fn Search.new(grid: Grid) -> Search { Search { overhang: Bitmap.new(grid.columns, grid.rows) } }

// Whether a piece of the part is all overhang, and has none of the lines of roof under it.
pub fn Search.finds_piece(edit self, part: Bitmap, below: Footprint, roofs: [Run]) -> Bool {
  @overhang.clip_from(part, :outside, below.near)
  @rows.clear()
  @reader.add_runs(@overhang.squares, 0, 1, edit @rows)
  @link_runs()

  @is_loose.clear()
  @is_loose.grow_to(@rows.size, false)
  for at, run in @rows {
    @links[at] = @links[@links[at]]
    if run.last - run.first + 1 >= narrowest_piece { @is_loose[@links[at]] = true }
  }

  for at, run in @rows {
    edit is_loose = @is_loose[@links[at]]
    if is_loose and (is_joined(run, part, below.near) or has_roof(run, roofs)) { is_loose = false }
  }

  @is_loose.has(true)
}

// Runs are in the same area if they're in neighboring rows, and share a column.
fn Search.link_runs(edit self) {
  @links.clear()
  var start = 0
  for at, run in @rows {
    @links.push(u32(at))
    while (Int(@rows[start].line), @rows[start].last) < (run.line - 1, run.first) { start += 1 }
    for other in start..at {
      if @rows[other].line == run.line or @rows[other].first > run.last { break }
      (a, b) = (first_in_area(edit @links, u32(other)), first_in_area(edit @links, u32(at)))
      @links[max(a, b)] = min(a, b)
    }
  }
}

// It shortens the links on its way.
fn first_in_area(edit links: [u32], from: u32) -> u32 {
  var at = from
  while links[at] != at {
    links[at] = links[links[at]]
    at = links[at]
  }

  at
}

// Whether a run of overhang is beside some of the part that isn't overhang.
fn is_joined(run: Run, part: Bitmap, near: Bitmap) -> Bool {
  (y, first, last) = (Int(run.line), Int(run.first), Int(run.last))
  if part.has(first - 1, y) or part.has(last + 1, y) { return true }
  for column in first / square_size..=last / square_size {
    beside = (part.word(column, y - 1) & near.word(column, y - 1))
      | (part.word(column, y + 1) & near.word(column, y + 1))
    left = column * square_size
    if beside & bits_between(first - left, last + 1 - left) != 0 { return true }
  }

  false
}

// The run is along x, and the roof's lines are along y.
fn has_roof(run: Run, roofs: [Run]) -> Bool {
  roof_reach.any(((dx, dy)) => {
    runs.has_any(roofs, run.first - dx, run.last + dx, run.line - dy, run.line + dy)
  })
}
