// Reads the runs of an area that lines of support could follow. Those are a line's width apart.

import ./bitmap { Bitmap }
import ./grid { Grid, samples_per_line }
import ./infill { Lines }
import ./runs { Run }

// `first_row` is the frontmost that may have pillars.
pub type Tracks { first_row: Size, lines: Lines, reader: runs.Reader = runs.Reader.new() }

pub fn Tracks.new(grid: Grid, first_row: Size) -> Tracks {
  Tracks { first_row, lines: Lines.new(grid.columns, grid.rows, true) }
}

// These are in the rows that may have pillars.
pub fn Tracks.along_x(edit self, area: Bitmap) -> List<Run> {
  if area.is_empty() { return [] }
  var found = List<Run>()
  @reader.add_runs(area.squares, @first_row, samples_per_line, edit found)
  found
}

// These are on the lines of a roof.
pub fn Tracks.along_y(edit self, area: Bitmap) -> List<Run> {
  if area.is_empty() { return [] }
  @lines.take_from(area)
  @lines.runs(edit @reader)
}
