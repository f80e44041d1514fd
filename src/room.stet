// Where there's room for the middle of a line of support, in one layer after another.

import cli
import ./bitmap { Bitmap }
import ./grid { Grid }
import ./overhang { Finder }
import ./space { Bounds }

// With `bed`, support never stands on the part.
pub type Supports = off | bed | all

pub Supports is cli.Cli { off as "none" }

// `here` has the samples with room in the current layer, and `below` those in the one before.
pub type Room {
  supports: Supports,
  in_bounds: Bitmap,
  pub readonly here: Bitmap,
  pub readonly below: Bitmap,
  scratch: Bitmap,
  layers: Size = 0,
}

// It starts below the first layer, where there's no room.
pub fn Room.new(bounds: Bounds, grid: Grid, supports: Supports) -> Room {
  require supports is not :off

  blank = Bitmap.new(grid.columns, grid.rows)
  var in_bounds = blank
  in_bounds.become_block(
    (bounds.high.x - grid.first.x).ceil_div(grid.pitch),
    (bounds.high.y - grid.first.y).ceil_div(grid.pitch),
  )

  Room { supports, in_bounds, here: blank, below: blank, scratch: blank }
}

// Goes up a layer, to the one that would hold the finder's overhangs.
pub fn Room.rise(edit self, finder: Finder) {
  swap(edit @here, edit @below)
  if @supports is :bed and @layers > 0 {
    finder.keep_clear(@below, edit @scratch, edit @here)
  } else {
    finder.keep_clear(@in_bounds, edit @scratch, edit @here)
  }

  @layers += 1
}
