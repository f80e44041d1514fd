// Where there's room for the middle of a line of support, in one layer after another.

import cli
import ./bitmap { Bitmap }
import ./grid { Grid }
import ./overhang { Finder }
import ./space { Bounds }

// With `bed`, support never stands on the part.
pub type Supports = off | bed | all

pub Supports is cli.Cli { off as "none" }

// `here` has the samples with room in the current layer, and `below` those in the one before.
pub type Room {
  supports: Supports,
  in_bounds: Bitmap,
  pub readonly here: Bitmap,
  pub readonly below: Bitmap,
  scratch: Bitmap,
  layers: Size = 0,
}
  claim @layers == 0 or @here.is_within(@in_bounds)

// It starts below the first layer, where there's no room.
pub fn Room.new(bounds: Bounds, grid: Grid, supports: Supports) -> Room {
  require supports is not :off, grid.pitch > 0
  claim every x: Int, y: Int {
    if result.in_bounds.is_set(x, y) {
      grid.first.x + x * grid.pitch < bounds.high.x
        and grid.first.y + y * grid.pitch < bounds.high.y
    }
  }

  blank = Bitmap.new(grid.columns, grid.rows)
  var in_bounds = blank
  in_bounds.become_block(
    (bounds.high.x - grid.first.x).ceil_div(grid.pitch),
    (bounds.high.y - grid.first.y).ceil_div(grid.pitch),
  )

  Room { supports, in_bounds, here: blank, below: blank, scratch: blank }
}

// Goes up a layer, to the one that would hold the finder's overhangs.
pub fn Room.rise(edit self, finder: Finder) {
  claim every x: Int, y: Int {
    if @here.is_set(x, y) { finder.is_clear(x, y) }
  }

  claim if @supports is :bed and old @layers > 0 { @here.is_within(old @here) }
  claim @layers == old @layers + 1 and identical(@in_bounds, old @in_bounds)

  swap(edit @here, edit @below)
  if @supports is :bed and @layers > 0 {
    finder.keep_clear(@below, edit @scratch, edit @here)
  } else {
    finder.keep_clear(@in_bounds, edit @scratch, edit @here)
  }

  @layers += 1
}
