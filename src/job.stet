// A part's bounds and the options to slice it with, and whether it fits the printer.

import ./grid { Grid, sample_width }
import ./printer
import ./room { Supports }
import ./skirt { Loops }
import ./space { Bounds }
import ./toolpath { Style }
import ./units { mm }

// This is in micrometers. A layer can't be taller than the nozzle is wide.
pub type LayerHeight = i32 where 50 <= it <= printer.line_width

pub type Unprintable = too_large(Bounds) | too_thin

pub fn Unprintable.message(self) -> Text {
  match self {
    :too_large(Bounds { low, high }) => {
      sizes = "{mm(high.x - low.x)} by {mm(high.y - low.y)} by {mm(high.z - low.z)}"
      "the part's bounds, {sizes} mm, don't fit in the printer, which takes 250 mm each way"
    }
    :too_thin => "the part has nothing that's thick enough to print"
  }
}

// The grid has the layers' height.
pub data Job { bounds: Bounds, grid: Grid, style: Style, supports: Supports, loops: Loops }

pub fn Job.new(
  bounds: Bounds,
  layer_height: LayerHeight,
  style: Style,
  supports: Supports = :off,
  loops: Loops = 0,
) -> Job {
  Job { bounds, grid: grid_for(bounds, layer_height), style, supports, loops }
}

pub fn Job.check_fit(self) {
  if not fits(@bounds, @grid) { fail Unprintable.too_large(@bounds) }
}

// A layer is printed to its full height if the part reaches its middle. So this leaves out a top
// layer that it doesn't, unless that's the only one.
pub fn grid_for(bounds: Bounds, layer_height: LayerHeight) -> Grid {
  layers = (bounds.high.z - bounds.low.z - layer_height / 2).ceil_div(layer_height)
  Grid { ..Grid.over(bounds, sample_width, layer_height), layers: max(layers, 1) }
}

// It's the height of the grid's whole layers that has to fit.
pub fn fits(bounds: Bounds, grid: Grid) -> Bool {
  Bounds { low, high } = bounds
  height = grid.layers * grid.layer_height
  max(max(high.x - low.x, high.y - low.y), height) <= printer.space_size
}
