// Writes a part's paths as instructions for the printer.

import ./infill
import ./moves { Layout, Writer }
import ./path
import ./printer
import ./grid { Grid }
import ./space { Bounds }
import ./toolpath { Layer, Style }
import ./units { Millimeters }

const pitch = printer.line_width / infill.samples_per_line

const opening = "; sliced by flatslice\nG21\nG90\nM83\nM190 S60\nM109 S205\nG28\n"
const closing = "M104 S0\nM140 S0\nM84\n"

// This is in micrometers. A layer can't be taller than the nozzle is wide.
pub type LayerHeight = i32 where 50 <= it <= printer.line_width

pub table Unprintable | message: Str {
  too_large           | "the part doesn't fit in the printer, which takes 250 mm each way"
  too_thin            | "the part has nothing that's thick enough to print"
}

// `gaps` counts the layers that have nothing to print, between the lowest and highest that do.
pub data Job { layers: Int, gaps: Int }

pub fn grid_for(bounds: Bounds, layer_height: LayerHeight) -> Grid {
  Grid.over(bounds, pitch, layer_height)
}

pub fn check_fit(bounds: Bounds, layer_height: LayerHeight) {
  if not fits(bounds, layer_height) { fail Unprintable.too_large }
}

// Centers the part on the bed, and stands it on its lowest layer that has anything to print.
// `fetch` gives the layers, as it does for `toolpath.each_path`.
pub fn write<E>(
  bounds: Bounds,
  layer_height: LayerHeight,
  style: Style,
  fetch: fn(edit Layer) -> Bool,
  add: fn([u8]) fails E,
) -> Job fails E | Unprintable {
  require fits(bounds, layer_height)

  grid = grid_for(bounds, layer_height)
  layout = Layout {
    left: (printer.space_size - (bounds.high.x - bounds.low.x)) / 2,
    front: (printer.space_size - (bounds.high.y - bounds.low.y)) / 2,
    spacing: pitch / 2,
    filament_per_length: F64(printer.line_width * layer_height) / 1e9 / printer.filament_area,
  }

  var writer = Writer.new(layout, path.spot(2 * grid.columns, 2 * grid.rows))
  writer.add_text(opening, add)
  var lowest: Int? = none, job = Job { layers: 0, gaps: 0 }
  toolpath.each_path(grid, style, fetch, (layer, spots) => {
    if lowest is none { lowest = layer }
    number = layer - (lowest else layer) + 1
    if number > job.layers {
      job = Job { layers: number, gaps: job.gaps + number - job.layers - 1 }
      z = Millimeters.units(number * layer_height)
      writer.add_text("; layer {number}\nG0 Z{z.text()}{moves.travel_speed}", add)
    }

    writer.add_path(spots, add)
  })

  if job.layers == 0 { fail Unprintable.too_thin }
  writer.add_text(closing, add)
  writer.flush(add)
  job
}

fn fits(bounds: Bounds, layer_height: LayerHeight) -> Bool {
  Bounds { low, high } = bounds

  // A layer is printed to its full height if the part reaches its middle.
  height = (high.z - low.z - layer_height / 2).round_up(layer_height)
  max(max(high.x - low.x, high.y - low.y), height) <= printer.space_size
}
