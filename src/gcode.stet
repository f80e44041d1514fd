// Writes a part's paths as instructions for the printer.

import ./flagged { Flagged }
import ./inspector { Inspector }
import ./job { Job, Unprintable, fits }
import ./moves { Layout, Writer }
import ./path { Paths, spacing }
import ./printer
import ./grid { sample_width }
import ./skirt
import ./support
import ./toolpath { Layer }

const opening = "; sliced by flatslice\nG21\nG90\nM83\nM190 S60\nM109 S205\nG28\n"
const closing = "M104 S0\nM140 S0\nM84\n"

// `gaps` counts the layers that have none of the part, between the lowest and highest that do.
// `loops` counts those of the skirt that fit on the bed. `thin` is the percentage of the part
// that's too thin to print, if that's enough to warn of. `in_midair` has the layers where a piece
// starts in midair.
pub data Report {
  layers: Int,
  gaps: Int,
  unheld: Flagged?,
  loops: Size = 0,
  thin: Int? = none,
  in_midair: Flagged? = none,
}

// Centers the part on the bed, and stands it on its lowest layer that has anything to print.
// `fetch` gives the layers, as it does for `toolpath.each_path`. With supports, it first gives them
// all for `support.plan`.
pub fn write<E>(job: Job, fetch: fn(edit Layer) -> Bool, add: fn([u8]) fails E) -> Report
    fails E | Unprintable {
  require fits(job.bounds, job.grid), job.grid.layer_height > 0

  // Nothing else is written but layers and their paths, and the nozzle is only homed before those.
  claim before Writer.add_text(_, text, _) {
    text == closing or (text == opening and Writer.add_path never called)
  }

  Job { bounds, grid, style, loops, .. } = job
  layer_height = grid.layer_height
  plan = support.plan(job, fetch)
  priming = skirt.plan(bounds, loops)
  layout = Layout {
    left: (printer.space_size - (bounds.high.x - bounds.low.x)) / 2,
    front: (printer.space_size - (bounds.high.y - bounds.low.y)) / 2,
    spacing,
    filament_per_length: F64(printer.line_width * layer_height) / 1e9 / printer.filament_area,
    filament_per_sample: F64(sample_width * sample_width * layer_height) / 1e9
      / printer.filament_area,
  }

  var writer = Writer.new(layout, path.spot(2 * grid.columns, 2 * grid.rows), priming.reach)
  writer.add_text(opening, add)
  var lowest: Size = 0, layers: Size = 0, gaps: Size = 0
  var inspector = Inspector.new(job, plan), supporting = Paths.new()
  toolpath.each_path(
    grid,
    style,
    (edit next) => inspector.inspect(edit next, fetch),
    (layer, spots, samples) => {
      invariant writer.height == layers * layer_height and layers >= 0

      if layers == 0 { lowest = layer }
      number = layer - lowest + 1
      if number > layers {
        // A layer on the way has none of the part, but it may have support.
        for next in layers + 1..number + 1 {
          plan.paths_in(next, edit supporting)
          if next < number and supporting.is_empty() { continue }
          writer.start_layer(next, next * layer_height, add)
          if next == 1 { writer.add_extra(:skirt, priming.paths(), add) }
          writer.add_extra(:support, supporting, add)
        }

        (layers, gaps) = (number, gaps + number - layers - 1)
      }

      writer.add_path(spots, samples, add)
    },
  )

  if layers == 0 { fail Unprintable.too_thin }
  writer.add_text(closing, add)
  writer.flush(add)
  Report {
    layers,
    gaps,
    unheld: inspector.unheld,
    loops: priming.loops.size,
    thin: inspector.total.warning(),
    in_midair: inspector.in_midair,
  }
}
