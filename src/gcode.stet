// Writes a part's paths as instructions for the printer.

import ./flagged { Flagged }
import ./inspector { Inspector }
import ./job { Job, Unprintable, fits }
import ./moves { Layout, Writer }
import ./path { Paths, Spot, spacing }
import ./printer
import ./grid { sample_width }
import ./skirt { Skirt }
import ./space { Bounds }
import ./support { Plan }
import ./toolpath { Layer }

pub const opening = "; sliced by flatslice\nG21\nG90\nM83\nM190 S60\nM109 S205\nG28\n"
const closing = "M104 S0\nM140 S0\nM84\n"

// `gaps` counts the layers that have none of the part, between the lowest and highest that do.
// `loops` counts those of the skirt that fit on the bed. `thin` is the percentage of the part
// that's too thin to print, if that's enough to warn of. `in_midair` has the layers where a piece
// starts in midair.
pub data Report {
  layers: Int,
  gaps: Int,
  unheld: Flagged?,
  loops: Size = 0,
  thin: Int? = none,
  in_midair: Flagged? = none,
}

// Centers the part on the bed, and stands it on its lowest layer that has anything to print.
// `fetch` gives the layers, as it does for `toolpath.each_path`. With supports, it first gives them
// all for `support.plan`.
pub fn write<E>(job: Job, fetch: fn(edit Layer) -> Bool, add: fn([u8]) fails E) -> Report
    fails E | Unprintable {
  require fits(job.bounds, job.grid), job.grid.layer_height > 0

  // Nothing else is written but layers and their paths, and the nozzle is only homed before those.
  claim before Writer.add_text(_, text, _) {
    text == closing or (text == opening and Writer.add_path never called)
  }

  plan = support.plan(job, fetch)
  priming = skirt.plan(job.bounds, job.loops)
  var inspector = Inspector.new(job, plan), output = Output.new(job, priming, plan)
  output.writer.add_text(opening, add)
  toolpath.each_path(
    job.grid,
    job.style,
    (edit layer) => inspector.inspect(edit layer, fetch),
    (layer, spots, samples) => {
      invariant output.writer.height == output.layers * job.grid.layer_height

      output.add_path(layer, spots, samples, add)
    },
  )

  if output.layers == 0 { fail Unprintable.too_thin }
  output.writer.add_text(closing, add)
  output.writer.flush(add)
  Report {
    layers: output.layers,
    gaps: output.gaps,
    unheld: inspector.unheld,
    loops: priming.loops.size,
    thin: inspector.total.warning(),
    in_midair: inspector.in_midair,
  }
}

fn centered_on_the_bed(job: Job) -> Layout {
  (Bounds { low, high }, height) = (job.bounds, job.grid.layer_height)
  Layout {
    left: (printer.space_size - (high.x - low.x)) / 2,
    front: (printer.space_size - (high.y - low.y)) / 2,
    spacing,
    filament_per_length: F64(printer.line_width * height) / 1e9 / printer.filament_area,
    filament_per_sample: F64(sample_width * sample_width * height) / 1e9 / printer.filament_area,
  }
}

// Numbers the layers as their paths come, and starts each with any skirt and support. `lowest` is
// the layer of the grid that's layer 1 in the G-code, and `layers` and `gaps` are as in a Report.
type Output {
  writer: Writer,
  layer_height: Size,
  skirt: Paths,
  plan: read Plan,
  support: Paths = Paths.new(),
  lowest: Size = 0,
  layers: Size = 0,
  gaps: Size = 0,
}

fn Output.new(job: Job, priming: Skirt, plan: Plan) -> Output {
  corner = path.spot(2 * job.grid.columns, 2 * job.grid.rows)
  Output {
    writer: Writer.new(centered_on_the_bed(job), corner, priming.reach),
    layer_height: job.grid.layer_height,
    skirt: priming.paths(),
    plan,
  }
}

// Adds one of the part's paths, which is in that layer of the grid.
inline fn Output.add_path<E>(
  edit self,
  layer: Size,
  spots: [Spot],
  samples: [u32]?,
  add: fn([u8]) fails E,
) {
  proved require @writer.height == @layers * @layer_height,
    @layer_height > 0,
    (layer + 1) * @layer_height <= printer.space_size
  claim if succeeds { @writer.height == @layers * @layer_height }

  if @layers == 0 { @lowest = layer }
  number = layer - @lowest + 1
  if number > @layers { @rise_to(number, add) }
  @writer.add_path(spots, samples, add)
}

fn Output.rise_to<E>(edit self, number: Size, add: fn([u8]) fails E) {
  proved require @writer.height == @layers * @layer_height, @layer_height > 0
  proved require @layers < number, number * @layer_height <= printer.space_size
  claim if succeeds {
    @writer.height == @layers * @layer_height and @layers == number
  }

  // A layer on the way has none of the part, but it may have support.
  for next in @layers + 1..number + 1 {
    @plan.paths_in(next, edit @support)
    if next < number and @support.is_empty() { continue }
    @writer.start_layer(next, next * @layer_height, add)
    if next == 1 { @writer.add_extra(:skirt, @skirt, add) }
    @writer.add_extra(:support, @support, add)
  }

  @gaps += number - @layers - 1
  @layers = number
}
