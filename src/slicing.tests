// Ways to slice a script without the command, for the tests of several modules.

import cores
import ./bounds { tight_bounds }
import ./crew { Board, Helpers, Schedule, Worker }
import ./gcode { Report }
import ./grid { Grid }
import ./helpers { tree_of }
import ./job { Job, LayerHeight, Unprintable }
import ./model { Model }
import ./path { Spot }
import ./printer { Printer }
import ./room { Supports }
import ./skirt { Loops }
import ./toolpath { Layer, Style }
import ./tree

pub const solid = Style { walls: 2, skin: 2, infill: 100 }

// Plans the layers on so many cores, and gives `use` the function that fetches each in turn.
pub fn with_layers<R: Copy + Owned, E: Copy>(
  root: [u8],
  job: Job,
  core_count: Int,
  use: fn(fn(edit Layer) -> Bool) -> R fails E,
) -> R fails E {
  part = Model.of(copy root) catch _ { panic("the tree is well-formed") }
  with Board = Schedule.new(root, job, core_count), Helpers = cores.Crew<()>.new() {
    cores.with_threads(
      Helpers,
      () => {
        var worker = Worker.start(part, job)
        use((edit layer) => worker.fetch(edit layer))
      },
      _ => crew.help(part, job),
    )
  }
}

// A path, with its layer's number and any samples that it lays.
pub data Laid { layer: Size, spots: List<Spot>, samples: List<u32> }

// The grid may be any, and not only one that `slice` would use.
pub fn paths_of(root: [u8], grid: Grid, style: Style, core_count: Int = 1) -> List<Laid> {
  job = Job { bounds: tree.bounds(root), grid, style, supports: :off, loops: 0 }
  with_layers(root, job, core_count, fetch => {
    var found = List<Laid>()
    toolpath.each_path(grid, style, fetch, (layer, spots, samples) => {
      found.push(Laid { layer, spots: copy spots, samples: copy (samples else []) })
    })

    found
  })
}

pub fn gcode_of(
  text: Str,
  layer_height: LayerHeight,
  style: Style,
  supports: Supports = :off,
  loops: Loops = 0,
  core_count: Int = 1,
) -> (Text, Report) {
  root = tree_of(text)
  bounds = tight_bounds(root)
  if bounds.is_empty() { fail Unprintable.too_thin }
  job = Job.new(bounds, layer_height, style, supports, loops)
  job.check_fit()
  with_layers(root, job, core_count, fetch => {
    var out = List<u8>()
    report = gcode.write(job, fetch, bytes => out.extend(bytes))
    (out.utf8_lossy(), report)
  })
}

pub fn print(gcode: Str) -> Printer {
  var machine = Printer.new()
  for line in gcode.lines() { _ = machine.obey(line) }
  machine.finish()
  machine
}
