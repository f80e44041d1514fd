// The commands. Only this file reads and writes files.

import cli
import cores
import io
import system
import ./bounds { tight_bounds }
import ./crew { Board, Helpers, Schedule, Worker }
import ./gcode
import ./infill { Percent }
import ./job { Job, Unprintable }
import ./model { Model }
import ./printer { Plastic, Printer }
import ./room { Supports }
import ./samples
import ./script
import ./section
import ./skirt { Loops }
import ./space { Bounds, Point }
import ./summary
import ./toolpath
import ./units { Millimeters }
import ./view

// Composes a part from simple solids, and slices it for a simulated 3D printer.
data Options { command: Command }

type Command =
  | sample(name: samples.Sample, Seed)     // print a script: rook, gear, basket, lattice or foam
  | build(script: cli.FileOrDash, Output)  // compile a script to a model file
  | info(model: cli.File)                  // check a model file, and describe it
  | layer(model: cli.File, Layer)          // draw a cross-section as text
  | view(model: cli.File, Output)          // draw the part as a PNG picture
  | slice(model: cli.File, Slicing)        // write G-code for the printer
  | print(gcode: cli.File, Print)          // run G-code on the simulated printer

data Seed {
  seed: Int = 1,  // which foam to make
}

data Output {
  out: cli.File,  // the file to write
}

data Layer {
  z: Coordinate,          // its height in the model
  columns: Columns = 72,  // how wide to draw it
}

data Slicing {
  out: cli.File,                    // the file to write
  layer_height: LayerHeight = 0.2,  // how tall each layer is
  walls: toolpath.Walls = 2,        // lines around each outline
  skin: toolpath.Skin = 3,          // solid layers at each top and bottom
  infill: Percent = 20,             // how much of the rest to fill
  supports: Supports = :off,        // where supports may stand
  skirt: Loops = 0,                 // loops around the part, to prime the nozzle
}

data Print {
  out: cli.File?,  // draw what was printed as a PNG picture
}

type Coordinate = Millimeters where -8000 <= it <= 8000
type LayerHeight = Millimeters where 0.05 <= it <= 0.4
type Columns = i32 where 1 <= it <= 1000

Options is cli.Cli { command as "COMMAND" }
Seed is cli.Cli { seed as "--seed N" }
Output is cli.Cli { out as "-o --out FILE" }
Layer is cli.Cli { z as "-z MM", columns as "--columns N" }

Slicing is cli.Cli {
  out as "-o --out FILE",
  layer_height as "--layer-height MM",
  infill as "--infill PERCENT",
  supports as "--supports WHERE"
}

Print is cli.Cli { out as "-o --out FILE" }

// The input was read, but it's wrong or can't be used.
data Refused { message: Text }

fn main() -> u8 {
  options = cli.read<Options>("flatslice") catch e { return cli.report(e) }
  run(options.command) catch failure {
    return match failure {
      Refused(refused) => io.report(1, "flatslice: {system.unquoted_line(refused.message)}")
      io.Error(e) => io.report(2, "flatslice: {e}")
    }
  }

  0
}

fn run(command: Command) {
  // Nothing is saved until it's been compared with the input, and found to be another file.
  claim before io.save(out) { io.is_same_file(second: out) returned false }
  claim before io.save_with(out) { io.is_same_file(second: out) returned false }
  claim never uses files except [files.read, io.save, io.save_with]

  // Once a file is saved, the command succeeds. A buffered print could fail it as it exits.
  claim if fails { io.save never returned _ and io.save_with never returned _ }
  claim never uses Stdout except [io.write_stdout]

  match command {
    :sample(name, options) => io.write_stdout(samples.script(name, options.seed))
    :build(source, output) => build(source, output.out.path())
    :info(file) => info(load(file))
    :layer(file, layer) => show_layer(load(file), layer)
    :view(file, output) => save_view(file, output.out.path())
    :slice(file, options) => slice(file, options)
    :print(file, options) => print(file, options.out?.path())
  }
}

fn build(source: cli.FileOrDash, out: Path) {
  protect(source.file(), out)
  bytes = io.reader_or_stdin(source.path()).read_all()
  text = bytes.utf8() else fail Refused { message: "{source.text()}: it isn't UTF-8 text" }
  built = script.compile(text) catch e {
    fail Refused { message: "{source.text()}:{e.line}:{e.column}: {e.message}" }
  }

  io.save(out, built.encode())
}

fn info(part: Model) {
  bounds = summary.describe_bounds(tight_bounds(part.tree))
  io.write_stdout("{summary.describe(part.tree)}\nbounds: {bounds}\n")
}

fn show_layer(part: Model, layer: Layer) {
  io.write_stdout(section.draw(part.tree, extent(part), i32(layer.z.units), layer.columns))
}

fn save_view(file: cli.File, out: Path) {
  protect(file, out)
  part = load(file)
  io.save(out, view.render(part.tree, extent(part)))
}

fn slice(file: cli.File, options: Slicing) {
  protect(file, options.out.path())
  part = load(file)
  style = toolpath.Style { walls: options.walls, skin: options.skin, infill: options.infill }
  height = i32(options.layer_height.units)
  job = Job.new(extent(part), height, style, options.supports, options.skirt)
  report = save_gcode(part, job, options.out.path()) catch Unprintable(reason) {
    fail Refused { message: reason.message() }
  }

  // The G-code is saved, so it's too late to fail.
  io.write_stdout("sliced {report.layers.with_noun("layer", "layers")}\n") catch e {
    io.print_error("flatslice: warning: {e}")
  }

  if report.loops < options.skirt {
    missing = (options.skirt - report.loops).with_noun("skirt loop is", "skirt loops are")
    io.print_error("flatslice: warning: {missing} left out, for lack of room on the bed")
  }

  if report.gaps > 0 {
    gaps = report.gaps.with_noun("layer has", "layers have")
    trouble = match options.supports {
      :off => "nothing to print, so what's above is in midair"
      :bed | :all => "none of the part, so it's in pieces"
    }

    io.print_error("flatslice: warning: {gaps} {trouble}")
  }

  if report.thin is some(percent) {
    io.print_error("flatslice: warning: {percent}% of the part is too thin to print")
  }

  if report.in_midair is some(loose) {
    layers = loose.layers.with_noun("layer has", "layers have")
    io.print_error("flatslice: warning: {layers} pieces in midair, starting at layer {loose.first}")
  }

  if report.unheld is some(unheld) {
    layers = unheld.layers.with_noun("layer has", "layers have")
    start = "starting at layer {unheld.first}"
    io.print_error("flatslice: warning: {layers} unsupported overhangs, {start} (see --supports)")
  }
}

fn save_gcode(part: Model, job: Job, out: Path) -> gcode.Report {
  with Board = Schedule.new(part.tree, job, cores.count()), Helpers = cores.Crew<()>.new() {
    cores.with_threads(
      Helpers,
      // While other cores run, this is what lets the disk start on the file before it's synced.
      () => cores.without_blocking(() => {
        var report: gcode.Report? = none
        io.save_with(out, add => {
          job.check_fit()
          var worker = Worker.start(part, job)
          report = gcode.write(job, (edit layer) => worker.fetch(edit layer), add)
        })

        report else panic("a save that succeeds has written the G-code")
      }) catch cores.Interrupted(_) {
        panic("nothing cancels the save")
      },
      _ => crew.help(part, job),
    )
  }
}

fn print(job: cli.File, out: Path?) {
  if out is some(path) {
    protect(job, path)
    if io.stat(job.path())?.kind is some(:pipe | :socket | :char_device) {
      fail Refused { message: "{job.text()}: it can't be read twice" }
    }
  }

  done = run_printer(job, (_, _, _) => {})
  printed = done.printed else fail Refused { message: "{job.text()}: it prints nothing" }
  io.write_stdout("{summary.describe_print(done)}\n")
  if out is some(path) {
    // The first run found how much room the picture needs.
    var picture = view.print_canvas(printed)
    again =
      run_printer(job, (from, to, plastic) => view.add_strand(edit picture, from, to, plastic))
    if again.printed != printed {
      fail Refused { message: "{job.text()}: it changed while it was read" }
    }

    io.save(path, picture.png())
  }
}

fn run_printer(job: cli.File, lay: fn(Point, Point, Plastic)) -> Printer {
  var machine = Printer.new(), line_number = 0
  {
    io.reader(job.path()).each_line(line => {
      line_number += 1
      if machine.obey(line) is some((from, to)) { lay(from, to, machine.plastic) }
    })

    machine.finish()
  } catch printer.Fault(fault) {
    fail Refused { message: "{job.text()}:{line_number}: {fault.message}" }
  }

  machine
}

fn extent(part: Model) -> Bounds {
  bounds = tight_bounds(part.tree)
  if bounds.is_empty() { fail Refused { message: "the part is empty" } }
  bounds
}

fn load(file: cli.File) -> Model {
  bytes = io.read(file.path())
  model.decode(bytes) catch e { fail Refused { message: "{file.text()}: {e.text()}" } }
}

// With no file, the input is standard input, which may have been redirected from one.
fn protect(input: cli.File?, out: Path) {
  if io.is_same_file(input?.path() else "/dev/stdin", out) {
    fail Refused { message: "{input?.text() else "-"}: the output would replace the input" }
  }
}
