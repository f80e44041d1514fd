// The commands. Only this file reads and writes files.

import cli
import io
import system
import ./model { Model }
import ./prune
import ./script
import ./summary

// Composes a part from simple solids, and slices it for a simulated 3D printer.
data Options { command: Command }

type Command =
  | build(script: cli.FileOrDash, Output)  // compile a script to a model file
  | info(model: cli.File)                  // check a model file, and describe it

data Output {
  out: cli.File,  // the file to write
}

Options is cli.Cli { command as "COMMAND" }
Output is cli.Cli { out as "-o --out FILE" }

// The input was read, but it's wrong or can't be used.
data Refused { message: Text }

fn main() -> u8 {
  options = cli.read<Options>("flatslice") catch e { return cli.report(e) }
  run(options.command) catch failure {
    return match failure {
      Refused(refused) => io.report(1, "flatslice: {system.unquoted_line(refused.message)}")
      io.Error(e) => io.report(2, "flatslice: {e}")
    }
  }

  0
}

fn run(command: Command) {
  match command {
    :build(source, output) => build(source, output.out)
    :info(file) => info(load(file))
  }
}

fn build(source: cli.FileOrDash, out: cli.File) {
  if source.file() is some(file) { protect(file, out) }
  bytes = io.reader_or_stdin(source.path()).read_all()
  text = bytes.utf8() else fail Refused { message: "{source.text()}: it isn't UTF-8 text" }
  built = script.compile(text) catch e {
    fail Refused { message: "{source.text()}:{e.line}:{e.column}: {e.message}" }
  }

  io.save(out.path(), built.encode())
}

fn info(part: Model) {
  Console.print(summary.describe(part.tree))
  Console.print("bounds: {summary.describe_bounds(prune.tight_bounds(part.tree))}")
}

fn load(file: cli.File) -> Model {
  bytes = io.read(file.path())
  model.decode(bytes) catch e { fail Refused { message: "{file.text()}: {e.text()}" } }
}

fn protect(input: cli.File, out: cli.File) {
  if io.is_same_file(input.path(), out.path()) {
    fail Refused { message: "{out.text()}: the output would replace the input" }
  }
}
