import random

const ready = "M83\nG28\nM109 S200\nG0 Z0.2 F600\n"

fn run(gcode: Str) -> Printer {
  var printer = Printer.new()
  for line in gcode.lines() { _ = printer.obey(line) }
  printer.finish()
  printer
}

test "the printer adds up what it prints" {
  printer = run(ready + "G1 X30 Y40 E2 ; 50 mm\n\nG0 Z0.4\nG1 X0 E1\nG1 Y0 E1\nM104 S0")
  expect printer.layers == 2 and printer.filament_mm == 4.0
  expect printer.seconds.is_near(12.04, 1e-9)
  expect printer.printed
    == Bounds { low: Point { x: 0, y: 0, z: 200 }, high: Point { x: 30_001, y: 40_001, z: 401 } }
}

test "a mark of support is a whole line, apart from white space at either end" {
  job = "{ready}\t; support \nG1 X9 E1\n ; end support\t\nG1 X0 E2\nM104 S0"
  expect run(job).support_mm == 1.0 and run(job).filament_mm == 3.0

  (before, after) = each((";", ""), (";  ", ""), ("G90 ; ", ""), ("; ", "s"), ("; ", " ;"))
  expect run(job.replace("; support", "{before}support{after}")).support_mm == 0.0
  expect run(job.replace("; end support", "{before}end support{after}")).support_mm == 3.0
}

test "the printer stops at anything that would hurt it" {
  expect run("G0 X1") fails :not_homed
  expect run(ready + each("G0 X250.001", "G0 Y-0.001", "G0 Z1e300")) fails :out_of_space
  expect run(ready + "G1 X9 E1\n" + each("G0 Z0.199", "G28")) fails :collision
  expect run(ready + "G0 Z5\nG1 Z0.2 E1\nM104 S0") fails :collision
  expect run("G28\nM109 S200\nG1 X9 E1") fails :blocked
  expect run("G28\nM104 S200\nG0 Z1\nG1 X9 E1") fails :cold
  expect run(ready + "M104 S0\nG1 X9 E1") fails :cold
  expect run(ready) fails :left_hot
  expect run(ready + "M104 S0\nM104 S250") fails :left_hot
}

type Degrees = Int where 0 <= it <= 300

test "a job may end exactly when the heater was last set too low to melt" (
  settings: List<(Bool, Degrees)>,
) {
  gcode =
    settings.map(((waits, degrees)) => "M{if waits { 109 } else { 104 }} S{degrees}").join("\n")
  if settings.last() is some((_, degrees)) and degrees >= 170 {
    expect run(gcode) fails :left_hot
  } else {
    _ = run(gcode)
  }
}

// Returns the position of the last of these lines, or -1.
fn last_of(lines: [Str], wanted: [Str]) -> Int {
  lines.find_last_where(line => wanted.has(line)) else -1
}

// Says what's wrong with a line, or with the end, by looking back over the lines before it. The
// faults that would hurt any printer come first.
fn complaint(before: [Str], line: Str) -> Str? {
  (homed, extruded) = (last_of(before, ["G28"]), last_of(before, ["G1 X9 E1"]))
  is_hot = last_of(before, ["M109 S200"]) > last_of(before, ["M104 S0"])
  (is_move, extrudes) = (line.starts_with("G0") or line.starts_with("G1"), line.starts_with("G1"))
  if line == "G28" and extruded >= 0 { return "below the top" }
  if is_move and homed < 0 { return "homed" }
  if line == "G0 X251" { return "space" }
  if extrudes and not is_hot { return "cold" }
  if extrudes and last_of(before, ["G0 Z1"]) < homed { return "pressed" }
  if line == "; end" and is_hot { return "nozzle still hot" }
  if is_move and last_of(before, ["M84"]) > homed { return "homed" }
  if extrudes and last_of(before, ["M83"]) < 0 { return "M83" }
  is_bed_on = last_of(before, ["M140 S0.5", "M190 S60"]) > last_of(before, ["M140 S0", "M190 S0"])
  if line == "; end" and is_bed_on and extruded >= 0 { return "bed" }
  none
}

const some_lines: List<Text> = [
  "G28", "M83", "M84", "G0 Z1", "G0 X251", "G1 X9 E1", "M109 S200", "M104 S0",
  "M140 S0.5", "M190 S60", "M140 S0", "M190 S0",
]

// A line that's refused is left out, so that the job goes on. It may end after any line.
test "the printer stops exactly where the lines so far say that it should" (seed: u32) {
  var rng = random.new(seed), printer = Printer.new(), before = List<Str>()
  for _ in 0..60 {
    line = some_lines[rng.below(some_lines.size)][..]
    if complaint(before, line) is some(word) {
      var tried = copy printer
      expect ({
        _ = tried.obey(line)
        ""
      } catch fault {
        fault.message
      }).contains(word)

      continue
    }

    _ = printer.obey(line)
    before.push(line)
    ending = {
      printer.finish()
      "accepted"
    } catch fault {
      fault.message
    }

    expect ending.contains(complaint(before, "; end") else "accepted")
  }
}

test "the printer doesn't guess at a line that it can't follow" {
  expect run(ready + "G91") fails :unknown_command
  line = each("G1 X", "G1 X1 X2", "G1 S1", "G1 E-1", "G1 F0", "G28 X0", "M109", "M109 S999")
  expect run(ready + line) fails :bad_value
}

test "no line makes the printer panic" (words: [u8]) {
  var printer = run(ready + "M104 S0")
  _ = printer.obey(concat(["G1 ", words])) catch _ { none }
}
