const ready = "M83\nG28\nM109 S200\nG0 Z0.2 F600\n"

fn run(gcode: Str) -> Printer {
  var printer = Printer.new()
  for line in gcode.lines() { _ = printer.obey(line) }
  printer.finish()
  printer
}

test "the printer adds up what it prints" {
  printer = run(ready + "G1 X30 Y40 E2 ; 50 mm\n\nG0 Z0.4\nG1 X0 E1\nG1 Y0 E1\nM104 S0")
  expect printer.layers == 2 and printer.filament_mm == 4.0
  expect printer.seconds.is_near(12.04, 1e-9)
  expect printer.printed
    == Bounds { low: Point { x: 0, y: 0, z: 200 }, high: Point { x: 30_001, y: 40_001, z: 401 } }
}

test "the printer stops at anything that would hurt it" {
  expect run("G0 X1") fails :not_homed
  expect run(ready + each("G0 X250.001", "G0 Y-0.001", "G0 Z1e300")) fails :out_of_space
  expect run(ready + "G1 X9 E1\n" + each("G0 Z0.199", "G28")) fails :collision
  expect run(ready + "G0 Z5\nG1 Z0.2 E1\nM104 S0") fails :collision
  expect run("G28\nM109 S200\nG1 X9 E1") fails :blocked
  expect run("G28\nM104 S200\nG0 Z1\nG1 X9 E1") fails :cold
  expect run(ready + "M104 S0\nG1 X9 E1") fails :cold
  expect run(ready) fails :left_hot
  expect run(ready + "M104 S0\nM104 S250") fails :left_hot
}

type Degrees = Int where 0 <= it <= 300

test "a job may end exactly when the heater was last set too low to melt" (
  settings: List<(Bool, Degrees)>,
) {
  gcode =
    settings.map(((waits, degrees)) => "M{if waits { 109 } else { 104 }} S{degrees}").join("\n")
  if settings.last() is some((_, degrees)) and degrees >= 170 {
    expect run(gcode) fails :left_hot
  } else {
    _ = run(gcode)
  }
}

test "the printer doesn't guess at a line that it can't follow" {
  expect run(ready + "G91") fails :unknown_command
  line = each("G1 X", "G1 X1 X2", "G1 S1", "G1 E-1", "G1 F0", "G28 X0", "M109", "M109 S999")
  expect run(ready + line) fails :bad_value
}

test "no line makes the printer panic" (words: [u8]) {
  var printer = run(ready + "M104 S0")
  _ = printer.obey(concat(["G1 ", words])) catch _ { none }
}
