import ./bounds { tight_bounds }
import ./gcode { Report, opening }
import ./helpers { random_overhangs, tree_of }
import ./job { LayerHeight }
import ./printer { Printer }
import ./room { Supports }
import ./slicing { gcode_of, solid }
import ./space { Point }
import ./toolpath { Style }

// Returns the lines between the skirt's marks, and the job without those or the marks.
fn cut_skirt(gcode: Str) -> (Text, Text) {
  (heading, some(marked)) = gcode.cut_text("; skirt\n") else return ("", "{gcode}")
  (inside, some(rest)) = marked.cut_text("; end skirt\n") else panic("the skirt ends")
  expect heading.starts_with(opening + "; layer 1\nG0 Z")
  expect heading.lines().size == opening.lines().size + 2
  ("{inside}", heading + rest)
}

test "a plate's skirt of three loops, worked by hand" {
  (gcode, report) = gcode_of("box 40 20 2", 200, solid, loops: 3)
  expect report.loops == 3
  expect cut_skirt(gcode).0 == """
    G0 X101.200 Y111.200 F9000
    G1 X148.800 Y111.200 E1.58318 F2400
    G1 X148.800 Y138.800 E0.91798
    G1 X101.200 Y138.800 E1.58318
    G1 X101.200 Y111.200 E0.91798
    G0 X101.600 Y111.600 F9000
    G1 X148.400 Y111.600 E1.55657 F2400
    G1 X148.400 Y138.400 E0.89137
    G1 X101.600 Y138.400 E1.55657
    G1 X101.600 Y111.600 E0.89137
    G0 X102.000 Y112.000 F9000
    G1 X148.000 Y112.000 E1.52997 F2400
    G1 X148.000 Y138.000 E0.86476
    G1 X102.000 Y138.000 E1.52997
    G1 X102.000 Y112.000 E0.86476

    """
}

test "a table's skirt goes around its top, and comes before its support" {
  text = "move 70 -30 5 add \{ box 4 4 6  move 0 0 4 box 60 30 2 }"
  (gcode, _) = gcode_of(text, 400, solid, :bed, 10)
  starts = cut_skirt(gcode).0.lines().filter(line => line.starts_with("G0")).map(line => "{line}")
  expect starts.size == 10 and gcode.contains("; end skirt\n; support\n")
  expect starts[0] == "G0 X88.400 Y103.400 F9000" and starts[9] == "G0 X92.000 Y107.000 F9000"
}

// Checks a job against the one with no skirt, and returns how many loops it has.
fn check_skirt(
  text: Str,
  height: LayerHeight,
  style: Style,
  supports: Supports,
  loops: Loops,
) -> Int {
  (bare, bare_report) = gcode_of(text, height, style, supports)
  (gcode, report) = gcode_of(text, height, style, supports, loops)
  (inside, rest) = cut_skirt(gcode)
  is_the_same = rest == bare
  expect is_the_same and report == Report { ..bare_report, loops: report.loops }
  expect gcode.contains("skirt") == (report.loops > 0) and inside.lines().size == 5 * report.loops

  var machine = Printer.new(), strands = List<(Point, Point)>()
  for line in gcode.lines() {
    used = machine.filament_mm
    (from, to) = machine.obey(line) else continue
    if strands.size < 4 * report.loops {
      strands.push((from, to))
      volume = (machine.filament_mm - used) * printer.filament_area
      expect (volume / (printer.distance(from, to) * 0.4 * F64(height) / 1e6)).is_near(1.0, 0.001)
      expect machine.plastic is :part and to.z == height
    } else if report.loops > 0 {
      // No other line, in any layer, comes near the innermost loop.
      (low, high) = (strands[strands.size - 4].0, strands[strands.size - 2].0)
      expect [from, to].all(end => {
        low.x + 2900 < end.x < high.x - 2900 and low.y + 2900 < end.y < high.y - 2900
      })
    }
  }

  machine.finish()
  Bounds { low, high } = tight_bounds(tree_of(text))
  for at, (from, to) in strands {
    outside = 3000 + 400 * (report.loops - 1 - at / 4)
    for (end, corner) in [(from, at % 4), (to, (at + 1) % 4)] {
      x = 125_000 + [-1, 1, 1, -1][corner] * ((high.x - low.x) / 2 + outside)
      y = 125_000 + [-1, -1, 1, 1][corner] * ((high.y - low.y) / 2 + outside)
      expect (end.x - x).abs() < 50 and (end.y - y).abs() < 50
    }
  }

  report.loops
}

test "any part's skirt keeps its distance, and changes nothing else" (
  seed: u32,
  style: Style,
  height: LayerHeight,
  supports: Supports,
  loops: Loops,
) {
  (text, _) = random_overhangs(seed, height)
  laid = check_skirt(text, height, style, supports, loops) catch :too_thin { return }
  expect laid == loops
}

test "the skirt is in layer 1, even if the bounds start lower or a layer has none of the part" {
  text = "move 0 0 -1 box 0.1 0.1 1  box 2 2 1  move 0 0 2 box 2 2 1"
  expect check_skirt(text, 200, solid, each(:off, :bed, :all), 2) == 2
}

test "only the loops that would leave the bed are left out" {
  (size, fitting) = each(
    (236.8, 10),
    (236.802, 9),
    (240.0, 6),
    (243.2, 2),
    (243.202, 1),
    (243.99, 1),
    (244.0, 1),
    (244.002, 0),
    (250.0, 0),
  )

  (text, loops) = (each("box {size} 1 0.4", "box 1 {size} 0.4"), each(1, 10))
  expect check_skirt(text, 400, solid, :off, loops) == min(loops, fitting)
}
