import random
import ./bounds { tight_bounds }
import ./helpers { random_script, tree_of }
import ./job { LayerHeight }
import ./plain
import ./printer
import ./slicing { gcode_of, print, solid }
import ./toolpath { Style }

// A millimeter of line is 0.08 cubic millimeters, which is 0.03326 mm of filament.
test "one wall of one layer, worked by hand" {
  (gcode, _) = gcode_of("move 70 0 9 box 1.4 2.4 0.2", 200, Style { walls: 1, skin: 0, infill: 0 })
  expect gcode
    == opening
      + """
        ; layer 1
        G0 Z0.200 F9000
        G0 X124.500 Y124.000 F9000
        G1 X125.500 Y124.000 E0.03326 F2400
        G1 X125.500 Y126.000 E0.06652
        G1 X124.500 Y126.000 E0.03326
        G1 X124.500 Y124.000 E0.06652

        """
      + closing
}

test "a part with full infill takes its own volume of plastic" {
  (text, volume) = each(("box 8 6 1", 48.0), ("subtract \{ cylinder 6 1 box 3 3 3 }", 104.1))
  done = print(gcode_of(text, 200, solid).0)
  expect (done.filament_mm * printer.filament_area / volume).is_near(1.0, 0.02)
}

test "a part stands on its lowest printable layer, and gaps are counted" {
  (gcode, report) =
    gcode_of("move 0 0 -1 box 0.1 0.1 1  box 2 2 1  move 0 0 2 box 2 2 1", 200, solid)
  upper = Flagged { layers: 1, first: 11 }
  expect report == Report { layers: 15, gaps: 5, unheld: upper, in_midair: upper }
  expect gcode.starts_with(opening + "; layer 1\nG0 Z0.200") and print(gcode).layers == 10
}

test "a part may fill the printer along any axis" {
  expect print(gcode_of(each("box 250 1 0.4", "box 1 250 0.4", "box 1 1 250"), 400, solid).0).layers
    > 0
}

test "a small part fits, though it's cut from solids that don't" {
  text = each(
    "intersect \{ turn z 45 box 400 10 1  turn z -45 box 400 10 1 }",
    "turn z 45 subtract \{ box 600 20 1  move 110 0 0 box 800 40 2 }",
    "subtract \{ box 300 20 1  move 20 -10 0 box 300 21 2  move 20 10 0 box 300 21 2 }",
  )

  expect print(gcode_of(text, 200, solid).0).layers == 5
}

test "a part that's too large or too thin is refused" {
  expect gcode_of(
    each("box 250.002 1 1", "box 1 251 1", "box 1 1 250.4"),
    200,
    solid,
  ) fails :too_large(_)
  expect gcode_of("box 1 1 250", 150, solid) fails :too_large(_)  // Its top would be at 250.05.
  expect gcode_of(each("box 9 0.4 1", "box 9 9 0.05"), 200, solid) fails :too_thin
}

test "the printer accepts the whole job for any part" (
  seed: u32,
  style: Style,
  height: LayerHeight,
) {
  var rng = random.new(seed)
  text = "scale 1 1 {F64(height) / 1000.0} {random_script(edit rng, 0.2)}"
  (gcode, report) = gcode_of(text, height, style) catch :too_thin { return }
  done = print(gcode)
  expect done.layers == report.layers - report.gaps
  expect done.printed?.low.z == height
}

test "the G-code of any part is the plain version's" (seed: u32, height: LayerHeight) {
  set_time_limit(120s)
  var rng = random.new(seed)
  style = Style { walls: rng.between(1, 3), skin: rng.below(4), infill: rng.below(101) }
  text = "scale 1 1 {F64(height) / 300.0} {random_script(edit rng, 0.4)}"
  loops = if rng.chance(0.5) { 0 } else { rng.between(1, 10) }
  (gcode, _) = gcode_of(text, height, style, :off, loops) catch :too_thin { return }
  root = tree_of(text)
  trace(text)
  expect gcode
    == opening + plain.instructions(root, tight_bounds(root), height, style, loops) + closing
}
