import random
import ./gcode { Report }
import ./slicing { gcode_of }
import ./toolpath { Style }

fn but_for_thin(sliced: (Text, Report)) -> (Text, Report) {
  (sliced.0, Report { ..sliced.1, thin: none })
}

test "ribs that are too thin to print leave the skin as it would be without them" {
  (plate, ribs) = each(
    ("box 30 30 4", "move -12 0 2.5 row 31 0.8 0 0 box 0.4 24 1"),
    ("box 10 10 4", "move 0 0 -3 box 0.3 6 2"),
  )

  style = Style { walls: 2, skin: 3, infill: 20 }
  is_the_same = but_for_thin(gcode_of("{plate} {ribs}", 200, style)) == gcode_of(plate, 200, style)
  expect is_the_same
}

// They stand on a hollow block, hang under it or cross its cavity. The layers that they add below
// come in pairs, so that the infill runs the same way.
test "nothing that's too thin to print changes the G-code" (seed: u32, style: Style) {
  var rng = random.new(seed)
  block = "subtract \{ box 12 12 4  box 9 9 0.8 }"
  var thin = ""
  for (z, height) in [(2.4, 0.8), (-2.4, 0.8), (0.0, 0.8)] {
    width = 0.05 + 0.34 * rng.float()
    feature = [
      "turn z {rng.below(180)} move -2 0 0 row {rng.between(1, 6)} 0.8 0 0 box {width} 6 {height}",
      "ring {rng.between(1, 9)} move 3 0 0 cylinder {width / 2.0} {height}",
      "subtract \{ cylinder {2.0 + width} {height}  cylinder 2 1 }",
    ][rng.below(3)]

    if rng.chance(0.7) { thin.add(" move 0 0 {z} {feature}") }
  }

  is_the_same = but_for_thin(gcode_of(block + thin, 200, style)) == gcode_of(block, 200, style)
  expect is_the_same
}
