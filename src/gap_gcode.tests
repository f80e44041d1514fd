// Thin walls as they come out in the G-code, with their gaps filled. gap.tests has the tests of the
// strokes that fill them.

import math { tau }
import random
import ./bounds { tight_bounds }
import ./helpers { tree_of }
import ./job { LayerHeight }
import ./printer { Printer }
import ./slicing { gcode_of, print, solid }
import ./space { Bounds }
import ./toolpath { Style }

test "a wall that's too thin for its next line still takes its own volume of plastic" {
  (text, walls, volume) = each(
    ("box 100 1.2 20", 2, 2400.0),
    ("box 100 1 20", 2, 2000.0),
    ("turn z 30 box 100 1.1 20", 2, 2200.0),
    ("subtract \{ cylinder 20 20 cylinder 18.8 30 }", 2, 2930.0),
    ("box 100 2 20", 3, 4000.0),
    ("turn z 45 box 100 0.988 20", 2, 1976.0),
  )

  done = print(gcode_of(text, 200, Style { walls, skin: 3, infill: 20 }).0)
  expect (done.filament_mm * printer.filament_area / volume).is_near(1.0, 0.08)
}

// The next wall only just fits here, so it's a row of dots.
test "a slanted wall whose next line only just fits takes its own volume of plastic" {
  (degrees, thickness) = each((10, 1.24), (10, 1.25), (30, 1.24), (30, 1.25))
  done = print(gcode_of("turn z {degrees} box 100 {thickness} 1", 200, solid).0)
  expect (done.filament_mm * printer.filament_area / (100.0 * thickness)).is_near(1.0, 0.08)
}

// Slices a part, and visits each hundredth of a millimeter or so that's printed. It gives the
// layer, the place in the part in millimeters, and the area that the plastic there is enough for.
fn each_dab(text: Str, height: LayerHeight, style: Style, visit: fn(Int, F64, F64, F64)) {
  Bounds { low, high } = tight_bounds(tree_of(text))
  var machine = Printer.new()
  for line in gcode_of(text, height, style).0.lines() {
    used = machine.filament_mm
    (from, to) = machine.obey(line) else continue
    area = (machine.filament_mm - used) * printer.filament_area / (F64(height) / 1000.0)
    count = (printer.distance(from, to) / 10.0).to_int_clamped(1)
    for at in 0..count {
      share = (F64(at) + 0.5) / F64(count)
      x = F64(from.x) + share * F64(to.x - from.x) + F64(low.x + high.x - printer.space_size) / 2.0
      y = F64(from.y) + share * F64(to.y - from.y) + F64(low.y + high.y - printer.space_size) / 2.0
      visit(to.z / height - 1, x / 1000.0, y / 1000.0, area / F64(count))
    }
  }
}

// A wall of three layers. `place` says how far along it a point is, and how far from its middle.
// Every 2 mm of it has to get its own plastic, and a line down its middle. Only where it's slanted
// or curved, and its gap is under 0.2 mm, may it go without that line.
fn check_solid_wall(
  text: Str,
  height: LayerHeight,
  style: Style,
  length: F64,
  is_along_an_axis: Bool,
  place: fn(F64, F64) -> (F64, F64),
  thickness: fn(F64) -> F64,
) {
  stretches = (length / 2.0).to_int_clamped(1)
  var areas = List.filled(3 * stretches, 0.0), middles = List.filled(3 * stretches, 0.0)
  each_dab(text, height, style, (layer, x, y, area) => {
    (along, aside) = place(x, y)
    stretch = (along / 2.0).floor().to_int(0, stretches - 1) else return
    areas[layer * stretches + stretch] += area
    if aside.abs() < 0.1 { middles[layer * stretches + stretch] += area }
  })

  for at, area in areas {
    width = thickness(2.0 * F64(at % stretches) + 1.0)
    gap = width - 0.8 * (width / 0.8).floor()
    expect (area / (2.0 * width)).is_near(1.0, 0.08)
    expect middles[at] > 0.0 or (gap < 0.2 and not is_along_an_axis)
  }
}

// Returns a style, and two thicknesses that leave a gap for the same one of its walls.
fn random_thin_wall(edit rng: random.Rng) -> (Style, F64, F64) {
  fitting = rng.between(1, 3)
  style = Style { walls: fitting + rng.between(1, 2), skin: rng.below(3), infill: rng.below(101) }
  least = 0.8 * F64(fitting) + 0.15
  first = least + 0.24 * rng.float()
  (style, first, if rng.chance(0.5) { first } else { least + 0.24 * rng.float() })
}

test "a straight or tapering wall is solid all along, at any slant" (
  seed: u32,
  height: LayerHeight,
) {
  check_straight_wall(seed, height)
}

// It's 2.5645 mm thick, at 222°.
test "a slanted wall whose gap of 0.16 mm gets no stroke still has its plastic" {
  check_straight_wall(1_804_472_035, 50)
}

fn check_straight_wall(seed: u32, height: LayerHeight) {
  var rng = random.new(seed)
  (style, first, last) = random_thin_wall(edit rng)
  degrees = if rng.chance(0.3) { 45.0 * F64(rng.below(4)) } else { 360.0 * rng.float() }
  taper = ((last - first) / 32.0).atan().to_degrees()
  side = "move 0 {(first + last) / 4.0} 0 turn z {taper} move 0 -5 0 box 30 10 9"
  text = "turn z {degrees} intersect \{ box 16 4 {3 * height}e-3  {side}  scale 1 -1 1 {side} }"

  // The last 2 mm at each end are left out, since the walls go around there.
  (sin, cos) = (degrees.to_radians().sin(), degrees.to_radians().cos())
  check_solid_wall(
    text,
    height,
    style,
    12.0,
    [0.0, 90.0].has(degrees),
    (x, y) => (x * cos + y * sin + 6.0, y * cos - x * sin),
    along => first + (last - first) * (along + 2.0) / 16.0,
  )
}

test "a curved wall is solid all along, even if its thickness varies" (
  seed: u32,
  height: LayerHeight,
) {
  var rng = random.new(seed)
  (style, first, last) = random_thin_wall(edit rng)
  (radius, mean, swing) = (3.0 + 5.0 * rng.float(), (first + last) / 2.0, (first - last) / 2.0)
  outside = "move {swing / 2.0} 0 0 cylinder {radius + mean / 2.0} {3 * height}e-3"
  inside = "move {-swing / 2.0} 0 0 cylinder {radius - mean / 2.0} 9"
  check_solid_wall(
    "subtract \{ {outside} {inside} }",
    height,
    style,
    tau * radius,
    false,
    (x, y) => (((-y).atan2(-x) + tau / 2.0) * radius, x.hypot(y) - radius),
    along => mean + swing * (along / radius).cos(),
  )
}

// A wall that only just fits overlaps itself, so some thicknesses get more than they need.
test "no thickness of wall is short of plastic, if it's all walls and gaps" (seed: u32) {
  var rng = random.new(seed)
  (degrees, fitting) = (if rng.chance(0.2) { 45.0 } else { 90.0 * rng.float() }, rng.between(1, 2))
  for step in 0..40 {
    thickness = 0.8 * F64(fitting) + 0.15 + 0.01 * (F64(step) + rng.float())
    text = "turn z {degrees} box 30 {thickness} 0.2"
    done = print(gcode_of(text, 200, Style { walls: fitting + 1, skin: 0, infill: 0 }).0)
    expect done.filament_mm * printer.filament_area >= 0.92 * 30.0 * thickness * 0.2
  }
}
