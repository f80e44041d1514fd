import math { tau }
import random
import ./bounds { tight_bounds }
import ./grid { Grid }
import ./helpers {
  Twins, grooved_slot, random_lips, random_pieces, random_place, random_script, random_shelves,
  random_twins, tree_of,
}
import ./job { LayerHeight }
import ./plain { Picture }
import ./printer { Printer }
import ./room { Supports }
import ./skirt { Loops }
import ./slicing { gcode_of, print, solid }
import ./space { Point }
import ./toolpath { Style }

// A millimeter of line is 0.08 cubic millimeters, which is 0.03326 mm of filament.
test "one wall of one layer, worked by hand" {
  (gcode, _) = gcode_of("move 70 0 9 box 1.4 2.4 0.2", 200, Style { walls: 1, skin: 0, infill: 0 })
  expect gcode
    == opening
      + """
        ; layer 1
        G0 Z0.200 F9000
        G0 X124.500 Y124.000 F9000
        G1 X125.500 Y124.000 E0.03326 F2400
        G1 X125.500 Y126.000 E0.06652
        G1 X124.500 Y126.000 E0.03326
        G1 X124.500 Y124.000 E0.06652

        """
      + closing
}

test "a part with full infill takes its own volume of plastic" {
  (text, volume) = each(("box 8 6 1", 48.0), ("subtract \{ cylinder 6 1 box 3 3 3 }", 104.1))
  done = print(gcode_of(text, 200, solid).0)
  expect (done.filament_mm * printer.filament_area / volume).is_near(1.0, 0.02)
}

test "a wall that's too thin for its next line still takes its own volume of plastic" {
  (text, walls, volume) = each(
    ("box 100 1.2 20", 2, 2400.0),
    ("box 100 1 20", 2, 2000.0),
    ("turn z 30 box 100 1.1 20", 2, 2200.0),
    ("subtract \{ cylinder 20 20 cylinder 18.8 30 }", 2, 2930.0),
    ("box 100 2 20", 3, 4000.0),
    ("turn z 45 box 100 0.988 20", 2, 1976.0),
  )

  done = print(gcode_of(text, 200, Style { walls, skin: 3, infill: 20 }).0)
  expect (done.filament_mm * printer.filament_area / volume).is_near(1.0, 0.08)
}

// The next wall only just fits here, so it's a row of dots.
test "so does a slanted wall that's a little thicker" {
  (degrees, thickness) = each((10, 1.24), (10, 1.25), (30, 1.24), (30, 1.25))
  done = print(gcode_of("turn z {degrees} box 100 {thickness} 1", 200, solid).0)
  expect (done.filament_mm * printer.filament_area / (100.0 * thickness)).is_near(1.0, 0.08)
}

// Slices a part, and visits each hundredth of a millimeter or so that's printed. It gives the
// layer, the place in the part in millimeters, and the area that the plastic there is enough for.
fn each_dab(text: Str, height: LayerHeight, style: Style, visit: fn(Int, F64, F64, F64)) {
  Bounds { low, high } = tight_bounds(tree_of(text))
  var machine = Printer.new()
  for line in gcode_of(text, height, style).0.lines() {
    used = machine.filament_mm
    (from, to) = machine.obey(line) else continue
    area = (machine.filament_mm - used) * printer.filament_area / (F64(height) / 1000.0)
    count = (printer.distance(from, to) / 10.0).to_int_clamped(1)
    for at in 0..count {
      share = (F64(at) + 0.5) / F64(count)
      x = F64(from.x) + share * F64(to.x - from.x) + F64(low.x + high.x - printer.space_size) / 2.0
      y = F64(from.y) + share * F64(to.y - from.y) + F64(low.y + high.y - printer.space_size) / 2.0
      visit(to.z / height - 1, x / 1000.0, y / 1000.0, area / F64(count))
    }
  }
}

// A wall of three layers. `place` says how far along it a point is, and how far from its middle.
// Every 2 mm of it has to get its own plastic, and a line down its middle. Only where it's slanted
// or curved, and its gap is under 0.2 mm, may it go without that line.
fn check_solid_wall(
  text: Str,
  height: LayerHeight,
  style: Style,
  length: F64,
  is_along_an_axis: Bool,
  place: fn(F64, F64) -> (F64, F64),
  thickness: fn(F64) -> F64,
) {
  stretches = (length / 2.0).to_int_clamped(1)
  var areas = List.filled(3 * stretches, 0.0), middles = List.filled(3 * stretches, 0.0)
  each_dab(text, height, style, (layer, x, y, area) => {
    (along, aside) = place(x, y)
    stretch = (along / 2.0).floor().to_int(0, stretches - 1) else return
    areas[layer * stretches + stretch] += area
    if aside.abs() < 0.1 { middles[layer * stretches + stretch] += area }
  })

  for at, area in areas {
    width = thickness(2.0 * F64(at % stretches) + 1.0)
    gap = width - 0.8 * (width / 0.8).floor()
    expect (area / (2.0 * width)).is_near(1.0, 0.08)
    expect middles[at] > 0.0 or (gap < 0.2 and not is_along_an_axis)
  }
}

// Returns a style, and two thicknesses that leave a gap for the same one of its walls.
fn random_thin_wall(edit rng: random.Rng) -> (Style, F64, F64) {
  fitting = rng.between(1, 3)
  style = Style { walls: fitting + rng.between(1, 2), skin: rng.below(3), infill: rng.below(101) }
  least = 0.8 * F64(fitting) + 0.15
  first = least + 0.24 * rng.float()
  (style, first, if rng.chance(0.5) { first } else { least + 0.24 * rng.float() })
}

test "a straight or tapering wall is solid all along, at any slant" (
  seed: u32,
  height: LayerHeight,
) {
  check_straight_wall(seed, height)
}

// It's 2.5645 mm thick, at 222°.
test "a slanted wall whose gap of 0.16 mm gets no stroke still has its plastic" {
  check_straight_wall(1_804_472_035, 50)
}

fn check_straight_wall(seed: u32, height: LayerHeight) {
  var rng = random.new(seed)
  (style, first, last) = random_thin_wall(edit rng)
  degrees = if rng.chance(0.3) { 45.0 * F64(rng.below(4)) } else { 360.0 * rng.float() }
  taper = ((last - first) / 32.0).atan().to_degrees()
  side = "move 0 {(first + last) / 4.0} 0 turn z {taper} move 0 -5 0 box 30 10 9"
  text = "turn z {degrees} intersect \{ box 16 4 {3 * height}e-3  {side}  scale 1 -1 1 {side} }"

  // The last 2 mm at each end are left out, since the walls go around there.
  (sin, cos) = (degrees.to_radians().sin(), degrees.to_radians().cos())
  check_solid_wall(
    text,
    height,
    style,
    12.0,
    [0.0, 90.0].has(degrees),
    (x, y) => (x * cos + y * sin + 6.0, y * cos - x * sin),
    along => first + (last - first) * (along + 2.0) / 16.0,
  )
}

test "so is a curved wall, whose thickness may vary" (seed: u32, height: LayerHeight) {
  var rng = random.new(seed)
  (style, first, last) = random_thin_wall(edit rng)
  (radius, mean, swing) = (3.0 + 5.0 * rng.float(), (first + last) / 2.0, (first - last) / 2.0)
  outside = "move {swing / 2.0} 0 0 cylinder {radius + mean / 2.0} {3 * height}e-3"
  inside = "move {-swing / 2.0} 0 0 cylinder {radius - mean / 2.0} 9"
  check_solid_wall(
    "subtract \{ {outside} {inside} }",
    height,
    style,
    tau * radius,
    false,
    (x, y) => (((-y).atan2(-x) + tau / 2.0) * radius, x.hypot(y) - radius),
    along => mean + swing * (along / radius).cos(),
  )
}

// A wall that only just fits overlaps itself, so some thicknesses get more than they need.
test "no thickness of wall is short of plastic, if it's all walls and gaps" (seed: u32) {
  var rng = random.new(seed)
  (degrees, fitting) = (if rng.chance(0.2) { 45.0 } else { 90.0 * rng.float() }, rng.between(1, 2))
  for step in 0..40 {
    thickness = 0.8 * F64(fitting) + 0.15 + 0.01 * (F64(step) + rng.float())
    text = "turn z {degrees} box 30 {thickness} 0.2"
    done = print(gcode_of(text, 200, Style { walls: fitting + 1, skin: 0, infill: 0 }).0)
    expect done.filament_mm * printer.filament_area >= 0.92 * 30.0 * thickness * 0.2
  }
}

fn but_for_thin(sliced: (Text, Report)) -> (Text, Report) {
  (sliced.0, Report { ..sliced.1, thin: none })
}

test "ribs that are too thin to print leave the skin as it would be without them" {
  (plate, ribs) = each(
    ("box 30 30 4", "move -12 0 2.5 row 31 0.8 0 0 box 0.4 24 1"),
    ("box 10 10 4", "move 0 0 -3 box 0.3 6 2"),
  )

  style = Style { walls: 2, skin: 3, infill: 20 }
  is_the_same = but_for_thin(gcode_of("{plate} {ribs}", 200, style)) == gcode_of(plate, 200, style)
  expect is_the_same
}

// They stand on a hollow block, hang under it or cross its cavity. The layers that they add below
// come in pairs, so that the infill runs the same way.
test "nothing that's too thin to print changes the G-code" (seed: u32, style: Style) {
  var rng = random.new(seed)
  block = "subtract \{ box 12 12 4  box 9 9 0.8 }"
  var thin = ""
  for (z, height) in [(2.4, 0.8), (-2.4, 0.8), (0.0, 0.8)] {
    width = 0.05 + 0.34 * rng.float()
    feature = [
      "turn z {rng.below(180)} move -2 0 0 row {rng.between(1, 6)} 0.8 0 0 box {width} 6 {height}",
      "ring {rng.between(1, 9)} move 3 0 0 cylinder {width / 2.0} {height}",
      "subtract \{ cylinder {2.0 + width} {height}  cylinder 2 1 }",
    ][rng.below(3)]

    if rng.chance(0.7) { thin.add(" move 0 0 {z} {feature}") }
  }

  is_the_same = but_for_thin(gcode_of(block + thin, 200, style)) == gcode_of(block, 200, style)
  expect is_the_same
}

const mitered_frame = """
  ring 4 subtract \{
    move 0 25 0 box 60 10 4
    turn z 45 move 0 -50 0 box 100 100 10
    turn z -45 move 0 -50 0 box 100 100 10
  }
  """

const outlines_only = Style { walls: 1, skin: 0, infill: 0 }

// Returns how many outlines each layer has.
fn outlines(text: Str, height: LayerHeight = 200) -> List<Int> {
  gcode_of(text, height, outlines_only).0
    .split_text("; layer ")
    .list()[1..]
    .map(layer => layer.count("G0 X"))
}

test "a frame whose miters are cut to meet is one frame" {
  expect outlines(mitered_frame) == List.filled(20, 2)
  is_the_same = gcode_of(mitered_frame, 200, solid)
    == gcode_of("subtract \{ box 60 60 4  box 40 40 6 }", 200, solid)
  expect is_the_same
}

test "a block's two halves have one outline, whichever way they were cut" {
  cut = "turn z {each(10, 20, 30, 45, 60)} move 0 50 0 box 100 100 10"
  expect outlines("ring 2 subtract \{ box 40 40 4  {cut} }") == List.filled(20, 1)
}

test "so do halves that meet on a slope" {
  half = "subtract \{ box 10 10 10  turn x 45 move 0 0 20 box 40 40 40 }"
  expect outlines("{half}  turn x 180 {half}", 250) == List.filled(40, 1)
}

test "pieces that meet along any surface are printed as the whole would be" (seed: u32) {
  var rng = random.new(seed)
  place = random_place(edit rng)
  pieces = "{place} {random_pieces(edit rng, random_twins(edit rng))}"
  trace(pieces)

  // The frame gives both the same bounds, and so the same samples.
  frame = "{place} subtract \{ box 9 9 9  box 8 8 10 }"
  is_the_same = gcode_of("{frame} {pieces}", 250, outlines_only)
    == gcode_of("{frame} {place} box 6 6 6", 250, outlines_only)
  expect is_the_same
}

test "a flush cut along any surface leaves nothing to print" (seed: u32) {
  var rng = random.new(seed)
  Twins { small, large, .. } = random_twins(edit rng)
  text = "{random_place(edit rng)} subtract \{ {small} {large} }"
  trace(text)
  expect gcode_of(text, 200, solid) fails :too_thin
}

test "a slit of 0.1 mm stays open at any angle" (seed: u32) {
  var rng = random.new(seed)
  degrees = if rng.chance(0.3) { 45.0 * F64(rng.below(8)) } else { 360.0 * rng.float() }
  cut = "turn z {degrees} move 0 49.95 0 box 100 100 10"
  expect outlines("ring 2 subtract \{ box 9 9 0.4  {cut} }") == [2, 2]
}

test "a part stands on its lowest printable layer, and gaps are counted" {
  (gcode, report) =
    gcode_of("move 0 0 -1 box 0.1 0.1 1  box 2 2 1  move 0 0 2 box 2 2 1", 200, solid)
  upper = Flagged { layers: 1, first: 11 }
  expect report == Report { layers: 15, gaps: 5, unheld: upper, in_midair: upper }
  expect gcode.starts_with(opening + "; layer 1\nG0 Z0.200") and print(gcode).layers == 10
}

const table_top = "box 4 4 20  move 0 0 11 box 40 40 2"
const clamp = "subtract \{ box 30 30 14  move 4 0 0 box 30 40 10 }"

test "layers whose overhangs could be held are counted, and numbered as in the G-code" {
  (text, layers, first) = each(
    (table_top, 1, 101),
    (clamp, 1, 61),
    ("cone 2 12 4", 18, 3),
    ("cone 2 12 4  move 0 0 -3 box 0.3 0.3 2", 18, 3),
  )

  expect gcode_of(text, 200, solid).1.unheld == Flagged { layers, first }
}

// These are a slope of 45°, ledges with no room under them, and a fin that's too thin to print.
const self_supporting: List<Text> = [
  "cone 2 12 10",
  "box 10 10 4  move 0 0 3 box 11 10 2",
  "box 10 10 10  move 0 0 4 box 30 0.3 2",
]

test "other layers aren't, and get no support" {
  text = each(self_supporting)
  without = gcode_of(text, 200, solid)
  is_the_same = gcode_of(text, 200, solid, each(:bed, :all)) == without
  expect without.1.unheld is none and is_the_same
}

// Returns the ends of each line of support, by its layer's number.
fn support_in(gcode: Str, height: LayerHeight) -> List<List<(Point, Point)>> {
  var machine = Printer.new(), layers = List<List<(Point, Point)>>()
  for line in gcode.lines() {
    (from, to) = machine.obey(line) else continue
    layers.grow_to(to.z / height + 1, [])
    if machine.plastic is :support { layers[to.z / height].push((from, to)) }
  }

  layers
}

// Returns the axis that each layer's support runs along, with a dash for none and a plus for both.
fn directions(gcode: Str) -> Text {
  support_in(gcode, 200)[1..]
    .map(lines => {
      has_x = lines.any(((from, to)) => from.x != to.x)
      has_y = lines.any(((from, to)) => from.y != to.y)
      ["-", "x", "y", "+"][Int(has_x) + 2 * Int(has_y)]
    })
    .join("")
}

fn support_volume(gcode: Str) -> F64 { print(gcode).support_mm * printer.filament_area }

test "a table top is held up from the bed" {
  (gcode, report) = gcode_of(table_top, 200, solid, :bed)
  is_the_same = gcode_of(table_top, 200, solid, :all) == (gcode, report)
  expect is_the_same and report.unheld is none
  expect directions(gcode) == "x".repeat(98) + "y" + "-".repeat(11)
  expect (support_volume(gcode) / 6470.0).is_near(1.0, 0.01)
}

test "a clamp's jaw is only held up if support may stand on the part" {
  is_the_same = gcode_of(clamp, 200, solid, :bed) == gcode_of(clamp, 200, solid)
  (gcode, report) = gcode_of(clamp, 200, solid, :all)
  expect is_the_same and report.unheld is none
  expect directions(gcode) == "-".repeat(11) + "x".repeat(47) + "y" + "-".repeat(11)
  expect (support_volume(gcode) / 1590.0).is_near(1.0, 0.01)
}

test "so is the top of a sealed hollow" {
  text = "subtract \{ box 14 14 14 sphere 4 }"
  (gcode, report) = gcode_of(text, 200, solid, :bed)
  expect report.unheld is not none and not gcode.contains("support")
  expect support_volume(gcode_of(text, 200, solid, :all).0) > 0.0
}

test "a shallow cone has support in all but its last two layers" {
  (gcode, report) = gcode_of("cone 2 12 4", 200, solid, :bed)
  expect report.unheld is none and directions(gcode).cut('-').0.size == 18
  expect directions(gcode)[18..] == "--"
}

// Whether one of the lines is a roof's, and passes within 0.25 mm of a place on the bed.
fn has_roof(lines: [(Point, Point)], x: Int, y: Int) -> Bool {
  lines.any(((from, to)) => {
    (dx, dy) = (x - from.x, max(apart(y, y, from.y, to.y), 0))
    from.x == to.x and dx * dx + dy * dy <= 250 * 250
  })
}

// Checks each 0.05 mm of two strips along x, which are `aside` from the middle of the bed.
fn check_lips(lines: [(Point, Point)], length: Int, aside: Int) {
  for x in 300..=length - 300 by 50 {
    for y in [-aside, aside] {
      expect has_roof(lines, 125_000 - length / 2 + x, 125_000 + y)
    }
  }
}

test "a rail that runs along x has both its lips held up" {
  rail = "box 40 12 10  move 0 0 6 box 40 15.8 2"
  (gcode, report) = gcode_of(rail, 200, solid, :bed)
  is_the_same = gcode_of(rail, 200, solid, :all) == (gcode, report)
  expect is_the_same and report.unheld is none
  expect directions(gcode) == "x".repeat(48) + "y" + "-".repeat(11)
  expect support_volume(gcode) < 700.0
  lines = support_in(gcode, 200)
  for aside in [6900, 7600] { check_lips(lines[49], 40_000, aside) }
  for layer in lines[1..49] {
    expect layer.any(((from, _)) => from.y < 119_000) and layer.any(((from, _)) => from.y > 131_000)
  }
}

test "a lid has a roof under all four sides of its rim" {
  (gcode, report) = gcode_of("box 60 40 10  move 0 0 6 box 63.8 43.8 2", 200, solid, :bed)
  roofs = support_in(gcode, 200)[49]
  expect report.unheld is none
  check_lips(roofs, 63_800, 21_250)
  for y in -21_600..=21_600 by 50 {
    for x in [-31_250, 31_250] { expect has_roof(roofs, 125_000 + x, 125_000 + y) }
  }
}

test "a round lid has one all the way round" {
  (gcode, report) = gcode_of("cylinder 20 10  move 0 0 6 cylinder 21.9 2", 200, solid, :bed)
  roofs = support_in(gcode, 200)[49]
  expect report.unheld is none
  for step in 0..2000 {
    angle = tau * F64(step) / 2000.0
    (x, y) = (125_000.0 + 21_250.0 * angle.cos(), 125_000.0 + 21_250.0 * angle.sin())
    expect has_roof(roofs, x.to_int_clamped(0), y.to_int_clamped(0))
  }
}

test "the top of a slot that runs along x is held up, if support may stand on the part" {
  slot = "subtract \{ box 30 12 10  move 0 1 0 box 40 3 6 }"
  (gcode, report) = gcode_of(slot, 200, solid, :all)
  expect report.unheld is none
  expect directions(gcode) == "-".repeat(11) + "x".repeat(27) + "y" + "-".repeat(11)
  roofs = support_in(gcode, 200)[39]
  for x in 110_300..=139_700 by 50 {
    for y in [125_400, 126_600] { expect has_roof(roofs, x, y) }
  }

  from_bed = gcode_of(slot, 200, solid, :bed)
  is_the_same = from_bed == gcode_of(slot, 200, solid)
  expect is_the_same and from_bed.1.unheld == Flagged { layers: 1, first: 41 }
}

test "support comes first, between its marks, even in a layer that has none of the part" {
  text = "box 1 2.4 0.2  move 0 0 1 box 1 2.4 0.2"
  (gcode, report) = gcode_of(text, 200, solid, :all)
  expect report == Report { layers: 6, gaps: 4, unheld: none } and not gcode.contains("; layer 2")
  expect gcode.contains("""
    ; layer 3
    G0 Z0.600 F9000
    ; support
    G0 X124.525 Y125.025 F9000
    G1 X125.475 Y125.025 E0.03160 F2400
    ; end support
    ; layer 4
    G0 Z0.800 F9000
    ; support
    G0 X124.725 Y123.825 F9000
    G1 X124.725 Y126.175 E0.07816 F2400
    G0 X125.125 Y126.175 F9000
    G1 X125.125 Y123.825 E0.07816 F2400
    ; end support
    ; layer 6
    """)
}

test "support may reach the edges of the bed" {
  (x, y) = each((250.0, 3.0), (3.0, 250.0), (249.97, 3.0), (3.0, 249.98))
  expect support_volume(gcode_of("box 1 1 2  move 0 0 1 box {x} {y} 0.8", 400, solid, :bed).0) > 0.0
}

test "a part may fill the printer along any axis" {
  expect print(gcode_of(each("box 250 1 0.4", "box 1 250 0.4", "box 1 1 250"), 400, solid).0).layers
    > 0
}

test "a small part fits, though it's cut from solids that don't" {
  text = each(
    "intersect \{ turn z 45 box 400 10 1  turn z -45 box 400 10 1 }",
    "turn z 45 subtract \{ box 600 20 1  move 110 0 0 box 800 40 2 }",
    "subtract \{ box 300 20 1  move 20 -10 0 box 300 21 2  move 20 10 0 box 300 21 2 }",
  )

  expect print(gcode_of(text, 200, solid).0).layers == 5
}

test "a part that's too large or too thin is refused" {
  expect gcode_of(
    each("box 250.002 1 1", "box 1 251 1", "box 1 1 250.4"),
    200,
    solid,
  ) fails :too_large(_)
  expect gcode_of("box 1 1 250", 150, solid) fails :too_large(_)  // Its top would be at 250.05.
  expect gcode_of(each("box 9 0.4 1", "box 9 9 0.05"), 200, solid) fails :too_thin
}

test "the printer accepts the whole job for any part" (
  seed: u32,
  style: Style,
  height: LayerHeight,
) {
  var rng = random.new(seed)
  text = "scale 1 1 {F64(height) / 1000.0} {random_script(edit rng, 0.2)}"
  (gcode, report) = gcode_of(text, height, style) catch :too_thin { return }
  done = print(gcode)
  expect done.layers == report.layers - report.gaps
  expect done.printed?.low.z == height
}

test "the G-code of any part is the plain version's" (seed: u32, height: LayerHeight) {
  set_time_limit(120s)
  var rng = random.new(seed)
  style = Style { walls: rng.between(1, 3), skin: rng.below(4), infill: rng.below(101) }
  text = "scale 1 1 {F64(height) / 300.0} {random_script(edit rng, 0.4)}"
  loops = if rng.chance(0.5) { 0 } else { rng.between(1, 10) }
  (gcode, _) = gcode_of(text, height, style, :off, loops) catch :too_thin { return }
  root = tree_of(text)
  trace(text)
  expect gcode
    == opening + plain.instructions(root, tight_bounds(root), height, style, loops) + closing
}

// Returns a script for a part that's likely to have overhangs, and a way to hold them up.
fn random_overhangs(seed: u32, height: LayerHeight) -> (Text, Supports) {
  var rng = random.new(seed)
  supports = [Supports.bed, :all][rng.below(2)]
  if rng.chance(0.7) { return (random_shelves(edit rng, height), supports) }
  ("scale 1 1 {F64(height) / 400.0} {random_script(edit rng, 0.4)}", supports)
}

// Returns the sample under each 0.05 mm of a line's middle, which has to be within the bounds.
fn samples_along(from: Point, to: Point, bounds: Bounds) -> List<(Int, Int)> {
  (width, depth) = (bounds.high.x - bounds.low.x, bounds.high.y - bounds.low.y)
  steps = ((to.x - from.x).abs() + (to.y - from.y).abs()) / 50
  List.filled_by(steps + 1, step => {
    x = from.x + (to.x - from.x) * step / steps - (printer.space_size - width) / 2
    y = from.y + (to.y - from.y) * step / steps - (printer.space_size - depth) / 2
    expect 0 <= x < width and 0 <= y < depth
    (x / 50, y / 50)
  })
}

// Whether the layer has a sample within `reach` micrometers of one of the places.
fn is_within(reach: Int, layer: Picture, places: [(Int, Int)]) -> Bool {
  for (x, y) in places {
    for dy in -reach / 50..=reach / 50 {
      for dx in -reach / 50..=reach / 50 {
        if layer.has(x + dx, y + dy) and 2500 * (dx * dx + dy * dy) <= reach * reach { return true }
      }
    }
  }

  false
}

test "support never fuses to the part, and never starts in midair" (
  seed: u32,
  height: LayerHeight,
) {
  set_time_limit(120s)
  (text, supports) = random_overhangs(seed, height)
  check_support(text, height, supports)
}

test "nor does the support under a lip or a slot" (seed: u32, height: LayerHeight) {
  set_time_limit(120s)
  var rng = random.new(seed)
  check_support(random_lips(edit rng, height), height, [Supports.bed, :all][rng.below(2)])
}

fn check_support(text: Str, height: LayerHeight, supports: Supports) {
  (gcode, _) = gcode_of(text, height, solid, supports) catch :too_thin { return }
  bounds = tight_bounds(tree_of(text))
  layers = plain.parts(tree_of(text), Grid.over(bounds, 50, height))
  lines = support_in(gcode, height)
  var beneath = copy layers[0]
  for n in 1..lines.size {
    for (from, to) in lines[n] {
      places = samples_along(from, to, bounds)
      expect not is_within(600, layers[n], places)
      expect not is_within(300, layers[n - 1], places) and not is_within(300, layers[n + 1], places)
      expect supports is :all or not is_within(600, beneath, places)
      expect lines[n].count(other => runs_beside((from, to), other)) == 1

      if n == 1 or lines[n - 1].any(below => touches((from, to), below)) { continue }
      expect supports is :all and [1, 2].any(down => {
        is_within((1_000_000 - (down * height).pow(2)).isqrt(), layers[n - down], places)
      })
    }

    beneath =
      Picture.of(beneath.width, beneath.height, (x, y) => beneath.has(x, y) or layers[n].has(x, y))
  }
}

// Whether two lines, seen from above, come within half a line's width along each axis.
fn touches(a: (Point, Point), b: (Point, Point)) -> Bool {
  apart(a.0.x, a.1.x, b.0.x, b.1.x) < 200 and apart(a.0.y, a.1.y, b.0.y, b.1.y) < 200
}

// Whether two lines are parallel, and less than a line's width apart. Each runs beside itself.
fn runs_beside(a: (Point, Point), b: (Point, Point)) -> Bool {
  (dx, dy) = (apart(a.0.x, a.1.x, b.0.x, b.1.x), apart(a.0.y, a.1.y, b.0.y, b.1.y))
  (a.0.y == a.1.y and b.0.y == b.1.y and dx <= 0 and dy < 400)
    or (a.0.x == a.1.x and b.0.x == b.1.x and dy <= 0 and dx < 400)
}

fn apart(from: Int, to: Int, other_from: Int, other_to: Int) -> Int {
  max(min(from, to) - max(other_from, other_to), min(other_from, other_to) - max(from, to))
}

// Returns the layers with a place that's held and has room for 0.3 mm all round, but has no line of
// roof within 0.25 mm of it in the G-code.
fn layers_in_midair(text: Str, height: LayerHeight, supports: Supports, gcode: Str) -> List<Int> {
  bounds = tight_bounds(tree_of(text))
  layers = plain.parts(tree_of(text), Grid.over(bounds, 50, height))
  (room, lines) = (plain.rooms(layers, bounds, supports), support_in(gcode, height))
  left = (printer.space_size - (bounds.high.x - bounds.low.x)) / 2 + 25
  front = (printer.space_size - (bounds.high.y - bounds.low.y)) / 2 + 25
  var found = List<Int>()
  for n in 3..layers.size - 1 {
    held = plain.held(layers, room, n)
    for y in 0..held.height {
      for x in 0..held.width {
        if held.has(x, y)
            and room[n - 2].has_disc(x, y, 6 * 6)
            and not has_roof(lines[n - 2], left + 50 * x, front + 50 * y) {
          found.push_unique(n)
        }
      }
    }
  }

  found
}

test "a lip or a slot is held up, whichever way it runs" (seed: u32, height: LayerHeight) {
  set_time_limit(120s)
  var rng = random.new(seed)
  (text, supports) = (random_lips(edit rng, height), [Supports.bed, :all][rng.below(2)])
  (gcode, report) = gcode_of(text, height, solid, supports)
  expect layers_in_midair(text, height, supports, gcode) == []
  expect supports is :bed or report.unheld is none
}

test "any overhang with room all round has a roof, or is warned of" (
  seed: u32,
  height: LayerHeight,
) {
  set_time_limit(120s)
  (text, supports) = random_overhangs(seed, height)
  (gcode, report) = gcode_of(text, height, solid, supports) catch :too_thin { return }
  in_midair = layers_in_midair(text, height, supports, gcode)
  expect in_midair.all(n => {
    report.unheld is some(warned) and warned.layers >= in_midair.size and warned.first <= n
  })
}

test "where no extra line can carry a roof, that's the layer that's warned of" {
  (gcode, report) = gcode_of(grooved_slot, 200, solid, :all)
  expect layers_in_midair(grooved_slot, 200, :all, gcode) == [9]
  expect report.unheld == Flagged { layers: 1, first: 9 }
}

// The lower lip's roof leaves too little room for a pillar under the last line of the upper one's.
test "a line that's left out isn't warned of, if the next is near enough" {
  text = "box 12 4.89 2  move -0.65 2.4 0.2 box 8.8 5.67 0.4  move 0.3 1.73 0.4 box 12 6.22 0.4"
  supports = each(Supports.bed, :all)
  (gcode, report) = gcode_of(text, 200, solid, supports)
  expect layers_in_midair(text, 200, supports, gcode) == [] and report.unheld is none
}

// Takes the support out of each layer, and then leaves out the layers that have nothing else.
fn without_support(gcode: Str) -> Text {
  gcode.split_text("; layer ")
    .filter_map(layer => {
      (heading, rest) = layer.cut_text("; support\n")
      marked = rest else return "{layer}"
      (_, some(own)) = marked.cut_text("; end support\n") else panic("support ends in its layer")
      expect heading.lines().size == 2
      if own.is_empty() { none } else { heading + own }
    })
    .join("; layer ")
}

test "the part's own moves are the same with supports as without" (
  seed: u32,
  style: Style,
  height: LayerHeight,
) {
  (text, supports) = random_overhangs(seed, height)
  (bare, bare_report) = gcode_of(text, height, style) catch :too_thin { return }
  (gcode, report) = gcode_of(text, height, style, supports)
  is_the_same = without_support(gcode) == bare
  expect is_the_same and report.layers == bare_report.layers and report.gaps == bare_report.gaps
}

test "the layers that are warned of are the plain version's" (seed: u32, supports: Supports) {
  set_time_limit(120s)
  (text, _) = random_overhangs(seed, 200)
  (_, report) = gcode_of(text, 200, solid, supports) catch :too_thin { return }
  bounds = tight_bounds(tree_of(text))
  warned = plain.unheld(plain.parts(tree_of(text), Grid.over(bounds, 50, 200)), bounds, supports)
  expect report.unheld == warned.first().map(first => Flagged { layers: warned.size, first })
}

// Returns the lines between the skirt's marks, and the job without those or the marks.
fn cut_skirt(gcode: Str) -> (Text, Text) {
  (heading, some(marked)) = gcode.cut_text("; skirt\n") else return ("", "{gcode}")
  (inside, some(rest)) = marked.cut_text("; end skirt\n") else panic("the skirt ends")
  expect heading.starts_with(opening + "; layer 1\nG0 Z")
  expect heading.lines().size == opening.lines().size + 2
  ("{inside}", heading + rest)
}

test "a plate's skirt of three loops, worked by hand" {
  (gcode, report) = gcode_of("box 40 20 2", 200, solid, loops: 3)
  expect report.loops == 3
  expect cut_skirt(gcode).0 == """
    G0 X101.200 Y111.200 F9000
    G1 X148.800 Y111.200 E1.58318 F2400
    G1 X148.800 Y138.800 E0.91798
    G1 X101.200 Y138.800 E1.58318
    G1 X101.200 Y111.200 E0.91798
    G0 X101.600 Y111.600 F9000
    G1 X148.400 Y111.600 E1.55657 F2400
    G1 X148.400 Y138.400 E0.89137
    G1 X101.600 Y138.400 E1.55657
    G1 X101.600 Y111.600 E0.89137
    G0 X102.000 Y112.000 F9000
    G1 X148.000 Y112.000 E1.52997 F2400
    G1 X148.000 Y138.000 E0.86476
    G1 X102.000 Y138.000 E1.52997
    G1 X102.000 Y112.000 E0.86476

    """
}

test "a table's skirt goes around its top, and comes before its support" {
  text = "move 70 -30 5 add \{ box 4 4 6  move 0 0 4 box 60 30 2 }"
  (gcode, _) = gcode_of(text, 400, solid, :bed, 10)
  starts = cut_skirt(gcode).0.lines().filter(line => line.starts_with("G0")).map(line => "{line}")
  expect starts.size == 10 and gcode.contains("; end skirt\n; support\n")
  expect starts[0] == "G0 X88.400 Y103.400 F9000" and starts[9] == "G0 X92.000 Y107.000 F9000"
}

// Checks a job against the one with no skirt, and returns how many loops it has.
fn check_skirt(
  text: Str,
  height: LayerHeight,
  style: Style,
  supports: Supports,
  loops: Loops,
) -> Int {
  (bare, bare_report) = gcode_of(text, height, style, supports)
  (gcode, report) = gcode_of(text, height, style, supports, loops)
  (inside, rest) = cut_skirt(gcode)
  is_the_same = rest == bare
  expect is_the_same and report == Report { ..bare_report, loops: report.loops }
  expect gcode.contains("skirt") == (report.loops > 0) and inside.lines().size == 5 * report.loops

  var machine = Printer.new(), strands = List<(Point, Point)>()
  for line in gcode.lines() {
    used = machine.filament_mm
    (from, to) = machine.obey(line) else continue
    if strands.size < 4 * report.loops {
      strands.push((from, to))
      volume = (machine.filament_mm - used) * printer.filament_area
      expect (volume / (printer.distance(from, to) * 0.4 * F64(height) / 1e6)).is_near(1.0, 0.001)
      expect machine.plastic is :part and to.z == height
    } else if report.loops > 0 {
      // No other line, in any layer, comes near the innermost loop.
      (low, high) = (strands[strands.size - 4].0, strands[strands.size - 2].0)
      expect [from, to].all(end => {
        low.x + 2900 < end.x < high.x - 2900 and low.y + 2900 < end.y < high.y - 2900
      })
    }
  }

  machine.finish()
  Bounds { low, high } = tight_bounds(tree_of(text))
  for at, (from, to) in strands {
    outside = 3000 + 400 * (report.loops - 1 - at / 4)
    for (end, corner) in [(from, at % 4), (to, (at + 1) % 4)] {
      x = 125_000 + [-1, 1, 1, -1][corner] * ((high.x - low.x) / 2 + outside)
      y = 125_000 + [-1, -1, 1, 1][corner] * ((high.y - low.y) / 2 + outside)
      expect (end.x - x).abs() < 50 and (end.y - y).abs() < 50
    }
  }

  report.loops
}

test "any part's skirt keeps its distance, and changes nothing else" (
  seed: u32,
  style: Style,
  height: LayerHeight,
  supports: Supports,
  loops: Loops,
) {
  (text, _) = random_overhangs(seed, height)
  laid = check_skirt(text, height, style, supports, loops) catch :too_thin { return }
  expect laid == loops
}

test "the skirt is in layer 1, even if the bounds start lower or a layer has none of the part" {
  text = "move 0 0 -1 box 0.1 0.1 1  box 2 2 1  move 0 0 2 box 2 2 1"
  expect check_skirt(text, 200, solid, each(:off, :bed, :all), 2) == 2
}

test "only the loops that would leave the bed are left out" {
  (size, fitting) = each(
    (236.8, 10),
    (236.802, 9),
    (240.0, 6),
    (243.2, 2),
    (243.202, 1),
    (243.99, 1),
    (244.0, 1),
    (244.002, 0),
    (250.0, 0),
  )

  (text, loops) = (each("box {size} 1 0.4", "box 1 {size} 0.4"), each(1, 10))
  expect check_skirt(text, 400, solid, :off, loops) == min(loops, fitting)
}
