// Support as it comes out in the G-code. support.tests has the tests of its plan.

import math { tau }
import random
import ./bounds { tight_bounds }
import ./flagged { Flagged }
import ./gcode { Report }
import ./grid { Grid }
import ./helpers { grooved_slot, random_lips, random_overhangs, tree_of }
import ./job { LayerHeight }
import ./plain { Picture }
import ./printer { Printer }
import ./room { Supports }
import ./slicing { gcode_of, print, solid }
import ./space { Bounds, Point }
import ./toolpath { Style }

const table_top = "box 4 4 20  move 0 0 11 box 40 40 2"
const clamp = "subtract \{ box 30 30 14  move 4 0 0 box 30 40 10 }"

test "layers whose overhangs could be held are counted, and numbered as in the G-code" {
  (text, layers, first) = each(
    (table_top, 1, 101),
    (clamp, 1, 61),
    ("cone 2 12 4", 18, 3),
    ("cone 2 12 4  move 0 0 -3 box 0.3 0.3 2", 18, 3),
  )

  expect gcode_of(text, 200, solid).1.unheld == Flagged { layers, first }
}

// These are a slope of 45°, ledges with no room under them, and a fin that's too thin to print.
const self_supporting: List<Text> = [
  "cone 2 12 10",
  "box 10 10 4  move 0 0 3 box 11 10 2",
  "box 10 10 10  move 0 0 4 box 30 0.3 2",
]

test "a part that holds itself up gets no support and no warning" {
  text = each(self_supporting)
  without = gcode_of(text, 200, solid)
  is_the_same = gcode_of(text, 200, solid, each(:bed, :all)) == without
  expect without.1.unheld is none and is_the_same
}

// Returns the ends of each line of support, by its layer's number.
fn support_in(gcode: Str, height: LayerHeight) -> List<List<(Point, Point)>> {
  var machine = Printer.new(), layers = List<List<(Point, Point)>>()
  for line in gcode.lines() {
    (from, to) = machine.obey(line) else continue
    layers.grow_to(to.z / height + 1, [])
    if machine.plastic is :support { layers[to.z / height].push((from, to)) }
  }

  layers
}

// Returns the axis that each layer's support runs along, with a dash for none and a plus for both.
fn directions(gcode: Str) -> Text {
  support_in(gcode, 200)[1..]
    .map(lines => {
      has_x = lines.any(((from, to)) => from.x != to.x)
      has_y = lines.any(((from, to)) => from.y != to.y)
      ["-", "x", "y", "+"][Int(has_x) + 2 * Int(has_y)]
    })
    .join("")
}

fn support_volume(gcode: Str) -> F64 { print(gcode).support_mm * printer.filament_area }

test "a table top is held up from the bed" {
  (gcode, report) = gcode_of(table_top, 200, solid, :bed)
  is_the_same = gcode_of(table_top, 200, solid, :all) == (gcode, report)
  expect is_the_same and report.unheld is none
  expect directions(gcode) == "x".repeat(98) + "y" + "-".repeat(11)
  expect (support_volume(gcode) / 6470.0).is_near(1.0, 0.01)
}

test "a clamp's jaw is only held up if support may stand on the part" {
  is_the_same = gcode_of(clamp, 200, solid, :bed) == gcode_of(clamp, 200, solid)
  (gcode, report) = gcode_of(clamp, 200, solid, :all)
  expect is_the_same and report.unheld is none
  expect directions(gcode) == "-".repeat(11) + "x".repeat(47) + "y" + "-".repeat(11)
  expect (support_volume(gcode) / 1590.0).is_near(1.0, 0.01)
}

test "the top of a sealed hollow is only held up if support may stand on the part" {
  text = "subtract \{ box 14 14 14 sphere 4 }"
  (gcode, report) = gcode_of(text, 200, solid, :bed)
  expect report.unheld is not none and not gcode.contains("support")
  expect support_volume(gcode_of(text, 200, solid, :all).0) > 0.0
}

test "a shallow cone has support in all but its last two layers" {
  (gcode, report) = gcode_of("cone 2 12 4", 200, solid, :bed)
  expect report.unheld is none and directions(gcode).cut('-').0.size == 18
  expect directions(gcode)[18..] == "--"
}

// Whether one of the lines is a roof's, and passes within 0.25 mm of a place on the bed.
fn has_roof(lines: [(Point, Point)], x: Int, y: Int) -> Bool {
  lines.any(((from, to)) => {
    (dx, dy) = (x - from.x, max(apart(y, y, from.y, to.y), 0))
    from.x == to.x and dx * dx + dy * dy <= 250 * 250
  })
}

// Checks each 0.05 mm of two strips along x, which are `aside` from the middle of the bed.
fn check_lips(lines: [(Point, Point)], length: Int, aside: Int) {
  for x in 300..=length - 300 by 50 {
    for y in [-aside, aside] {
      expect has_roof(lines, 125_000 - length / 2 + x, 125_000 + y)
    }
  }
}

test "a rail that runs along x has both its lips held up" {
  rail = "box 40 12 10  move 0 0 6 box 40 15.8 2"
  (gcode, report) = gcode_of(rail, 200, solid, :bed)
  is_the_same = gcode_of(rail, 200, solid, :all) == (gcode, report)
  expect is_the_same and report.unheld is none
  expect directions(gcode) == "x".repeat(48) + "y" + "-".repeat(11)
  expect support_volume(gcode) < 700.0
  lines = support_in(gcode, 200)
  for aside in [6900, 7600] { check_lips(lines[49], 40_000, aside) }
  for layer in lines[1..49] {
    expect layer.any(((from, _)) => from.y < 119_000) and layer.any(((from, _)) => from.y > 131_000)
  }
}

test "a lid has a roof under all four sides of its rim" {
  (gcode, report) = gcode_of("box 60 40 10  move 0 0 6 box 63.8 43.8 2", 200, solid, :bed)
  roofs = support_in(gcode, 200)[49]
  expect report.unheld is none
  check_lips(roofs, 63_800, 21_250)
  for y in -21_600..=21_600 by 50 {
    for x in [-31_250, 31_250] { expect has_roof(roofs, 125_000 + x, 125_000 + y) }
  }
}

test "a round lid has a roof under its rim all the way round" {
  (gcode, report) = gcode_of("cylinder 20 10  move 0 0 6 cylinder 21.9 2", 200, solid, :bed)
  roofs = support_in(gcode, 200)[49]
  expect report.unheld is none
  for step in 0..2000 {
    angle = tau * F64(step) / 2000.0
    (x, y) = (125_000.0 + 21_250.0 * angle.cos(), 125_000.0 + 21_250.0 * angle.sin())
    expect has_roof(roofs, x.to_int_clamped(0), y.to_int_clamped(0))
  }
}

test "the top of a slot that runs along x is held up, if support may stand on the part" {
  slot = "subtract \{ box 30 12 10  move 0 1 0 box 40 3 6 }"
  (gcode, report) = gcode_of(slot, 200, solid, :all)
  expect report.unheld is none
  expect directions(gcode) == "-".repeat(11) + "x".repeat(27) + "y" + "-".repeat(11)
  roofs = support_in(gcode, 200)[39]
  for x in 110_300..=139_700 by 50 {
    for y in [125_400, 126_600] { expect has_roof(roofs, x, y) }
  }

  from_bed = gcode_of(slot, 200, solid, :bed)
  is_the_same = from_bed == gcode_of(slot, 200, solid)
  expect is_the_same and from_bed.1.unheld == Flagged { layers: 1, first: 41 }
}

test "support comes first, between its marks, even in a layer that has none of the part" {
  text = "box 1 2.4 0.2  move 0 0 1 box 1 2.4 0.2"
  (gcode, report) = gcode_of(text, 200, solid, :all)
  expect report == Report { layers: 6, gaps: 4, unheld: none } and not gcode.contains("; layer 2")
  expect gcode.contains("""
    ; layer 3
    G0 Z0.600 F9000
    ; support
    G0 X124.525 Y125.025 F9000
    G1 X125.475 Y125.025 E0.03160 F2400
    ; end support
    ; layer 4
    G0 Z0.800 F9000
    ; support
    G0 X124.725 Y123.825 F9000
    G1 X124.725 Y126.175 E0.07816 F2400
    G0 X125.125 Y126.175 F9000
    G1 X125.125 Y123.825 E0.07816 F2400
    ; end support
    ; layer 6
    """)
}

test "support may reach the edges of the bed" {
  (x, y) = each((250.0, 3.0), (3.0, 250.0), (249.97, 3.0), (3.0, 249.98))
  expect support_volume(gcode_of("box 1 1 2  move 0 0 1 box {x} {y} 0.8", 400, solid, :bed).0) > 0.0
}

// Returns the sample under each 0.05 mm of a line's middle, which has to be within the bounds.
fn samples_along(from: Point, to: Point, bounds: Bounds) -> List<(Int, Int)> {
  (width, depth) = (bounds.high.x - bounds.low.x, bounds.high.y - bounds.low.y)
  steps = ((to.x - from.x).abs() + (to.y - from.y).abs()) / 50
  List.filled_by(steps + 1, step => {
    x = from.x + (to.x - from.x) * step / steps - (printer.space_size - width) / 2
    y = from.y + (to.y - from.y) * step / steps - (printer.space_size - depth) / 2
    expect 0 <= x < width and 0 <= y < depth
    (x / 50, y / 50)
  })
}

// Whether the layer has a sample within `reach` micrometers of one of the places.
fn is_within(reach: Int, layer: Picture, places: [(Int, Int)]) -> Bool {
  for (x, y) in places {
    for dy in -reach / 50..=reach / 50 {
      for dx in -reach / 50..=reach / 50 {
        if layer.has(x + dx, y + dy) and 2500 * (dx * dx + dy * dy) <= reach * reach { return true }
      }
    }
  }

  false
}

test "support never fuses to the part, and never starts in midair" (
  seed: u32,
  height: LayerHeight,
) {
  set_time_limit(120s)
  (text, supports) = random_overhangs(seed, height)
  check_support(text, height, supports)
}

test "the support under a lip or a slot never fuses to the part, and never starts in midair" (
  seed: u32,
  height: LayerHeight,
) {
  set_time_limit(120s)
  var rng = random.new(seed)
  check_support(random_lips(edit rng, height), height, [Supports.bed, :all][rng.below(2)])
}

fn check_support(text: Str, height: LayerHeight, supports: Supports) {
  (gcode, _) = gcode_of(text, height, solid, supports) catch :too_thin { return }
  bounds = tight_bounds(tree_of(text))
  layers = plain.parts(tree_of(text), Grid.over(bounds, 50, height))
  lines = support_in(gcode, height)
  var beneath = copy layers[0]
  for n in 1..lines.size {
    for (from, to) in lines[n] {
      places = samples_along(from, to, bounds)
      expect not is_within(600, layers[n], places)
      expect not is_within(300, layers[n - 1], places) and not is_within(300, layers[n + 1], places)
      expect supports is :all or not is_within(600, beneath, places)
      expect lines[n].count(other => runs_beside((from, to), other)) == 1

      if n == 1 or lines[n - 1].any(below => touches((from, to), below)) { continue }
      expect supports is :all and [1, 2].any(down => {
        is_within((1_000_000 - (down * height).pow(2)).isqrt(), layers[n - down], places)
      })
    }

    beneath =
      Picture.of(beneath.width, beneath.height, (x, y) => beneath.has(x, y) or layers[n].has(x, y))
  }
}

// Whether two lines, seen from above, come within half a line's width along each axis.
fn touches(a: (Point, Point), b: (Point, Point)) -> Bool {
  apart(a.0.x, a.1.x, b.0.x, b.1.x) < 200 and apart(a.0.y, a.1.y, b.0.y, b.1.y) < 200
}

// Whether two lines are parallel, and less than a line's width apart. Each runs beside itself.
fn runs_beside(a: (Point, Point), b: (Point, Point)) -> Bool {
  (dx, dy) = (apart(a.0.x, a.1.x, b.0.x, b.1.x), apart(a.0.y, a.1.y, b.0.y, b.1.y))
  (a.0.y == a.1.y and b.0.y == b.1.y and dx <= 0 and dy < 400)
    or (a.0.x == a.1.x and b.0.x == b.1.x and dy <= 0 and dx < 400)
}

fn apart(from: Int, to: Int, other_from: Int, other_to: Int) -> Int {
  max(min(from, to) - max(other_from, other_to), min(other_from, other_to) - max(from, to))
}

// Returns the layers with a place that's held and has room for 0.3 mm all round, but has no line of
// roof within 0.25 mm of it in the G-code.
fn layers_missing_a_roof(
  text: Str,
  height: LayerHeight,
  supports: Supports,
  gcode: Str,
) -> List<Int> {
  bounds = tight_bounds(tree_of(text))
  layers = plain.parts(tree_of(text), Grid.over(bounds, 50, height))
  (room, lines) = (plain.rooms(layers, bounds, supports), support_in(gcode, height))
  left = (printer.space_size - (bounds.high.x - bounds.low.x)) / 2 + 25
  front = (printer.space_size - (bounds.high.y - bounds.low.y)) / 2 + 25
  var found = List<Int>()
  for n in 3..layers.size - 1 {
    held = plain.held(layers, room, n)
    for y in 0..held.height {
      for x in 0..held.width {
        if held.has(x, y)
            and room[n - 2].has_disc(x, y, 6 * 6)
            and not has_roof(lines[n - 2], left + 50 * x, front + 50 * y) {
          found.push_unique(n)
        }
      }
    }
  }

  found
}

test "a lip or a slot is held up, whichever way it runs" (seed: u32, height: LayerHeight) {
  set_time_limit(120s)
  var rng = random.new(seed)
  (text, supports) = (random_lips(edit rng, height), [Supports.bed, :all][rng.below(2)])
  (gcode, report) = gcode_of(text, height, solid, supports)
  expect layers_missing_a_roof(text, height, supports, gcode) == []
  expect supports is :bed or report.unheld is none
}

test "any overhang with room all round has a roof, or is warned of" (
  seed: u32,
  height: LayerHeight,
) {
  set_time_limit(120s)
  (text, supports) = random_overhangs(seed, height)
  (gcode, report) = gcode_of(text, height, solid, supports) catch :too_thin { return }
  missing = layers_missing_a_roof(text, height, supports, gcode)
  expect missing.all(n => {
    report.unheld is some(warned) and warned.layers >= missing.size and warned.first <= n
  })
}

test "where no extra line can carry a roof, that's the layer that's warned of" {
  (gcode, report) = gcode_of(grooved_slot, 200, solid, :all)
  expect layers_missing_a_roof(grooved_slot, 200, :all, gcode) == [9]
  expect report.unheld == Flagged { layers: 1, first: 9 }
}

// The lower lip's roof leaves too little room for a pillar under the last line of the upper one's.
test "a line of roof that's left out isn't warned of, if the next is near enough" {
  text = "box 12 4.89 2  move -0.65 2.4 0.2 box 8.8 5.67 0.4  move 0.3 1.73 0.4 box 12 6.22 0.4"
  supports = each(Supports.bed, :all)
  (gcode, report) = gcode_of(text, 200, solid, supports)
  expect layers_missing_a_roof(text, 200, supports, gcode) == [] and report.unheld is none
}

// Takes the support out of each layer, and then leaves out the layers that have nothing else.
fn without_support(gcode: Str) -> Text {
  gcode.split_text("; layer ")
    .filter_map(layer => {
      (heading, rest) = layer.cut_text("; support\n")
      marked = rest else return "{layer}"
      (_, some(own)) = marked.cut_text("; end support\n") else panic("support ends in its layer")
      expect heading.lines().size == 2
      if own.is_empty() { none } else { heading + own }
    })
    .join("; layer ")
}

test "the part's own moves are the same with supports as without" (
  seed: u32,
  style: Style,
  height: LayerHeight,
) {
  (text, supports) = random_overhangs(seed, height)
  (bare, bare_report) = gcode_of(text, height, style) catch :too_thin { return }
  (gcode, report) = gcode_of(text, height, style, supports)
  is_the_same = without_support(gcode) == bare
  expect is_the_same and report.layers == bare_report.layers and report.gaps == bare_report.gaps
}

test "the layers whose overhangs are warned of are the plain version's" (
  seed: u32,
  supports: Supports,
) {
  set_time_limit(120s)
  (text, _) = random_overhangs(seed, 200)
  (_, report) = gcode_of(text, 200, solid, supports) catch :too_thin { return }
  bounds = tight_bounds(tree_of(text))
  warned = plain.unheld(plain.parts(tree_of(text), Grid.over(bounds, 50, 200)), bounds, supports)
  expect report.unheld == warned.first().map(first => Flagged { layers: warned.size, first })
}
