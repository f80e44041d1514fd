// Parts, regions and pictures, for the tests of several modules.

import random
import ./path { Paths }
import ./plain { Picture, Route }
import ./plane { Plane }
import ./room { Supports }
import ./script
import ./space { Bounds, Point }

pub fn tree_of(text: Str) -> List<u8> { script.compile(text).tree }

// Returns a script for a part that's some 20 units across, where a unit is `unit` millimeters. Its
// numbers are whole, so that faces often coincide.
pub fn random_script(edit rng: random.Rng, unit: F64) -> Text {
  "scale {unit} {unit} {unit} {random_group(edit rng, rng.between(0, 3))}"
}

fn random_group(edit rng: random.Rng, levels: Int) -> Text {
  var text = ["add", "add", "subtract", "subtract", "intersect"][rng.below(5)] + " \{"
  for _ in 0..rng.between(2, 4) {
    text.add(" move {rng.between(-4, 4)} {rng.between(-4, 4)} {rng.between(-4, 4)} ")
    if rng.chance(0.3) {
      text.add("turn {["x", "y", "z"][rng.below(3)]} {15 * rng.below(24)} ")
    }

    if rng.chance(0.15) { text.add("scale 1.5 -1 0.5 ") }
    is_group = levels > 0 and rng.chance(0.6)
    text.add(if is_group { random_group(edit rng, levels - 1) } else { random_solid(edit rng) })
  }

  text + " }"
}

fn random_solid(edit rng: random.Rng) -> Text {
  (a, b, c) = (rng.between(1, 8), rng.between(1, 8), rng.between(1, 8))
  match rng.below(6) {
    0 | 1 => "box {2 * a} {2 * b} {2 * c}"
    2 => "sphere {a}"
    3 => "cylinder {a} {2 * b}"
    4 => "cone {a} {b - 1} {2 * c}"
    else => "torus {a} {1 + b / 3}"
  }
}

// Returns a script for a pile of flat shapes, which overhang and shade each other. It's some 8 mm
// across, and up to 15 layers of `height` micrometers tall.
pub fn random_shelves(edit rng: random.Rng, height: Int) -> Text {
  var text = "scale 1 1 {height}e-3 add \{"
  for _ in 0..rng.between(2, 6) {
    (x, y, z) = (4.0 * rng.float(), 4.0 * rng.float(), rng.below(10))
    (a, b, layers) = (0.2 + 5.0 * rng.float(), 0.2 + 5.0 * rng.float(), rng.between(1, 6))
    shape = [
      "box {a} {b} {layers}",
      "turn z {rng.below(180)} box {a} {b} {layers}",
      "cone {a / 2.0} {b / 2.0} {layers}",
      "subtract \{ box 6 6 {layers}  box {a} {b} 9 }",
    ][rng.below(4)]

    text.add(" move {x} {y} {z} {shape}")
  }

  text + " }"
}

// Returns a script for a rail, a lid or a block with a slot, whose overhangs may lie between two
// rows of pillars. It's up to 10 mm across, and 8 layers of `height` micrometers tall.
pub fn random_lips(edit rng: random.Rng, height: Int) -> Text {
  (length, width, lip) = (2.0 + 3.0 * rng.float(), 2.0 + 3.0 * rng.float(), 1.2 + rng.float())
  shape = [
    "box {length} {width} 6  move 0 0 4 box {length} {width + 2.0 * lip} 2",
    "box {length / 2.0} {width} 6  move 0 0 4 box {length / 2.0 + lip} {width + 2.0 * lip} 2",
    "cylinder {width / 2.0} 6  move 0 0 4 cylinder {width / 2.0 + lip} 2",
    "subtract \{ box {length} 7 8  move 0 {width - 3.5} {-rng.below(2)} box 9 {lip + 0.6} 6 }",
  ][rng.below(4)]

  degrees = [0.0, 0.0, 90.0, 10.0 * rng.float(), 180.0 * rng.float()][rng.below(5)]
  "scale 1 1 {height}e-3 turn z {degrees} add \{ {shape} }"
}

// Returns a script for a part that's likely to have overhangs, and a way to hold them up.
pub fn random_overhangs(seed: u32, height: Int) -> (Text, Supports) {
  var rng = random.new(seed)
  supports = [Supports.bed, :all][rng.below(2)]
  if rng.chance(0.7) { return (random_shelves(edit rng, height), supports) }
  ("scale 1 1 {F64(height) / 400.0} {random_script(edit rng, 0.4)}", supports)
}

// The groove's room is too narrow for a pillar, and a line of the slot's roof is right over it.
pub const grooved_slot =
  "subtract \{ box 6 6 2  move 0 0 0.3 box 4 9 0.6  move 0.025 0 0 box 0.75 9 0.8 }"

// Returns a script for a part that's some 10 mm across, and has a long run of overlapping spheres.
pub fn random_sweep(edit rng: random.Rng) -> Text {
  (count, radius) = (rng.between(64, 400), F64(rng.between(10, 30)) / 10.0)
  (degrees, rise) = (F64(rng.between(-30, 30)) / 10.0, F64(rng.between(-2, 2)) / 500.0)
  var run = match rng.below(4) {
    0 => "ring {count} move {rng.below(10)}e-1 0 0 sphere {radius}"
    1 => "move -2 0 0 row {count} {rng.below(3)}e-2 {rng.below(2)}e-2 {rise} sphere {radius}"
    2 => "spiral {count} {degrees} {rise} move {rng.between(1, 3)} 0 0 sphere {radius}"
    else => random_stroke(edit rng, count, radius)
  }

  if rng.chance(0.3) { run = "turn x {rng.below(360)} {run}" }
  if rng.chance(0.15) {
    run = "scale 1 {["1.0001", "1.3", "-1"][rng.below(3)]} 1 {run}"
  }

  match rng.below(4) {
    0 => "subtract \{ box 7 8 9 {run} }"
    1 => "intersect \{ move 1 1 0 box 5 4 9 {run} }"
    else => run
  }
}

// These spheres wander, and change their size.
fn random_stroke(edit rng: random.Rng, count: Int, radius: F64) -> Text {
  var text = "{["add", "add", "subtract", "intersect"][rng.below(4)]} \{"
  var at = [0.0, 0.0, 0.0, radius]
  for _ in 0..count {
    for edit number in at { number += F64(rng.between(-3, 3)) / 200.0 }
    text.add(" move {at[0]} {at[1]} {at[2]} sphere {max(at[3], 0.1)}")
  }

  text + " }"
}

// Returns two neighboring points with a surface between them, if it comes on one. It's only at such
// points that rounding can matter, and a grid's samples are seldom among them.
pub fn across_a_surface(
  edit rng: random.Rng,
  bounds: Bounds,
  is_inside: fn(Point) -> Bool,
) -> List<Point> {
  var inner = random_point(edit rng, bounds), outer = random_point(edit rng, bounds), tries = 0
  while not is_inside(inner) {
    if tries == 20 { return [] }
    (inner, tries) = (random_point(edit rng, bounds), tries + 1)
  }

  if is_inside(outer) {
    match rng.below(4) {
      0 => outer.x = bounds.low.x - 1
      1 => outer.x = bounds.high.x
      2 => outer.y = bounds.high.y
      else => outer.z = bounds.low.z - 1
    }
  }

  loop {
    middle = Point {
      x: inner.x + (outer.x - inner.x) / 2,
      y: inner.y + (outer.y - inner.y) / 2,
      z: inner.z + (outer.z - inner.z) / 2,
    }

    if middle == inner { return [inner, outer] }
    if is_inside(middle) { inner = middle } else { outer = middle }
  }
}

fn random_point(edit rng: random.Rng, bounds: Bounds) -> Point {
  Point {
    x: i32(rng.between(bounds.low.x, bounds.high.x - 1)),
    y: i32(rng.between(bounds.low.y, bounds.high.y - 1)),
    z: i32(rng.between(bounds.low.z, bounds.high.z - 1)),
  }
}

pub fn cube(low: i32, high: i32) -> Bounds {
  Bounds { low: Point { x: low, y: low, z: low }, high: Point { x: high, y: high, z: high } }
}

fn random_range(edit rng: random.Rng, low: i32, high: i32) -> (i32, i32) {
  size = rng.between((high - low + 2) / 3, high - low)
  start = rng.between(low, high - size)
  (i32(start), i32(start + size))
}

pub fn random_region(edit rng: random.Rng, of: Bounds) -> Bounds {
  x = random_range(edit rng, of.low.x, of.high.x)
  y = random_range(edit rng, of.low.y, of.high.y)
  z = random_range(edit rng, of.low.z, of.high.z)
  Bounds { low: Point { x: x.0, y: y.0, z: z.0 }, high: Point { x: x.1, y: y.1, z: z.1 } }
}

pub fn points(region: Bounds) -> List<Point> {
  var all = List<Point>()
  for x in region.low.x..region.high.x {
    for y in region.low.y..region.high.y {
      for z in region.low.z..region.high.z { all.push(Point { x, y, z }) }
    }
  }

  all
}

// Returns a plane that has a sample at the point, with that sample's column and row.
pub fn plane_through(edit rng: random.Rng, point: Point) -> (Plane, i32, i32) {
  (pitch, size) = [(1, 5000), (50, 5000), (50, 64), (3000, 5000), (100_000, 64)][rng.below(5)]
  (column, row) = (i32(rng.below(size)), i32(rng.below(size)))
  first = Point { ..point, x: i32(point.x - column * pitch), y: i32(point.y - row * pitch) }
  (Plane { first, pitch: i32(pitch) }, column, row)
}

// Returns a script's words for turning a shape any way, or hardly at all.
pub fn random_turns(edit rng: random.Rng) -> Text {
  var text = ""
  for axis in ["x", "y", "z"] {
    degrees = [0.0, 0.0, 90.0, 1e-5, 0.01, 360.0 * rng.float(), 360.0 * rng.float()][rng.below(7)]
    text.add("turn {axis} {degrees} ")
  }

  text
}

// Scripts for solids that have the same surface within 3 mm of the origin along each axis. `small`
// is all within `large`, and `opposite` is on the other side.
pub data Twins { small: Text, large: Text, opposite: Text }

pub fn random_twins(edit rng: random.Rng) -> Twins {
  (radius, long) = (F64(rng.between(10, 25)) / 10.0, 4 * rng.between(3, 50))
  spin = "turn z {360.0 * rng.float()}"
  if rng.chance(0.5) {
    turns = if rng.chance(0.5) { random_turns(edit rng) } else { "turn z {15 * rng.below(24)}" }
    face = "{turns} move 0 {F64(rng.between(-2, 2)) / 2000.0} 0"
    large = "move 0 {long / 2} 0 box {long} {long} 40"
    return Twins {
      small: "{face} move 0 3 0 box 12 6 12",
      large: "{face} {large}",
      opposite: "{face} turn z 30 turn z 150 {large}",
    }
  }

  (small, large) = [
    ("cylinder {radius} 8", "{spin} move 0 0 {long / 2 - 4} cylinder {radius} {long}"),
    (
      "cone {radius} 0 8",
      "{spin} move 0 0 {4 - long / 2} cone {radius * F64(long / 4) / 2.0} 0 {long}",
    ),
    ("cone 1 {radius + 1.0} 8", "{spin} move 0 0 4 cone 1 {2.0 * radius + 1.0} 16"),
    ("move 0 0 -4 cone 9 8 8", "move 0 0 {-long / 2} cylinder 20 {long}"),
    ("sphere {radius}", "{random_turns(edit rng)} scale 3 3 -3 sphere {radius / 3.0}"),
    ("torus {radius} 0.5", "{spin} turn x 180 torus {radius} 0.5"),
  ][rng.below(6)]

  Twins { small, large, opposite: "subtract \{ box 7 7 7 {large} }" }
}

// Returns a script's words for putting a shape anywhere and any way up, or at 45° to the axes.
pub fn random_place(edit rng: random.Rng) -> Text {
  turns = if rng.chance(0.3) {
    "turn {["x", "y", "z"][rng.below(3)]} {45 * rng.below(8)}"
  } else {
    random_turns(edit rng)
  }

  stretch = if rng.chance(0.2) { "scale 1.5 -1 1" } else { "" }
  "move {rng.below(3)}e-3 {500 * rng.below(2)} {F64(rng.below(4)) / 2000.0} {stretch} {turns}"
}

// Returns a script that takes `box 6 6 6` apart along the twins' surface, and puts it together.
pub fn random_pieces(edit rng: random.Rng, twins: Twins) -> Text {
  Twins { small, large, opposite } = twins
  [
    "add \{ subtract \{ box 6 6 6 {small} } subtract \{ box 6 6 6 {opposite} } }",
    "add \{ subtract \{ box 6 6 6 {large} } intersect \{ box 6 6 6 {small} } }",
    "intersect \{ box 6 6 6 add \{ {small} {opposite} } }",
    "subtract \{ box 6 6 6 intersect \{ {small} {opposite} } }",
    "subtract \{ box 6 6 6 subtract \{ {small} {large} } }",
  ][rng.below(5)]
}

// Returns discs and rectangles that cut into each other, with some noise. Many of the rectangles
// start and end at or beside a multiple of 64.
pub fn random_picture(edit rng: random.Rng) -> Picture {
  patches = List.filled_by(rng.between(1, 6), _ => {
    (x, y) = (random_edge(edit rng), random_edge(edit rng))
    (rng.chance(0.5), x, y, x + random_edge(edit rng), y + random_edge(edit rng))
  })

  (is_inverted, noise) = (rng.chance(0.5), [0.0, 0.0, 0.002, 0.4][rng.below(4)])
  limit = if noise > 0.1 { 80 } else { 200 }
  Picture.of(rng.between(limit / 2, limit), rng.between(limit / 2, limit), (x, y) => {
    count = patches.count(((is_disc, left, front, right, back)) => {
      if is_disc {
        (x - left) * (x - left) + (y - front) * (y - front) <= (right - left) * (back - front) / 3
      } else {
        left <= x < right and front <= y < back
      }
    })

    (count + Int(is_inverted) + Int(rng.chance(noise))) % 2 == 1
  })
}

fn random_edge(edit rng: random.Rng) -> Int {
  if rng.chance(0.5) {
    rng.below(150)
  } else {
    64 * rng.below(3) + [0, 0, 0, 1, -1, 4][rng.below(6)]
  }
}

pub fn routes_of(paths: Paths) -> List<Route> {
  var routes = List<Route>()
  paths.each(spots => routes.push(spots.map(spot => (Int(spot.x), Int(spot.y)))))
  routes
}
