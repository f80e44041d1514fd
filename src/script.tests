import random
import ./helpers { across_a_surface, random_pieces, random_place, random_twins }
import ./space { Point }

// The point is in millimeters.
fn has(text: Str, x: F64, y: F64, z: F64) -> Bool {
  tree.has(compile(text).tree, Point { x: micrometers(x), y: micrometers(y), z: micrometers(z) })
}

fn micrometers(mm: F64) -> i32 {
  i32((mm * 1000.0).round().to_int() else panic("it's finite"))
}

fn mistake(text: Str) -> Text {
  _ = compile(text) catch e { return "{e.line}:{e.column} {e.message}" }
  "none"
}

test "each solid has the sizes that it's given, and is centered" {
  expect has("box 2 4 6", 0.99, -1.99, 2.99) and not has("box 2 4 6", 0.0, 2.01, 0.0)
  expect has("sphere 5", 2.99, 0.0, 4.0) and not has("sphere 5", 3.01, 0.0, 4.0)
  expect has("cylinder 5 2", 2.99, 4.0, 0.99) and not has("cylinder 5 2", 3.01, 4.0, 0.0)
  expect not has("cylinder 5 2", 0.0, 0.0, 1.01)
  expect has("cone 4 2 8", 3.49, 0.0, -2.0) and not has("cone 4 2 8", 2.51, 0.0, 2.0)
  expect has("cone 0 4 8", 2.99, 0.0, 2.0) and not has("cone 0 4 8", 1.01, 0.0, -2.0)
  expect has("torus 5 1", 0.0, 4.01, 0.0) and not has("torus 5 1", 0.0, 3.99, 0.0)
}

test "shapes are added, subtracted and intersected" {
  (operation, expected) = each(
    ("add", [true, true, true]),
    ("subtract", [true, false, false]),
    ("intersect", [false, true, false]),
  )

  text = "{operation}\{sphere 2 # the first\n move 2 0 0 sphere 2}"
  expect [-1.0, 1.0, 3.0].map(x => has(text, x, 0.0, 0.0)) == expected
}

test "the transform that's nearest to a shape acts first" {
  expect has("turn z 90 move 5 0 0 sphere 1", 0.0, 5.0, 0.0)
  expect has("move 5 0 0 turn z 90 sphere 1", 5.0, 0.0, 0.0)
  expect has("scale -2 1 1 move 5 0 0 sphere 1", -11.9, 0.0, 0.0)
}

test "a repeat is the same as writing out each copy" {
  (short, long) = each(
    ("row 3 1 2 3 sphere 1", "sphere 1 move 1 2 3 sphere 1 move 2 4 6 sphere 1"),
    ("ring 2 move 5 0 0 box 1 2 3", "move 5 0 0 box 1 2 3 move -5 0 0 box 1 2 3"),
    ("spiral 2 90 7 move 5 0 0 box 1 2 3", "move 5 0 0 box 1 2 3 move 0 5 7 box 2 1 3"),
    ("row 1 9 9 9 add \{ sphere 1 }", "sphere 1"),
  )

  expect compile(short).tree == compile(long).tree
}

test "a block that's taken apart along any surface and put together has no crack" (seed: u32) {
  var rng = random.new(seed)
  place = random_place(edit rng) + if rng.chance(0.3) { " scale 20 20 20" } else { "" }
  twins = random_twins(edit rng)
  pieces = "{place} {random_pieces(edit rng, twins)}"
  trace(pieces)
  (joined, whole) = (compile(pieces).tree, compile("{place} box 6 6 6").tree)
  cutter = compile("{place} {twins.small}").tree
  for _ in 0..1000 {
    for point in across_a_surface(edit rng, tree.bounds(whole), at => tree.has(cutter, at)) {
      expect tree.has(joined, point) or not tree.has(whole, point)
    }
  }
}

// A film there would be a whole line of samples, which would show and count as too thin to print.
test "a flush cut leaves no point at all on a face that's level or at 45°, or on an upright side" {
  (small, large) = each(
    ("turn z 45 move 0 3 0 box 9 6 9", "turn z 225 move 0 -50 0 box 100 100 100"),
    ("turn y -45 move 0 0 3 cylinder 4 6", "turn y -45 move 0 0 40 box 90 90 80"),
    ("turn z 20 move 0 0 3.0005 box 9 9 6", "move 0 0 3000.0005 cylinder 20 6000"),
    ("cylinder 3 9", "turn z 33 cylinder 3 100"),
  )

  var rng = random.new(1)
  (left, whole) = (compile("subtract \{ {small} {large} }").tree, compile(small).tree)
  for _ in 0..5000 {
    for point in across_a_surface(edit rng, tree.bounds(whole), at => tree.has(whole, at)) {
      expect not tree.has(left, point)
    }
  }
}

test "a mistake is reported where it is" {
  expect mistake("# nothing") == "1:10 expected a shape"
  expect mistake("sphere 1\n  cube 2") == "2:3 expected a shape"
  expect mistake("add \{ }") == "1:7 expected a shape"
  expect mistake("add \{ sphere 1") == "1:15 expected a shape"
  expect mistake("box 1 0 1") == "1:7 expected a size above 0"
  expect mistake("move 1 2 sphere 1") == "1:10 expected a number"
  expect mistake("turn w 1 sphere 1") == "1:6 expected x, y or z"
  expect mistake("scale 1 0 1 sphere 1") == "1:9 expected a factor other than 0"
  expect mistake("ring 0 sphere 1") == "1:6 expected a count of 1 or more"
  expect mistake("cone 0 0 1") == "1:1 a cone needs one radius above 0, and neither below 0"
  expect mistake("sphere 1e308") == "1:1 the solid reaches more than 8 m from the origin"
  expect mistake("ring 9999 ring 9999 sphere 1") == "1:10 the model would take more than 4 GiB"
}

test "one byte-order mark at the very start is skipped, and takes no column" {
  mark = "\u{feff}"
  expect compile(mark + "box 100 1.2 20\n").tree == compile("box 100 1.2 20\n").tree
  expect mistake(mark + "box 1 0 1") == "1:7 expected a size above 0"
  expect mistake(mark + "# a box\nbox 1 0 1") == "2:7 expected a size above 0"
  expect mistake(mark + mark + "box 1 1 1") == "1:1 expected a shape"
  expect mistake(" " + mark + "box 1 1 1") == "1:2 expected a shape"
}

fn nested(levels: Int) -> Text {
  "box 1 1 1 " + "add \{ box 1 1 1 ".repeat(levels) + "box 1 1 1" + "}".repeat(levels)
}

test "a script may nest as deeply as a tree may" {
  expect mistake(nested(998)) == "none"
  expect mistake(nested(999)).ends_with("shapes are nested too deeply")
}

const prefixes = ["scale", "move", "row 2", "spiral 2 1e308 1 scale", "turn x 30 scale"]
const solids = ["box", "cone", "turn y 10 box", "turn x 1e308 cone"]
const numbers = ["1", "-1", "0.0001", "1e-30", "1e-320", "7999", "1e30", "1e308"]

test "extreme numbers give a model or a mistake, and never a panic" (picks: [u8; 8]) {
  values = picks.map(pick => numbers[Int(pick) % numbers.size])
  prefix = "{prefixes[Int(picks[6]) % prefixes.size]} {values[..3].join(" ")}"
  _ = mistake("{prefix} {solids[Int(picks[7]) % solids.size]} {values[3..6].join(" ")}")
  _ = mistake("{prefix} torus {values[3]} {values[4]}")
}
