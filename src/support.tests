import random
import ./bounds { tight_bounds }
import ./grid { Grid }
import ./helpers { grooved_slot, random_lips, random_shelves, tree_of }
import ./plain { Strip }
import ./room { Supports }
import ./slicing { with_layers }
import ./toolpath { Style }

fn plan_of(text: Str, supports: Supports) -> Plan {
  root = tree_of(text)
  job = Job.new(tight_bounds(root), 200, Style { walls: 1, skin: 0, infill: 0 }, supports)
  with_layers(root, job, 1, fetch => plan(job, fetch))
}

fn Level.strips(self) -> List<Strip> {
  @pillars.map(run => Strip { left: run.first, front: run.line, right: run.last, back: run.line })
    + @roofs.map(run => Strip { left: run.line, front: run.first, right: run.line, back: run.last })
}

test "a shelf over a plate, worked by hand" {
  text = "box 1 4.2 0.2  move 0 0 1.2 box 1 4.2 0.2"
  pillars = [i16(2), 42, 82].map(line => Run { line, first: 0, last: 19 })
  roofs = [i16(4), 12].map(line => Run { line, first: 0, last: 83 })
  expect plan_of(text, :all).levels
    == [Level {}, Level {}, Level { pillars }, Level { pillars }, Level { roofs }]
  expect plan_of(text, :all).unheld is none
  expect plan_of(text, :bed)
    == Plan { levels: List.filled(5, Level {}), unheld: Flagged { layers: 1, first: 7 } }
}

test "a roof in a narrow slot is left out, unless a row of pillars goes through that" {
  (y, has_support) = each((0, true), (1, false))
  planned = plan_of("subtract \{ box 6 6 2  move 0 {y} -1 box 9 1.6 3.2 }", each(:bed, :all))
  expect planned.levels.any(level => level != Level {}) == has_support and planned.unheld is none
}

// The slot's room is rows 69 to 90, and the usual pillars are in rows 20, 60 and 100.
test "a wider slot gets one extra line, near its middle, worked by hand" {
  planned = plan_of("subtract \{ box 1.2 6 1  move 0 1 -0.2 box 9 2.3 1 }", each(:bed, :all))
  pillars: List<Run> = [Run { line: 76, first: 0, last: 23 }]
  roofs = [i16(4), 12, 20].map(line => Run { line, first: 69, last: 90 })
  expect planned
    == Plan { levels: [Level { pillars }, Level { pillars }, Level { roofs }], unheld: none }
}

test "a slot of 1.8 mm and a lip of 1.2 mm have just enough room for a roof, wherever they lie" {
  shift = 0.03 * F64(each(0..70))
  (text, lines) = each(
    ("subtract \{ box 2 9 1  move 0 {shift} -0.2 box 9 1.8 1 }", 5),
    ("box 2 {1.0 + 2.0 * shift} 1  move 0 0 0.4 box 2 {3.4 + 2.0 * shift} 0.2", 10),
  )

  planned = plan_of(text, :bed)
  expect planned.unheld is none and planned.levels[2].roofs.size == lines
}

test "a layer is warned of if a roof that it needs would rest on nothing" {
  expect plan_of(grooved_slot, :all).unheld == Flagged { layers: 1, first: 9 }
}

test "a layer that's unheld in two ways counts once" {
  needed: List<Run> = [Run { line: 4, first: 0, last: 9 }, Run { line: 12, first: 0, last: 9 }]
  site = Site { roofs: needed, needed, roofed: [], open: [], footings: Level {}, holds_all: false }
  expect count_unheld([Level {}], [site]) == Flagged { layers: 1, first: 3 }
}

// The slot's room is between two of a roof's lines. The notch's roof reaches across it in layer 9.
test "pillars are left out above a roof that has no line to carry them" {
  text = "subtract \{ box 6 6 4  move 0.2 0 -1 box 1.5 9 5.2  move 3 0 -2 box 2.8 9 4 }"
  levels = plan_of(text, each(:bed, :all)).levels
  expect levels[7].pillars.has(Run { line: 60, first: 61, last: 66 })
  expect levels.size == 18 and levels[9..].all(level => level == Level {})
}

fn check_with_plain(text: Str, supports: Supports) {
  root = tree_of(text)
  bounds = tight_bounds(root)
  layers = plain.parts(root, Grid.over(bounds, 50, 200))
  planned = plan_of(text, supports)
  for number, strips in plain.support(layers, bounds, supports) {
    expect (planned.levels.get(number - 1)?.strips() else []) == strips
  }

  warned = plain.unheld(layers, bounds, supports)
  expect planned.unheld == warned.first().map(first => Flagged { layers: warned.size, first })
}

test "the support of any pile of shelves is the plain version's" (seed: u32) {
  set_time_limit(120s)
  var rng = random.new(seed)
  check_with_plain(random_shelves(edit rng, 200), [Supports.bed, :all][rng.below(2)])
}

test "the support of any lip or slot is the plain version's" (seed: u32) {
  set_time_limit(120s)
  var rng = random.new(seed)
  check_with_plain(random_lips(edit rng, 200), [Supports.bed, :all][rng.below(2)])
}

test "the support of a part whose roof can't all be carried is the plain version's" {
  check_with_plain(grooved_slot, each(:bed, :all))
}
