import random
import sim
import ./bounds { tight_bounds }
import ./gcode
import ./helpers { tree_of }
import ./model
import ./room { Supports }
import ./slicing { gcode_of, paths_of }
import ./toolpath { Style }
import ./tree

// There are only gaps to fill with a second wall.
fn style_with(walls: toolpath.Walls) -> Style { Style { walls, skin: 2, infill: 50 } }

// It has five slabs, whose layers mostly differ.
const part = "move 0 0 -3 box 3 3 4  turn x 8 box 2 2 10  move 0 0 4 sphere 2"

test "however the cores take turns, the paths are those that one core plans" {
  (root, style) = (tree_of(part), style_with(each(1, 2)))
  grid = Grid.over(tree.bounds(root), 100, 150)
  alone = paths_of(root, grid, style)
  expect alone[alone.size - 1].layer > 4 * slab.layers
  core_count = each(2, 4)
  simulate(() => { expect paths_of(root, grid, style, core_count) == alone })
}

// With supports, the cores go through the part twice. These have two, three and four slabs, and the
// survey leaves the last two loaded.
test "however the cores take turns, the G-code with supports is what one core writes" {
  (height, supports) = each((5, Supports.bed), (9, Supports.all), (12, Supports.all))
  text = "box 1 1 {height}  move 0 0 {F64(height) / 2.0} cone 1 3 0.6"
  alone = gcode_of(text, 200, style_with(1), supports)
  expect alone.0.contains("; support")
  simulate(() => {
    expect gcode_of(text, 200, style_with(1), supports, core_count: 4) == alone
  })
}

// What slicing asks the heap for, in bytes: to get ready, and then for all of the layers.
data Cost { model_size: Size, layers: Int, start: Int, run: Int }

// Does what `slice` does. The test runner keeps a copy of all that's sent through a port, so this
// calls the schedule itself. Up to `core_count` chores are out at once, and end in a random order.
fn cost_of(text: Str, style: Style, core_count: Int, seed: u32) -> Cost {
  var file = Model.of(tree_of(text)).encode(), rng = random.new(seed), chores = List<Chore>()
  var cost = Cost { model_size: file.size, layers: 0, start: 0, run: 0 }
  chores.reserve(core_count)
  total = sim.bytes_allocated(() => {
    built = model.decode(replace(edit file, []))
    job = Job.new(tight_bounds(built.tree), 200, style)
    var schedule = Schedule.new(built.tree, job, core_count)
    var worker = Worker.new(built.tree, job)
    cost.run = sim.bytes_allocated(() => {
      written = gcode.write(
        job,
        (edit layer) => {
          loop {
            if schedule.take_layer(edit layer) is some(is_new) { return is_new }
            while chores.size < core_count {
              :chore(chore) = schedule.next() else break
              chores.push(chore)
            }

            schedule.put(worker.work(chores.swap_remove(rng.below(chores.size))))
          }
        },
        _ => {},
      )

      cost.layers = written.layers
    })
  })

  Cost { ..cost, start: total - cost.run }
}

// Between them they have every operation, every kind of solid, and a sweep.
const pieces: List<Text> = [
  "subtract \{ turn x 9 box 3 3 7  cone 1 0.3 8 }",
  "intersect \{ turn y 20 cylinder 1.5 7  box 2 4 7 }",
  "subtract \{ turn x 90 torus 2.6 0.9  move 0 0 3 sphere 1 }",
  "scale 0.4 0.4 1 sphere 3.5",
  "sphere 3.4",
]

test "more solids take larger buffers at the start, and nothing more after that" (seed: u32) {
  var rng = random.new(seed)
  (piece, core_count) = (pieces[rng.below(pieces.size)], rng.between(1, 4))
  style = style_with(rng.between(1, 2))

  // The copies are all in one place, so the paths are the same.
  few = cost_of("row 2 0 0 0 {piece}", style, core_count, seed)
  many = cost_of("row 70 0 0 0 {piece}", style, core_count, seed)
  expect many.layers > 2 * slab.layers and many.run == few.run
  expect many.start - few.start <= 17 * (many.model_size - few.model_size)
}

// A layer's heading in the G-code takes about 50 bytes. Handing a slab on takes 150.
fn check_reuse(piece: Str, style: Style, core_count: Int) {
  low = cost_of("row 4 0 0 6.4 {piece}", style, core_count, 1)
  high = cost_of("row 12 0 0 6.4 {piece}", style, core_count, 1)
  expect high.layers == low.layers + 256 and high.run - low.run <= 256 * 72
  expect high.start - low.start <= 17 * (high.model_size - low.model_size)
}

test "more layers reuse the same buffers" { check_reuse(each(pieces), style_with(1), each(1, 4)) }

// With a second wall, the round pieces' buffers are still growing to their size after four copies.
test "more layers with gaps reuse the same buffers" {
  check_reuse(each(pieces[..2]), style_with(2), each(1, 4))
}
