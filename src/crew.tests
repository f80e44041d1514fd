import ./helpers { tree_of }
import ./path { Spot }
import ./tree

const style = Style { walls: 1, skin: 2, infill: 50 }

// It has five slabs, whose layers mostly differ.
const part = "move 0 0 -3 box 3 3 4  turn x 8 box 2 2 10  move 0 0 4 sphere 2"

// Returns every path, with its layer's number.
fn paths_on(core_count: Int) -> List<(Int, List<Spot>)> {
  built = Model.of(tree_of(part))
  grid = Grid.over(tree.bounds(built.tree), 100, 150)
  with Board = Schedule.new(built.tree, grid, style, core_count), Helpers = cores.Crew<()>.new() {
    cores.with_threads(
      Helpers,
      () => {
        var writer = Worker.start(built, grid, style), found = List<(Int, List<Spot>)>()
        toolpath.each_path(
          grid,
          style,
          (edit layer) => writer.fetch(edit layer),
          (number, spots) => found.push((number, copy spots)),
        )

        found
      },
      _ => help(built, grid, style),
    )
  }
}

test "however the cores take turns, the paths are those that one core plans" {
  alone = paths_on(1)
  expect alone[alone.size - 1].0 > 4 * slab.layers
  core_count = each(2, 4)
  simulate(() => { expect paths_on(core_count) == alone })
}
