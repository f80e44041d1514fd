import random
import ./helpers { random_script, tree_of }
import ./slicer { Slicer }

fn repeated(root: [u8], grid: Grid) -> List<Bool> {
  var part = Slab.new(root, grid)
  List.filled_by(grid.layers + 1, layer => {
    if layer % layers == 0 { part.load(root, grid, layer / layers) }
    part.repeats(layer)
  })
}

test "upright solids only change where they start and end" {
  root =
    tree_of("move 0 0 4 box 9 9 8  move 0 0 4.2 turn z 9 box 20 1 2  move 6 0 5 cylinder 1 2.4")
  found = repeated(root, Grid.over(tree.bounds(root), 50, 200))
  expect List.filled_by(found.size, n => n).filter(n => not found[n]) == [0, 16, 19, 26, 31, 40]
}

test "a layer that's said to repeat has the samples of the one below" (seed: u32) {
  var rng = random.new(seed)
  (unit, pitch, height) = [(0.002, i32(1), i32(1)), (1.0, i32(400), i32(300))][rng.below(2)]
  root = tree_of(random_script(edit rng, unit))
  if tree.bounds(root).is_empty() { return }
  grid = Grid.over(tree.bounds(root), pitch, height)
  var slicer = Slicer.new(root, grid), picture = grid.new_bitmap(), below = grid.new_bitmap()
  for layer, is_repeat in repeated(root, grid) {
    slicer.draw(layer, edit picture)
    if is_repeat {
      for y in 0..picture.height {
        for column in 0..picture.squares.columns {
          expect picture.word(column, y) == below.word(column, y)
        }
      }
    }

    swap(edit picture, edit below)
  }
}
