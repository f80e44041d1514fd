// Turns a tree into layers of samples. The tree is pruned to a slab of layers, that to one layer,
// and that to smaller and smaller tiles, each time from one buffer into the next. Only a tile
// that's neither empty nor full is sampled.

import ./bitmap { Bitmap, is_whole_squares }
import ./check
import ./cut
import ./cut_meaning
import ./cutter { Cutter }
import ./grid { Grid }
import ./plane { Area, Plane }
import ./prune { Pruned }
import ./slab { Slab }
import ./tile { Mask }
import ./tree

// How many samples wide the tiles are at each level.
const tile_sizes: [i32; 3] = [4 * tile.max_size, tile.max_size, bitmap.square_size]

// A tile that could be sampled whole is divided anyway if it would take this much effort.
const too_much_effort = 8

pub type Slicer { root: [u8], grid: Grid, current: Slab, painter: Painter }
  claim check.is_checked(@root)

pub fn Slicer.new(root: [u8], grid: Grid) -> Slicer {
  proved require check.is_checked(root)

  Slicer { root, grid, current: Slab.new(root, grid), painter: Painter.new(root, grid) }
}

// Draws a layer on a bitmap from `Grid.new_bitmap`. It's quickest to take the layers in order.
pub fn Slicer.draw(edit self, layer: Size, edit picture: Bitmap) {
  claim never allocates

  if @current.number != layer / slab.layers { @current.load(@root, @grid, layer / slab.layers) }
  @painter.draw(@current, @grid, layer, edit picture)
}

// This only holds scratch space. One buffer is for the layer, and one for each size of tile.
pub type Painter { layer_cutter: Cutter, buffers: List<List<u8>>, masks: List<Mask> }

// It has room for any layer of the tree. A large list of zeros only takes memory as it's used.
pub fn Painter.new(root: [u8], grid: Grid) -> Painter {
  Painter {
    layer_cutter: Cutter.new(root.size, grid.area()),
    buffers: List.filled_by(1 + tile_sizes.size, _ => List.filled(cut.growth * root.size, u8(0))),
    // A leaf's level counts too, since a sweep becomes a group.
    masks: List.filled(tile.masks_needed(tree.levels(root)), tile.blank_mask()),
  }
}

pub fn Painter.draw(edit self, source: Slab, grid: Grid, layer: Size, edit picture: Bitmap) {
  require source.number == layer / slab.layers
  claim never allocates

  (all, plane) = (grid.area(), grid.plane(layer))
  picture.squares.clear()
  if size_to_draw(source.pruned, all, edit picture) is none { return }
  job = cutter.Job { root: source.tree(), sweeps: source.sweeps, plane }
  pruned = @layer_cutter.cut(job, all, edit @buffers[0])
  size = size_to_draw(pruned, all, edit picture) else return
  draw_tiles(@buffers[0][..size], plane, all, edit @buffers[1..], edit @masks, edit picture)
}

// Returns the size of the tree that was kept. If none was, it draws the area itself.
fn size_to_draw(pruned: Pruned, area: Area, edit picture: Bitmap) -> Size? {
  proved require is_whole_squares(area)

  match pruned {
    :kept(size) => return size
    :full => picture.fill(area)
    :empty => {}
  }

  none
}

// Prunes to each tile of an area in the first of the buffers, and leaves the others for its tiles.
fn draw_tiles(
  source: [u8],
  plane: Plane,
  area: Area,
  edit buffers: [List<u8>],
  edit masks: [Mask],
  edit picture: Bitmap,
) {
  proved require cut_meaning.is_cut(source), is_whole_squares(area)

  step = tile_sizes[tile_sizes.size - buffers.size]
  for front in area.front..area.back by step {
    invariant front >= 0 and front % bitmap.square_size == 0

    for left in area.left..area.right by step {
      invariant left >= 0 and left % bitmap.square_size == 0

      part = Area { left, front, right: left + step, back: front + step }.overlap(area)
      var effort = 0
      pruned = cut.crop(source, plane, part, edit effort, edit buffers[0])
      size = size_to_draw(pruned, part, edit picture) else continue
      if buffers.size == 1 or (step <= tile.max_size and effort < too_much_effort) {
        tile.draw(buffers[0][..size], plane, part, edit masks, edit picture)
      } else {
        draw_tiles(buffers[0][..size], plane, part, edit buffers[1..], edit masks, edit picture)
      }
    }
  }
}
