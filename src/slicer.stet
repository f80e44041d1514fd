// Turns a tree into layers of samples. The tree is pruned to a slab of layers, that to one layer,
// and that to smaller and smaller tiles, each time from one buffer into the next. Only a tile
// that's neither empty nor full is sampled.

import ./bitmap { Bitmap, is_whole_squares }
import ./check
import ./cut
import ./cut_meaning { is_cut }
import ./cutter { Cutter }
import ./grid { Grid }
import ./meaning
import ./plane { Area, Plane, Sample }
import ./prune { Pruned }
import ./slab { Slab }
import ./tile { Mask, ShortcutsHeld }
import ./tree

// How many samples wide the tiles are at each level.
const tile_sizes: [i32; 3] = [4 * tile.max_size, tile.max_size, bitmap.square_size]

// A tile that could be sampled whole is divided anyway if it would take this much effort.
const too_much_effort = 8

pub type Slicer { root: [u8], grid: Grid, current: Slab, painter: Painter }
  claim check.is_checked(@root) and @current.agrees(@root, @grid)

pub fn Slicer.new(root: [u8], grid: Grid) -> Slicer {
  proved require check.is_checked(root)

  Slicer { root, grid, current: Slab.new(root, grid), painter: Painter.new(root, grid) }
}

// Draws a layer on a bitmap from `Grid.new_bitmap`. It's quickest to take the layers in order.
pub fn Slicer.draw(edit self, layer: Size, edit picture: Bitmap) {
  claim every sample: Sample {
    if @painter.shortcuts_held and @grid.has(layer, sample) {
      picture.shows(sample) == meaning.is_inside(@root, sample.point)
    }
  }

  claim never allocates

  if @current.number != layer / slab.layers { @current.load(@root, @grid, layer / slab.layers) }
  @painter.draw(@current, @grid, layer, edit picture)
}

// `shortcuts_held` says whether those in cutter.stet and tile.stet were all right in the last
// layer. The rest is scratch space. One buffer is for the layer, and one for each size of tile.
pub type Painter {
  pub readonly shortcuts_held: ShortcutsHeld = proof_only(true),
  layer_cutter: Cutter,
  buffers: List<List<u8>>,
  masks: List<Mask>,
}

// It has room for any layer of the tree. A large list of zeros only takes memory as it's used.
pub fn Painter.new(root: [u8], grid: Grid) -> Painter {
  Painter {
    layer_cutter: Cutter.new(root.size, grid.area()),
    buffers: List.filled_by(1 + tile_sizes.size, _ => List.filled(cut.growth * root.size, u8(0))),
    // A leaf's level counts too, since a sweep becomes a group.
    masks: List.filled(tile.masks_needed(tree.levels(root)), tile.blank_mask()),
  }
}

pub fn Painter.draw(edit self, source: Slab, grid: Grid, layer: Size, edit picture: Bitmap) {
  require source.number == layer / slab.layers
  claim every sample: Sample {
    if @shortcuts_held and grid.has(layer, sample) {
      picture.shows(sample) == source.has(sample.point)
    }
  }

  claim never allocates

  (all, plane) = (grid.area(), grid.plane(layer))
  @shortcuts_held = proof_only(true)
  picture.squares.clear()
  if size_to_draw(source.pruned, all, edit picture) is none { return }
  job = cutter.Job { root: source.tree(), sweeps: source.sweeps, plane }
  pruned = @layer_cutter.cut(job, all, edit @buffers[0])
  @shortcuts_held = @layer_cutter.shortcuts_held
  size = size_to_draw(pruned, all, edit picture) else return
  draw_tiles(
    @buffers[0][..size],
    plane,
    all,
    edit @buffers[1..],
    edit @masks,
    edit picture,
    edit @shortcuts_held,
  )
}

// Returns the size of the tree that was kept. If none was, it draws the area itself.
fn size_to_draw(pruned: Pruned, area: Area, edit picture: Bitmap) -> Size? {
  proved require is_whole_squares(area)
  claim if pruned is :kept(size) { result == size } else { result is none }
  claim every sample: Sample {
    picture.shows(sample) == ((pruned is :full and area.has(sample)) or (old picture).shows(sample))
  }

  match pruned {
    :kept(size) => return size
    :full => picture.fill(area)
    :empty => {}
  }

  none
}

// Prunes to each tile of an area in the first of the buffers, and leaves the others for its tiles.
fn draw_tiles(
  source: [u8],
  plane: Plane,
  area: Area,
  edit buffers: [List<u8>],
  edit masks: [Mask],
  edit picture: Bitmap,
  edit held: ShortcutsHeld,
) {
  proved require is_cut(source), is_whole_squares(area)
  claim if held {
    old held and tile.is_drawn(picture, old picture, source, plane, area)
  }

  step = tile_sizes[tile_sizes.size - buffers.size]
  for front in area.front..area.back by step {
    invariant if held {
      old held and is_drawn_to(picture, old picture, source, plane, area, area.left, front, step)
    }

    for left in area.left..area.right by step {
      invariant left >= 0 and left % bitmap.square_size == 0
      invariant if held {
        old held and is_drawn_to(picture, old picture, source, plane, area, left, front, step)
      }

      part = Area { left, front, right: left + step, back: front + step }.overlap(area)
      var effort = 0
      pruned = cut.crop(source, plane, part, edit effort, edit buffers[0])
      size = size_to_draw(pruned, part, edit picture) else continue
      if buffers.size == 1 or (step <= tile.max_size and effort < too_much_effort) {
        tile.draw(buffers[0][..size], plane, part, edit masks, edit picture, edit held)
      } else {
        draw_tiles(
          buffers[0][..size],
          plane,
          part,
          edit buffers[1..],
          edit masks,
          edit picture,
          edit held,
        )
      }
    }
  }
}

// Whether the tiles before the one at `left` and `front` have been drawn, and nothing else has.
spec fn is_drawn_to(
  picture: Bitmap,
  before: Bitmap,
  node: [u8],
  plane: Plane,
  area: Area,
  left: Int,
  front: Int,
  step: Int,
) -> Bool {
  every sample: Sample {
    if not (area.has(sample)
        and (sample.row < front or (sample.row < front + step and sample.column < left))) {
      picture.shows(sample) == before.shows(sample)
    } else if plane.has(sample) and not before.shows(sample) {
      picture.shows(sample) == cut_meaning.is_inside(node, sample)
    }
  }
}
