// Turns a tree into layers of samples. The tree is pruned to a slab of layers, that to one layer,
// and that to smaller and smaller tiles, each time from one buffer into the next. Only a tile
// that's neither empty nor full is sampled.

import ./bitmap { Bitmap }
import ./cut
import ./cutter { Cutter }
import ./plane { Area, Plane }
import ./prune { Pruned }
import ./space { Bounds, Point }
import ./tile { Mask }

const layers_per_slab = 16

// How many samples wide the tiles are at each level.
const tile_sizes: [i32; 3] = [4 * tile.max_size, tile.max_size, bitmap.square_size]

// A tile that could be sampled whole is divided anyway if it would take this much effort.
const too_much_effort = 8

// Where the samples are. They start at `first`, and are `pitch` apart in x and in y.
pub data Grid {
  first: Point,
  pitch: i32,
  layer_height: i32,
  columns: Size,
  rows: Size,
  layers: Size,
}

// Divides the bounds into cells, with a sample at the center of each.
pub fn Grid.over(bounds: Bounds, pitch: i32, layer_height: i32) -> Grid {
  require not bounds.is_empty(), pitch > 0, layer_height > 0

  Bounds { low, high } = bounds
  Grid {
    first: Point { x: low.x + pitch / 2, y: low.y + pitch / 2, z: low.z + layer_height / 2 },
    pitch,
    layer_height,
    columns: (high.x - low.x).ceil_div(pitch),
    rows: (high.y - low.y).ceil_div(pitch),
    layers: (high.z - low.z).ceil_div(layer_height),
  }
}

pub inline fn Grid.point(self, column: Int, row: Int, layer: Int) -> Point {
  Point {
    x: i32(@first.x + column * @pitch),
    y: i32(@first.y + row * @pitch),
    z: i32(@first.z + layer * @layer_height),
  }
}

pub fn Grid.new_bitmap(self) -> Bitmap { Bitmap.new(@columns, @rows) }

fn Grid.plane(self, layer: Int) -> Plane { Plane { first: @point(0, 0, layer), pitch: @pitch } }

pub type Slicer {
  root: [u8],
  grid: Grid,
  slab: Int? = none,  // This slab is in the slab's buffer.
  slab_tree: Pruned = :empty,
  slab_buffer: List<u8>,
  buffers: List<List<u8>>,  // One is for the layer, and one for each size of tile.
  masks: List<Mask> = [],
}

pub fn Slicer.new(root: [u8], grid: Grid) -> Slicer {
  Slicer {
    root,
    grid,
    slab_buffer: List.filled(root.size, 0),
    buffers: List.filled(1 + tile_sizes.size, []),
  }
}

// Draws a layer on a bitmap from `Grid.new_bitmap`. It's quickest to take the layers in order.
pub fn Slicer.draw(edit self, layer: Size, edit picture: Bitmap) {
  all = Area { left: 0, front: 0, right: i32(picture.width), back: i32(picture.height) }
  slab = layer / layers_per_slab
  if @slab != slab {
    bottom = slab * layers_per_slab
    region =
      @grid.plane(bottom).region(all).hull(@grid.plane(bottom + layers_per_slab - 1).region(all))
    @slab_tree = prune.prune(@root, region, edit @slab_buffer)
    @slab = slab
  }

  picture.squares.clear()
  slab_size = size_to_draw(@slab_tree, all, edit picture) else return
  plane = @grid.plane(layer)
  var layer_cutter = Cutter.new(plane)
  make_room(edit @buffers[0], cut.growth * slab_size)
  pruned = layer_cutter.cut(@slab_buffer[..slab_size], all, edit @buffers[0])
  size = size_to_draw(pruned, all, edit picture) else return
  while @masks.size < tile.masks_needed(layer_cutter.levels) { @masks.push(tile.blank_mask()) }
  draw_tiles(@buffers[0][..size], plane, all, edit @buffers[1..], edit @masks, edit picture)
}

// Returns the size of the tree that was kept. If none was, it draws the area itself.
fn size_to_draw(pruned: Pruned, area: Area, edit picture: Bitmap) -> Size? {
  match pruned {
    :kept(size) => return size
    :full => picture.fill(area.left, area.front, area.right - area.left, area.back - area.front)
    :empty => {}
  }

  none
}

// A new list of zeros only takes memory as it's used, so this leaves plenty to spare.
fn make_room(edit buffer: List<u8>, size: Size) {
  if buffer.size < size { buffer = List.filled(2 * size, 0) }
}

// Prunes to each tile of an area in the first of the buffers, and leaves the others for its tiles.
fn draw_tiles(
  source: [u8],
  plane: Plane,
  area: Area,
  edit buffers: [List<u8>],
  edit masks: [Mask],
  edit picture: Bitmap,
) {
  make_room(edit buffers[0], source.size)
  step = tile_sizes[tile_sizes.size - buffers.size]
  for front in area.front..area.back by step {
    for left in area.left..area.right by step {
      part = Area { left, front, right: left + step, back: front + step }.overlap(area)
      var effort = 0
      pruned = cut.crop(source, plane, part, edit effort, edit buffers[0])
      size = size_to_draw(pruned, part, edit picture) else continue
      if buffers.size == 1 or (step <= tile.max_size and effort < too_much_effort) {
        tile.draw(buffers[0][..size], plane, part, edit masks, edit picture)
      } else {
        draw_tiles(buffers[0][..size], plane, part, edit buffers[1..], edit masks, edit picture)
      }
    }
  }
}
