// Turns a tree into layers of samples. The tree is pruned to a slab of layers, that to one layer,
// and that to smaller and smaller tiles, each time from one buffer into the next. Only a smallest
// tile that's neither empty nor full is sampled.

import ./bitmap { Bitmap }
import ./prune { Pruned }
import ./space { Bounds, Point }
import ./tile { Tile }

const layers_per_slab = 16

// How many samples wide the tiles are at each level.
const tile_sizes = [16 * tile.size, 4 * tile.size, tile.size]

// Where the samples are. They start at `first`, and are `pitch` apart in x and in y.
pub data Grid {
  first: Point,
  pitch: i32,
  layer_height: i32,
  columns: Size,
  rows: Size,
  layers: Size,
}

// Divides the bounds into cells, with a sample at the center of each.
pub fn Grid.over(bounds: Bounds, pitch: i32, layer_height: i32) -> Grid {
  require not bounds.is_empty(), pitch > 0, layer_height > 0

  Bounds { low, high } = bounds
  Grid {
    first: Point { x: low.x + pitch / 2, y: low.y + pitch / 2, z: low.z + layer_height / 2 },
    pitch,
    layer_height,
    columns: (high.x - low.x).ceil_div(pitch),
    rows: (high.y - low.y).ceil_div(pitch),
    layers: (high.z - low.z).ceil_div(layer_height),
  }
}

pub inline fn Grid.point(self, column: Int, row: Int, layer: Int) -> Point {
  Point {
    x: i32(@first.x + column * @pitch),
    y: i32(@first.y + row * @pitch),
    z: i32(@first.z + layer * @layer_height),
  }
}

pub fn Grid.new_bitmap(self) -> Bitmap { Bitmap.new(@columns, @rows) }

// A rectangle of samples.
data Area { x: Size, y: Size, width: Size, height: Size }

// Returns the smallest box around an area's samples, in the layers from `bottom` to `top`.
inline fn Grid.region(self, area: Area, bottom: Int, top: Int) -> Bounds {
  last = @point(area.x + area.width - 1, area.y + area.height - 1, top)
  Bounds {
    low: @point(area.x, area.y, bottom),
    high: Point { x: last.x + 1, y: last.y + 1, z: last.z + 1 },
  }
}

pub type Slicer {
  root: [u8],
  grid: Grid,
  buffers: List<List<u8>>,  // One is for the slab, one for the layer and one for each size of tile.
  slab: Int? = none,        // This slab is in the first buffer.
  slab_tree: Pruned = :empty,
}

pub fn Slicer.new(root: [u8], grid: Grid) -> Slicer {
  Slicer {
    root,
    grid,
    buffers: List.filled_by(2 + tile_sizes.size, _ => List.filled(root.size, 0)),
  }
}

// Draws a layer on a bitmap from `Grid.new_bitmap`. It's quickest to take the layers in order.
pub fn Slicer.draw(edit self, layer: Size, edit picture: Bitmap) {
  all = Area { x: 0, y: 0, width: picture.width, height: picture.height }
  slab = layer / layers_per_slab
  if @slab != slab {
    bottom = slab * layers_per_slab
    region = @grid.region(all, bottom, bottom + layers_per_slab - 1)
    @slab_tree = prune.prune(@root, region, edit @buffers[0])
    @slab = slab
  }

  picture.squares.clear()
  match @slab_tree {
    :empty => {}
    :full => picture.fill(all.x, all.y, all.width, all.height)
    :kept(size) =>
      draw_area(@buffers[0][..size], @grid, layer, all, edit @buffers[1..], edit picture)
  }
}

// Prunes into the first of the buffers, and leaves the others for the area's tiles.
fn draw_area(
  source: [u8],
  grid: Grid,
  layer: Size,
  area: Area,
  edit buffers: [List<u8>],
  edit picture: Bitmap,
) {
  size = match prune.prune(source, grid.region(area, layer, layer), edit buffers[0]) {
    :empty => return
    :full => return picture.fill(area.x, area.y, area.width, area.height)
    :kept(written) => written
  }

  if buffers.size == 1 {
    Point { x, y, z } = grid.point(area.x, area.y, layer)
    square = Tile { x, y, z, pitch: grid.pitch }
    return picture.squares.put(
      area.x / tile.size,
      area.y / tile.size,
      tile.sample(buffers[0][..size], square),
    )
  }

  step = tile_sizes[tile_sizes.size + 1 - buffers.size]
  (right, back) = (area.x + area.width, area.y + area.height)
  for y in area.y..back by step {
    for x in area.x..right by step {
      part = Area { x, y, width: min(step, right - x), height: min(step, back - y) }
      draw_area(buffers[0][..size], grid, layer, part, edit buffers[1..], edit picture)
    }
  }
}
