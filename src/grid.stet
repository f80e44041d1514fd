// Where a part is sampled.

import ./bitmap { Bitmap }
import ./plane { Area, Plane, Sample }
import ./printer
import ./space { Bounds, Point }

// A part that's to be printed has this many samples across a line. Their width is in micrometers.
pub const samples_per_line = 2 * bitmap.shrink_radius
pub const sample_width = printer.line_width / samples_per_line

// The samples start at `first`, and are `pitch` apart in x and in y.
pub data Grid {
  first: Point,
  pitch: i32,
  layer_height: i32,
  columns: Size,
  rows: Size,
  layers: Size,
}

// Divides the bounds into cells, with a sample at the center of each.
pub fn Grid.over(bounds: Bounds, pitch: i32, layer_height: i32) -> Grid {
  require not bounds.is_empty(), pitch > 0, layer_height > 0

  Bounds { low, high } = bounds
  Grid {
    first: Point { x: low.x + pitch / 2, y: low.y + pitch / 2, z: low.z + layer_height / 2 },
    pitch,
    layer_height,
    columns: (high.x - low.x).ceil_div(pitch),
    rows: (high.y - low.y).ceil_div(pitch),
    layers: (high.z - low.z).ceil_div(layer_height),
  }
}

// A part that's thinner than one cell is sampled through its middle, so that it still shows.
pub fn Grid.for_preview(bounds: Bounds, pitch: i32, layer_height: i32) -> Grid {
  Bounds { low, high } = bounds
  grid = Grid.over(bounds, pitch, layer_height)
  first = Point {
    x: min(grid.first.x, (low.x + high.x).floor_div(2)),
    y: min(grid.first.y, (low.y + high.y).floor_div(2)),
    z: min(grid.first.z, (low.z + high.z).floor_div(2)),
  }

  Grid { ..grid, first }
}

pub inline fn Grid.point(self, column: Int, row: Int, layer: Int) -> Point {
  Point {
    x: i32(@first.x + column * @pitch),
    y: i32(@first.y + row * @pitch),
    z: i32(@first.z + layer * @layer_height),
  }
}

// Whether it's one of the samples that a layer's bitmap has.
pub spec fn Grid.has(self, layer: Int, sample: Sample) -> Bool {
  @pitch > 0
    and @layer_height > 0
    and 0 <= sample.column < @columns.ceil_div(bitmap.square_size) * bitmap.square_size
    and 0 <= sample.row < @rows.ceil_div(bitmap.square_size) * bitmap.square_size
    and sample.point.x == @first.x + sample.column * @pitch
    and sample.point.y == @first.y + sample.row * @pitch
    and sample.point.z == @first.z + layer * @layer_height
}

// It has room for any layer.
pub fn Grid.new_bitmap(self) -> Bitmap {
  var picture = Bitmap.new(@columns, @rows)
  picture.squares.make_room()
  picture
}

pub fn Grid.plane(self, layer: Int) -> Plane { Plane { first: @point(0, 0, layer), pitch: @pitch } }

// Returns the samples of a layer's bitmap.
pub fn Grid.area(self) -> Area {
  (right, back) = (@columns.round_up(bitmap.square_size), @rows.round_up(bitmap.square_size))
  Area { left: 0, front: 0, right: i32(right), back: i32(back) }
}
