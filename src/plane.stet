// The samples of one layer, and rectangles of them.

import ./space { Bounds, Point }

// The samples start at `first`, and are `pitch` apart in x and in y.
pub data Plane { first: Point, pitch: i32 }

// The samples from left and front up to, but not including, right and back.
pub data Area { left: i32, front: i32, right: i32, back: i32 }

// A sample's place in its layer and in the part. Only claims use this.
pub data Sample { column: i32, row: i32, point: Point }

pub spec fn Plane.has(self, sample: Sample) -> Bool {
  @pitch > 0
    and sample.point.x == @first.x + sample.column * @pitch
    and sample.point.y == @first.y + sample.row * @pitch
    and sample.point.z == @first.z
}

pub spec fn Area.has(self, sample: Sample) -> Bool {
  @left <= sample.column < @right and @front <= sample.row < @back
}

// Whether its samples are all in one square of a bitmap.
pub spec fn Area.is_in_one_square(self) -> Bool {
  @right <= (@left.floor_div(64) + 1) * 64 and @back <= (@front.floor_div(64) + 1) * 64
}

pub inline fn Area.is_empty(self) -> Bool { (@left >= @right) | (@front >= @back) }

pub inline fn Area.overlap(self, other: Area) -> Area {
  Area {
    left: max(@left, other.left),
    front: max(@front, other.front),
    right: min(@right, other.right),
    back: min(@back, other.back),
  }
}

pub inline fn Area.hull(self, other: Area) -> Area {
  Area {
    left: min(@left, other.left),
    front: min(@front, other.front),
    right: max(@right, other.right),
    back: max(@back, other.back),
  }
}

pub inline fn Plane.point(self, column: Int, row: Int) -> Point {
  Point { x: i32(@first.x + column * @pitch), y: i32(@first.y + row * @pitch), z: @first.z }
}

// Returns the smallest box around an area's samples.
pub inline fn Plane.region(self, area: Area) -> Bounds {
  claim every sample: Sample {
    if @has(sample) and area.has(sample) { result.has(sample.point) }
  }

  last = @point(area.right - 1, area.back - 1)
  Bounds {
    low: @point(area.left, area.front),
    high: Point { x: last.x + 1, y: last.y + 1, z: last.z + 1 },
  }
}

pub inline fn Plane.crosses(self, bounds: Bounds) -> Bool {
  (bounds.low.z <= @first.z) & (@first.z < bounds.high.z)
}

// Returns the samples that are within the bounds' x and y.
pub inline fn Plane.area(self, bounds: Bounds) -> Area {
  claim every sample: Sample {
    if @has(sample) {
      bounds.has(sample.point) == (@crosses(bounds) and result.has(sample))
    }
  }

  Area {
    left: (bounds.low.x - @first.x).ceil_div(@pitch),
    front: (bounds.low.y - @first.y).ceil_div(@pitch),
    right: (bounds.high.x - @first.x).ceil_div(@pitch),
    back: (bounds.high.y - @first.y).ceil_div(@pitch),
  }
}
