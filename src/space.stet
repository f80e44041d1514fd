// Points and boxes. Space is a grid of cubes one micrometer wide, and a point names one of them.

must not panic

// A model stays within 8 m of the origin, so that any distance along an axis is exact as an F32.
pub const max_coordinate = 8_000_000

pub data Point { x: i32, y: i32, z: i32 }

// The points from low up to, but not including, high. If low isn't below high on every axis, there
// are none.
pub data Bounds { low: Point, high: Point }

// What's known about a shape within a region. With `mixed`, nothing is.
pub type Cover = empty | full | mixed

pub fn Bounds.has(self, point: Point) -> Bool {
  @low.x <= point.x < @high.x and @low.y <= point.y < @high.y and @low.z <= point.z < @high.z
}

pub inline fn Bounds.is_empty(self) -> Bool {
  claim every point: Point {
    if result { not @has(point) }
  }

  claim result or @has(@low)

  (@low.x >= @high.x) | (@low.y >= @high.y) | (@low.z >= @high.z)
}

// Returns the points that are in both.
pub inline fn Bounds.overlap(self, other: Bounds) -> Bounds {
  claim every point: Point { result.has(point) == (@has(point) and other.has(point)) }

  Bounds { low: highest(@low, other.low), high: lowest(@high, other.high) }
}

// Returns a box around both.
pub inline fn Bounds.hull(self, other: Bounds) -> Bounds {
  claim every point: Point {
    if @has(point) or other.has(point) { result.has(point) }
  }

  Bounds { low: lowest(@low, other.low), high: highest(@high, other.high) }
}

// Whether every coordinate is one that a model may have.
pub fn Bounds.is_in_range(self) -> Bool { @low.is_in_range() and @high.is_in_range() }

fn Point.is_in_range(self) -> Bool {
  -max_coordinate <= @x <= max_coordinate
    and -max_coordinate <= @y <= max_coordinate
    and -max_coordinate <= @z <= max_coordinate
}

inline fn lowest(a: Point, b: Point) -> Point {
  Point { x: min(a.x, b.x), y: min(a.y, b.y), z: min(a.z, b.z) }
}

inline fn highest(a: Point, b: Point) -> Point {
  Point { x: max(a.x, b.x), y: max(a.y, b.y), z: max(a.z, b.z) }
}
