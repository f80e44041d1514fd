// A shape tree, as bytes in preorder. Every node starts the same way, with little-endian numbers:
//
//   u32       its kind
//   u32       the length of its whole subtree, these 32 bytes included
//   6 x i32   its bounds: low x, y and z, and then high x, y and z
//
// A block is just its bounds, and has nothing more. Another solid has 13 F32s: the x, y, z and
// offset of its axes u, v and w, and then its ratio. A group has its two or more children.
//
// No node refers to its own position, so a subtree can be copied anywhere as it is.

import ./solid { Axis, Shape, Solid }
import ./space { Bounds, Point }

pub const header_size = 32
pub const solid_size = header_size + 13 * 4
pub const max_size = Int(u32.max_value())

pub type Operation =
  | add        // what's in any child
  | subtract   // what's in the first child, and in no other
  | intersect  // what's in every child

pub type Kind = group(Operation) | block | solid(Shape)

table code_of(kind: Kind) -> u32 {
  :group(:add)       => 1
  :group(:subtract)  => 2
  :group(:intersect) => 3
  :block             => 4
  :solid(:box)       => 5
  :solid(:sphere)    => 6
  :solid(:cone)      => 7
  :solid(:torus)     => 8
}

pub table kind_of(code: u32) -> Kind? {
  1    => :group(:add)
  2    => :group(:subtract)
  3    => :group(:intersect)
  4    => :block
  5    => :solid(:box)
  6    => :solid(:sphere)
  7    => :solid(:cone)
  8    => :solid(:torus)
  else => none
}

claim every kind: Kind { kind_of(code_of(kind)) == kind }

// A group's bounds are its first child's, passed through this with each other child's.
pub inline fn Operation.join(self, so_far: Bounds, child: Bounds) -> Bounds {
  match self {
    :add => so_far.hull(child)
    :subtract => so_far
    :intersect => so_far.overlap(child)
  }
}

// These read the node that the bytes start with.

pub inline fn kind(node: [u8]) -> Kind {
  require node.size >= header_size

  kind_of(node.load_le32(0)) else panic("a tree is checked before it's used")
}

pub inline fn length(node: [u8]) -> Size {
  require node.size >= header_size

  Int(node.load_le32(4))
}

pub inline fn bounds(node: [u8]) -> Bounds {
  require node.size >= header_size

  Bounds { low: load_point(node, 8), high: load_point(node, 20) }
}

pub inline fn read_solid(node: [u8], shape: Shape) -> Solid {
  require node.size >= solid_size

  Solid {
    shape,
    bounds: bounds(node),
    u: load_axis(node, 32),
    v: load_axis(node, 48),
    w: load_axis(node, 64),
    ratio: load_float(node, 80),
  }
}

inline fn load_point(node: [u8], at: Size) -> Point {
  require at + 12 <= node.size

  Point {
    x: i32.wrap(node.load_le32(at)),
    y: i32.wrap(node.load_le32(at + 4)),
    z: i32.wrap(node.load_le32(at + 8)),
  }
}

inline fn load_axis(node: [u8], at: Size) -> Axis {
  require at + 16 <= node.size

  Axis {
    x: load_float(node, at),
    y: load_float(node, at + 4),
    z: load_float(node, at + 8),
    offset: load_float(node, at + 12),
  }
}

inline fn load_float(node: [u8], at: Size) -> F32 {
  require at + 4 <= node.size

  F32.from_bits(node.load_le32(at))
}

// Steps from one child of a group to the next.
pub type Children { pub readonly rest: [u8] }

pub inline fn children(group: [u8]) -> Children { Children { rest: group[header_size..] } }

pub Children is Iterator {
  inline fn next(edit self) -> [u8]? {
    if @rest.is_empty() { return none }
    child = @rest[..length(@rest)]
    @rest = @rest[child.size..]
    child
  }
}

// How many nodes there are on the longest way from the root to a leaf.
pub fn levels(node: [u8]) -> Size {
  claim never allocates

  var below: Size = 0
  if kind(node) is :group(_) {
    for child in children(node) { below = max(below, levels(child)) }
  }

  below + 1
}

// Writes the header of a node that's to take up all of `node`.
pub inline fn write_header(edit node: [u8], node_kind: Kind, node_bounds: Bounds) {
  require header_size <= node.size <= max_size
  claim kind_of(node.load_le32(0)) == node_kind
  claim length(node) == node.size and bounds(node) == node_bounds
  claim node[header_size..] == (old node)[header_size..]

  node.store_le32(0, code_of(node_kind))
  node.store_le32(4, u32(node.size))
  store_point(edit node, 8, node_bounds.low)
  store_point(edit node, 20, node_bounds.high)
}

inline fn store_point(edit node: [u8], at: Size, point: Point) {
  require at + 12 <= node.size

  node.store_le32(at, u32.wrap(point.x))
  node.store_le32(at + 4, u32.wrap(point.y))
  node.store_le32(at + 8, u32.wrap(point.z))
}

// These build a tree at the end of a list.

pub fn add_block(edit out: List<u8>, block: Bounds) {
  start = open_node(edit out)
  write_header(edit out[start..], :block, block)
}

pub fn add_solid(edit out: List<u8>, added: Solid) {
  start = open_node(edit out)
  for axis in [added.u, added.v, added.w] {
    for number in [axis.x, axis.y, axis.z, axis.offset] { out.put_le32(number.bits()) }
  }

  out.put_le32(added.ratio.bits())
  write_header(edit out[start..], :solid(added.shape), added.bounds)
}

// Leaves room for a header, and returns where the node starts.
pub fn open_node(edit out: List<u8>) -> Size {
  start = out.size
  out.grow_by(header_size, 0)
  start
}

// Makes a group of the children that were added since `open_node`. An only child takes its place.
pub fn close_group(edit out: List<u8>, start: Size, operation: Operation) {
  require start + header_size < out.size <= start + max_size

  first = out[start + header_size..]
  if length(first) == first.size { return out.remove_range(start, start + header_size) }

  var joined = bounds(first)
  for child in children(out[start..]) { joined = operation.join(joined, bounds(child)) }
  write_header(edit out[start..], :group(operation), joined)
}

// Whether a point is inside a tree. This is what a tree means, written the slow and obvious way: it
// asks every solid, and ignores the bounds of groups.
pub fn has(node: [u8], point: Point) -> Bool {
  match kind(node) {
    :block => bounds(node).has(point)
    :solid(shape) => read_solid(node, shape).has(point)
    :group(operation) => {
      inside = children(node).map(child => has(child, point))
      match operation {
        :add => inside.has(true)
        :subtract => inside[0] and not inside[1..].has(true)
        :intersect => not inside.has(false)
      }
    }
  }
}
