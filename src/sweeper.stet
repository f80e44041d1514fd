// Collapses a sweep, in one layer, to blocks for the squares that it fills and patches of samples
// for those that its edge crosses.
//
// Every sphere of a piece is within its *hull*, which is its first and last spheres, a little
// enlarged. So once those two have been drawn, the piece only has to be divided if its hull has a
// sample that's still outside. Each division makes the hull four times as tight.

import ./bitmap { Square, bits_between, square_size }
import ./cut { Group }
import ./cut_meaning
import ./floats { larger, smaller }
import ./plane { Area, Plane }
import ./profile { lanes }
import ./prune { Pruned }
import ./stack { Stack }
import ./sweep { Ball, Piece }
import ./tree
import ./tile

// A sweep's nodes and balls, and the layer's height as the balls measure it.
pub data Source { spheres: [u8], balls: [Ball], plane: Plane, z: F32 }

// A piece, and a bit for each block of a square's rows where it may matter.
data Doubt { piece: Piece, blocks: u8 }

// This only holds scratch space. `pieces` has those near each area that's being divided.
pub type Sweeper { pieces: Stack<Piece>, doubts: Stack<Doubt> }

// It has room for a sweep of so many spheres, anywhere within an area.
//
// The pieces near one area don't overlap, so there are fewer of them than spheres. Dividing those
// as far as they go makes fewer than as many again.
pub fn Sweeper.new(spheres: Size, within: Area) -> Sweeper {
  longer_side = max(within.right - within.left, within.back - within.front)
  nested_areas = (longer_side / square_size + 1).bit_width() + 1
  blank = Piece { first: 0, last: 0 }
  Sweeper {
    pieces: Stack.new(1 + nested_areas * spheres, blank),
    doubts: Stack.new(2 * spheres, Doubt { piece: blank, blocks: 0 }),
  }
}

// Returns none if the answer doesn't fit in `out`.
pub fn Sweeper.collapse(edit self, source: Source, within: Area, edit out: [u8]) -> Pruned? {
  claim if result is some(pruned) { cut_meaning.is_well_formed(pruned, out) }

  var group = Group.new(:add, within)
  squares = Area {
    left: within.left & -square_size,
    front: within.front & -square_size,
    right: within.right.round_up(square_size),
    back: within.back.round_up(square_size),
  }

  @pieces.truncate(0)
  @pieces.push(Piece { first: 0, last: u32(source.balls.size - 1) })
  if @divide(source, squares, 0, edit group, edit out) { group.finish(edit out) } else { none }
}

// Adds the leaves for an area of whole squares, given the pieces from `start` on. It returns false
// if it runs out of room.
simd fn Sweeper.divide(
  edit self,
  source: Source,
  area: Area,
  start: Size,
  edit group: Group,
  edit out: [u8],
) -> Bool {
  proved require area.left % square_size == 0, area.front % square_size == 0
  proved require group.operation is :add, group.is_in(out)
  claim group.operation is :add, group.is_in(out)

  if out.size - group.end < cut.patch_size { return false }
  end = @pieces.size
  for at in start..end {
    if @gather(source, @pieces.items()[at], area) {
      block = cut.write_block(edit out[group.end..], area.overlap(group.relevant))
      _ = group.add(block, edit out)
      @pieces.truncate(end)
      return true
    }
  }

  if @pieces.size == end { return true }
  (width, depth) = (area.right - area.left, area.back - area.front)
  if width == square_size and depth == square_size {
    inside = @sample(source, area, end)
    patch = cut.write_patch(edit out[group.end..], area.overlap(group.relevant), inside)
    _ = group.add(patch, edit out)
  } else {
    (across, up) = ((width / 2).round_up(square_size), (depth / 2).round_up(square_size))
    for front in area.front..area.back by up {
      for left in area.left..area.right by across {
        part = Area { left, front, right: left + across, back: front + up }.overlap(area)
        if not @divide(source, part, end, edit group, edit out) { return false }
      }
    }
  }

  @pieces.truncate(end)
  true
}

// Pushes the parts of a piece that are near an area, and no longer than it's wide. It stops and
// returns true if it comes on a sphere that fills the area.
simd fn Sweeper.gather(edit self, source: Source, piece: Piece, area: Area) -> Bool {
  hull = source.hull(piece)
  if not (hull.0.touches(area) | hull.1.touches(area)) { return false }
  if source.core(piece.first).fills(area) { return true }
  width = F32(area.right - area.left)
  if not piece.can_divide() or source.length_squared(piece) <= width * width {
    @pieces.push(piece)
    return false
  }

  @gather(source, Piece { ..piece, last: piece.middle() }, area)
    or @gather(source, Piece { ..piece, first: piece.middle() }, area)
}

// Returns the samples of a square that are inside the pieces from `start` on. The longest pieces go
// first, so that most samples are settled before any is looked at closely.
simd fn Sweeper.sample(edit self, source: Source, area: Area, start: Size) -> Square {
  var outside = [u64.max_value(); square_size], drawn: u32? = none
  @doubts.truncate(0)
  for piece in @pieces.items()[start..] {
    if drawn != piece.first {
      source.core(piece.first).remove(area, all_blocks, edit outside)
    }

    source.core(piece.last).remove(area, all_blocks, edit outside)
    drawn = piece.last
    @doubts.push(Doubt { piece, blocks: all_blocks })
  }

  var done = 0
  while done < @doubts.size {
    Doubt { piece, blocks: suspect } = @doubts.items()[done]
    done += 1
    blocks = blocks_touched(source.hull(piece), area, suspect, outside)
    if blocks == 0 { continue }
    if piece.can_divide() {
      source.core(piece.middle()).remove(area, blocks, edit outside)
      @doubts.push(Doubt { piece: Piece { ..piece, last: piece.middle() }, blocks })
      @doubts.push(Doubt { piece: Piece { ..piece, first: piece.middle() }, blocks })
    } else {
      source.remove_exactly(piece.first, area, blocks, edit outside)
      source.remove_exactly(piece.last, area, blocks, edit outside)
    }
  }

  for edit word in outside { word = ~word }
  outside
}

const all_blocks: u8 = (1 << (square_size / lanes)) - 1

// A ball's cross-section, less what's more than `clip` from its center along x or y.
data Disc { x: F32, y: F32, radius_squared: F32, clip: F32 }

// What one sphere surely has.
inline fn Source.core(self, index: u32) -> Disc {
  ball = @balls[index]
  rise = @z - ball.z
  radius_squared = if rise.abs() <= ball.clip {
    ball.inner * ball.inner - rise * rise
  } else {
    -1.0
  }

  Disc { x: ball.x, y: ball.y, radius_squared, clip: ball.clip }
}

// A point of a sphere that slides from one end to the other is, from one end or the other, no
// farther than the hypotenuse of the radius and half the way.
inline fn Source.hull(self, piece: Piece) -> (Disc, Disc) {
  sag = if piece.can_divide() { @balls[piece.middle()].sag } else { 0.0 }
  extra = if piece.can_divide() { 0.25 * @length_squared(piece) } else { 0.0 }
  (@enlarged(piece.first, sag, extra), @enlarged(piece.last, sag, extra))
}

inline fn Source.enlarged(self, index: u32, sag: F32, extra: F32) -> Disc {
  ball = @balls[index]
  (radius, rise) = (ball.outer + sag, @z - ball.z)
  radius_squared = (radius * radius + extra) * 1.000002 - rise * rise
  Disc { x: ball.x, y: ball.y, radius_squared, clip: F32.infinity() }
}

inline fn Source.length_squared(self, piece: Piece) -> F32 {
  (a, b) = (@balls[piece.first], @balls[piece.last])
  (a.x - b.x) * (a.x - b.x) + (a.y - b.y) * (a.y - b.y) + (a.z - b.z) * (a.z - b.z)
}

// Asks one sphere itself about each sample that's still outside and may be in it.
simd fn Source.remove_exactly(self, index: u32, area: Area, blocks: u8, edit outside: Square) {
  leaf = tree.read_solid(@spheres[Int(index) * tree.solid_size..], :sphere)
  if not @plane.crosses(leaf.bounds) { return }
  (disc, bounds) = (@enlarged(index, 0.0, 0.0), @plane.area(leaf.bounds))
  columns = bits_between(bounds.left - area.left, bounds.right - area.left)
  each_block(blocks, front => {
    near = disc.words(area, front)
    for k in 0..lanes {
      (y, wanted) = (area.front + front + k, outside[front + k] & near[k] & columns)
      if wanted == 0 or not (bounds.front <= y < bounds.back) { continue }
      outside[front + k] &= ~(wanted & tile.sample_row(leaf, @plane, area.left, y))
    }
  })
}

inline fn Disc.touches(self, area: Area) -> Bool {
  x = larger(larger(F32(area.left) - @x, @x - F32(area.right - 1)), 0.0)
  y = larger(larger(F32(area.front) - @y, @y - F32(area.back - 1)), 0.0)
  x * x + y * y <= @radius_squared
}

inline fn Disc.fills(self, area: Area) -> Bool {
  x = larger(@x - F32(area.left), F32(area.right - 1) - @x)
  y = larger(@y - F32(area.front), F32(area.back - 1) - @y)
  (x * x + y * y <= @radius_squared) & (larger(x, y) <= @clip)
}

type BlockFront = Int where 0 <= it <= square_size - lanes

inline fn each_block(blocks: u8, visit: fn(BlockFront)) {
  var left = blocks
  while left != 0 {
    visit(left.trailing_zeros() * lanes)
    left &= left - 1
  }
}

inline fn Disc.remove(self, area: Area, blocks: u8, edit outside: Square) {
  each_block(blocks, front => {
    inside = @words(area, front)
    for k in 0..lanes { outside[front + k] &= ~inside[k] }
  })
}

inline fn blocks_touched(hull: (Disc, Disc), area: Area, blocks: u8, outside: Square) -> u8 {
  var touched: u8 = 0
  each_block(blocks, front => {
    (first, last) = (hull.0.words(area, front), hull.1.words(area, front))
    var rows: u16 = 0
    for k in 0..lanes {
      rows |= if (first[k] | last[k]) & outside[front + k] != 0 { u16(1) << k } else { 0 }
    }

    touched |= u8(Int(rows != 0)) << (front / lanes)
  })

  touched
}

// Returns the disc's samples in one block of a square's rows.
inline fn Disc.words(self, area: Area, front: Int) -> [u64; lanes] {
  (x, y) = (@x - F32(area.left), F32(area.front + front) - @y)
  var starts = [i32(0); lanes], ends = [i32(0); lanes], words = [u64(0); lanes]
  for k in 0..lanes {
    away = y + F32(k)
    room = @radius_squared - away * away
    half = smaller(larger(room, 0.0).sqrt(), @clip)
    end = if (room >= 0.0) & (away.abs() <= @clip) { (x + half).floor() + 1.0 } else { 0.0 }
    starts[k] = i32((x - half).ceil().to_int_clamped(0, square_size))
    ends[k] = i32(end.to_int_clamped(0, square_size))
  }

  for k in 0..lanes { words[k] = bits_between(starts[k], ends[k]) }
  words
}
