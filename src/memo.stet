// Remembers the paths that outlines were simplified to. A part that's made by repeating something
// has the same outline in many places, and moving an outline just moves its path.

import ./contour { Corner }
import ./path { Paths, Spot }

const table_bits = 10
const table_size = 1 << table_bits

// The memo starts again once it holds this many jogs, so that it stays in the processor's cache.
const capacity = 1 << 14

// An outline with more jogs would crowd out too many others.
const most_jogs = capacity / 16

// This many jogs are read at a time, so some past the last may be read and ignored.
const lanes = contour.spare_jogs

// The position of a shape in the memo.
pub type Id = u32

// Most outlines never come again, so one is only learned when its hash comes a second time.
pub type Sighting = first | to_learn(Id) | known(Id)

// Where a shape's jogs and spots are in the memo's lists.
data Shape { jogs_at: u32, jog_count: u32, spots_at: u32 = 0, spots_end: u32 = 0 }

// The last outline whose hash led here.
data Slot { hash: u32 = 0, shape: Id? = none }

data Offset { x: i16, y: i16 }

// Jogs are measured from the first of their outline, and spots from that jog's spot.
pub type Memo {
  slots: List<Slot> = List.filled(table_size, Slot {}),
  shapes: List<Shape> = [],
  jogs: List<u32> = [],
  offsets: List<Offset> = [],
}

pub fn Memo.new() -> Memo { Memo {} }

// Any `Id` is useless after this.
pub fn Memo.make_room(edit self) {
  if @jogs.size < capacity { return }
  @slots.fill(Slot {})
  @shapes.clear()
  @jogs.clear()
  @offsets.clear()
}

// Looks for the outline that has the first `count` of the jogs.
pub simd fn Memo.look_up(edit self, jogs: [Corner], count: Size) -> Sighting {
  if count > most_jogs { return :first }
  hash = hash_of(jogs, count)
  edit slot = @slots[hash >> (32 - table_bits)]
  if slot.hash != hash {
    slot = Slot { hash }
    return :first
  }

  if slot.shape is some(id)
      and @shapes[id].jog_count == count
      and are_same(@jogs[@shapes[id].jogs_at..], jogs, count) {
    return :known(id)
  }

  id = u32(@shapes.size)
  slot.shape = id
  @shapes.push(Shape { jogs_at: u32(@jogs.size), jog_count: u32(count) })
  for at in 0..count by lanes { @jogs.append(relative(jogs, at, count)) }
  :to_learn(id)
}

// Returns some jogs as they're measured from the first, and zeros for any past the last. One that's
// in front of the first, or to its left, wraps around.
inline fn relative(jogs: [Corner], at: Size, count: Size) -> [u32; lanes] {
  (near, first, used) = (jogs[at..at + lanes], jogs[0], i32(min(count - at, lanes)))
  var row = [u32(0); lanes]
  for k in 0..lanes {
    row[k] = if i32(k) < used { near[k] -% first } else { 0 }
  }

  row
}

inline fn hash_of(jogs: [Corner], count: Size) -> u32 {
  var sums = [u32(0); lanes], total = u32(count)
  for at in 0..count by lanes {
    row = relative(jogs, at, count)
    for k in 0..lanes { sums[k] = (sums[k] <<% 1) +% row[k] }
  }

  for k in 0..lanes { total +%= sums[k] *% u32(2 * k * k * k + 1) }
  total *% 0x9e37_79b1
}

inline fn are_same(kept: [u32], jogs: [Corner], count: Size) -> Bool {
  var differences = [u32(0); lanes], any: u32 = 0
  for at in 0..count by lanes {
    (row, other) = (relative(jogs, at, count), kept[at..at + lanes])
    for k in 0..lanes { differences[k] |= row[k] ^ other[k] }
  }

  for k in 0..lanes { any |= differences[k] }
  any == 0
}

// Each shape has to be learned before its path is added. `origin` is the spot of its first jog.
pub inline fn Memo.learn(edit self, id: Id, origin: Spot, spots: [Spot]) {
  @shapes[id].spots_at = u32(@offsets.size)
  for Spot { x, y } in spots { @offsets.push(Offset { x: x - origin.x, y: y - origin.y }) }
  @shapes[id].spots_end = u32(@offsets.size)
}

pub inline fn Memo.add_path(self, id: Id, origin: Spot, edit out: Paths) {
  for Offset { x, y } in @offsets[@shapes[id].spots_at..@shapes[id].spots_end] {
    out.push(Spot { x: origin.x + x, y: origin.y + y })
  }

  out.end_path()
}
