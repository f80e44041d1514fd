// Samples a cut at every point of a tile, which is up to four squares each way.

part proofs/tile

import ./bitmap { Bitmap, Square, bits_between, has_bit, square_size }
import ./cut
import ./cut_meaning { after_all, are_cuts, is_cut, is_inside }
import ./meaning { Answer, at_first }
import ./plane { Area, Plane, Sample }
import ./profile { Profile, lanes }
import ./solid { Shape, Solid, distance }

const max_squares = 4
pub const max_size = max_squares * square_size

// Rows are worked on from a multiple of this, so some past the last may be read and written back.
const row_step = 8

// For each column of squares, a word for each row.
pub type Mask = [[u64; max_size + lanes]; max_squares]

pub fn blank_mask() -> Mask { [[0; max_size + lanes]; max_squares] }

// How many masks it takes to sample a cut whose groups go so deep.
pub fn masks_needed(levels: Int) -> Int { 1 + 2 * levels }

// One shortcut rests on geometry that's only tested: where each row enters and leaves a section.
// This is made false if that's ever wrong, so that all the rest can be proved. It isn't in the
// built program.
pub type ShortcutsHeld = ProofOnly<Bool>

// The tile is still empty in the picture.
pub simd fn draw(
  root: [u8],
  plane: Plane,
  tile: Area,
  edit masks: [Mask],
  edit picture: Bitmap,
  edit held: ShortcutsHeld,
) {
  proved require is_cut(root), bitmap.is_whole_squares(tile), not tile.is_empty()
  proved require tile.right - tile.left <= max_size, tile.back - tile.front <= max_size
  claim if held {
    old held and is_drawn(picture, old picture, root, plane, tile)
  }

  claim never allocates

  // This leaves the samples that are outside in the first mask.
  frame = Frame { plane, left: tile.left, front: tile.front }
  frame.update(tile, edit masks[0], (_, _, _) => u64.max_value())
  frame.remove(root, tile, edit masks[0], edit masks[1..], edit held)

  (first_column, first_row) = (tile.left / square_size, tile.front / square_size)
  for column in 0..(tile.right - tile.left) / square_size {
    invariant frame.is_copied(masks[0], picture, old picture, tile, column, 0)

    for row in 0..(tile.back - tile.front) / square_size {
      invariant frame.is_copied(masks[0], picture, old picture, tile, column, row)

      inside = inverse(masks[0][column][row * square_size..(row + 1) * square_size])
      picture.squares.put_in_room(first_column + column, first_row + row, inside)
    }
  }
}

// Whether a picture has the cut's samples wherever an area was empty, and is the same outside it.
pub spec fn is_drawn(
  picture: Bitmap,
  before: Bitmap,
  node: [u8],
  plane: Plane,
  area: Area,
) -> Bool {
  every sample: Sample {
    if not area.has(sample) {
      picture.shows(sample) == before.shows(sample)
    } else if plane.has(sample) and not before.shows(sample) {
      picture.shows(sample) == is_inside(node, sample)
    }
  }
}

inline fn inverse(words: [u64]) -> Square {
  require words.size == square_size
  claim every k in 0..square_size { result[k] == ~words[k] }

  var flipped = [u64(0); square_size]
  for block in 0..8 {
    for k in 0..8 { flipped[8 * block + k] = ~words[8 * block + k] }
  }

  flipped
}

// Where a mask's first sample is in the plane.
data Frame { plane: Plane, left: i32, front: i32 }

// Clears the samples of an area that are inside the node. It leaves the rest of the mask alone.
inline fn Frame.remove(
  self,
  node: [u8],
  within: Area,
  edit mask: Mask,
  edit spare: [Mask],
  edit held: ShortcutsHeld,
) {
  proved require is_cut(node), @fits(within)
  claim if held { old held and @has_removed(mask, old mask, node, within) }

  near = cut.area(node).overlap(within)
  if near.is_empty() { return }
  match cut.kind(node) {
    :block => @remove_block(near, edit mask)
    :patch => @remove_patch(node, near, edit mask)
    :section => @remove_section(node, near, edit mask, edit held)
    :add => @remove_each(node, near, edit mask, edit spare, edit held)
    :subtract | :intersect => @remove_common(node, near, edit mask, edit spare, edit held)
  }
}

simd fn Frame.remove_each(
  self,
  group: [u8],
  near: Area,
  edit mask: Mask,
  edit spare: [Mask],
  edit held: ShortcutsHeld,
) {
  proved require @is_near(group, near), cut.kind(group) is :add
  claim if held { old held and @has_removed(mask, old mask, group, near) }

  var at = cut.header_size
  while at <= group.size - cut.header_size {
    invariant 0 <= at <= group.size and are_cuts(group[at..])
    invariant if held { old held and @is_adding(mask, old mask, group, at, near) }

    child = cut.child_at(group, at)
    @remove(child, near, edit mask, edit spare, edit held)
    at += child.size
  }
}

simd fn Frame.remove_common(
  self,
  group: [u8],
  near: Area,
  edit mask: Mask,
  edit spare: [Mask],
  edit held: ShortcutsHeld,
) {
  proved require @is_near(group, near), cut.kind(group) is :subtract | :intersect
  claim if held { old held and @has_removed(mask, old mask, group, near) }

  // `spare[0]` has the samples that may yet be inside.
  @copy_words(near, mask, edit spare[0])
  var at = cut.header_size
  while at <= group.size - cut.header_size {
    invariant cut.header_size <= at <= group.size and are_cuts(group[at..]) and spare.size > 0
    invariant if held { old held and @is_narrowing(spare[0], mask, group, at, near) }

    child = cut.child_at(group, at)
    spec before = spare[0]
    is_needed = at == cut.header_size or cut.kind(group) is :intersect
    if is_needed {
      @keep(child, near, edit spare[0], edit spare[1..], edit held)
    } else {
      @remove(child, near, edit spare[0], edit spare[1..], edit held)
    }

    proof if held {
      narrows(self, spare[0], before, mask, group, at, child, near)
    }

    at += child.size
  }

  @clear_words(near, spare[0], edit mask)
}

// Clears the samples that aren't both in the area and inside the node, in each word of the area.
inline fn Frame.keep(
  self,
  node: [u8],
  near: Area,
  edit mask: Mask,
  edit spare: [Mask],
  edit held: ShortcutsHeld,
) {
  proved require is_cut(node), @fits(near), not near.is_empty()
  claim if held { old held }
  claim every sample: Sample {
    if held and @has(sample) and @is_in_a_word(near, sample) {
      @shows(mask, sample)
        == (@shows(old mask, sample) and near.has(sample) and is_inside(node, sample))
    }
  }

  @copy_words(near, mask, edit spare[0])
  @remove(node, near, edit spare[0], edit spare[1..], edit held)
  @clear_words(near, spare[0], edit mask)
}

inline fn Frame.copy_words(self, area: Area, source: Mask, edit mask: Mask) {
  proved require @fits(area), not area.is_empty()
  claim every sample: Sample {
    if @is_in_a_word(area, sample) { @shows(mask, sample) == @shows(source, sample) }
  }

  @update(area, edit mask, (column, row, _) => source[column][row])
}

inline fn Frame.clear_words(self, area: Area, cleared: Mask, edit mask: Mask) {
  proved require @fits(area), not area.is_empty()
  claim every sample: Sample {
    @shows(mask, sample)
      == (@shows(old mask, sample)
        and not (@is_in_a_word(area, sample) and @shows(cleared, sample)))
  }

  @update(area, edit mask, (column, row, word) => word & ~cleared[column][row])
}

type Column = Int where 0 <= it < max_squares
type Row = Int where 0 <= it < max_size + lanes

// Replaces each word that has a sample of the area, and perhaps some in the rows next to those.
inline fn Frame.update(self, area: Area, edit mask: Mask, change: fn(Column, Row, u64) -> u64) {
  proved require @fits(area), not area.is_empty()
  claim every x in 0..max_squares {
    every y in 0..max_size {
      mask[x][y]
        == if @has_word(area, x, y) { change(x, y, (old mask)[x][y]) } else { (old mask)[x][y] }
    }
  }

  for column in @first_column(area)..@last_column(area) + 1 {
    for row in @first_row(area)..@end_row(area) by row_step {
      invariant row % row_step == 0
      invariant every x in 0..max_squares {
        every y in 0..max_size {
          mask[x][y]
            == if @has_word(area, x, y) and (x < column or (x == column and y < row)) {
              change(x, y, (old mask)[x][y])
            } else {
              (old mask)[x][y]
            }
        }
      }

      for k in 0..row_step {
        mask[column][row + k] = change(column, row + k, mask[column][row + k])
      }
    }
  }
}

inline fn Frame.first_column(self, area: Area) -> Column { (area.left - @left) >> 6 }

inline fn Frame.last_column(self, area: Area) -> Column { (area.right - 1 - @left) >> 6 }

type Edge = Int where 0 <= it <= max_size

inline fn Frame.first_row(self, area: Area) -> Edge { (area.front - @front) & ~(row_step - 1) }

inline fn Frame.end_row(self, area: Area) -> Edge { area.back - @front }

inline fn Frame.remove_block(self, block: Area, edit mask: Mask) {
  proved require @fits(block), not block.is_empty()
  claim every sample: Sample {
    @shows(mask, sample) == (@shows(old mask, sample) and not block.has(sample))
  }

  for column in @first_column(block)..@last_column(block) + 1 {
    invariant every sample: Sample {
      @shows(mask, sample)
        == (@shows(old mask, sample) and not (block.has(sample) and @word_of(sample) < column))
    }

    start = @left + column * square_size
    outside = ~bits_between(block.left - start, block.right - start)
    spec before = mask
    for k, edit word in mask[column][block.front - @front..@end_row(block)] {
      invariant every x in 0..max_squares {
        every y in 0..max_size {
          is_done = x == column and 0 <= y - (block.front - @front) < k
          mask[x][y] == if is_done { before[x][y] & outside } else { before[x][y] }
        }
      }

      word &= outside
    }
  }
}

inline fn Frame.remove_patch(self, patch: [u8], near: Area, edit mask: Mask) {
  proved require @is_near(patch, near), cut.kind(patch) is :patch
  claim @has_removed(mask, old mask, patch, near)

  columns =
    bits_between(near.left % square_size, near.left % square_size + (near.right - near.left))
  inside = cut.patch_bytes(patch)[8 * (near.front % square_size)..]
  for k, edit word in mask[@first_column(near)][near.front - @front..@end_row(near)] {
    invariant every sample: Sample {
      is_done = near.has(sample) and sample.row - near.front < k
      @shows(mask, sample)
        == (@shows(old mask, sample) and not (is_done and cut_meaning.patch_has(patch, sample)))
    }

    prove inside.load_le64(8 * k)
      == patch.load_le64(cut.header_size + 8 * (near.front + k).floor_mod(64))
    prove every sample: Sample {
      if @covers(sample) and @word_of(sample) == @first_column(near) {
        bit = (sample.column - @left) % square_size
        bit == sample.column.floor_mod(64)
          and has_bit(columns, bit) == (near.left <= sample.column < near.right)
      }
    }

    word &= ~(inside.load_le64(8 * k) & columns)
  }
}

simd fn Frame.remove_section(
  self,
  section: [u8],
  near: Area,
  edit mask: Mask,
  edit held: ShortcutsHeld,
) {
  proved require @is_near(section, near), cut.kind(section) is :section
  claim if held { old held and @has_removed(mask, old mask, section, near) }

  // Each shape gets its own copy of the loop, with no branch in it.
  match cut.read_shape(section) {
    :box => @remove_spans(section, :box, near, edit mask, edit held)
    :sphere => @remove_spans(section, :sphere, near, edit mask, edit held)
    :cone | :torus => @remove_spans(section, :cone, near, edit mask, edit held)
  }
}

inline fn Frame.remove_spans(
  self,
  section: [u8],
  shape: Shape,
  near: Area,
  edit mask: Mask,
  edit held: ShortcutsHeld,
) {
  proved require @is_near(section, near), cut.kind(section) is :section
  claim if held { old held and @has_removed(mask, old mask, section, near) }

  (outline, own) = (cut.read_profile(section), cut.area(section))
  for row in @first_row(near)..@end_row(near) by lanes {
    invariant if held {
      old held and every sample: Sample {
        if @has(sample) {
          @shows(mask, sample)
            == (@shows(old mask, sample)
              and not (near.has(sample)
                and sample.row - @front < row
                and is_inside(section, sample)))
        }
      }
    }

    var runs = @runs(outline, shape, own, near, row)
    held = proof_only(
      held and every sample: Sample {
        @is_run_right(runs, row, cut_meaning.solid_of(section), near, sample)
      }
    )
    if runs.doubtful != 0 { @remove_sampled(section, row, edit runs, edit mask) }
    @remove_runs(runs, row, near, edit mask)
  }
}

// The columns of a mask that may be inside, in each of some rows. They all are, unless it's
// doubtful.
data Runs { starts: [i32; lanes], ends: [i32; lanes], doubtful: u16 }

// Returns the runs of a section whose area is `own`, within `near`, from one row of the mask on.
inline fn Frame.runs(
  self,
  outline: Profile,
  shape: Shape,
  own: Area,
  near: Area,
  row: Int,
) -> Runs {
  wanted = Area {
    left: near.left - own.left,
    front: near.front - own.front,
    right: near.right - own.left,
    back: near.back - own.front,
  }

  spans = outline.spans(shape, @front + i32(row) - own.front, wanted)
  shift = F32(own.left - @left)
  var starts = [i32(0); lanes], ends = [i32(0); lanes]
  for k in 0..lanes {
    starts[k] = i32((spans.first[k] + shift).to_int_clamped(0, max_size))
    ends[k] = i32((spans.last[k] + (shift + 1.0)).to_int_clamped(0, max_size))
  }

  Runs { starts, ends, doubtful: spans.doubtful }
}

// This is what `held` stands for. A run stays within the area and the solid's bounds, has all of
// the solid's samples there, and has no others unless it's doubtful.
spec fn Frame.is_run_right(
  self,
  runs: Runs,
  front: Int,
  leaf: Solid,
  near: Area,
  sample: Sample,
) -> Bool {
  k = sample.row - @front - front
  if not (@has(sample) and 0 <= k < lanes) { return true }
  if @is_in_run(runs, front, sample) {
    near.has(sample)
      and leaf.bounds.has(sample.point)
      and (runs.is_doubtful(k) or leaf.has(sample.point))
  } else {
    not (near.has(sample) and leaf.has(sample.point))
  }
}

inline fn Frame.remove_runs(self, runs: Runs, front: Int, near: Area, edit mask: Mask) {
  proved require @fits(near), not near.is_empty(), 0 <= front < max_size
  claim every sample: Sample {
    @shows(mask, sample)
      == (@shows(old mask, sample)
        and not (@is_in_run(runs, front, sample) and @has_column(near, @word_of(sample))))
  }

  var starts = [0; lanes], ends = [0; lanes]
  for k in 0..lanes { (starts[k], ends[k]) = (runs.starts[k], runs.ends[k]) }
  for column in @first_column(near)..@last_column(near) + 1 {
    invariant every sample: Sample {
      @shows(mask, sample)
        == (@shows(old mask, sample)
          and not (@is_in_run(runs, front, sample)
            and @has_column(near, @word_of(sample))
            and @word_of(sample) < column))
    }

    left = column * square_size
    for k in 0..lanes {
      mask[column][front + k] &= ~bits_between(starts[k] - left, ends[k] - left)
    }
  }
}

// Asks the solid itself about each sample of the doubtful runs that's still in the mask, and
// empties those runs.
simd fn Frame.remove_sampled(self, section: [u8], front: Int, edit runs: Runs, edit mask: Mask) {
  proved require is_cut(section), cut.kind(section) is :section, 0 <= front < max_size
  claim @has_sampled(mask, old mask, runs, old runs, front, cut_meaning.solid_of(section), 0)

  leaf = cut.read_solid(section)
  var left = runs.doubtful
  while left != 0 {
    invariant @has_sampled(mask, old mask, runs, old runs, front, leaf, left)
    invariant left & (old runs).doubtful == left

    k = left.trailing_zeros()
    spec before = left
    left &= left - 1
    prove every j in 0..lanes { has_bit(left, j) == (j != k and has_bit(before, j)) } by bits
    @remove_from_run(leaf, front + k, runs.starts[k], runs.ends[k], edit mask)
    runs.ends[k] = 0
  }
}

inline fn Frame.remove_from_run(
  self,
  leaf: Solid,
  row: Int,
  start: i32,
  end: i32,
  edit mask: Mask,
) {
  claim every sample: Sample {
    is_asked = sample.row - @front == row and start <= sample.column - @left < end
    if @has(sample) and (if is_asked { leaf.bounds.has(sample.point) }) {
      @shows(mask, sample)
        == (@shows(old mask, sample) and not (is_asked and leaf.has(sample.point)))
    }
  }

  for column in start / square_size..end.ceil_div(square_size) {
    invariant every sample: Sample {
      is_asked = sample.row - @front == row and start <= sample.column - @left < end
      if @has(sample) and (if is_asked { leaf.bounds.has(sample.point) }) {
        @shows(mask, sample)
          == (@shows(old mask, sample)
            and not (is_asked and @word_of(sample) < column and leaf.has(sample.point)))
      }
    }

    edit word = mask[column][row]
    wanted = word & bits_between(start - column * square_size, end - column * square_size)
    if wanted == 0 { continue }
    word &= ~(wanted & sample_row(leaf, @plane, @left + column * square_size, @front + row))
  }
}

// Returns a bit for each of 64 samples. It's only right for those within the solid's bounds.
pub inline fn sample_row(leaf: Solid, plane: Plane, column: Int, row: Int) -> u64 {
  claim is_row_of(result, leaf, plane, column, row, square_size)

  match leaf.shape {
    :box => sample_shape(leaf, :box, plane, column, row)
    :sphere => sample_shape(leaf, :sphere, plane, column, row)
    :cone => sample_shape(leaf, :cone, plane, column, row)
    :torus => sample_shape(leaf, :torus, plane, column, row)
  }
}

// These ranges are wider than any grid needs. They show that a sample's position can't overflow.
type Pitch = i32 where 1 <= it <= 1 << 24
type Start = i32 where -(1 << 30) <= it <= 1 << 30

inline fn sample_shape(leaf: Solid, shape: Shape, plane: Plane, column: Int, row: Int) -> u64 {
  proved require shape == leaf.shape
  claim is_row_of(result, leaf, plane, column, row, square_size)

  (first, low) = (plane.point(column, row), leaf.bounds.low)
  start: Start = first.x - low.x
  pitch: Pitch = plane.pitch
  (y, z) = (distance(low.y, first.y), distance(low.z, first.z))
  var inside: u64 = 0
  for block in 0..square_size / lanes {
    invariant is_row_of(inside, leaf, plane, column, row, lanes * block)
    invariant block == 4 or inside >> (lanes * block) == 0

    var xs = [F32(0); lanes], bits: u16 = 0
    for k in 0..lanes { xs[k] = F32(start + pitch * i32(lanes * block + k)) }
    for k in 0..lanes {
      invariant is_row_of(bits, leaf, plane, column + lanes * block, row, k)
      invariant u64(bits) >> k == 0

      x = xs[k]
      is_inside = shape.has(leaf.ratio, leaf.u.at(x, y, z), leaf.v.at(x, y, z), leaf.w.at(x, y, z))
      bits |= if is_inside { u16(1) << k } else { 0 }
    }

    inside |= u64(bits) << (lanes * block)
  }

  inside
}
