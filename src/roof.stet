// The roof of support under one layer's overhangs, and the stretches of it that they can't do
// without.

import ./bitmap { Around, Bitmap, Square, Three, are_all, each_square, on_both_sides, square_size }
import ./grid { Grid, samples_per_line }
import ./runs { Run }
import ./squares
import ./tracks { Tracks }

// A roof spreads this many times from its overhang, which takes it about 2.4 mm.
const roof_spreads = 8

// This many samples from a line of roof is halfway to the next.
pub const halfway = samples_per_line / 2

pub type Roof { pub readonly area: Bitmap, roomy: Bitmap, scratch: Bitmap }

pub fn Roof.new(grid: Grid) -> Roof {
  blank = Bitmap.new(grid.columns, grid.rows)
  Roof { area: blank, roomy: blank, scratch: blank }
}

// Takes all the room that's near an overhang with room under it.
pub fn Roof.spread_under(edit self, overhangs: Bitmap, room: Bitmap) {
  @area.clip_from(overhangs, :inside, room)
  if @area.is_empty() { return }
  for _ in 0..roof_spreads {
    swap(edit @area, edit @scratch)
    @area.spread_from(@scratch)
  }

  swap(edit @area, edit @scratch)
  @area.clip_from(@scratch, :inside, room)
}

// A place in an overhang is *roomy* if there's room for 0.3 mm all round it, less a sample. This
// returns the stretches of roof that it takes to pass within 0.25 mm of every such place.
//
// They aren't a tidy list of runs. Those on the roof's lines come first, and two that are `halfway`
// between lines may overlap. Joining them would move the extra pillars that go under their middles.
pub fn Roof.find_needed(edit self, overhangs: Bitmap, edit tracks: Tracks) -> List<Run> {
  if @area.is_empty() { return [] }

  // The roof takes all the room that's near an overhang, and it's smaller than the room.
  //
  // Trimming takes a sample off every side and corner, and shrinking then takes a disc whose radius
  // is √18 samples. So what's left has a whole disc of √18 + √2 = √32 samples around it. That's
  // 0.28 mm, so every place with room for 0.3 mm is left, and none with only 0.25 mm.
  trim(@area, edit @roomy)
  @scratch.shrink_from(@roomy)
  @roomy.clip_from(overhangs, :inside, @scratch)

  // A line is in the fifth of its eight columns. The next line is too far from the middle five, but
  // it's near enough to those at the sides.
  gather(@roomy, 0b0111_1100, edit @scratch)
  on_lines = tracks.along_y(@scratch)
  var between = List<Run>()
  for (columns, shift) in [(u8(0b0000_0011), -halfway), (0b1000_0000, halfway)] {
    gather(@roomy, columns, edit @scratch)
    for run in tracks.along_y(@scratch) {
      if runs.has_any(on_lines, run.line, run.line, run.first, run.last) { continue }
      between.push(Run { ..run, line: i16(run.line + shift) })
    }
  }

  on_lines + between
}

// Gives the samples of `source` that have all eight of their neighbors.
simd fn trim(source: Bitmap, edit out: Bitmap) {
  out.squares.clear()
  each_square(source, source, (column, row, slot, neighbors) => {
    if slot == squares.empty { return }
    around = neighbors.slots()
    if are_all(around, squares.full) { return out.squares.fill(column, row) }
    out.squares.put(column, row, trimmed(source.squares.words, around))
  })
}

inline fn trimmed(words: [Square], around: Around) -> Square {
  var rows = [u64(0); square_size + 2], out = [u64(0); square_size]
  rows[0] = trimmed_row(words, around[0], square_size - 1)
  for k in 0..square_size { rows[k + 1] = trimmed_row(words, around[1], k) }
  rows[square_size + 1] = trimmed_row(words, around[2], 0)
  for k in 0..square_size { out[k] = rows[k] & rows[k + 1] & rows[k + 2] }
  out
}

inline fn trimmed_row(words: [Square], slots: Three, k: Int) -> u64 {
  own = words[slots[1]][k]
  own & on_both_sides(words[slots[0]][k], own, words[slots[2]][k], 1)
}

// Takes each row of `source` eight samples at a time, and gives the eights that have any of the
// samples in `mask`.
simd fn gather(source: Bitmap, mask: u8, edit out: Bitmap) {
  lowest_bits: u64 = 0x0101_0101_0101_0101
  out.squares.clear()
  for row in 0..source.squares.rows {
    for column, slot in source.squares.row(row)[1..] {
      if slot == squares.empty { continue }
      var gathered = [u64(0); square_size]
      for k, word in source.squares.words[slot] {
        var bits = word & (lowest_bits * mask)
        for step in [4, 2, 1] { bits |= bits >> step }
        gathered[k] = (bits & lowest_bits) * 0xff
      }

      out.squares.put(column, row, gathered)
    }
  }
}
