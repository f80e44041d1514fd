// The part in one layer, and the samples around it that support has to keep out of.

import ./bitmap { Bitmap, is_in_spread }
import ./thin

// `near` has the samples within 0.3 mm of the part, and `around` those within 0.6 mm.
pub type Footprint {
  pub readonly part: Bitmap,
  pub readonly near: Bitmap,
  pub readonly around: Bitmap,
}
  claim every x: Int, y: Int {
    if @near.is_clear(x, y) { is_farther_than(6, @part, x, y) }
  }

  claim every x: Int, y: Int {
    if @around.is_clear(x, y) { is_farther_than(12, @part, x, y) }
  }

// Whether a sample is more than so many samples' widths from all of the part's.
pub spec fn is_farther_than(distance: Int, part: Bitmap, x: Int, y: Int) -> Bool {
  every dx: Int, dy: Int {
    if dx * dx + dy * dy <= distance * distance { not part.is_set(x + dx, y + dy) }
  }
}

pub fn Footprint.new(columns: Size, rows: Size) -> Footprint {
  blank = Bitmap.new(columns, rows)
  Footprint { part: blank, near: blank, around: blank }
}

// It leaves out what's too thin to print, and gives the first wall that it found on the way.
pub fn Footprint.take_from(edit self, area: Bitmap, edit first_wall: Bitmap) {
  claim first_wall.is_well_inside(area)

  thin.find_thick(area, edit first_wall, edit @part)
  @near.spread_from(@part)
  @around.spread_from(@near)
  prove every x: Int, y: Int {
    if @near.is_clear(x, y) { is_farther_than(6, @part, x, y) }
  } by {
    spreads_once(@part, x, y)
  }

  prove every x: Int, y: Int {
    if @around.is_clear(x, y) { is_farther_than(12, @part, x, y) }
  } by {
    spreads_twice(@part, @near, x, y)
  }
}

proof fn spreads_once(part: Bitmap, x: Int, y: Int) {
  require part.never_spreads_to(x, y)
  claim is_farther_than(6, part, x, y)
}

proof fn spreads_twice(part: Bitmap, near: Bitmap, x: Int, y: Int) {
  require near.has_size_of(part), near.never_spreads_to(x, y)
  require 0 <= x < near.squares.columns * 64, 0 <= y < near.squares.rows * 64
  require every i: Int, j: Int {
    if near.is_clear(i, j) { part.never_spreads_to(i, j) }
  }

  claim is_farther_than(12, part, x, y)

  prove every dx: Int, dy: Int {
    if dx * dx + dy * dy <= 144 { not part.is_set(x + dx, y + dy) }
  } by {
    halves_are_in_spread(dx, dy)

    // A sample that close would have spread to the one halfway, and that to this one.
    prove not near.is_set(x + dx / 2, y + (dy - dy / 2))
  }
}

proof fn halves_are_in_spread(dx: Int, dy: Int) {
  require dx * dx + dy * dy <= 144
  claim is_in_spread(dx / 2, dy - dy / 2) and is_in_spread(dx - dx / 2, dy / 2)
}
