// The part in one layer, and the samples around it that support has to keep out of.

import ./bitmap { Bitmap }

// `near` has the samples within 0.3 mm of the part, and `around` those within 0.6 mm.
pub type Footprint {
  pub readonly part: Bitmap,
  pub readonly near: Bitmap,
  pub readonly around: Bitmap,
}

pub fn Footprint.new(columns: Size, rows: Size) -> Footprint {
  blank = Bitmap.new(columns, rows)
  Footprint { part: blank, near: blank, around: blank }
}

// What the first wall misses is too thin to print.
pub fn Footprint.take_from(edit self, area: Bitmap, first_wall: Bitmap) {
  @part.select_from(area, first_wall, :reached)
  @near.spread_from(@part)
  @around.spread_from(@near)
}
