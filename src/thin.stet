// What's too thin to print, and how much of a part that is.

import ./bitmap { Bitmap }

// Finds a layer's first wall, and the samples that are thick enough to print, which are those that
// it reaches. Shrinking the layer once gives the middle of a line that runs along its edge.
pub fn find_thick(layer: Bitmap, edit first_wall: Bitmap, edit thick: Bitmap) {
  claim first_wall.is_well_inside(layer)

  first_wall.shrink_from(layer)
  thick.select_from(layer, first_wall, :reached)
}

// How many samples some layers have, and how many of those are thick enough to print.
pub data Tally { all: Size = 0, thick: Size = 0 }

pub fn Tally.plus(self, other: Tally) -> Tally {
  Tally { all: @all + other.all, thick: @thick + other.thick }
}

// Returns the percentage that's too thin, rounded down, if it's enough to warn of.
pub fn Tally.warning(self) -> Int? {
  require @all > 0
  claim (result is none) == (100 * @thick > 95 * @all)
  claim if result is some(percent) {
    percent * @all <= 100 * (@all - @thick) < (percent + 1) * @all
  }

  percent = 100 * (@all - @thick) / @all
  if percent >= 5 { percent } else { none }
}
