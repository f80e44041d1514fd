// How much of a part is too thin to print.

// How many samples some layers have, and how many of those are thick enough to print.
pub data Tally { all: Size = 0, thick: Size = 0 }

pub fn Tally.plus(self, other: Tally) -> Tally {
  Tally { all: @all + other.all, thick: @thick + other.thick }
}

// Returns the percentage that's too thin, rounded down, if it's enough to warn of.
pub fn Tally.warning(self) -> Int? {
  require @all > 0
  claim (result is none) == (100 * @thick > 95 * @all)
  claim if result is some(percent) {
    percent * @all <= 100 * (@all - @thick) < (percent + 1) * @all
  }

  percent = 100 * (@all - @thick) / @all
  if percent >= 5 { percent } else { none }
}
