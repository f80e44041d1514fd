// Sample parts, as scripts to build or to learn from.

import random

pub type Sample = rook | gear | basket | lattice | foam

// Only the foam depends on the seed.
pub fn script(sample: Sample, seed: Int) -> Text {
  match sample {
    :rook => rook
    :gear => gear
    :basket => basket
    :lattice => lattice
    :foam => foam(seed)
  }
}

const rook: Str = embed "samples/rook.txt"
const gear: Str = embed "samples/gear.txt"
const basket: Str = embed "samples/basket.txt"
const lattice: Str = embed "samples/lattice.txt"

const bubbles = 30_000

fn foam(seed: Int) -> Text {
  var rng = random.new(seed)
  var text = "# A block with {bubbles.with_commas()} bubbles in it.\nsubtract \{\n  box 90 90 80\n"
  for _ in 0..bubbles {
    (x, y, z) = (spread(edit rng, 90.0), spread(edit rng, 90.0), spread(edit rng, 80.0))
    radius = 0.6 + 3.0 * rng.float().powi(16)
    text.add("  move {x} {y} {z} sphere {radius.to_fixed(2)}\n")
  }

  text + "}\n"
}

fn spread(edit rng: random.Rng, width: F64) -> Text { ((rng.float() - 0.5) * width).to_fixed(2) }
