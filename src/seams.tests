// Pieces that meet are printed as one, and cuts and slits stay open.

import random
import ./helpers { Twins, random_pieces, random_place, random_twins }
import ./job { LayerHeight }
import ./slicing { gcode_of, solid }
import ./toolpath { Style }

const mitered_frame = """
  ring 4 subtract \{
    move 0 25 0 box 60 10 4
    turn z 45 move 0 -50 0 box 100 100 10
    turn z -45 move 0 -50 0 box 100 100 10
  }
  """

const outlines_only = Style { walls: 1, skin: 0, infill: 0 }

// Returns how many outlines each layer has.
fn outlines(text: Str, height: LayerHeight = 200) -> List<Int> {
  gcode_of(text, height, outlines_only).0
    .split_text("; layer ")
    .list()[1..]
    .map(layer => layer.count("G0 X"))
}

test "a frame whose miters are cut to meet is one frame" {
  expect outlines(mitered_frame) == List.filled(20, 2)
  is_the_same = gcode_of(mitered_frame, 200, solid)
    == gcode_of("subtract \{ box 60 60 4  box 40 40 6 }", 200, solid)
  expect is_the_same
}

test "a block's two halves have one outline, whichever way they were cut" {
  cut = "turn z {each(10, 20, 30, 45, 60)} move 0 50 0 box 100 100 10"
  expect outlines("ring 2 subtract \{ box 40 40 4  {cut} }") == List.filled(20, 1)
}

test "halves that meet on a slope have one outline" {
  half = "subtract \{ box 10 10 10  turn x 45 move 0 0 20 box 40 40 40 }"
  expect outlines("{half}  turn x 180 {half}", 250) == List.filled(40, 1)
}

test "pieces that meet along any surface are printed as the whole would be" (seed: u32) {
  var rng = random.new(seed)
  place = random_place(edit rng)
  pieces = "{place} {random_pieces(edit rng, random_twins(edit rng))}"
  trace(pieces)

  // The frame gives both the same bounds, and so the same samples.
  frame = "{place} subtract \{ box 9 9 9  box 8 8 10 }"
  is_the_same = gcode_of("{frame} {pieces}", 250, outlines_only)
    == gcode_of("{frame} {place} box 6 6 6", 250, outlines_only)
  expect is_the_same
}

test "a flush cut along any surface leaves nothing to print" (seed: u32) {
  var rng = random.new(seed)
  Twins { small, large, .. } = random_twins(edit rng)
  text = "{random_place(edit rng)} subtract \{ {small} {large} }"
  trace(text)
  expect gcode_of(text, 200, solid) fails :too_thin
}

test "a slit of 0.1 mm stays open at any angle" (seed: u32) {
  var rng = random.new(seed)
  degrees = if rng.chance(0.3) { 45.0 * F64(rng.below(8)) } else { 360.0 * rng.float() }
  cut = "turn z {degrees} move 0 49.95 0 box 100 100 10"
  expect outlines("ring 2 subtract \{ box 9 9 0.4  {cut} }") == [2, 2]
}
