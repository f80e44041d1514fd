// Draws one cross-section of a part as text.

import ./check
import ./grid { Grid }
import ./slicer { Slicer }
import ./space { Bounds }

// Each character holds two samples, one above the other, so that they come out about square.
table character(upper: Bool, lower: Bool) -> Char {
  true  | true  => '█'
  true  | false => '▀'
  false | true  => '▄'
  false | false => ' '
}

// The part is seen from above, and its longer side takes at most `samples` samples.
pub fn draw(root: [u8], bounds: Bounds, z: i32, samples: i32) -> Text {
  proved require check.is_checked(root)

  longer_side = max(bounds.high.x - bounds.low.x, bounds.high.y - bounds.low.y)
  var grid = Grid.for_preview(bounds, longer_side.ceil_div(samples), 1)
  grid.first.z = z
  var layers = Slicer.new(root, grid), picture = grid.new_bitmap(), text = ""
  layers.draw(0, edit picture)
  for pair in reverse 0..grid.rows.ceil_div(2) {
    var line = ""
    for x in 0..grid.columns {
      line.push_char(character(picture.has(x, 2 * pair + 1), picture.has(x, 2 * pair)))
    }

    text.add("{line.trim_end()}\n")
  }

  text
}
