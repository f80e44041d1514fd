// Draws one cross-section of a part as text. Each half character stands for a square, which is
// filled if its middle is inside. More are filled where that would miss something that's printed.

import ./bitmap { Bitmap, bits_between, square_size }
import ./check
import ./grid { Grid }
import ./job { fits, grid_for }
import ./plane { Area, Plane }
import ./printer
import ./slicer { Slicer }
import ./space { Bounds, Point }
import ./thin

// Each character holds two squares, one above the other, so that they come out about square.
table character(upper: Bool, lower: Bool) -> Char {
  true  | true  => '█'
  true  | false => '▀'
  false | true  => '▄'
  false | false => ' '
}

// The part is seen from above, and its longer side takes at most `samples` squares.
pub fn draw(root: [u8], bounds: Bounds, z: i32, samples: i32) -> Text {
  proved require check.is_checked(root)

  longer_side = max(bounds.high.x - bounds.low.x, bounds.high.y - bounds.low.y)
  grid = Grid.for_preview(bounds, longer_side.ceil_div(samples), 1)
  middles = sampled(root, grid, z)

  // A part that fits in layers of any height does so in the tallest.
  fine = grid_for(bounds, printer.line_width)
  holding = if fits(bounds, fine) {
    thick_squares(root, bounds, grid, fine, z)
  } else {
    Bitmap.new(grid.columns, grid.rows)
  }

  missed =
    Bitmap.of(grid.columns, grid.rows, (x, y) => holding.has(x, y) and not is_near(middles, x, y))
  filled = Bitmap.of(grid.columns, grid.rows, (x, y) => {
    middles.has(x, y) or (holding.has(x, y) and is_near(missed, x, y))
  })

  var text = ""
  for pair in reverse 0..grid.rows.ceil_div(2) {
    var line = ""
    for x in 0..grid.columns {
      line.push_char(character(filled.has(x, 2 * pair + 1), filled.has(x, 2 * pair)))
    }

    text.add("{line.trim_end()}\n")
  }

  text
}

fn sampled(root: [u8], grid: Grid, z: i32) -> Bitmap {
  proved require check.is_checked(root)

  level = Grid { ..grid, first: Point { ..grid.first, z }, layer_height: 1 }
  var layers = Slicer.new(root, level), picture = level.new_bitmap()
  layers.draw(0, edit picture)
  picture
}

// Returns the squares that hold something thick enough to print, going by `fine`, which has the
// samples that `slice` would take at that height.
fn thick_squares(root: [u8], bounds: Bounds, grid: Grid, fine: Grid, z: i32) -> Bitmap {
  proved require check.is_checked(root)

  area = sampled(root, fine, z)
  var wall = Bitmap.new(fine.columns, fine.rows), thick = copy wall
  thin.find_thick(area, edit wall, edit thick)

  corners = Plane { first: bounds.low, pitch: grid.pitch }
  Bitmap.of(grid.columns, grid.rows, (x, y) => {
    square = Bounds { low: corners.point(x, y), high: corners.point(x + 1, y + 1) }
    has_any(thick, fine.plane(0).area(square).overlap(fine.area()))
  })
}

fn has_any(picture: Bitmap, area: Area) -> Bool {
  for column in area.left / square_size..area.right.ceil_div(square_size) {
    wanted = bits_between(area.left - column * square_size, area.right - column * square_size)
    for y in area.front..area.back {
      if picture.word(column, y) & wanted != 0 { return true }
    }
  }

  false
}

// Whether the square is set, or one of the eight around it is.
fn is_near(picture: Bitmap, x: Int, y: Int) -> Bool {
  [-1, 0, 1].any(dy => [-1, 0, 1].any(dx => picture.has(x + dx, y + dy)))
}
