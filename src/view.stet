// Pictures of a part, and of what the printer made.

import ./canvas { Canvas }
import ./check
import ./printer { Plastic }
import ./grid { Grid }
import ./slicer { Slicer }
import ./space { Bounds, Point }

const strand_radius = printer.line_width / 2

// Slices the part about as finely as the picture can show.
pub fn render(root: [u8], bounds: Bounds) -> List<u8> {
  proved require check.is_checked(root)

  var picture = Canvas.new(bounds)
  pitch = i32((0.8 / picture.pixels_per_micrometer).to_int_clamped(1, i32.max_value()))
  grid = Grid.for_preview(bounds, pitch, pitch)
  var layers = Slicer.new(root, grid), samples = grid.new_bitmap(), above = grid.new_bitmap()
  for layer in reverse 0..grid.layers {
    layers.draw(layer, edit samples)
    samples.each_exposed(above, (column, row) => {
      point = grid.point(column, row, layer)
      picture.add_ball([F32(point.x), F32(point.y), F32(point.z)], F32(pitch))
    })

    swap(edit samples, edit above)
  }

  picture.png()
}

// Starts a picture of a print, given the bounds of the nozzle's path.
pub fn print_canvas(path: Bounds) -> Canvas {
  Bounds { low, high } = path
  Canvas.new(Bounds {
    low: Point { x: low.x - strand_radius, y: low.y - strand_radius, z: low.z - strand_radius },
    high: Point { x: high.x + strand_radius, y: high.y + strand_radius, z: high.z + strand_radius },
  })
}

// Draws a strand of plastic as a row of balls, which are close enough together to look smooth.
pub fn add_strand(edit picture: Canvas, from: Point, to: Point, plastic: Plastic) {
  spacing = max(F64(strand_radius) / 4.0, 0.7 / F64(picture.pixels_per_micrometer))
  steps = (printer.distance(from, to) / spacing).ceil().to_int_clamped(1)
  for step in 0..=steps {
    share = F32(step) / F32(steps)
    center = [
      between(from.x, to.x, share),
      between(from.y, to.y, share),
      between(from.z, to.z, share),
    ]
    picture.add_ball(center, F32(strand_radius), plastic)
  }
}

fn between(from: i32, to: i32, share: F32) -> F32 { F32(from) + F32(to - from) * share }

test "a thin sheet is sampled" {
  high = each(
    Point { x: 1, y: 900, z: 900 },
    Point { x: 900, y: 1, z: 900 },
    Point { x: 900, y: 900, z: 1 },
  )
  sheet = Bounds { low: Point { x: 0, y: 0, z: 0 }, high }
  expect sheet.has(Grid.for_preview(sheet, 100, 100).first)
}
