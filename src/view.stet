// Makes a picture of a part, by slicing it about as finely as the picture can show.

import ./canvas { Canvas }
import ./slicer { Grid, Slicer }
import ./space { Bounds }

pub fn render(root: [u8], bounds: Bounds) -> List<u8> {
  var picture = Canvas.new(bounds)
  pitch = i32((0.8 / picture.pixels_per_micrometer).to_int_clamped(1, i32.max_value()))
  grid = Grid.over(bounds, pitch, pitch)
  var layers = Slicer.new(root, grid), samples = grid.new_bitmap(), above = grid.new_bitmap()
  for layer in reverse 0..grid.layers {
    layers.draw(layer, edit samples)
    samples.each_exposed(above, (column, row) => {
      point = grid.point(column, row, layer)
      picture.add_ball([F32(point.x), F32(point.y), F32(point.z)], F32(pitch))
    })

    swap(edit samples, edit above)
  }

  picture.png()
}
