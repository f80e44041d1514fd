import random
import ./helpers { random_picture, routes_of }
import ./plain { Picture }

fn lines_of(picture: Picture, is_along_y: Bool) -> Lines {
  area = picture.resized(200, 200).bitmap()
  var lines = Lines.new(area.width, area.height, is_along_y)
  lines.take_from(area)
  lines
}

test "any interior is filled as the plain version fills it" (
  seed: u32,
  infill: Percent,
  is_along_y: Bool,
) {
  var rng = random.new(seed), filler = Filler.new(infill), out = Paths.new()
  (interior, other) = (random_picture(edit rng), random_picture(edit rng))
  covered = lines_of(other, is_along_y)
  filler.fill(
    lines_of(interior, is_along_y),
    (column, row, inside) => covered.common(column, row, inside),
    edit out,
  )

  expect routes_of(out) == plain.fill(interior, [other], infill, is_along_y)
}
