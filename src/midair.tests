import random
import ./helpers { random_picture }
import ./plain { Picture, Strip }
import ./space { Point }

fn footprint_of(picture: Picture) -> Footprint {
  area = picture.resized(256, 256).bitmap()
  var wall = Bitmap.new(256, 256), made = Footprint.new(256, 256)
  made.take_from(area, edit wall)
  made
}

fn is_in_midair(layer: Picture, below: Picture, roofs: [Run] = []) -> Bool {
  first = Point { x: 0, y: 0, z: 0 }
  var search =
    Search.new(Grid { first, pitch: 50, layer_height: 200, columns: 256, rows: 256, layers: 2 })
  search.finds_piece(footprint_of(layer).part, footprint_of(below), roofs)
}

// Its left, front, right and back. It stops short of the last two.
type Block = (Int, Int, Int, Int)

fn blocks(all: [Block]) -> Picture {
  Picture.of(
    256,
    256,
    (x, y) => all.any(((left, front, right, back)) => left <= x < right and front <= y < back),
  )
}

test "a piece is held by the part that's within 0.3 mm below it, on any side" {
  (gap, (dx, dy)) = (each(5, 6), each((1, 0), (-1, 0), (0, 1), (0, -1)))
  (x, y) = (54 + dx * (20 + gap), 54 + dy * (20 + gap))
  expect is_in_midair(blocks([(54, 54, 74, 74)]), blocks([(x, y, x + 20, y + 20)])) == (gap == 6)
}

test "a piece is held by a line of roof that passes within 0.25 mm" {
  (dx, dy) = (i16(each(0..7)), i16(each(0..7)))
  roof = each(
    Run { line: 73 + dx, first: 73 + dy, last: 99 },
    Run { line: 54 - dx, first: 0, last: 54 - dy },
  )

  expect is_in_midair(blocks([(54, 54, 74, 74)]), blocks([]), [roof]) == (dx * dx + dy * dy > 25)
}

test "arms that only join further on are one piece, and blocks that touch at a corner are two" {
  comb: List<Block> = [(0, 0, 10, 90), (40, 9, 50, 90), (80, 0, 90, 90), (0, 80, 90, 90)]
  x = each(0, 40, 80)
  post = blocks([(x, 0, x + 10, 10)])
  expect not is_in_midair(blocks(comb), post)
  expect not is_in_midair(blocks(comb + [(90, 89, 110, 110)]), post)
  expect is_in_midair(blocks(comb + [(90, 90, 110, 110)]), post)
}

test "a crumb at a wall's corner is no piece" {
  disc = Picture.of(256, 256, (x, y) => (x - 9).pow(2) + (y - 9).pow(2) <= 18 or (x, y) == (13, 13))
  expect footprint_of(disc).part.has(13, 13)
  expect not is_in_midair(disc, blocks([]), [Run { line: 4, first: 0, last: 9 }])
}

test "the pieces of any layer are judged as the plain version does" (seed: u32) {
  var rng = random.new(seed)
  (drawn, x, y) = (random_picture(edit rng), rng.below(200), rng.below(200))
  below = blocks([
    (x / 2, y / 2, x / 2 + rng.between(9, 150), y / 2 + rng.between(9, 150)),
    (y, x, y + 9, x + 9),
  ])
  (line, front) = (rng.below(200), rng.below(200))
  roof = Strip { left: line, front, right: line, back: front + rng.between(3, 50) }
  roofs = [Run { line: i16(line), first: i16(front), last: i16(roof.back) }]
  expect is_in_midair(drawn, below, roofs)
    == plain.has_piece_in_midair(drawn.reached_by(drawn.shrunk()), below, [roof])
}
