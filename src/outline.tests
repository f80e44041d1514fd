import random
import ./helpers { random_picture, routes_of }
import ./plain

fn outlines(area: Bitmap) -> List<List<(Int, Int)>> {
  var found = Paths.new(), tracer = Tracer.new()
  tracer.add_outlines(area, edit found)
  routes_of(found)
}

test "a frame has a square outline, and a hole that runs the other way" {
  frame = Bitmap.of(64, 32, (x, y) => not (30 <= x < 35 and 5 <= y < 9))
  expect outlines(frame) == [
    [(0, 0), (128, 0), (128, 64), (0, 64), (0, 0)],
    [(70, 10), (60, 10), (60, 18), (70, 18), (70, 10)],
  ]
}

test "a single sample still has a path" {
  expect outlines(Bitmap.of(9, 9, (x, y) => x == 3 and y == 4)) == [[(7, 8), (7, 10), (7, 8)]]
}

test "a disc's outline is round, and has few points" {
  disc = Bitmap.of(100, 100, (x, y) => F64(2 * x - 99).hypot(F64(2 * y - 99)) <= 96.0)
  [route] = outlines(disc) else panic("a disc has one outline")
  expect 16 < route.size < 40
  for (x, y) in route { expect F64(x - 100).hypot(F64(y - 100)).is_near(96.0, 1.0) }
}

// A missed or repeated outline would change the total.
test "the outlines of any bitmap enclose exactly its samples" (seed: u32) {
  var rng = random.new(seed)
  density = rng.float()
  area = Bitmap.of(40, 12, (_, _) => rng.chance(density))
  var walker = Walker.new(), enclosed = 0
  walker.each_contour(area, (jogs, count) => {
    for at in 1..=count {
      enclosed += (Int(jogs[at - 1] & x_bits) - Int(jogs[at] & x_bits)) * Int(jogs[at] >> 16)
    }
  })

  expect enclosed == area.count()
  expect outlines(area).all(route => route.size >= 3 and route.first() == route.last())
}

test "the outlines of any bitmap are the plain version's" (seed: u32) {
  var rng = random.new(seed)
  picture = random_picture(edit rng)
  area = picture.bitmap()
  expect outlines(area) == picture.outlines()
}

// Some copies have a flaw, so that they're nearly the same as one that's been remembered.
test "outlines that come again are the plain version's" (seed: u32) {
  var rng = random.new(seed), tracer = Tracer.new()
  (width, height) = (rng.between(3, 40), rng.between(3, 30))
  motif = List.filled_by(width * height, _ => rng.chance(0.7))
  for _ in 0..2 {
    flaws = List.filled_by(100 * 70, _ => rng.chance(0.002))
    picture = plain.Picture.of(100, 70, (x, y) => {
      is_in_a_copy = x % width > 0 and y % height > 0
      (is_in_a_copy and motif[y % height * width + x % width]) != flaws[100 * y + x]
    })

    var found = Paths.new()
    tracer.add_outlines(picture.bitmap(), edit found)
    expect routes_of(found) == picture.outlines()
  }
}

test "outlines are the plain version's, even if more come again than can be remembered" {
  var rng = random.new(1)
  motif = List.filled_by(11 * 8000, _ => rng.chance(0.6))
  picture =
    plain.Picture.of(36, 8000, (x, y) => x % 12 < 11 and y % 8 < 7 and motif[11 * y + x % 12])

  expect outlines(picture.bitmap()) == picture.outlines()
}
