import random
import ./helpers { random_picture }

test "shrinking keeps the samples that have a whole disc around them" (seed: u32) {
  var rng = random.new(seed)
  source = Bitmap.of(64, 32, (_, _) => rng.chance(0.99))
  var shrunk = Bitmap.new(64, 32)
  shrunk.shrink_from(source)
  y = rng.below(32)
  for x in -1..=64 {
    var has_disc = true
    for dy in -4..=4 {
      for dx in -4..=4 {
        is_set = 0 <= x + dx < 64 and 0 <= y + dy < 32 and source.has(x + dx, y + dy)
        if dx * dx + dy * dy <= 18 and not is_set { has_disc = false }
      }
    }

    expect shrunk.has(x, y) == has_disc
  }
}

test "shrinking across squares gives the plain version's samples" (seed: u32) {
  var rng = random.new(seed)
  picture = random_picture(edit rng)
  var shrunk = Bitmap.new(picture.width, picture.height)
  shrunk.shrink_from(picture.bitmap())
  expected = picture.shrunk()
  for y in 0..shrunk.height {
    for x in 0..shrunk.width { expect shrunk.has(x, y) == expected.has(x, y) }
  }
}

test "a wall reaches and misses the plain version's samples" (seed: u32) {
  var rng = random.new(seed)
  picture = random_picture(edit rng)
  area = picture.bitmap()
  var wall = Bitmap.new(picture.width, picture.height), selected = copy wall
  wall.shrink_from(area)
  inner = picture.shrunk()
  for (selection, expected) in [
    (Selection.reached, picture.reached_by(inner)),
    (Selection.missed, picture.missed_by(inner)),
  ] {
    selected.select_from(area, wall, selection)
    for y in 0..selected.height {
      for x in 0..selected.width { expect selected.has(x, y) == expected.has(x, y) }
    }
  }
}

test "a wall reaches all of a block, corners included, unless that's no wider than a line" {
  (width, missed) = each((9, 0), (8, 8 * 70))
  area = Bitmap.of(128, 128, (x, y) => 60 <= x < 60 + width and 3 <= y < 73)
  var wall = Bitmap.new(128, 128), selected = copy wall
  wall.shrink_from(area)
  selected.select_from(area, wall, :missed)
  expect selected.count() == missed
}

test "the broad samples are the plain version's" (seed: u32) {
  var rng = random.new(seed)
  picture = random_picture(edit rng)
  var broad = Bitmap.new(picture.width, picture.height)
  broad.broad_from(picture.bitmap())
  expected = picture.broad()
  for y in 0..broad.height {
    for x in 0..broad.width { expect broad.has(x, y) == expected.has(x, y) }
  }
}

test "samples spread over the plain version's" (seed: u32) {
  var rng = random.new(seed)
  picture = random_picture(edit rng)
  var wider = Bitmap.new(picture.width, picture.height)
  wider.spread_from(picture.bitmap())
  expected = picture.spread()
  for y in 0..picture.height {
    for x in 0..picture.width { expect wider.has(x, y) == expected.has(x, y) }
  }
}

test "one sample spreads 0.3 mm every way, and then 0.6 mm, to within a sample" {
  (left, front) = (each(0, 58, 63, 69), each(3, 63, 64, 127))
  var once = Bitmap.new(128, 128), twice = copy once
  once.spread_from(Bitmap.of(128, 128, (x, y) => x == left and y == front))
  twice.spread_from(once)
  for y in 0..128 {
    for x in 0..128 {
      distance = F64(x - left).hypot(F64(y - front))
      expect if once.has(x, y) { distance < 7.0 } else { distance > 6.0 }
      expect if twice.has(x, y) { distance < 13.0 } else { distance > 12.0 }
    }
  }
}

test "clipping keeps the samples on one side of the other picture" (seed: u32, side: Side) {
  var rng = random.new(seed), clipped = Bitmap.new(200, 200)
  (area, other) = (random_picture(edit rng), random_picture(edit rng))
  mask = other.resized(200, 200).bitmap()
  clipped.clip_from(area.resized(200, 200).bitmap(), side, mask)
  for y in 0..clipped.height {
    for x in 0..clipped.width {
      expect clipped.has(x, y) == (area.has(x, y) and other.has(x, y) == (side is :inside))
    }
  }

  expect clipped.is_empty() == (clipped.count() == 0)
  clipped.clip_from(mask, :outside, mask)
  expect clipped.is_empty()
}
