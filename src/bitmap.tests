import random
import ./helpers { bitmap_of, random_picture }

test "shrinking keeps the samples that have a whole disc around them" (seed: u32) {
  var rng = random.new(seed)
  source = bitmap_of(64, 32, (_, _) => rng.chance(0.99))
  var shrunk = Bitmap.new(64, 32)
  shrunk.shrink_from(source)
  y = rng.below(32)
  for x in -1..=64 {
    var has_disc = true
    for dy in -4..=4 {
      for dx in -4..=4 {
        is_set = 0 <= x + dx < 64 and 0 <= y + dy < 32 and source.has(x + dx, y + dy)
        if dx * dx + dy * dy <= 18 and not is_set { has_disc = false }
      }
    }

    expect shrunk.has(x, y) == has_disc
  }
}

test "shrinking across squares gives the plain version's samples" (seed: u32) {
  var rng = random.new(seed)
  picture = random_picture(edit rng)
  var shrunk = Bitmap.new(picture.width, picture.height)
  shrunk.shrink_from(bitmap_of(picture.width, picture.height, (x, y) => picture.has(x, y)))
  expected = picture.shrunk()
  for y in 0..shrunk.height {
    for x in 0..shrunk.width { expect shrunk.has(x, y) == expected.has(x, y) }
  }
}
