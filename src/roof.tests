import random
import ./helpers { random_picture }

test "a roof reaches 2 to 3 mm beyond its overhang all round, with half a line to spare" {
  var roof = Bitmap.of(128, 128, (x, y) => x == 64 and y == 64)
  for _ in 0..roof_spreads { roof.spread_from(copy roof) }
  for y in 0..128 {
    for x in 0..128 {
      mm = 0.05 * F64(x - 64).hypot(F64(y - 64))
      expect if roof.has(x, y) { mm < 2.8 } else { mm > 2.2 }
    }
  }
}

test "trimming keeps the samples that have all their neighbors, and widens shrinking's disc" (
  seed: u32,
) {
  var rng = random.new(seed)
  picture = random_picture(edit rng)
  var inner = Bitmap.new(picture.width, picture.height), shrunk = copy inner
  trim(picture.bitmap(), edit inner)
  shrunk.shrink_from(inner)
  for y in 0..inner.height {
    for x in 0..inner.width {
      expect inner.has(x, y) == picture.has_disc(x, y, 2)
      expect shrunk.has(x, y) == picture.has_disc(x, y, 32)
    }
  }
}

test "gathering fills each eight samples that have one in the mask" (seed: u32, mask: u8) {
  var rng = random.new(seed)
  picture = random_picture(edit rng)
  var gathered = Bitmap.new(picture.width, picture.height)
  gather(picture.bitmap(), mask, edit gathered)
  for y in 0..gathered.height {
    for x in 0..gathered.width {
      has_any =
        [0, 1, 2, 3, 4, 5, 6, 7].any(k => (mask >> k) & 1 == 1 and picture.has(x - x % 8 + k, y))
      expect gathered.has(x, y) == has_any
    }
  }
}
