import random
import ./helpers { random_picture }

// Returns the runs in every third row, going a sample at a time.
fn plain_runs(has: fn(Int, Int) -> Bool) -> List<Run> {
  var found = List<Run>()
  for y in 0..200 by 3 {
    for x in 0..192 {
      if not has(x, y) { continue }
      if not has(x - 1, y) { found.push(Run { line: i16(y), first: i16(x), last: 0 }) }
      found[found.size - 1].last = i16(x)
    }
  }

  found
}

test "a line's runs are found across its words, up to the end of the last" (seed: u32) {
  var rng = random.new(seed), reader = Reader.new(), found = List<Run>()
  picture = random_picture(edit rng)
  samples = picture.resized(192, 200).bitmap()
  reader.add_runs(samples.squares, 0, 3, edit found)
  expect found == plain_runs((x, y) => picture.has(x, y))

  reader.add_runs(bitmap.Bitmap.of(128, 201, (_, y) => y == 200).squares, 2, 3, edit found)
  expect found.last() == Run { line: 200, first: 0, last: 127 }
}

test "runs are joined and intersected as their samples would be" (seed: u32) {
  var rng = random.new(seed)
  (one, other) = (random_picture(edit rng), random_picture(edit rng))
  (a, b) = (plain_runs((x, y) => one.has(x, y)), plain_runs((x, y) => other.has(x, y)))
  expect union(a, b) == plain_runs((x, y) => one.has(x, y) or other.has(x, y))
  expect tidied(b + a) == union(a, b)
  expect intersection(a, b) == plain_runs((x, y) => one.has(x, y) and other.has(x, y))
}

test "a search finds any run that's in its rectangle" (seed: u32) {
  var rng = random.new(seed)
  picture = random_picture(edit rng)
  runs = plain_runs((x, y) => picture.has(x, y))
  for _ in 0..100 {
    (low, first) = (rng.between(-5, 200), rng.between(-5, 200))
    (high, last) = (low + rng.below(10), first + rng.below(10))
    expect has_any(runs, low, high, first, last)
      == runs.any(run => low <= run.line <= high and run.first <= last and first <= run.last)
  }
}

test "a search finds any run that goes all the way through its rectangle" (seed: u32) {
  var rng = random.new(seed)
  picture = random_picture(edit rng)
  runs = plain_runs((x, y) => picture.has(x, y))
  for _ in 0..100 {
    (low, first) = (rng.between(-5, 200), rng.between(-5, 180))
    (high, last) = (low + rng.below(10), first + rng.below(10))
    expect has_all(runs, low, high, first, last)
      == runs.any(run => low <= run.line <= high and run.first <= first and last <= run.last)
  }
}
