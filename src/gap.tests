import random
import ./helpers { random_picture }

// Each stroke starts with a step that lays nothing.
fn strokes_of(edit follower: Follower, gaps: Bitmap, wall: Bitmap) -> List<List<Step>> {
  var strokes = Strokes.new(), found = List<List<Step>>()
  follower.add_strokes(gaps, wall, edit strokes)
  strokes.each((spots, samples) => {
    found.push(List.filled_by(spots.size, at => Step { to: spots[at], samples: samples[at] }))
  })

  found
}

fn strokes(gaps: Bitmap) -> List<List<Step>> {
  var follower = Follower.new(gaps.width, gaps.height)
  strokes_of(edit follower, gaps, Bitmap.new(gaps.width, gaps.height))
}

fn plastic(found: [List<Step>]) -> Int { found.sum(steps => steps.sum(step => Int(step.samples))) }

// A slant adds up to half a sample to a stroke's width, and a little more once that's rounded.
fn most_for_slant(found: [List<Step>]) -> Int {
  var total = 0.0
  for steps in found {
    for at in 1..steps.size {
      (from, to) = (steps[at - 1].to, steps[at].to)
      total += 0.55 * F64(to.x - from.x).hypot(F64(to.y - from.y)) / 2.0
    }
  }

  total.ceil().to_int() else panic("it's finite")
}

// Returns how many samples away a sample is from the move between two spots.
fn distance(x: Int, y: Int, from: Spot, to: Spot) -> F64 {
  (dx, dy) = (F64(to.x - from.x), F64(to.y - from.y))
  (off_x, off_y) = (F64(2 * x + 1 - from.x), F64(2 * y + 1 - from.y))
  share = ((off_x * dx + off_y * dy) / (dx * dx + dy * dy)).clamp(0.0, 1.0)
  (off_x - share * dx).hypot(off_y - share * dy) / 2.0
}

// Returns how far the farthest sample is from any stroke.
fn farthest(gaps: Bitmap, found: [List<Step>]) -> F64 {
  var most = 0.0
  for y in 0..gaps.height {
    for x in 0..gaps.width {
      if not gaps.has(x, y) { continue }
      var least = F64.infinity()
      for steps in found {
        for at in 1..steps.size {
          least = min(least, distance(x, y, steps[at - 1].to, steps[at].to))
        }
      }

      most = max(most, least)
    }
  }

  most
}

fn step(x: Int, y: Int, samples: u32) -> Step { Step { to: path.spot(x, y), samples } }

test "a straight gap gets one move down its middle, with the plastic for its width" {
  (width, length) = (each(2, 3, 8), each(20, 57, 128))
  area = u32(width * length)
  expect strokes(Bitmap.of(128, 128, (x, y) => x < length and 60 <= y < 60 + width))
    == [[step(1, 120 + width, 0), step(2 * length - 1, 120 + width, area)]]
  expect strokes(Bitmap.of(128, 128, (x, y) => y < length and 60 <= x < 60 + width))
    == [[step(120 + width, 1, 0), step(120 + width, 2 * length - 1, area)]]
}

test "a speck of a gap is left empty" {
  expect strokes(Bitmap.of(64, 64, (x, y) => x < 3 and y < 6)) == []
}

test "a stroke adds what a wall's dots don't lay, and nothing where they lay enough" {
  gaps = Bitmap.of(128, 64, (_, y) => y < 9)
  var follower = Follower.new(128, 64)
  expect strokes_of(edit follower, gaps, Bitmap.of(128, 64, (x, y) => y == 4 and x % 8 == 3))
    == [[step(1, 9, 0), step(255, 9, 128 * 9 - 16 * 16)]]
  expect strokes_of(edit follower, gaps, Bitmap.of(128, 64, (x, y) => y == 4 and 32 <= x < 96))
    == [[step(1, 9, 0), step(65, 9, 32 * 9)], [step(193, 9, 0), step(255, 9, 32 * 9)]]
}

test "a gap gets the plastic for the room that its wall's line leaves, at any slant" {
  (angle, width) = (F64(each(0..18) * 5).to_radians(), each(11.0, 13.4, 16.0))
  (sin, cos) = (angle.sin(), angle.cos())
  wall = Bitmap.of(448, 448, (x, y) => {
    (along, aside) =
      (F64(x - 224) * cos + F64(y - 224) * sin, F64(y - 224) * cos - F64(x - 224) * sin)
    -200.0 <= along < 200.0 and -width <= 2.0 * aside < width
  })

  // The line is centered on the wall's outline, and takes 4 samples on each side of that.
  var gaps = Bitmap.new(448, 448)
  gaps.shrink_from(wall)
  room = F64(wall.count()) / 400.0 - 8.0
  expect (F64(plastic(strokes(gaps))) / 392.0 - room).abs() < 0.2
}

// The arms are from 0.15 to 0.4 mm wide, and at least 1 mm long.
test "every arm of a gap that forks is followed to its end" (seed: u32) {
  var rng = random.new(seed)
  (count, first) = (rng.between(1, 4), 7.0 * rng.float())
  arms = List.filled_by(count, at => {
    (angle, length) =
      (first + 6.28 * (F64(at) + 0.3 * rng.float()) / F64(count), rng.between(20, 55))
    tip = path.spot(
      128 + (F64(2 * length) * angle.cos()).to_int_clamped(-110, 110),
      128 + (F64(2 * length) * angle.sin()).to_int_clamped(-110, 110),
    )

    (tip, 1.5 + 2.5 * rng.float())
  })

  gaps = Bitmap.of(
    128,
    128,
    (x, y) => arms.any(((tip, half)) => distance(x, y, path.spot(128, 128), tip) <= half),
  )

  found = strokes(gaps)
  expect gaps.count() - count * fewest_samples
    < plastic(found)
    <= gaps.count() + most_for_slant(found)
  expect farthest(gaps, found) < 15.0
}

test "a ring is followed all the way around" {
  (radius, half) = (each(10.0, 23.3, 55.0), each(1.5, 2.7, 4.2))
  gaps = Bitmap.of(128, 128, (x, y) => (F64(x - 64).hypot(F64(y - 64)) - radius).abs() <= half)
  found = strokes(gaps)
  expect gaps.count() - fewest_samples < plastic(found) <= gaps.count() + most_for_slant(found)
  expect farthest(gaps, found) < half + 3.0
}

// These are far wider and more ragged than any that walls leave.
test "whatever the samples, moves go between them, and none gets plastic twice" (seed: u32) {
  var rng = random.new(seed)
  picture = random_picture(edit rng)
  gaps = picture.bitmap()
  var follower = Follower.new(gaps.width, gaps.height)
  found = strokes_of(edit follower, gaps, Bitmap.new(gaps.width, gaps.height))
  expect plastic(found) <= gaps.count() + most_for_slant(found)
  for steps in found {
    expect steps.size >= 2 and every at in 1..steps.size { steps[at - 1].to != steps[at].to }
    expect steps.all(step => gaps.has(step.to.x / 2, step.to.y / 2))
  }

  // Nothing is left over for the next layer.
  expect follower.left.all(byte => byte == 0)
}
