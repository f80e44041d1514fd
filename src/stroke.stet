// Paths whose line varies in width, since each move lays just the plastic for some samples.

import ./path { Paths, Spot }
import ./stray

// Joining steps may shift this many samples' plastic past any point of a stroke. That's one row
// across the widest gap.
const plastic_tolerance = 9.0

// This is in samples. It's more than the widest gap, since a move cuts across a curve.
const widest_line = 10.0

// A move to a spot, and how many samples its plastic would cover.
pub data Step { to: Spot, samples: u32 }

// `samples` has a number for each spot, which is 0 where a path starts.
pub type Strokes { paths: Paths = Paths.new(), samples: List<u32> = [] }

pub fn Strokes.new() -> Strokes { Strokes {} }

pub fn Strokes.clear(edit self) {
  @paths.clear()
  @samples.clear()
}

pub inline fn Strokes.each<E>(self, visit: fn([Spot], [u32]) fails E) {
  var start = 0
  @paths.each(spots => {
    visit(spots, @samples[start..start + spots.size])
    start += spots.size
  })
}

// Adds a stroke, with one move for each run of steps that's straight and of an even width. Each
// step has to go somewhere.
pub fn Strokes.add(edit self, start: Spot, steps: [Step]) {
  var last = Step { to: start, samples: 0 }, done = 0
  @push(last)
  while done < steps.size {
    (move, count) = joined(last.to, steps[done..])
    @push(without_blob(last.to, move))
    (last, done) = (move, done + count)
  }

  @paths.end_path()
}

inline fn Strokes.push(edit self, move: Step) {
  @paths.push(move.to)
  @samples.push(move.samples)
}

// Where a gap forks or ends, a short move can pass many samples. It lays no more than the widest
// line would, since plastic doesn't spread any further.
inline fn without_blob(from: Spot, move: Step) -> Step {
  (dx, dy) = (F64(move.to.x - from.x), F64(move.to.y - from.y))
  most = (widest_line * (dx * dx + dy * dy).sqrt() / 2.0).to_int() else panic("it's finite")
  Step { ..move, samples: min(move.samples, u32(most)) }
}

// Returns a move that stands for as many of the first steps as it can, and how many that is. Their
// distance to the side and their plastic both have to keep pace with their distance along it.
fn joined(from: Spot, steps: [Step]) -> (Step, Size) {
  (dx, dy) = (F64(steps[0].to.x - from.x), F64(steps[0].to.y - from.y))
  length = (dx * dx + dy * dy).sqrt()
  var move = Step { to: from, samples: 0 }, reached = 0.0, slopes = Rates {}, widths = Rates {}
  for at, step in steps {
    (x, y) = (F64(step.to.x - from.x), F64(step.to.y - from.y))
    (along, aside) = ((x * dx + y * dy) / length, (y * dx - x * dy) / length)
    samples = move.samples + step.samples
    if not (along > reached and slopes.allow(along, aside) and widths.allow(along, F64(samples))) {
      return (move, at)
    }

    slopes.pass_near(along, aside, stray.tolerance)
    widths.pass_near(along, F64(samples), plastic_tolerance)
    (move, reached) = (Step { to: step.to, samples }, along)
  }

  (move, steps.size)
}

// The rates at which an amount may grow from 0, and still pass near each one that's been given.
data Rates { least: F64 = -F64.infinity(), most: F64 = F64.infinity() }

inline fn Rates.allow(self, distance: F64, amount: F64) -> Bool {
  @least * distance <= amount <= @most * distance
}

inline fn Rates.pass_near(edit self, distance: F64, amount: F64, tolerance: F64) {
  @least = max(@least, (amount - tolerance) / distance)
  @most = min(@most, (amount + tolerance) / distance)
}
