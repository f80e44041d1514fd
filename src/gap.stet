// Fills the gaps that are too narrow for a wall, with a stroke down the middle of each.
//
// A stroke is found a step at a time. Each step takes all the samples in a small window, and goes
// to the middle of where the gap leaves that. So it lays the plastic for the samples that it
// passes, and no sample gets plastic twice.

import ./bitmap { Bitmap, square_size }
import ./path { Spot }
import ./squares
import ./stroke { Step, Strokes }

// A window's *frame* is this many samples from its center, and isn't taken with the rest. There's
// room inside it for the widest gap, at any slant.
const reach = 8

// A stroke for fewer samples is left out. A gap of 0.15 by 1 mm has 60, and may take a few strokes.
const fewest_samples = 20

// A shorter step at the end of a gap, in halves of a sample, is added to the one before.
const shortest_step = 8

// Where a wall is one sample thick, it lays this much for each: a whole line there, and one back.
const laid_by_wall = 4 * bitmap.shrink_radius

// A step that's still to be followed, from where a gap forks.
data Branch { from: Spot, step: Step }

// This only holds scratch space. `left` has a bit for each sample that no step has taken, with a
// margin of `reach` all around.
pub type Follower {
  bytes_per_row: Size,
  left: List<u8>,
  steps: List<Step> = [],
  branches: List<Branch> = [],
}

// It takes the size of a bitmap, in samples. A large list of zeros only takes memory as it's used.
pub fn Follower.new(width: Size, height: Size) -> Follower {
  bytes_per_row = width.round_up(square_size) / 8 + 4
  rows = height.round_up(square_size) + 2 * reach
  Follower { bytes_per_row, left: List.filled(bytes_per_row * rows, 0) }
}

// Every step goes from one of the samples to another, at most `reach` away along each axis. Where
// the gaps have samples of `wall`, the strokes only add what that wall doesn't lay.
pub simd fn Follower.add_strokes(edit self, gaps: Bitmap, wall: Bitmap, edit out: Strokes) {
  for row in 0..gaps.squares.rows {
    for column, slot in gaps.squares.row(row)[1..] {
      if slot == squares.empty { continue }
      for k, word in gaps.squares.words[slot] {
        @left.store_le64(@byte_of(column * square_size, row * square_size + k), word)
      }
    }
  }

  for row in 0..gaps.squares.rows {
    slots = gaps.squares.row(row)[1..]
    if slots.all(slot => slot == squares.empty) { continue }
    for y in row * square_size..(row + 1) * square_size {
      for column, slot in slots {
        if slot == squares.empty { continue }
        loop {
          word = @left.load_le64(@byte_of(column * square_size, y))
          if word == 0 { break }
          @follow(@start_near(column * square_size + word.trailing_zeros(), y), wall, edit out)
        }
      }
    }
  }
}

inline fn Follower.byte_of(self, x: Int, y: Int) -> Int {
  (y + reach) * @bytes_per_row + ((x + reach) >> 3)
}

// Takes a gap's lowest sample, and returns the middle of the shorter way across from there.
inline fn Follower.start_near(self, x: Int, y: Int) -> Spot {
  var width = 1, height = 1
  while @has(x + width, y) and @has(x, y + height) { (width, height) = (width + 1, height + 1) }
  if @has(x + width, y) {
    path.spot(2 * x + 1, 2 * y + height)
  } else {
    path.spot(2 * x + width, 2 * y + 1)
  }
}

inline fn Follower.has(self, x: Int, y: Int) -> Bool { (@left[@byte_of(x, y)] >> (x & 7)) & 1 == 1 }

// Adds a stroke from the start, and one for each branch that it comes to.
simd fn Follower.follow(edit self, start: Spot, wall: Bitmap, edit out: Strokes) {
  @steps.clear()
  @finish_stroke(start, wall, edit out)
  while @branches.pop() is some(branch) {
    @steps.clear()
    @steps.push(branch.step)
    @finish_stroke(branch.from, wall, edit out)
  }
}

inline fn Follower.finish_stroke(edit self, start: Spot, wall: Bitmap, edit out: Strokes) {
  var here = @steps.last()?.to else start
  loop {
    window = @take_window(here, wall)
    step = window.widest_exit(edit @branches) else {
      @add_last(window.to_far_end(), here)
      break
    }

    @steps.push(step)
    here = step.to
  }

  add_steps(start, edit @steps, edit out)
}

// The nozzle skips the steps that have nothing to lay.
inline fn add_steps(start: Spot, edit steps: [Step], edit out: Strokes) {
  var first = 0
  while first < steps.size {
    from = if first == 0 { start } else { steps[first - 1].to }
    var here = from, end = first, total = 0
    while end < steps.size and steps[end].samples > 0 {
      steps[end].samples += lost_to_slant(here, steps[end].to)
      (here, total, end) = (steps[end].to, total + steps[end].samples, end + 1)
    }

    if total >= fewest_samples { out.add(from, steps[first..end]) }
    first = end + 1
  }
}

// At a slant, the disc that a layer is shrunk by reaches further than half a line. This returns how
// many samples that takes from the two sides of a gap, over the length of a step.
inline fn lost_to_slant(from: Spot, to: Spot) -> u32 {
  (dx, dy) = (F64((to.x - from.x).abs()), F64((to.y - from.y).abs()))
  disc = max(4.0 * max(dx, dy) + min(dx, dy), 3.0 * (dx + dy))
  u32((disc - 4.0 * (dx * dx + dy * dy).sqrt()).round().to_int() else panic("it's finite"))
}

inline fn Follower.add_last(edit self, last: Step, from: Spot) {
  length = max((last.to.x - from.x).abs(), (last.to.y - from.y).abs())
  if length < shortest_step and @steps.pop() is some(before) {
    @steps.push(Step { ..last, samples: before.samples + last.samples })
  } else if length > 0 {
    @steps.push(last)
  }
}

const window_size = 2 * reach + 1
const inside_frame: u32 = (1 << (window_size - 1)) - 2

// The samples around a spot. `rows` has those inside the frame, `count` says how many they are, and
// `needed` how many the wall leaves to be laid. `frame` has the others, going counterclockwise from
// the lower left corner.
data Window { center: Spot, rows: [u32; window_size], count: Int, needed: u32, frame: u64 }

inline fn Follower.take_window(edit self, center: Spot, wall: Bitmap) -> Window {
  // A gap is within the bounds. Without that fact, following one is 4% slower.
  require center.x >= 0, center.y >= 0

  (x, y) = (center.x / 2 - reach, center.y / 2 - reach)
  var rows = [u32(0); window_size], count = 0, left: u64 = 0, right: u64 = 0
  var bottom: u64 = 0, top: u64 = 0, laid = 0
  for k in 0..window_size {
    at = @byte_of(x, y + k)
    word = @left.load_le32(at)
    row = word >> (x & 7)
    if k == 0 {
      bottom = u64(row & 0xffff)
    } else if k == window_size - 1 {
      top = u64(u16.wrap(row >> 1).reverse_bits())
    } else if row & inside_frame != 0 {
      rows[k] = row & inside_frame
      count += rows[k].count_ones()
      laid += laid_by_wall * (rows[k] & samples_from(wall, x, y + k)).count_ones()
      @left.store_le32(at, word & ~(inside_frame << (x & 7)))
    }

    right |= u64((row >> 16) & 1) << k
    left = (left << 1) | u64(row & 1)
  }

  frame = bottom | ((right & 0xffff) << 16) | (top << 32) | ((left & 0xffff) << 48)
  Window { center, rows, count, needed: u32(max(count - laid, 0)), frame }
}

inline fn samples_from(area: Bitmap, x: Int, y: Int) -> u32 {
  (first, next) = (area.word(x >> 6, y), area.word((x >> 6) + 1, y))
  u32.wrap((first >> (x & 63)) | ((next <<% 1) <<% (63 - (x & 63))))
}

// Each run of samples in the frame is a way on, and gets its share of the window's plastic. This
// returns a step to the widest, and leaves the others as branches.
inline fn Window.widest_exit(self, edit branches: List<Branch>) -> Step? {
  var starts = @frame & ~@frame.rotate_left(1), widest: Step? = none
  var samples_left = Int(@needed), width_left = @frame.count_ones()
  while starts != 0 and @count > 0 {
    first = starts.trailing_zeros()
    starts &= starts - 1
    width = (~@frame.rotate_left(-first)).trailing_zeros()
    share = samples_left * width / width_left
    (samples_left, width_left) = (samples_left - share, width_left - width)

    (a, b) = (in_frame(first + (width - 1) / 2), in_frame(first + width / 2))
    var step = Step { to: @spot_at(a.0 + b.0, a.1 + b.1), samples: u32(share) }
    if edit widest is some(other) {
      if step.samples > other.samples { swap(edit step, edit other) }
      branches.push(Branch { from: @center, step })
    } else {
      widest = step
    }
  }

  widest
}

// Returns the column and row in a window of one of its frame's samples.
inline fn in_frame(position: Int) -> (Int, Int) {
  (side, along) = (window_size - 1, position % (window_size - 1))
  match position / side % 4 {
    0 => (along, 0)
    1 => (side, along)
    2 => (side - along, side)
    else => (0, side - along)
  }
}

// It takes a place in halves of a sample, from the middle of the window's first.
inline fn Window.spot_at(self, x: Int, y: Int) -> Spot {
  path.spot((@center.x | 1) - 2 * reach + x, (@center.y | 1) - 2 * reach + y)
}

// A gap that ends in the window goes as far again as the middle of its samples. This returns a step
// to the sample that's farthest that way.
fn Window.to_far_end(self) -> Step {
  if @count == 0 { return Step { to: @center, samples: 0 } }
  var total_x = 0, total_y = 0
  for y, row in @rows {
    var bits = row
    while bits != 0 {
      (total_x, total_y) = (total_x + 2 * bits.trailing_zeros(), total_y + 2 * y)
      bits &= bits - 1
    }
  }

  (from_x, from_y) = (2 * reach - 1 + @center.x % 2, 2 * reach - 1 + @center.y % 2)
  dx = 2 * total_x / @count - 2 * from_x
  dy = 2 * total_y / @count - 2 * from_y
  for share in reverse 1..=reach {
    (x, y) = (from_x + dx * share / reach, from_y + dy * share / reach)
    if @has((x + 1) >> 1, (y + 1) >> 1) { return Step { to: @spot_at(x, y), samples: @needed } }
  }

  Step { to: @center, samples: @needed }
}

inline fn Window.has(self, x: Int, y: Int) -> Bool {
  0 <= x < window_size and 0 <= y < window_size and (@rows[y] >> x) & 1 == 1
}
