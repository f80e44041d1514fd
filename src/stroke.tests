import random

fn moves_of(start: Spot, steps: [Step]) -> List<Step> {
  var strokes = Strokes.new(), moves = List<Step>()
  strokes.add(start, steps)
  strokes.each((spots, samples) => {
    expect spots[0] == start and samples[0] == 0
    for at in 1..spots.size { moves.push(Step { to: spots[at], samples: samples[at] }) }
  })

  moves
}

fn step(x: Int, y: Int, samples: u32) -> Step { Step { to: path.spot(x, y), samples } }

test "steps are joined until they turn, turn back or change their width" {
  last = each(step(32, 16, 40), step(16, 0, 40), step(48, 0, 64))
  expect moves_of(path.spot(0, 0), [step(16, 1, 41), step(32, 0, 39), last])
    == [step(32, 0, 80), last]
}

test "a short move lays no more than the widest line" {
  expect moves_of(path.spot(0, 0), [step(0, 4, 50)]) == [step(0, 4, 20)]
}

test "a move stays near each step that it stands for, and lays the plastic of them all" (
  seed: u32,
) {
  var rng = random.new(seed), steps = List<Step>(), x = 2000, y = 2000
  var heading = 7.0 * rng.float(), width = 40
  for _ in 0..rng.between(1, 100) {
    heading += [0.0, 0.0, 0.0, 0.03, -0.1, 2.0][rng.below(6)]
    width = (width + rng.between(-2, 2)).abs()
    x += (16.0 * heading.cos()).round().to_int() else panic("it's finite")
    y += (16.0 * heading.sin()).round().to_int() else panic("it's finite")
    steps.push(step(x, y, u32(width)))
  }

  var from = path.spot(2000, 2000), done = 0
  for move in moves_of(from, steps) {
    (dx, dy) = (F64(move.to.x - from.x), F64(move.to.y - from.y))
    is_widest = (5.0 * dx.hypot(dy) - F64(move.samples)).abs() <= 1.0
    var laid: u32 = 0, is_there = false
    while not is_there {
      Step { to, samples } = steps[done]
      (off_x, off_y) = (F64(to.x - from.x), F64(to.y - from.y))
      share = (off_x * dx + off_y * dy) / (dx * dx + dy * dy)
      laid += samples
      expect 0.0 < share <= 1.0 and (off_x - share * dx).hypot(off_y - share * dy) <= 1.5001

      // The last sample of this allowance is for a step that's off to the side of the move.
      expect is_widest or (F64(laid) - share * F64(move.samples)).abs() <= 10.0
      (done, is_there) = (done + 1, to == move.to)
    }

    expect laid == move.samples or (laid > move.samples and is_widest)
    from = move.to
  }

  expect done == steps.size
}
