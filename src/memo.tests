fn slope(left: Int) -> List<Corner> {
  List.filled_by(3 * lanes, at => u32(left + 5 * at + at * contour.next_row))
}

test "an outline is learned when it comes a second time, wherever that is" {
  var seen = Memo.new()
  expect seen.look_up(slope(0), 20) == :first
  expect seen.look_up(slope(7), 20) == :to_learn(0)
  expect seen.look_up(slope(300), 20) == :known(0)
  expect seen.look_up(slope(300), 19) == :first
}

test "an outline isn't taken for another that has its hash" {
  var seen = Memo.new(), other = slope(0)
  other[1] += 1
  other[1 + lanes] -= 2
  expect hash_of(other, 20) == hash_of(slope(0), 20)
  for _ in 0..2 { _ = seen.look_up(slope(0), 20) }
  expect seen.look_up(other, 20) == :to_learn(1)
}
