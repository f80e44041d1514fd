fn span(low: i32, high: i32) -> Bounds {
  Bounds { low: Point { x: low, y: 0, z: 0 }, high: Point { x: high, y: 1, z: 2 } }
}

test "a block's bytes, worked by hand" {
  var out = List<u8>()
  add_block(edit out, span(-2, 258))
  expect out[..8] == [4, 0, 0, 0, 32, 0, 0, 0]
  expect out[8..20] == [254, 255, 255, 255, 0, 0, 0, 0, 0, 0, 0, 0]
  expect out[20..] == [2, 1, 0, 0, 1, 0, 0, 0, 2, 0, 0, 0]
}

test "a solid reads back as it was written" (written: Solid) {
  var out = List<u8>()
  add_solid(edit out, written)
  expect kind(out) == :solid(written.shape) and length(out) == out.size
  expect "{read_solid(out, written.shape)}" == "{written}"  // NaN isn't equal to itself.
}

test "a group spans its children, and has the bounds of its operation" {
  (operation, expected) = each(
    (Operation.add, span(0, 9)),
    (Operation.subtract, span(0, 5)),
    (Operation.intersect, span(3, 5)),
  )

  var out = List<u8>()
  start = open_node(edit out)
  add_block(edit out, span(0, 5))
  add_block(edit out, span(3, 9))
  close_group(edit out, start, operation)
  expect kind(out) == :group(operation) and length(out) == 96 and bounds(out) == expected
  expect children(out).map(child => bounds(child)) == [span(0, 5), span(3, 9)]
}

test "an only child takes its group's place" {
  var out = List<u8>()
  start = open_node(edit out)
  add_block(edit out, span(0, 5))
  close_group(edit out, start, :subtract)
  expect kind(out) == :block and out.size == header_size
}
