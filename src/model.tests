import ./check { Flaw }
import ./solid { Axis, Solid }
import ./space { Bounds, Point }
import ./tree

const unit = Bounds { low: Point { x: 0, y: 0, z: 0 }, high: Point { x: 1, y: 1, z: 1 } }

// A group at byte 0, with a block at 32 and a cone at 64.
fn small_tree() -> List<u8> {
  axis = Axis { x: 1.0, y: 0.0, z: 0.0, offset: 0.0 }
  var out = List<u8>()
  start = tree.open_node(edit out)
  tree.add_block(edit out, unit)
  tree.add_solid(edit out, Solid {
    shape: :cone,
    bounds: unit,
    u: axis,
    v: axis,
    w: axis,
    ratio: 0.0,
  })

  tree.close_group(edit out, start, :subtract)
  out
}

fn flaw_of(bytes: [u8]) -> (Flaw, Int)? {
  check.check_tree(bytes) catch node { return (node.flaw, node.at) }
  none
}

fn flaw_with(at: Size, word: u32) -> (Flaw, Int)? {
  var bytes = small_tree()
  bytes.store_le32(at, word)
  flaw_of(bytes)
}

test "a model reads back from its file" {
  expect decode(Model.of(small_tree()).encode()).tree == small_tree()
}

test "a file that's cut short, extended or changed in any bit is refused" {
  file = Model.of(small_tree()).encode()
  for size in 0..file.size { expect decode(file[..size]) fails _ }
  expect decode(file + [0]) fails :damaged
  for bit in 0..file.size * 8 {
    var changed = copy file
    changed[bit / 8] ^= u8(1) << (bit % 8)
    expect decode(changed) fails _
  }
}

test "each flaw is found, with the node that has it" {
  expect flaw_of([]) == (:truncated, 0)
  expect flaw_of(small_tree() + [0]) == (:wrong_length, 0)
  expect flaw_with(32, each(0, 9, 0x104)) == (:unknown_kind, 32)
  expect flaw_with(32, 1) == (:too_few_children, 32)
  expect flaw_with(36, 116) == (:too_few_children, 0)
  expect flaw_with(64, 4) == (:wrong_length, 64)
  expect flaw_with(20, 2) == (:wrong_bounds, 0)
  expect flaw_with(72, 8_000_001) == (:out_of_range, 64)
}

test "a length that's off by any amount is refused" {
  for at in [4, 36, 68] {
    for wrong in 0..200 {
      if wrong != small_tree().load_le32(at) { expect flaw_with(at, u32(wrong)) is not none }
    }

    expect flaw_with(at, u32.max_value()) == (:wrong_length, at - 4)
  }
}

test "a solid's numbers have to be finite and in range" {
  number = each(F32.nan(), F32.infinity(), F32(-2e8))
  for at in 96..148 by 4 { expect flaw_with(at, number.bits()) == (:out_of_range, 64) }
  expect flaw_with(144, F32(0.6).bits()) == (:out_of_range, 64)
}

fn nested(levels: Int) -> List<u8> {
  var out = List<u8>()
  starts = List.filled_by(levels - 1, _ => tree.open_node(edit out))
  tree.add_block(edit out, unit)
  for start in reverse starts {
    tree.add_block(edit out, unit)
    tree.close_group(edit out, start, :add)
  }

  out
}

test "a tree may be 1,000 levels deep, and no more" {
  expect flaw_of(nested(1000)) is none
  expect flaw_of(nested(1001)) == (:too_deep, 32_000)
}
