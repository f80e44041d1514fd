import ./space { Point }
import ./tree

type Side = i32 where 1 <= it <= 16_000_000
type Samples = i32 where 1 <= it <= 200

test "a block shows, whatever its proportions" (width: Side, depth: Side, samples: Samples) {
  low = Point { x: -8_000_000, y: -8_000_000, z: 0 }
  bounds = Bounds { low, high: Point { x: low.x + width, y: low.y + depth, z: 1 } }
  var root = List<u8>()
  tree.add_block(edit root, bounds)
  expect not draw(root, bounds, 0, samples).is_blank()
}
