part of slab

spec fn has_layer(listed: Layers, k: Int) -> Bool {
  require 0 <= k < layers

  (listed >> k) & 1 == 1
}

// Whether layer k isn't listed, and the points are one over the other, in it and the one below.
spec fn is_unlisted(
  listed: Layers,
  k: Int,
  below: Point,
  above: Point,
  bottom: Int,
  layer_height: Int,
) -> Bool {
  0 <= k < layers
    and not has_layer(listed, k)
    and layer_height > 0
    and above.z == bottom + k * layer_height
    and is_under(below, above, layer_height)
}

spec fn lists_changes(listed: Layers, node: [u8], bottom: Int, layer_height: Int) -> Bool {
  every k in 0..layers {
    every below: Point, above: Point {
      if is_unlisted(listed, k, below, above, bottom, layer_height) {
        is_inside(node, below) == is_inside(node, above)
      }
    }
  }
}

// Whether some children treat two points alike.
spec fn are_alike(nodes: [u8], operation: Operation, a: Point, b: Point) -> Bool {
  every so_far: Answer {
    after_all(nodes, operation, so_far, a) == after_all(nodes, operation, so_far, b)
  }
}

// The layers from `first` up to `end` are those that cross the bounds.
proof fn layers_in_bounds(bounds: Bounds, bottom: Int, layer_height: Int, first: Int, end: Int) {
  require layer_height > 0
  require first == max((bounds.low.z - bottom).ceil_div(layer_height), -1)
  require end == min((bounds.high.z - bottom).ceil_div(layer_height), layers)
  claim every k in -1..layers {
    z = bottom + k * layer_height
    (bounds.low.z <= z < bounds.high.z) == (first <= k < end)
      and (if first <= k < end {
        bottom + first * layer_height <= z <= bottom + (end - 1) * layer_height
      })
  }
}
