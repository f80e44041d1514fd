part of profile

proof fn slack_covers_rounding(axis: Axis, low: Point, high: Point, point: Point) {
  spec bounds = Bounds { low, high }

  require axis.is_valid(), bounds.is_in_range(), bounds.has(point)

  spec (width, depth, height) = (F32(high.x - low.x), F32(high.y - low.y), F32(high.z - low.z))
  claim 4.0 * rounding(axis, low, point) <= slack_within(axis, width, depth, height)

  distance_fits(low.x, point.x, high.x)
  distance_fits(low.y, point.y, high.y)
  distance_fits(low.z, point.z, high.z)
}

proof fn distance_fits(low: i32, at: i32, high: i32) {
  require -max_coordinate <= low <= at < high <= max_coordinate
  claim 0.0 <= distance(low, at) <= F32(high - low) <= 2e7

  prove distance(low, low) <= distance(low, at) and distance(low, low) == 0.0
}
