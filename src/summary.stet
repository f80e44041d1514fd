// Describes a tree to a person.

import ./space { Bounds }
import ./tree
import ./units { mm }

data Counts { solids: Int = 0, groups: Int = 0, levels: Int = 0 }

pub fn describe(root: [u8]) -> Text {
  var counts = Counts {}
  counts.include(root, 1)
  solids = counts.solids.with_noun("solid", "solids")
  groups = counts.groups.with_noun("group", "groups")
  levels = counts.levels.with_noun("level", "levels")
  "{solids}, {groups}, {levels}, {root.size.with_commas()} bytes"
}

fn Counts.include(edit self, node: [u8], level: Int) {
  @levels = max(@levels, level)
  if tree.kind(node) is :group(_) {
    @groups += 1
    for child in tree.children(node) { @include(child, level + 1) }
  } else {
    @solids += 1
  }
}

pub fn describe_bounds(bounds: Bounds) -> Text {
  if bounds.is_empty() { return "empty" }
  Bounds { low, high } = bounds
  "x {mm(low.x)} to {mm(high.x)}, y {mm(low.y)} to {mm(high.y)}, z {mm(low.z)} to {mm(high.z)} mm"
}
