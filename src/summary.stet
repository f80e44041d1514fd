// Describes a tree or a print to a person.

import ./printer { Printer }
import ./space { Bounds }
import ./tree
import ./units { mm }

data Counts { solids: Int = 0, groups: Int = 0 }

pub fn describe(root: [u8]) -> Text {
  var counts = Counts {}
  counts.include(root)
  solids = counts.solids.with_noun("solid", "solids")
  groups = counts.groups.with_noun("group", "groups")
  levels = tree.levels(root).with_noun("level", "levels")
  "{solids}, {groups}, {levels}, {root.size.with_commas()} bytes"
}

fn Counts.include(edit self, node: [u8]) {
  if tree.kind(node) is :group(_) {
    @groups += 1
    for child in tree.children(node) { @include(child) }
  } else {
    @solids += 1
  }
}

pub fn describe_bounds(bounds: Bounds) -> Text {
  if bounds.is_empty() { return "empty" }
  Bounds { low, high } = bounds
  "x {mm(low.x)} to {mm(high.x)}, y {mm(low.y)} to {mm(high.y)}, z {mm(low.z)} to {mm(high.z)} mm"
}

pub fn describe_print(done: Printer) -> Text {
  layers = done.layers.with_noun("layer", "layers")
  minutes = (done.seconds / 60.0).ceil().to_int() else panic("each move's time is bounded")
  used = "{meters(done.filament_mm)} of filament ({volume(done.filament_mm)})"
  whole = "printed {layers} in {minutes / 60} h {minutes % 60} min, with {used}"
  if done.support_mm == 0.0 { return whole }
  "{whole}\nsupports take {meters(done.support_mm)} of that ({volume(done.support_mm)})"
}

fn meters(filament_mm: F64) -> Text { "{(filament_mm / 1000.0).to_fixed(2)} m" }

fn volume(filament_mm: F64) -> Text {
  "{(filament_mm * printer.filament_area / 1000.0).to_fixed(2)} cm³"
}
