// A tree that's been pruned to a few layers, and to the one below those.

part proofs/slab

import ./check { are_siblings, is_tree }
import ./grid { Grid }
import ./meaning { Answer, after_all, is_inside }
import ./plane { Sample }
import ./prune { Pruned }
import ./space { Bounds, Point }
import ./sweep { Sweeps }
import ./tree { Operation }

pub const layers = 16

// A bit for each of a slab's layers, from the bottom.
type Layers = u32
const all_layers: Layers = (1 << layers) - 1

pub type Slab {
  pub readonly number: Int? = none,
  pub readonly pruned: Pruned = :empty,
  pub readonly sweeps: Sweeps,
  changing: Layers = all_layers,  // These may differ from the layer below.
  buffer: List<u8>,
}
  claim @pruned.is_well_formed(@buffer, check.max_levels)
  claim if @pruned is :kept(size) { @sweeps.are_in(@buffer[..size]) }

// It has room for any slab of the tree. A large list of zeros only takes memory as it's used.
pub fn Slab.new(root: [u8], grid: Grid) -> Slab {
  Slab { sweeps: Sweeps.new(grid.plane(0), root.size), buffer: List.filled(root.size, 0) }
}

// There are no bytes if the slab is empty or full.
pub inline fn Slab.tree(self) -> [u8] {
  @buffer[..if @pruned is :kept(size) { size } else { 0 }]
}

// Whether it calls every sample of its layers inside or outside just as the whole tree does.
pub spec fn Slab.agrees(self, root: [u8], grid: Grid) -> Bool {
  every layer: Size, sample: Sample {
    if @number == layer / layers and grid.has(layer, sample) {
      @has(sample.point) == is_inside(root, sample.point)
    }
  }
}

pub spec fn Slab.has(self, point: Point) -> Bool { @pruned.has(@buffer, point) }

pub fn Slab.load(edit self, root: [u8], grid: Grid, number: Size) {
  proved require check.is_checked(root)
  claim @number == number and @agrees(root, grid)

  // A layer that's said to repeat has just the samples of the one below, by the whole tree's
  // account.
  claim every layer: Size, sample: Sample, below: Point {
    if @repeats(layer)
        and grid.has(layer, sample)
        and is_under(below, sample.point, grid.layer_height) {
      is_inside(root, sample.point) == is_inside(root, below)
    }
  }

  // Nothing has been planned that the first layer could repeat.
  claim not @repeats(0)
  claim never allocates

  bottom = number * layers
  (below, top) = (grid.plane(bottom - 1), grid.plane(bottom + layers - 1))
  region = below.region(grid.area()).hull(top.region(grid.area()))
  prove every layer: Size, sample: Sample, under: Point {
    if layer / layers == number and grid.has(layer, sample) {
      region.has(sample.point)
        and (if is_under(under, sample.point, grid.layer_height) { region.has(under) })
    }
  } by {
    prove bottom * grid.layer_height
      <= layer * grid.layer_height
      <= (bottom + layers - 1) * grid.layer_height
    prove 0 <= sample.column * grid.pitch <= (grid.area().right - 1) * grid.pitch
    prove 0 <= sample.row * grid.pitch <= (grid.area().back - 1) * grid.pitch
  }

  @pruned = prune.prune(root, region, edit @buffer)
  @number = number
  kept = @buffer[..if @pruned is :kept(size) { size } else { 0 }]
  @sweeps.find(kept, grid.plane(bottom))
  @changing = if @pruned is :kept(_) {
    changes(kept, grid.plane(bottom).first.z, grid.layer_height, proof_only(check.max_levels))
  } else {
    0
  }

  if number == 0 { @changing |= 1 }
}

pub spec fn is_under(below: Point, above: Point, distance: Int) -> Bool {
  below.x == above.x and below.y == above.y and below.z == above.z - distance
}

// Whether the layer is in this slab, and surely has the same samples as the one below it.
pub fn Slab.repeats(self, layer: Size) -> Bool {
  @number == layer / layers and (@changing >> (layer % layers)) & 1 == 0
}

// Returns the layers where a solid starts, has just ended, or may have changed its shape.
fn changes(node: [u8], bottom: i32, layer_height: i32, levels: ProofOnly<Int>) -> Layers {
  proved require is_tree(node, levels)
  claim result <= all_layers and lists_changes(result, node, bottom, layer_height)

  :group(operation) = tree.kind(node) else return leaf_changes(node, bottom, layer_height)
  proof check.has_children(node, levels)
  var found: Layers = 0
  for child in tree.children(node) {
    invariant found <= all_layers and are_siblings(_rest.rest, levels - 1)
    invariant every k in 0..layers {
      every below: Point, above: Point {
        if is_unlisted(found, k, below, above, bottom, layer_height)
            and are_alike(_rest.rest, operation, below, above) {
          is_inside(node, below) == is_inside(node, above)
        }
      }
    }

    found |= changes(child, bottom, layer_height, proof_only(levels - 1))
    if found == all_layers { break }
  }

  found
}

inline fn leaf_changes(node: [u8], bottom: i32, layer_height: i32) -> Layers {
  proved require is_tree(node, 1)
  claim result <= all_layers and lists_changes(result, node, bottom, layer_height)

  bounds = tree.bounds(node)
  first = max((bounds.low.z - bottom).ceil_div(layer_height), -1)
  end = min((bounds.high.z - bottom).ceil_div(layer_height), layers)
  proof layers_in_bounds(bounds, bottom, layer_height, first, end)
  if first >= end { return 0 }
  (low, high) = (bottom + first * layer_height, bottom + (end - 1) * layer_height)
  if tree.kind(node) is :solid(shape) and not tree.read_solid(node, shape).is_prism(low, high) {
    layers_between(first, end + 1)
  } else {
    layers_between(first, first + 1) | layers_between(end, end + 1)
  }
}

fn layers_between(first: Int, end: Int) -> Layers {
  require -1 <= first <= end, 0 <= end <= layers + 1, first <= layers
  claim result <= all_layers
  claim every k in 0..layers { has_layer(result, k) == (first <= k < end) }

  ((u32(1) << end) - (u32(1) << max(first, 0))) & all_layers
}
