// A tree that's been pruned to a few layers, and to the one below those.

import ./check
import ./grid { Grid }
import ./prune { Pruned }
import ./solid { Solid, distance }
import ./sweep { Sweeps }
import ./tree

pub const layers = 16

// A bit for each of a slab's layers, from the bottom.
type Layers = u32
const all_layers: Layers = (1 << layers) - 1

pub type Slab {
  pub readonly number: Int? = none,
  pub readonly pruned: Pruned = :empty,
  pub readonly sweeps: Sweeps,
  changing: Layers = all_layers,  // These may differ from the layer below.
  buffer: List<u8>,
}
  claim @pruned.is_well_formed(@buffer, check.max_levels)
  claim if @pruned is :kept(size) { @sweeps.are_in(@buffer[..size]) }

// It has room for any slab of the tree. A large list of zeros only takes memory as it's used.
pub fn Slab.new(root: [u8], grid: Grid) -> Slab {
  Slab { sweeps: Sweeps.new(grid.plane(0), root.size), buffer: List.filled(root.size, 0) }
}

// There are no bytes if the slab is empty or full.
pub inline fn Slab.tree(self) -> [u8] {
  @buffer[..if @pruned is :kept(size) { size } else { 0 }]
}

pub fn Slab.load(edit self, root: [u8], grid: Grid, number: Size) {
  proved require check.is_checked(root)
  claim never allocates

  bottom = number * layers
  (below, top) = (grid.plane(bottom - 1), grid.plane(bottom + layers - 1))
  region = below.region(grid.area()).hull(top.region(grid.area()))
  @pruned = prune.prune(root, region, edit @buffer)
  @number = number
  kept = @buffer[..if @pruned is :kept(size) { size } else { 0 }]
  @sweeps.find(kept, grid.plane(bottom))
  @changing = if @pruned is :kept(_) {
    changes(kept, grid.plane(bottom).first.z, grid.layer_height)
  } else {
    0
  }

  if number == 0 { @changing |= 1 }
}

// Whether the layer is in this slab, and surely has the same samples as the one below it.
pub fn Slab.repeats(self, layer: Size) -> Bool {
  @number == layer / layers and (@changing >> (layer % layers)) & 1 == 0
}

// Returns the layers where a solid starts, has just ended, or may have changed its shape.
fn changes(node: [u8], bottom: i32, layer_height: i32) -> Layers {
  if tree.kind(node) is :group(_) {
    var found: Layers = 0
    for child in tree.children(node) {
      found |= changes(child, bottom, layer_height)
      if found == all_layers { break }
    }

    return found
  }

  bounds = tree.bounds(node)
  first = max((bounds.low.z - bottom).ceil_div(layer_height), -1)
  end = min((bounds.high.z - bottom).ceil_div(layer_height), layers)
  if first >= end { return 0 }
  (low, high) = (bottom + first * layer_height, bottom + (end - 1) * layer_height)
  if tree.kind(node) is :solid(shape) and not is_prism(tree.read_solid(node, shape), low, high) {
    layers_between(first, end + 1)
  } else {
    layers_between(first, first + 1) | layers_between(end, end + 1)
  }
}

fn layers_between(first: Int, end: Int) -> Layers {
  ((u32(1) << end) - (u32(1) << max(first, 0))) & all_layers
}

// Whether a solid has the same samples at every height from one to the other, inclusive.
fn is_prism(leaf: Solid, low: i32, high: i32) -> Bool {
  has_straight_sides = leaf.shape is :box | :cone and leaf.ratio == 0.0
  is_upright = leaf.u.z == 0.0 and leaf.v.z == 0.0 and leaf.w.x == 0.0 and leaf.w.y == 0.0
  has_straight_sides
    and is_upright
    and [low, high].all(z => leaf.w.at(0.0, 0.0, distance(leaf.bounds.low.z, z)).abs() <= 1.0)
}
