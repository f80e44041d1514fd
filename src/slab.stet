// A tree that's been pruned to a few layers.

import ./grid { Grid }
import ./prune { Pruned }
import ./sweep { Sweeps }

pub const layers = 16

pub type Slab {
  pub readonly number: Int? = none,
  pub readonly pruned: Pruned = :empty,
  pub readonly sweeps: Sweeps,
  buffer: List<u8> = [],
}

pub fn Slab.new(grid: Grid) -> Slab { Slab { sweeps: Sweeps.new(grid.plane(0)) } }

// There are no bytes if the slab is empty or full.
pub inline fn Slab.tree(self) -> [u8] {
  @buffer[..if @pruned is :kept(size) { size } else { 0 }]
}

pub fn Slab.load(edit self, root: [u8], grid: Grid, number: Size) {
  // A new list of zeros only takes memory as it's used.
  if @buffer.size < root.size { @buffer = List.filled(root.size, 0) }
  (bottom, top) = (grid.plane(number * layers), grid.plane(number * layers + layers - 1))
  @pruned =
    prune.prune(root, bottom.region(grid.area()).hull(top.region(grid.area())), edit @buffer)
  @number = number
  @sweeps.find(@buffer[..@tree().size], bottom)
}
