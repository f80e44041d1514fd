// Prunes a slab's tree to one layer, and writes it as a cut.

import ./cut { Group }
import ./plane { Area, Plane }
import ./profile
import ./prune { Pruned }
import ./sweep { Sweep, Sweeps }
import ./sweeper { Source, Sweeper }
import ./tree { Operation }

// This only holds scratch space.
pub type Cutter { next_sweep: Size = 0, sweeper: Sweeper }

// It has room to cut any tree that's up to so many bytes, within an area.
pub fn Cutter.new(tree_size: Size, within: Area) -> Cutter {
  Cutter { sweeper: Sweeper.new(tree_size / tree.solid_size, within) }
}

// A tree, with the sweeps that were found in it and the layer to prune it to.
pub data Job { root: [u8], sweeps: read Sweeps, plane: Plane }

pub fn Cutter.cut(edit self, job: Job, within: Area, edit out: [u8]) -> Pruned {
  require out.size >= cut.growth * job.root.size
  claim never allocates

  @next_sweep = 0
  @cut_node(job, job.root, 0, within, edit out)
}

// `at` is where the node starts in the tree.
inline fn Cutter.cut_node(
  edit self,
  job: Job,
  node: [u8],
  at: Size,
  within: Area,
  edit out: [u8],
) -> Pruned {
  if not job.plane.crosses(tree.bounds(node)) { return :empty }
  match tree.kind(node) {
    :group(operation) => @cut_group(job, node, at, operation, within, edit out)
    :block => {
      near = job.plane.area(tree.bounds(node)).overlap(within)
      if near.is_empty() {
        :empty
      } else if near == within {
        :full
      } else {
        cut.write_block(edit out, near)
      }
    }
    :solid(shape) => {
      near = job.plane.area(tree.bounds(node)).overlap(within)
      if near.is_empty() { return :empty }
      (reach, outline) = profile.of(tree.read_solid(node, shape), job.plane, near)
      if reach.is_empty() { :empty } else { cut.write_section(edit out, node, reach, outline) }
    }
  }
}

simd fn Cutter.cut_group(
  edit self,
  job: Job,
  node: [u8],
  node_at: Size,
  operation: Operation,
  within: Area,
  edit out: [u8],
) -> Pruned {
  var group = Group.new(operation, within), at: Size = tree.header_size
  while at < node.size {
    var size = tree.length(node[at..]), pruned = Pruned.empty
    if @sweep_at(job.sweeps, node_at + at) is some(run)
        and @collapse(job, run, group.relevant, edit out[group.end..]) is some(collapsed) {
      (size, pruned) = (run.count * tree.solid_size, collapsed)
    } else {
      pruned =
        @cut_node(job, node[at..at + size], node_at + at, group.relevant, edit out[group.end..])
    }

    if group.add(pruned, edit out) is some(settled) { return settled }
    at += size
  }

  group.finish(edit out)
}

// The nodes are asked about in order.
inline fn Cutter.sweep_at(edit self, sweeps: Sweeps, at: Size) -> Sweep? {
  while sweeps.all.items().get(@next_sweep) is some(run) and run.at <= at {
    @next_sweep += 1
    if run.at == at { return run }
  }

  none
}

// Returns none if that would take more room than the sweep's spheres might.
fn Cutter.collapse(edit self, job: Job, run: Sweep, within: Area, edit out: [u8]) -> Pruned? {
  source = Source {
    spheres: job.root[run.at..run.at + run.count * tree.solid_size],
    balls: job.sweeps.balls_of(run),
    plane: job.plane,
    z: F32(F64(job.plane.first.z - job.sweeps.plane.first.z) / F64(job.plane.pitch)),
  }

  @sweeper.collapse(source, within, edit out[..run.count * cut.section_size])
}
