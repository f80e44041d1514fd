// Prunes a slab's tree to one layer, and writes it as a cut.

import ./check { are_siblings, is_tree }
import ./cut { Group }
import ./cut_meaning { has, is_well_formed }
import ./meaning { after_all, at_first, is_inside }
import ./plane { Area, Plane, Sample }
import ./profile
import ./prune { Pruned }
import ./sweep { Sweep, Sweeps }
import ./sweeper { Source, Sweeper }
import ./tree { Operation }

// Two shortcuts rest on geometry that's only tested: how far a solid reaches in the layer, and
// which samples a sweep has. `shortcuts_held` says whether they were right each time in the last
// cut, so that all the rest can be proved. It isn't in the built program. The other fields are
// scratch space.
pub type Cutter {
  pub readonly shortcuts_held: ProofOnly<Bool> = proof_only(true),
  next_sweep: Size = 0,
  sweeper: Sweeper,
}

// It has room to cut any tree that's up to so many bytes, within an area.
pub fn Cutter.new(tree_size: Size, within: Area) -> Cutter {
  Cutter { sweeper: Sweeper.new(tree_size / tree.solid_size, within) }
}

// A tree, with the sweeps that were found in it and the layer to prune it to.
pub data Job { root: [u8], sweeps: read Sweeps, plane: Plane }

// Whether what was written calls every sample of the area inside or outside just as a tree does.
pub spec fn agrees(pruned: Pruned, out: [u8], node: [u8], plane: Plane, within: Area) -> Bool {
  every sample: Sample {
    if plane.has(sample) and within.has(sample) {
      has(pruned, out, sample) == is_inside(node, sample.point)
    }
  }
}

// Whether the node starts so far into the job's tree.
spec fn Job.has_node(self, node: [u8], at: Int, levels: Int) -> Bool {
  is_tree(node, levels) and appears_at(@root, node, at) and @sweeps.are_in(@root)
}

pub fn Cutter.cut(edit self, job: Job, within: Area, edit out: [u8]) -> Pruned {
  require out.size >= cut.growth * job.root.size
  proved require check.is_checked(job.root), job.sweeps.are_in(job.root)
  claim is_well_formed(result, out)
  claim if @shortcuts_held { agrees(result, out, job.root, job.plane, within) }
  claim never allocates

  @next_sweep = 0
  @shortcuts_held = proof_only(true)
  @cut_node(job, job.root, 0, within, edit out, proof_only(check.max_levels))
}

// `at` is where the node starts in the tree.
inline fn Cutter.cut_node(
  edit self,
  job: Job,
  node: [u8],
  at: Size,
  within: Area,
  edit out: [u8],
  levels: ProofOnly<Int>,
) -> Pruned {
  proved require job.has_node(node, at, levels)
  claim is_well_formed(result, out)
  claim if @shortcuts_held {
    old @shortcuts_held and agrees(result, out, node, job.plane, within)
  }

  proof meaning.bounds_hold_all(node, levels)
  if not job.plane.crosses(tree.bounds(node)) { return :empty }
  match tree.kind(node) {
    :group(operation) => @cut_group(job, node, at, operation, within, edit out, levels)
    :block => {
      near = job.plane.area(tree.bounds(node)).overlap(within)
      if near.is_empty() {
        :empty
      } else if near == within {
        :full
      } else {
        cut.write_block(edit out, near)
      }
    }
    :solid(shape) => {
      near = job.plane.area(tree.bounds(node)).overlap(within)
      if near.is_empty() { return :empty }
      (reach, outline) = profile.of(tree.read_solid(node, shape), job.plane, near)
      @shortcuts_held = proof_only(
        @shortcuts_held and every sample: Sample {
          if job.plane.has(sample) and near.has(sample) and is_inside(node, sample.point) {
            reach.has(sample)
          }
        }
      )

      if reach.is_empty() { :empty } else { cut.write_section(edit out, node, reach, outline) }
    }
  }
}

simd fn Cutter.cut_group(
  edit self,
  job: Job,
  node: [u8],
  node_at: Size,
  operation: Operation,
  within: Area,
  edit out: [u8],
  levels: ProofOnly<Int>,
) -> Pruned {
  proved require job.has_node(node, node_at, levels), tree.kind(node) == :group(operation)
  claim is_well_formed(result, out)
  claim if @shortcuts_held {
    old @shortcuts_held and agrees(result, out, node, job.plane, within)
  }

  proof check.has_children(node, levels)
  var group = Group.new(operation, within), at: Size = tree.header_size
  while at < node.size {
    invariant tree.header_size <= at <= node.size and are_siblings(node[at..], levels - 1)
    invariant group.operation == operation and group.within == within and group.is_in(out)
    invariant if @shortcuts_held {
      old @shortcuts_held and is_on_course(group, out, node, at, job.plane)
    }

    spec kept = group.kept(out)
    var size = tree.length(node[at..]), pruned = Pruned.empty
    if @sweep_at(job.sweeps, node_at + at) is some(run)
        and sweep.can_join(operation, at)
        and at + run.size() <= node.size
        and @collapse(job, run, group.relevant, edit out[group.end..]) is some(collapsed) {
      (size, pruned) = (run.size(), collapsed)
      prove node[at..][..size] == job.root[run.at..run.at + size]
        and node[at..][size..] == node[at + size..]
      proof sweep.after_run(node[at..], size, levels - 1)
      prove group.kept(out) == kept
      prove every sample: Sample {
        if @shortcuts_held and job.plane.has(sample) and within.has(sample) {
          takes_a_step(group, out, node, at, size, pruned, sample)
        }
      } by {
        sweep.run_is_one_child(node[at..], size, operation, group.answer(out, sample), sample.point)
      }
    } else {
      prove appears_at(job.root, node[at..at + size], node_at + at)
      pruned = @cut_node(
        job,
        node[at..at + size],
        node_at + at,
        group.relevant,
        edit out[group.end..],
        proof_only(levels - 1),
      )
      prove group.kept(out) == kept
      prove every sample: Sample {
        if @shortcuts_held and job.plane.has(sample) and within.has(sample) {
          takes_a_step(group, out, node, at, size, pruned, sample)
        }
      }
    }

    if group.add(pruned, edit out) is some(settled) { return settled }
    at += size
  }

  group.finish(edit out)
}

// Whether the children that were kept, followed by those from `at` on, agree with the whole group.
spec fn is_on_course(group: Group, out: [u8], node: [u8], at: Int, plane: Plane) -> Bool {
  tree.header_size <= at <= node.size and every sample: Sample {
    if plane.has(sample) and group.within.has(sample) {
      answer = group.answer(out, sample)
      (at == tree.header_size or answer is not :not_yet)
        and (after_all(node[at..], group.operation, answer, sample.point) is :inside)
          == is_inside(node, sample.point)
    }
  }
}

// Whether a pruned child does to a sample's answer what the next `size` bytes of the group do.
spec fn takes_a_step(
  group: Group,
  out: [u8],
  node: [u8],
  at: Int,
  size: Int,
  child: Pruned,
  sample: Sample,
) -> Bool {
  require 0 <= at <= at + size <= node.size, group.end <= out.size

  answer = group.answer(out, sample)
  next = meaning.after_one(group.operation, answer, has(child, out[group.end..], sample))
  after_all(node[at..], group.operation, answer, sample.point)
    == after_all(node[at + size..], group.operation, next, sample.point)
}

// The nodes are asked about in order.
inline fn Cutter.sweep_at(edit self, sweeps: Sweeps, at: Size) -> Sweep? {
  claim if result is some(run) { run.at == at and sweeps.all.items().has(run) }
  claim @shortcuts_held == old @shortcuts_held

  while sweeps.all.items().get(@next_sweep) is some(run) and run.at <= at {
    @next_sweep += 1
    if run.at == at { return run }
  }

  none
}

// Returns none if that would take more room than the sweep's spheres might.
fn Cutter.collapse(edit self, job: Job, run: Sweep, within: Area, edit out: [u8]) -> Pruned? {
  proved require run.is_in(job.root)
  claim if result is some(pruned) { is_well_formed(pruned, out) }
  claim if @shortcuts_held { old @shortcuts_held }
  claim if @shortcuts_held and result is some(pruned) { is_sweep(pruned, out, job, run, within) }

  source = Source {
    spheres: job.root[run.at..run.at + run.size()],
    balls: job.sweeps.balls_of(run),
    plane: job.plane,
    z: F32(F64(job.plane.first.z - job.sweeps.plane.first.z) / F64(job.plane.pitch)),
  }

  pruned = try @sweeper.collapse(source, within, edit out[..run.count * cut.section_size])
  @shortcuts_held = proof_only(@shortcuts_held and is_sweep(pruned, out, job, run, within))
  pruned
}

// Whether what was written has just those samples of the area that are in one of a sweep's spheres.
spec fn is_sweep(pruned: Pruned, out: [u8], job: Job, run: Sweep, within: Area) -> Bool {
  run.is_in(job.root) and every sample: Sample {
    if job.plane.has(sample) and within.has(sample) {
      has(pruned, out, sample)
        == sweep.any_has(job.root[run.at..run.at + run.count * tree.solid_size], sample.point)
    }
  }
}
