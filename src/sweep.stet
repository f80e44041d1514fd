// Finds *sweeps*: long runs of spheres, each a small step from the one before. Pruning can't thin
// those out, since thousands of their surfaces cross each tile. But the spheres between two that
// are close together hardly reach beyond those two, and this works out by how much.

part proofs/sweep

import ./check { are_siblings, is_tree }
import ./floats { dot }
import ./meaning { Answer, after_all, after_one, is_inside }
import ./space { Point }
import ./plane { Plane }
import ./solid { Axis, Solid }
import ./stack { Stack }
import ./tree { Operation }

// A shorter run, or one with longer steps for its radius, is quicker to take a sphere at a time.
const fewest_spheres = 64
const longest_step: F32 = 0.125

// One sphere, in samples from the first of a plane. It has every sample that's within `inner` of
// its center, and no more than `clip` from it along any axis. It has none beyond `outer`.
//
// `sag` is about the piece whose middle this is.
pub data Ball { x: F32, y: F32, z: F32, inner: F32, outer: F32, clip: F32, sag: F32 }

// Part of a sweep, from one sphere to a later one. It's divided at its middle.
pub data Piece { first: u32, last: u32 }

pub inline fn Piece.middle(self) -> u32 { @first + (@last - @first) / 2 }

pub inline fn Piece.can_divide(self) -> Bool { @last - @first > 1 }

// `at` is where its first sphere starts in the tree, and `first` is its first ball.
pub data Sweep { at: Size, first: Size, count: Size }

// The sweeps of one tree, in preorder. `plane` is what the balls are measured from.
pub type Sweeps { pub readonly plane: Plane, pub readonly all: Stack<Sweep>, balls: Stack<Ball> }

// It has room for the sweeps of any tree that's up to so many bytes.
pub fn Sweeps.new(plane: Plane, tree_size: Size) -> Sweeps {
  spheres = tree_size / tree.solid_size
  blank = Ball { x: 0.0, y: 0.0, z: 0.0, inner: 0.0, outer: 0.0, clip: 0.0, sag: 0.0 }
  Sweeps {
    plane,
    all: Stack.new(spheres / fewest_spheres, Sweep { at: 0, first: 0, count: 0 }),
    balls: Stack.new(spheres, blank),
  }
}

// Whether each sweep is a run of whole nodes in the tree.
pub spec fn Sweeps.are_in(self, root: [u8]) -> Bool {
  every run in @all.items() { run.is_in(root) }
}

pub spec fn Sweep.is_in(self, root: [u8]) -> Bool {
  end = @at + @count * tree.solid_size
  @count > 0 and end <= root.size and are_solids(root[@at..end])
}

pub inline fn Sweep.size(self) -> Size { @count * tree.solid_size }

pub inline fn Sweeps.balls_of(self, run: Sweep) -> [Ball] {
  @balls.items()[run.first..run.first + run.count]
}

pub fn Sweeps.find(edit self, root: [u8], plane: Plane) {
  proved require root.size == 0 or check.is_checked(root)
  claim @are_in(root)

  @plane = plane
  @all.truncate(0)
  @balls.truncate(0)
  if root.size > fewest_spheres * tree.solid_size {
    @search(root, 0, proof_only(root), proof_only(check.max_levels))
  }
}

// Only spheres that are added together, or all subtracted, make a sweep. `at` is where the first
// starts in its group.
pub inline fn can_join(operation: Operation, at: Size) -> Bool {
  operation is :add or (operation is :subtract and at > tree.header_size)
}

simd fn Sweeps.search(
  edit self,
  group: [u8],
  group_at: Size,
  root: ProofOnly<[u8]>,
  levels: ProofOnly<Int>,
) {
  proved require is_tree(group, levels), appears_at(root, group, group_at), @are_in(root)
  claim @are_in(root)

  :group(operation) = tree.kind(group) else return
  proof check.has_children(group, levels)
  var at = tree.header_size, run_at = at
  while at < group.size {
    invariant 0 <= run_at <= at <= group.size and are_siblings(group[at..], levels - 1)
    invariant are_solids(group[run_at..at]) and @are_in(root)

    child = group[at..at + tree.length(group[at..])]
    if child.size > fewest_spheres * tree.solid_size {
      @add_run(group[run_at..at], group_at + run_at, root)
      @search(child, group_at + at, root, proof_only(levels - 1))
      run_at = at + child.size
    } else if not (can_join(operation, at) and tree.kind(child) is :solid(:sphere)) {
      @add_run(group[run_at..at], group_at + run_at, root)
      run_at = at + child.size
    } else if run_at < at and not is_small_step(group[at - tree.solid_size..], child) {
      @add_run(group[run_at..at], group_at + run_at, root)
      run_at = at
    }

    proof if run_at <= at { one_more_solid(group[run_at..at + child.size]) }

    at += child.size
  }

  @add_run(group[run_at..at], group_at + run_at, root)
}

// The bounds are enough to tell, since this only affects speed.
inline fn is_small_step(from: [u8], to: [u8]) -> Bool {
  (a, b) = (tree.bounds(from), tree.bounds(to))
  step = max(max((a.low.x - b.low.x).abs(), (a.low.y - b.low.y).abs()), (a.low.z - b.low.z).abs())
  2.0 * F32(step) <= longest_step * F32(a.high.x - a.low.x)
}

inline fn Sweeps.add_run(edit self, spheres: [u8], at: Size, root: ProofOnly<[u8]>) {
  proved require are_solids(spheres), appears_at(root, spheres, at), @are_in(root)
  claim @are_in(root)

  if spheres.size >= fewest_spheres * tree.solid_size { @add_sweep(spheres, at, root) }
}

simd fn Sweeps.add_sweep(edit self, spheres: [u8], at: Size, root: ProofOnly<[u8]>) {
  proved require spheres.size > 0, are_solids(spheres), appears_at(root, spheres, at), @are_in(root)
  claim @are_in(root)

  first = @balls.size
  for start in 0..spheres.size by tree.solid_size {
    ball =
      ball_of(tree.read_solid(spheres[start..], :sphere), @plane) else return @balls.truncate(first)
    @balls.push(ball)
  }

  count = spheres.size / tree.solid_size
  _ = measure_sag(edit @balls.items()[first..], Piece { first: 0, last: u32(count - 1) })
  @all.push(Sweep { at, first, count })
}

// Returns none if the sphere has been stretched, or its numbers are too wild to bound it closely.
pub inline fn ball_of(leaf: Solid, plane: Plane) -> Ball? {
  (u, v, w, low, high) = (leaf.u, leaf.v, leaf.w, leaf.bounds.low, leaf.bounds.high)
  (xs, ys, zs) = (column(u.x, v.x, w.x), column(u.y, v.y, w.y), column(u.z, v.z, w.z))
  offsets = column(u.offset, v.offset, w.offset)

  // The square of any length is scaled by between 1 - `stretch` and 1 + `stretch` times `scale`.
  scale = dot(xs, xs)
  if not (1e-20 < scale < 1e3) { return none }
  radius_squared = 1.0 / scale
  skew = dot(xs, ys).abs() + dot(xs, zs).abs() + dot(ys, zs).abs()
  stretch = (skew + max((dot(ys, ys) - scale).abs(), (dot(zs, zs) - scale).abs())) * radius_squared
  center = [
    -dot(xs, offsets) * radius_squared,
    -dot(ys, offsets) * radius_squared,
    -dot(zs, offsets) * radius_squared,
  ]
  radius = radius_squared.sqrt()
  size = [F64(high.x - low.x), F64(high.y - low.y), F64(high.z - low.z)]

  // `Solid.has` rounds each term at most four times, and each square three. A stretch moves the
  // surface by just over half as much, and the center by as much times its distance from `low`.
  distance = dot(offsets, offsets).sqrt()
  terms = (size[0].abs() + size[1].abs() + size[2].abs()) * radius * scale + distance
  error = 2.5e-7 * (terms + 1.0) + stretch * (0.6 + 1.1 * distance)
  if not (error < 1e-3) { return none }

  // The rest of the rounding is in using the ball.
  per_sample = 1.0 / F64(plane.pitch)
  (x, y, z) = (
    (center[0] + F64(low.x - plane.first.x)) * per_sample,
    (center[1] + F64(low.y - plane.first.y)) * per_sample,
    (center[2] + F64(low.z - plane.first.z)) * per_sample,
  )

  reach = radius * per_sample
  margin = 1.01 * error * reach + 3e-7 * (x.abs() + y.abs() + z.abs()) + 5e-7 * (reach + 64.0)
  var clip = radius
  for k in 0..3 {
    clip = min(clip, min(center[k] + 0.99, size[k] - 0.01 - center[k]))
  }

  Ball {
    x: F32(x),
    y: F32(y),
    z: F32(z),
    inner: F32(max(reach - margin, 0.0)),
    outer: F32(reach + margin),
    clip: F32(if reach > margin { clip * per_sample - margin } else { -1.0 }),
    sag: 0.0,
  }
}

inline fn column(u: F32, v: F32, w: F32) -> [F64; 3] { [F64(u), F64(v), F64(w)] }

// Returns how far a piece's spheres may reach beyond one that slides straight from its first to its
// last, changing size evenly. That's no more than its middle does, plus the worse of its halves.
simd fn measure_sag(edit balls: [Ball], piece: Piece) -> F32 {
  middle = piece.middle()
  (before, after) = (Piece { ..piece, last: middle }, Piece { ..piece, first: middle })
  halves = max(
    if before.can_divide() { measure_sag(edit balls, before) } else { 0.0 },
    if after.can_divide() { measure_sag(edit balls, after) } else { 0.0 },
  )

  (a, b, m) = (balls[piece.first], balls[piece.last], balls[middle])
  share = F64(middle - piece.first) / F64(piece.last - piece.first)
  off = [stray(a.x, b.x, m.x, share), stray(a.y, b.y, m.y, share), stray(a.z, b.z, m.z, share)]
  own = dot(off, off).sqrt() + stray(a.outer, b.outer, m.outer, share).abs()
  balls[middle].sag = (F32(own) + halves) * 1.0001
  balls[middle].sag
}

inline fn stray(from: F32, to: F32, at: F32, share: F64) -> F64 {
  F64(at) - F64(from) - share * (F64(to) - F64(from))
}
