part of prune

// The proof of `prune_group` keeps one fact true: the children that were kept, followed by those
// that are left, make a group that agrees with the whole one.

// A region that's full may be written as a block, so its numbers have to be in range.
spec fn is_tidy(pruned: Pruned, out: [u8], node: [u8], region: Bounds, levels: Int) -> Bool {
  pruned.is_well_formed(out, levels) and match pruned {
    :empty => true
    :full => region.is_in_range()
    :kept(size) => size <= node.size
  }
}

// A group that's being pruned, and how many levels its children may have.
spec data Task { group: List<u8>, operation: Operation, region: Bounds, levels: Int }

spec fn Task.is_under_way(self, kept: [u8], count: Int, joined: Bounds, left: [u8]) -> Bool {
  @are_kept(kept, count, joined) and @is_on_course(kept, left)
}

// Whether the bytes are `count` trees, whose bounds come to `joined`.
spec fn Task.are_kept(self, kept: [u8], count: Int, joined: Bounds) -> Bool {
  if count <= 0 { return count == 0 and kept.size == 0 }
  header_size <= kept.size <= tree.max_size
    and are_trees(kept, @levels, @operation, tree.bounds(kept), joined)
    and joined.is_in_range()
    and (tree.length(kept) == kept.size) == (count == 1)
}

spec fn Task.answer(self, kept: [u8], point: Point) -> Answer {
  after_all(kept, @operation, at_first(@operation), point)
}

spec fn Task.is_on_course(self, kept: [u8], left: [u8]) -> Bool {
  every point: Point {
    if @region.has(point) {
      (after_all(left, @operation, @answer(kept, point), point) is :inside)
        == is_inside(@group, point)
    }
  }
}

// What's known if the group would be found full, were it to end here.
spec fn Task.is_full_so_far(self, kept: [u8], count: Int, starts_full: Bool, left: [u8]) -> Bool {
  if starts_full {
    count > 0
      and @region.is_in_range()
      and (count > 1 or every point: Point {
        if @region.has(point) { @answer(kept, point) is :inside }
      })
  } else if count == 0 and @operation is not :add and left.size < @group.size - header_size {
    @operation is :intersect and @region.is_in_range()
  } else {
    true
  }
}

spec fn Task.relevant(self, count: Int, joined: Bounds) -> Bounds {
  if @operation is :add or count == 0 { @region } else { @region.overlap(joined) }
}

spec fn starts_with_a_node(nodes: [u8]) -> Bool {
  header_size <= nodes.size <= tree.max_size and header_size <= tree.length(nodes) <= nodes.size
}

// Once a child has been kept there's an answer, and it's outside wherever the bounds say so.
proof fn answers_so_far(task: Task, kept: [u8], count: Int, joined: Bounds) {
  require task.are_kept(kept, count, joined)
  claim every point: Point {
    answer = task.answer(kept, point)
    if count == 0 {
      answer == at_first(task.operation)
    } else {
      answer is :outside or (answer is :inside and joined.has(point))
    }
  } by {
    if count > 0 {
      meaning.children_are_in_bounds(kept, task.levels, task.operation, joined, point)
    }
  }
}

// `effect` is right about a child that misses or fills what's relevant.
proof fn after_child(
  task: Task,
  kept: [u8],
  count: Int,
  joined: Bounds,
  left: [u8],
  child: Pruned,
  out: [u8],
) {
  require task.is_under_way(kept, count, joined, left), starts_with_a_node(left)
  require child.agrees(out, left[..tree.length(left)], task.relevant(count, joined))

  spec outcome = effect(task.operation, count == 0, child is :full)
  claim if child is not :kept(_) and outcome is :drop_child {
    task.is_on_course(kept, left[tree.length(left)..])
  }

  claim if child is not :kept(_) and outcome is :empty_group | :fill_group {
    every point: Point {
      if task.region.has(point) { is_inside(task.group, point) == (outcome is :fill_group) }
    }
  }

  answers_so_far(task, kept, count, joined)
}

// The tree from `end` on stands for the first of those that were left.
proof fn after_keeping(task: Task, kept: [u8], end: Int, count: Int, joined: Bounds, left: [u8]) {
  require 0 <= end <= kept.size <= tree.max_size, starts_with_a_node(left)
  require task.is_under_way(kept[..end], count, joined, left), is_tree(kept[end..], task.levels)
  require every point: Point {
    if task.relevant(count, joined).has(point) {
      is_inside(kept[end..], point) == is_inside(left[..tree.length(left)], point)
    }
  }

  spec bounds = tree.bounds(kept[end..])
  claim task.are_kept(
    kept,
    count + 1,
    if count == 0 { bounds } else { task.operation.join(joined, bounds) },
  )
  claim task.is_on_course(kept, left[tree.length(left)..])
  claim if count == 0 {
    every point: Point {
      (task.answer(kept, point) is :inside) == is_inside(kept[end..], point)
    }
  }

  (operation, from) = (task.operation, tree.bounds(kept))
  so_far = if count == 0 { from } else { joined }

  if count == 0 { prove kept[end..] == kept }
  check.one_more_tree(kept, end, task.levels, operation, from, so_far)
  answers_so_far(task, kept[..end], count, joined)
  prove every point: Point {
    task.answer(kept, point)
      == after_one(operation, task.answer(kept[..end], point), is_inside(kept[end..], point))
  } by {
    meaning.one_more_answer(
      kept,
      end,
      task.levels,
      operation,
      from,
      so_far,
      at_first(operation),
      point,
    )
  }
}

// An only child can take its group's place.
proof fn only_child(task: Task, kept: [u8], joined: Bounds, left: [u8]) {
  require task.is_under_way(kept, 1, joined, left), left.size == 0
  claim is_tree(kept, task.levels + 1)
  claim every point: Point {
    if task.region.has(point) { is_inside(kept, point) == is_inside(task.group, point) }
  }

  check.fits_one_more(kept, task.levels)
}
