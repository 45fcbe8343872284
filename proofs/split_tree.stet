// Why `grow` makes a tree. A task *owns* its entries, its own node and the nodes between its slots.
// The tasks share no slot, each changes only what it owns, and each node that no task owns is done.

part of split_tree

spec fn are_shares<d>(entries: [Entry<d>], nodes: [Node<d>], offset: Int) -> Bool {
  nodes.size == 2 * entries.size and 0 <= offset and offset + entries.size <= max_points
}

spec fn Task.is_within(self, size: Int) -> Bool {
  @start < @end <= size and (@at == 2 * @start or @at == 2 * @end - 1)
}

spec fn Task.owns(self, at: Int) -> Bool { at == @at or 2 * @start < at < 2 * @end - 1 }

// Cutting a node makes this smaller by one.
spec fn work_in(pending: [Task]) -> Int {
  claim result >= 0

  pending.sum(task => max(2 * (task.end - task.start) - 1, 0))
}

spec fn all_inside<d>(entries: [Entry<d>], bounds: Bounds<d>) -> Bool {
  every entry in entries { bounds.holds(entry.point) }
}

// Each face of the box touches one of the points.
spec fn is_tight<d>(entries: [Entry<d>], bounds: Bounds<d>) -> Bool {
  every axis in 0..d {
    (any entry in entries { entry.point[axis] == bounds.low(axis) })
      and any entry in entries { entry.point[axis] == bounds.high(axis) }
  }
}

// The node has these entries' slots, and the least box that holds them.
spec fn fits<d>(node: Node<d>, entries: [Entry<d>], start: Int) -> Bool {
  node.start == start
    and node.end == start + entries.size
    and node.width == node.bounds.width()
    and all_inside(entries, node.bounds)
    and is_tight(entries, node.bounds)
}

spec fn is_waiting<d>(entries: [Entry<d>], nodes: [Node<d>], offset: Int, task: Task) -> Bool {
  task.is_within(entries.size)
    and task.at < nodes.size
    and nodes[task.at].is_leaf()
    and fits(nodes[task.at], entries[task.start..task.end], offset + task.start)
}

// What `is_tree` says of one node, in a share of the tree that begins at the slot `offset`.
spec fn is_done<d>(entries: [Entry<d>], nodes: [Node<d>], offset: Int, at: Int) -> Bool {
  opaque

  if not (0 <= at < nodes.size and nodes.size == 2 * entries.size) { return false }
  node = nodes[at]
  (start, end, half) = (node.start - offset, node.end - offset, node.first_half - 2 * offset)
  0 <= start < end <= entries.size
    and 2 * start <= at < 2 * end
    and node.width == node.bounds.width()
    and all_inside(entries[start..end], node.bounds)
    and is_tight(entries[start..end], node.bounds)
    and if node.is_leaf() {
      node.bounds.is_one_position()
        and every other in 2 * start + 1..2 * end - 1 { identical(nodes[other], node) }
    } else {
      (at == 2 * start or at == 2 * end - 1)
        and 2 * start < half < 2 * end - 2
        and node.first_half == 2 * nodes[half].end - 1
        and are_halves(node, nodes[half], nodes[half + 1])
    }
}

spec fn is_inside<d>(node: Node<d>, offset: Int, task: Task) -> Bool {
  offset + task.start <= node.start and node.end <= offset + task.end
}

spec fn is_grown<d>(entries: [Entry<d>], nodes: [Node<d>], offset: Int, task: Task) -> Bool {
  every at in 0..nodes.size {
    if task.owns(at) {
      is_done(entries, nodes, offset, at) and is_inside(nodes[at], offset, task)
    }
  }
}

// On some axis, all of the first entries are before all of the second.
spec fn are_parted<d>(first: [Entry<d>], second: [Entry<d>]) -> Bool {
  any axis in 0..d {
    every a in first {
      every b in second { a.point[axis] < b.point[axis] }
    }
  }
}

// The task's node only lacks its halves.
spec fn is_divided<d>(
  entries: [Entry<d>],
  nodes: [Node<d>],
  offset: Int,
  task: Task,
  middle: Size,
) -> Bool {
  task.is_within(entries.size)
    and task.start < middle < task.end
    and are_shares(entries, nodes, offset)
    and nodes[task.at].start == offset + task.start
    and nodes[task.at].end == offset + task.end
    and nodes[task.at].first_half == 2 * (offset + middle) - 1
    and nodes[task.at].width == nodes[task.at].bounds.width()
    and all_inside(task.entries_in(entries), nodes[task.at].bounds)
    and is_tight(task.entries_in(entries), nodes[task.at].bounds)
    and are_parted(entries[task.start..middle], entries[middle..task.end])
}

// The task's node is done, and its two halves are waiting.
spec fn is_cut<d>(
  entries: [Entry<d>],
  nodes: [Node<d>],
  offset: Int,
  task: Task,
  middle: Size,
) -> Bool {
  task.is_within(entries.size)
    and task.start < middle < task.end <= max_points
    and nodes.size == 2 * entries.size
    and is_done(entries, nodes, offset, task.at)
    and nodes[task.at].start == offset + task.start
    and nodes[task.at].end == offset + task.end
    and nodes[task.at].first_half == 2 * (offset + middle) - 1
    and is_waiting(entries, nodes, offset, task.first_half(middle))
    and is_waiting(entries, nodes, offset, task.second_half(middle))
}

// Only the entries from `start` up to `end` have moved, and only among themselves.
spec fn is_shuffled<d>(before: [Entry<d>], after: [Entry<d>], start: Int, end: Int) -> Bool {
  after.size == before.size
    and 0 <= start <= end <= before.size
    and is_permutation(after[start..end], before[start..end])
    and every slot in 0..after.size { start <= slot < end or identical(after[slot], before[slot]) }
}

// Only what the task owns has changed, and its own node has kept its slots and its box.
spec fn is_confined<d>(
  old_entries: [Entry<d>],
  entries: [Entry<d>],
  old_nodes: [Node<d>],
  nodes: [Node<d>],
  task: Task,
) -> Bool {
  is_shuffled(old_entries, entries, task.start, task.end)
    and nodes.size == old_nodes.size
    and task.at < nodes.size
    and nodes[task.at].start == old_nodes[task.at].start
    and nodes[task.at].end == old_nodes[task.at].end
    and identical(nodes[task.at].bounds, old_nodes[task.at].bounds)
    and every at in 0..nodes.size { task.owns(at) or identical(nodes[at], old_nodes[at]) }
}

// The task is outside the node, or in one of its halves. So nothing that it does can undo the node.
spec fn is_safe_from<d>(node: Node<d>, offset: Int, task: Task) -> Bool {
  (start, end) = (offset + task.start, offset + task.end)
  node.end <= start
    or end <= node.start
    or (not node.is_leaf()
      and node.start <= start
      and end <= node.end
      and (2 * end <= node.first_half + 1 or node.first_half + 1 <= 2 * start))
}

spec fn is_settled<d>(
  entries: [Entry<d>],
  nodes: [Node<d>],
  offset: Int,
  pending: [Task],
  at: Int,
) -> Bool {
  require 0 <= at < nodes.size

  (any task in pending { task.owns(at) })
    or (is_done(entries, nodes, offset, at)
      and every task in pending { is_safe_from(nodes[at], offset, task) })
}

spec fn is_growing<d>(
  entries: [Entry<d>],
  nodes: [Node<d>],
  offset: Int,
  whole: Task,
  pending: [Task],
) -> Bool {
  (every task in pending {
    is_waiting(entries, nodes, offset, task) and whole.owns(task.at)
  })
    and (every later in 0..pending.size {
      every earlier in 0..later { pending[later].end <= pending[earlier].start }
    })
    and every at in 0..nodes.size {
      if whole.owns(at) { is_settled(entries, nodes, offset, pending, at) }
    }
}

// The last task has been grown in full.
proof fn after_growing<d>(
  old_entries: [Entry<d>],
  entries: [Entry<d>],
  old_nodes: [Node<d>],
  nodes: [Node<d>],
  offset: Int,
  whole: Task,
  tasks: [Task],
) {
  spec task = tasks[tasks.size - 1]
  spec others = tasks[..tasks.size - 1]

  require tasks.size > 0, is_growing(old_entries, old_nodes, offset, whole, tasks)
  require is_confined(old_entries, entries, old_nodes, nodes, task)
  require is_grown(entries, nodes, offset, task)

  claim is_growing(entries, nodes, offset, whole, others)

  others_are_kept(old_entries, entries, old_nodes, nodes, offset, whole, tasks)
}

// The last task has been cut, and its halves take its place.
proof fn after_cutting<d>(
  old_entries: [Entry<d>],
  entries: [Entry<d>],
  old_nodes: [Node<d>],
  nodes: [Node<d>],
  offset: Int,
  whole: Task,
  tasks: [Task],
  middle: Size,
) {
  spec task = tasks[tasks.size - 1]
  spec pending = tasks[..tasks.size - 1] + [task.second_half(middle), task.first_half(middle)]

  require tasks.size > 0, is_growing(old_entries, old_nodes, offset, whole, tasks)
  require whole.start == 0, whole.end == entries.size
  require is_confined(old_entries, entries, old_nodes, nodes, task)
  require is_cut(entries, nodes, offset, task, middle)

  claim is_growing(entries, nodes, offset, whole, pending)

  others_are_kept(old_entries, entries, old_nodes, nodes, offset, whole, tasks)
}

// Whatever the last task does, the other tasks are still waiting, and what was done still is.
proof fn others_are_kept<d>(
  old_entries: [Entry<d>],
  entries: [Entry<d>],
  old_nodes: [Node<d>],
  nodes: [Node<d>],
  offset: Int,
  whole: Task,
  tasks: [Task],
) {
  spec task = tasks[tasks.size - 1]
  spec others = tasks[..tasks.size - 1]

  require tasks.size > 0, is_growing(old_entries, old_nodes, offset, whole, tasks)
  require is_confined(old_entries, entries, old_nodes, nodes, task)

  claim every other in others { is_waiting(entries, nodes, offset, other) }

  claim every at in 0..nodes.size {
    if whole.owns(at) and not task.owns(at) and not any other in others { other.owns(at) } {
      is_done(entries, nodes, offset, at)
        and every each_task in tasks { is_safe_from(nodes[at], offset, each_task) }
    }
  } by {
    stays_done(old_entries, entries, old_nodes, nodes, offset, task, at)
  }
}

proof fn stays_done<d>(
  old_entries: [Entry<d>],
  entries: [Entry<d>],
  old_nodes: [Node<d>],
  nodes: [Node<d>],
  offset: Int,
  task: Task,
  at: Int,
) {
  require is_confined(old_entries, entries, old_nodes, nodes, task), task.is_within(entries.size)
  require 0 <= at < nodes.size, not task.owns(at), is_done(old_entries, old_nodes, offset, at)
  require is_safe_from(old_nodes[at], offset, task)
  claim is_done(entries, nodes, offset, at)
}

proof fn shuffle_widens<d>(
  before: [Entry<d>],
  after: [Entry<d>],
  start: Int,
  end: Int,
  wider_start: Int,
  wider_end: Int,
) {
  require is_shuffled(before, after, start, end)
  require 0 <= wider_start <= start, end <= wider_end <= before.size
  claim is_shuffled(before, after, wider_start, wider_end)

  (front, back) = (before[wider_start..start], before[end..wider_end])
  prove identical(after[wider_start..wider_end], front + after[start..end] + back)
}

proof fn confined_twice<d>(
  first_entries: [Entry<d>],
  next_entries: [Entry<d>],
  entries: [Entry<d>],
  first_nodes: [Node<d>],
  next_nodes: [Node<d>],
  nodes: [Node<d>],
  whole: Task,
  task: Task,
) {
  require is_confined(first_entries, next_entries, first_nodes, next_nodes, whole)
  require is_confined(next_entries, entries, next_nodes, nodes, task)
  require whole.start <= task.start < task.end <= whole.end, whole.owns(task.at)
  require whole.is_within(entries.size)
  claim is_confined(first_entries, entries, first_nodes, nodes, whole)

  shuffle_widens(next_entries, entries, task.start, task.end, whole.start, whole.end)
}

// A task as it's seen in its own share of the slices.
spec fn Task.by_itself(self) -> Task {
  require @start <= @end, 2 * @start <= @at

  Task { at: @at - 2 * @start, start: 0, end: @end - @start }
}

spec fn Task.entries_in<d>(self, entries: [Entry<d>]) -> [Entry<d>] {
  require @start <= @end <= entries.size

  entries[@start..@end]
}

spec fn Task.nodes_in<d>(self, nodes: [Node<d>]) -> [Node<d>] {
  require @start <= @end, 2 * @end <= nodes.size

  nodes[2 * @start..2 * @end]
}

// What `grow` does to a task's own share of the slices.
spec fn is_built<d>(
  old_entries: [Entry<d>],
  entries: [Entry<d>],
  old_nodes: [Node<d>],
  nodes: [Node<d>],
  offset: Int,
  whole: Task,
) -> Bool {
  is_permutation(entries, old_entries)
    and nodes.size == old_nodes.size
    and (every at in 0..nodes.size { whole.owns(at) or identical(nodes[at], old_nodes[at]) })
    and whole.at < nodes.size
    and fits(nodes[whole.at], entries, offset)
    and is_grown(entries, nodes, offset, whole)
}

// The same, as it's seen from the slices that the share was taken from.
spec fn is_built_by_itself<d>(
  old_entries: [Entry<d>],
  entries: [Entry<d>],
  old_nodes: [Node<d>],
  nodes: [Node<d>],
  offset: Int,
  task: Task,
) -> Bool {
  task.is_within(entries.size)
    and old_entries.size == entries.size
    and old_nodes.size == nodes.size
    and nodes.size == 2 * entries.size
    and is_built(
      task.entries_in(old_entries),
      task.entries_in(entries),
      task.nodes_in(old_nodes),
      task.nodes_in(nodes),
      offset + task.start,
      task.by_itself(),
    )
}

proof fn halves_are_grown<d>(
  old_entries: [Entry<d>],
  entries: [Entry<d>],
  old_nodes: [Node<d>],
  nodes: [Node<d>],
  offset: Int,
  task: Task,
  middle: Size,
) {
  spec first = task.first_half(middle)
  spec second = task.second_half(middle)

  require is_divided(old_entries, old_nodes, offset, task, middle)
  require is_built_by_itself(old_entries, entries, old_nodes, nodes, offset, first)
  require is_built_by_itself(old_entries, entries, old_nodes, nodes, offset, second)
  require every slot in 0..entries.size {
    task.start <= slot < task.end or identical(entries[slot], old_entries[slot])
  }

  require every at in 0..nodes.size {
    2 * task.start <= at < 2 * task.end or identical(nodes[at], old_nodes[at])
  }

  claim is_confined(old_entries, entries, old_nodes, nodes, task)
  claim is_grown(entries, nodes, offset, task)

  grown_in_place(old_entries, entries, old_nodes, nodes, offset, first)
  grown_in_place(old_entries, entries, old_nodes, nodes, offset, second)
  prove identical(nodes[task.at], old_nodes[task.at])
  stays_tight(task.entries_in(old_entries), task.entries_in(entries), nodes[task.at].bounds)
  stays_parted(
    first.entries_in(old_entries),
    first.entries_in(entries),
    second.entries_in(old_entries),
    second.entries_in(entries),
  )
  halves_finish_a_node(entries, nodes, offset, task, middle)
}

proof fn stays_parted<d>(
  old_first: [Entry<d>],
  first: [Entry<d>],
  old_second: [Entry<d>],
  second: [Entry<d>],
) {
  require are_parted(old_first, old_second),
    is_permutation(first, old_first),
    is_permutation(second, old_second)
  claim are_parted(first, second)
}

proof fn stays_tight<d>(before: [Entry<d>], after: [Entry<d>], bounds: Bounds<d>) {
  require all_inside(before, bounds), is_tight(before, bounds), is_permutation(after, before)
  claim all_inside(after, bounds), is_tight(after, bounds)
}

proof fn halves_finish_a_node<d>(
  entries: [Entry<d>],
  nodes: [Node<d>],
  offset: Int,
  task: Task,
  middle: Size,
) {
  require is_divided(entries, nodes, offset, task, middle)
  require fits(nodes[2 * middle - 1], entries[task.start..middle], offset + task.start)
  require fits(nodes[2 * middle], entries[middle..task.end], offset + middle)
  claim is_done(entries, nodes, offset, task.at)
}

proof fn grown_in_place<d>(
  old_entries: [Entry<d>],
  entries: [Entry<d>],
  old_nodes: [Node<d>],
  nodes: [Node<d>],
  offset: Int,
  task: Task,
) {
  require is_built_by_itself(old_entries, entries, old_nodes, nodes, offset, task)
  claim is_permutation(task.entries_in(entries), task.entries_in(old_entries))
  claim every at in 2 * task.start..2 * task.end {
    task.owns(at) or identical(nodes[at], old_nodes[at])
  }

  claim is_grown(entries, nodes, offset, task) by {
    prove every at in 0..nodes.size {
      if task.owns(at) {
        is_done(entries, nodes, offset, at) and is_inside(nodes[at], offset, task)
      }
    }
  }
}

proof fn sides_have_points<d>(
  before: [Entry<d>],
  after: [Entry<d>],
  bounds: Bounds<d>,
  axis: Size,
  cut: F64,
  middle: Int,
) {
  require all_inside(before, bounds), is_tight(before, bounds), is_permutation(after, before)
  require axis < d, bounds.low(axis) <= cut < bounds.high(axis)
  require every slot, entry in after { (entry.point[axis] <= cut) == (slot < middle) }
  claim 0 < middle < after.size and are_parted(after[..middle], after[middle..])
  claim all_inside(after, bounds), is_tight(after, bounds)
  claim every entry in after { geometry.is_finite(entry.point) }
}

proof fn one_more_inside<d>(entries: [Entry<d>], slot: Int, before: Bounds<d>, after: Bounds<d>) {
  spec point = entries[slot].point

  require 0 < slot < entries.size, geometry.is_finite(point)
  require all_inside(entries[..slot], before), is_tight(entries[..slot], before)
  require every axis in 0..d {
    identical(after.low(axis), geometry.smaller(point[axis], before.low(axis)))
      and identical(after.high(axis), geometry.larger(point[axis], before.high(axis)))
  }

  claim all_inside(entries[..slot + 1], after), is_tight(entries[..slot + 1], after)

  prove before.holds(entries[0].point)
}

proof fn entries_give_an_order<d>(
  points: [[F64; d]],
  given: [Entry<d>],
  entries: [Entry<d>],
  order: [Int],
) {
  require given.size == points.size, is_permutation(entries, given)
  require every index, entry in given {
    entry.index == index and identical(entry.point, points[index])
  }

  require order == entries.map(entry => entry.index)
  claim is_permutation(order, range_list(0, points.size))
  claim every slot, entry in entries { identical(entry.point, point_at(points, order, slot)) }

  prove given.map(entry => entry.index) == range_list(0, points.size)
}

proof fn grown_is_a_tree<d>(
  points: [[F64; d]],
  order: [Int],
  entries: [Entry<d>],
  nodes: [Node<d>],
) {
  spec kept = nodes[..nodes.size - 1]

  require are_shares(entries, nodes, 0), order.size == entries.size, entries.size > 0
  require is_grown(entries, nodes, 0, Task { at: 0, start: 0, end: entries.size })
  require every slot, entry in entries { identical(entry.point, point_at(points, order, slot)) }

  claim is_tree(points, order, kept), every node in kept { node.start < node.end }

  prove every id in 0..kept.size {
    is_sound(points, order, kept[id])
      and is_snug(points, order, kept[id])
      and is_finished(kept, id)
      and is_numbered(kept, id)
  } by {
    prove is_done(entries, nodes, 0, id)
  }
}
