// A fair split tree: each box is cut across the middle of its longest side, and both halves shrink
// to fit their points, until every box is a single position.

import parallel
import ./geometry { Bounds }

part proofs/split_tree, proofs/nodes

// Nodes are numbered by a u32, which halves the memory that the cluster pairs take, and a tree has
// almost two nodes for each point.
pub const max_points = 1 << 31

// Two halves are only grown on separate cores if each has this many points.
const least_points_for_a_core = 2048

// Growing two halves side by side takes a recursive call. Points that crowd toward one spot make a
// tree that's thousands of levels deep, so past this many calls, the rest stays on one core.
const most_nested_calls = 32

// A cluster that's cut before slot m has halves 2m - 1 and 2m. So a node's number is from 2 * start
// up to 2 * end, and of two nodes that share no slot, the one with the earlier slots is the lower.
pub type NodeId = u32

// A cluster: the points whose indexes are in the tree's order[start..end].
pub data Node<d> {
  bounds: Bounds<d>,
  width: F64,
  start: u32,
  end: u32,
  // The second half is the next node. For a leaf this is 0. A leaf is one position, which several
  // points may share.
  first_half: NodeId = 0,
}

pub fn Node.point_count<d>(self) -> Int { Int(@end) - @start }

pub fn Node.is_leaf<d>(self) -> Bool { @first_half == 0 }

pub data Span { start: u32, count: u32 }

// The root is nodes[0]. A tree without points has no nodes. A leaf with several points is also
// copied to the numbers that its cuts would have used.
pub type SplitTree<d> {
  pub readonly points: List<[F64; d]>,
  pub readonly order: List<Int>,
  pub readonly nodes: List<Node<d>>,
  // Each node's slots again, since reading or counting the pairs needs nothing else of a node.
  pub readonly spans: List<Span>,
}
  claim @points.size <= max_points, all_finite(@points)
  claim is_permutation(@order, range_list(0, @points.size)), has_root(@nodes, @order.size)
  claim @nodes.size == max(2 * @order.size - 1, 0), @order.size == @points.size
  claim are_spans(@spans, @nodes), is_tree(@points, @order, @nodes)

// While the tree grows, each point moves along with its index, so that it's read in order.
type Entry<d> { point: [F64; d], index: Int }
  claim geometry.is_finite(@point)

// A node that's stored, but hasn't been cut yet. These are indexes into the slices being grown.
data Task { at: Size, start: Size, end: Size }

pub fn SplitTree.new<d>(take points: List<[F64; d]>) -> SplitTree<d> {
  require d > 0, points.size <= max_points
  proved require all_finite(points)
  claim identical(result.points, old points)
  claim terminates
  claim never panics except ["deep recursion"]

  if points.is_empty() { return SplitTree { points, order: [], nodes: [], spans: [] } }

  var entries = entries_for(points)
  blank = Node<d> { bounds: Bounds.around([0.0; d]), width: 0.0, start: 0, end: 0 }
  var nodes = List.filled(2 * points.size, blank)
  spec given = entries
  grow(edit entries, edit nodes, 0, 0, most_nested_calls)
  order = order_of(entries)
  proof entries_give_an_order(points, given, entries, order)
  proof grown_is_a_tree(points, order, entries, nodes)

  // There's no cut after the last slot.
  nodes.pop()
  spans = spans_of(nodes)
  SplitTree { points, order, nodes, spans }
}

// These parallel loops have their own claims, so that a caller's `never panics` can rely on them.

fn entries_for<d>(points: [[F64; d]]) -> List<Entry<d>> {
  proved require all_finite(points)
  claim result.size == points.size
  claim every index, entry in result {
    entry.index == index and identical(entry.point, points[index])
  }

  claim terminates
  claim never panics

  parallel.filled_by(points.size, index => Entry { point: points[index], index })
}

fn order_of<d>(entries: [Entry<d>]) -> List<Int> {
  claim result == entries.map(entry => entry.index)
  claim terminates
  claim never panics

  parallel.map(entries, entry => entry.index)
}

fn spans_of<d>(nodes: [Node<d>]) -> List<Span> {
  proved require every node in nodes { node.start < node.end }
  claim are_spans(result, nodes)
  claim terminates
  claim never panics

  parallel.map(nodes, node => Span { start: node.start, count: node.end - node.start })
}

// Returns the indexes of a node's points.
pub fn SplitTree.members<d>(self, id: NodeId) -> [Int] {
  proved require id < @nodes.size

  Span { start, count } = @spans[id]
  @order[start..Int(start) + count]
}

// Returns a leaf for each position that several points share, in the order of their slots.
pub fn SplitTree.repeats<d>(self) -> List<NodeId> {
  claim are_repeats(self, result)

  // An odd node ends at the next slot, unless it's a copy of a leaf.
  var leaves = List<NodeId>()
  for slot in 0..@spans.size / 2 {
    id = 2 * slot + 1
    if (@spans[id].start == slot) & (@spans[id].count > 1) { leaves.push(NodeId(id)) }
  }

  proof first_copies_are_repeats(self, leaves)
  leaves
}

// Stores a node around these entries as nodes[top], and all that's below it. The slices are just
// that node's share of the tree's, and `offset` is its first slot.
// allow(deep-input): it's never more than most_nested_calls deep
fn grow<d>(
  edit entries: [Entry<d>],
  edit nodes: [Node<d>],
  offset: Size,
  top: Size,
  calls_left: Size,
) {
  // The prover can't follow a `proved require` through a recursion on several cores, so these run.
  require entries.size > 0, nodes.size == 2 * entries.size, offset + entries.size <= max_points
  require top == 0 or top == nodes.size - 1
  decreases 2 * calls_left + 1

  spec whole = Task { at: top, start: 0, end: (old entries).size }
  claim is_built(old entries, entries, old nodes, nodes, offset, whole)

  nodes[top] = enclose(entries, u32(offset))

  spec first_nodes = nodes
  var pending: List<Task> = [Task { at: top, start: 0, end: entries.size }]
  while not pending.is_empty() {
    invariant is_confined(old entries, entries, first_nodes, nodes, whole)
    invariant is_growing(entries, nodes, offset, whole, pending)
    decreases work_in(pending)

    spec (entries_before, nodes_before, tasks) = (entries, nodes, pending)
    task = pending.pop() else never
    if grow_one(edit entries, edit nodes, offset, task, calls_left) is some(middle) {
      pending.push(task.second_half(middle))
      pending.push(task.first_half(middle))
      proof after_cutting(
        entries_before, entries, nodes_before, nodes, offset, whole, tasks, middle,
      )
    } else {
      proof after_growing(entries_before, entries, nodes_before, nodes, offset, whole, tasks)
    }

    proof confined_twice(
      old entries,
      entries_before,
      entries,
      first_nodes,
      nodes_before,
      nodes,
      whole,
      task,
    )
  }
}

// Cuts a node, and returns where its second half begins. Returns none if that leaves nothing to do,
// since the node is a leaf, or its halves were large enough to grow on separate cores.
// allow(deep-input): it's never more than most_nested_calls deep
inline fn grow_one<d>(
  edit entries: [Entry<d>],
  edit nodes: [Node<d>],
  offset: Size,
  task: Task,
  calls_left: Size,
) -> Size? {
  decreases 2 * calls_left
  proved require are_shares(entries, nodes, offset), is_waiting(entries, nodes, offset, task)
  claim is_confined(old entries, entries, old nodes, nodes, task)
  claim match result {
    some(middle) => is_cut(entries, nodes, offset, task, middle)
    none => is_grown(entries, nodes, offset, task)
  }

  Task { start, end, .. } = task
  middle = try divide(edit entries, edit nodes, offset, task)

  spec (divided_entries, divided_nodes) = (entries, nodes)
  if calls_left > 0 and min(middle - start, end - middle) >= least_points_for_a_core {
    size = middle - start
    entries[start..end].edit_split(size, (edit first_entries, edit second_entries) => {
      nodes[2 * start..2 * end].edit_split(2 * size, (edit first_nodes, edit second_nodes) => {
        _ = parallel.both_complete(
          () => grow(
            edit first_entries,
            edit first_nodes,
            offset + start,
            2 * size - 1,
            calls_left - 1,
          ),
          () => grow(edit second_entries, edit second_nodes, offset + middle, 0, calls_left - 1),
        )
      })
    })

    proof halves_are_grown(divided_entries, entries, divided_nodes, nodes, offset, task, middle)
    return none
  }

  nodes[2 * middle - 1] = enclose(entries[start..middle], u32(offset + start))
  nodes[2 * middle] = enclose(entries[middle..end], u32(offset + middle))
  proof halves_finish_a_node(entries, nodes, offset, task, middle)
  middle
}

// Shares a node's entries out between its halves, and returns where the second begins. If it's a
// single position, makes it a leaf and returns none.
inline fn divide<d>(
  edit entries: [Entry<d>],
  edit nodes: [Node<d>],
  offset: Size,
  task: Task,
) -> Size? {
  proved require are_shares(entries, nodes, offset), is_waiting(entries, nodes, offset, task)
  claim is_confined(old entries, entries, old nodes, nodes, task)
  claim match result {
    some(middle) => is_divided(entries, nodes, offset, task, middle)
    none => is_grown(entries, nodes, offset, task)
  }

  Task { at, start, end } = task
  node = nodes[at]
  axis = node.bounds.longest_axis() else {
    nodes[2 * start + 1..2 * end - 1].fill(node)
    return none
  }

  cut = cut_between(node.bounds.low(axis), node.bounds.high(axis))
  middle = start + partition(edit entries[start..end], axis, cut)
  proof sides_have_points(
    (old entries)[start..end],
    entries[start..end],
    node.bounds,
    axis,
    cut,
    middle - start,
  )
  nodes[at].first_half = NodeId(2 * (offset + middle) - 1)
  middle
}

fn Task.first_half(self, middle: Size) -> Task {
  require 0 < middle <= max_points

  Task { at: 2 * middle - 1, start: @start, end: middle }
}

fn Task.second_half(self, middle: Size) -> Task {
  require middle <= max_points

  Task { at: 2 * middle, start: middle, end: @end }
}

// Returns the middle of a side, which has to be below `high` so that neither half is empty. Between
// neighboring floats, the middle may round up.
fn cut_between(low: F64, high: F64) -> F64 {
  middle = geometry.midpoint(low, high)
  if low <= middle < high { middle } else { low }
}

// Moves the points that aren't beyond the cut to the front, and returns where the others begin.
fn partition<d>(edit entries: [Entry<d>], axis: Size, cut: F64) -> Size {
  require axis < d
  claim result <= entries.size, is_permutation(entries, old entries)
  claim every slot, entry in entries { (entry.point[axis] <= cut) == (slot < result) }

  // A branch here couldn't be predicted, so a point that stays is swapped with itself.
  var middle = 0
  for slot in 0..entries.size {
    // Of the entries seen so far, those before the middle are just the ones up to the cut.
    invariant every done in 0..slot { (entries[done].point[axis] <= cut) == (done < middle) }

    moves = Int(entries[slot].point[axis] <= cut)
    entries.swap(slot - moves * (slot - middle), slot)
    middle += moves
  }

  middle
}

// Returns a node around these entries, whose slots begin at `start`.
fn enclose<d>(entries: [Entry<d>], start: u32) -> Node<d> {
  require entries.size > 0, start + entries.size <= max_points
  proved require every entry in entries { geometry.is_finite(entry.point) }
  claim result.is_leaf(), fits(result, entries, start)

  var bounds = Bounds.around(entries[0].point)
  for slot in 1..entries.size {
    invariant all_inside(entries[..slot], bounds), is_tight(entries[..slot], bounds)

    spec before = bounds
    bounds.include(entries[slot].point)
    proof one_more_inside(entries, slot, before, bounds)
  }

  proof geometry.width_is_a_length(bounds, entries[0].point)
  width = if entries.size == 1 { 0.0 } else { bounds.width() }
  Node { bounds, width, start, end: start + u32(entries.size) }
}

// Each node holds its points, has its halves, and is numbered as NodeId says.
pub spec fn is_tree<d>(points: [[F64; d]], order: [Int], nodes: [Node<d>]) -> Bool {
  opaque

  every id in 0..nodes.size {
    is_sound(points, order, nodes[id])
      and is_snug(points, order, nodes[id])
      and is_finished(nodes, id)
      and is_numbered(nodes, id)
  }
}

pub spec fn are_spans<d>(spans: [Span], nodes: [Node<d>]) -> Bool {
  spans.size == nodes.size and every id in 0..nodes.size {
    spans[id].start == nodes[id].start and spans[id].count == nodes[id].end - nodes[id].start
  }
}

pub spec fn all_finite<d>(points: [[F64; d]]) -> Bool {
  every point in points { geometry.is_finite(point) }
}

// A slot is a position in the tree's order.
pub spec fn point_at<d>(points: [[F64; d]], order: [Int], slot: Int) -> [F64; d] {
  if 0 <= slot < order.size and 0 <= order[slot] < points.size {
    points[order[slot]]
  } else {
    [0.0; d]
  }
}

pub spec fn has_root<d>(nodes: [Node<d>], point_count: Int) -> Bool {
  if nodes.size == 0 {
    point_count == 0
  } else {
    nodes[0].start == 0 and nodes[0].end == point_count
  }
}

// The node has some points, its box holds them all, and its width is that box's.
pub spec fn is_sound<d>(points: [[F64; d]], order: [Int], node: Node<d>) -> Bool {
  node.start < node.end <= order.size
    and node.width == node.bounds.width()
    and every slot in node.start..node.end { node.bounds.holds(point_at(points, order, slot)) }
}

// Each face of the node's box touches one of its points.
pub spec fn is_snug<d>(points: [[F64; d]], order: [Int], node: Node<d>) -> Bool {
  opaque

  every axis in 0..d {
    (any slot in node.start..node.end {
      point_at(points, order, slot)[axis] == node.bounds.low(axis)
    })
      and any slot in node.start..node.end {
        point_at(points, order, slot)[axis] == node.bounds.high(axis)
      }
  }
}

// The node is one position, or else it has two halves that share out its slots, and whose boxes
// don't touch.
pub spec fn is_finished<d>(nodes: [Node<d>], id: Int) -> Bool {
  require 0 <= id < nodes.size

  node = nodes[id]
  if node.is_leaf() { return node.bounds.is_one_position() }
  node.first_half + 1 < nodes.size
    and are_halves(node, nodes[node.first_half], nodes[node.first_half + 1])
}

// The node's number is among those of its slots. It's cut where its halves' numbers say, or else
// it's copied to the numbers between its slots.
pub spec fn is_numbered<d>(nodes: [Node<d>], id: Int) -> Bool {
  require 0 <= id < nodes.size

  node = nodes[id]
  2 * node.start <= id < 2 * node.end
    and if node.is_leaf() {
      every other in 2 * node.start + 1..2 * node.end - 1 {
        other < nodes.size and identical(nodes[other], node)
      }
    } else {
      (id == 2 * node.start or id == 2 * node.end - 1)
        and node.first_half < nodes.size
        and node.first_half == 2 * nodes[node.first_half].end - 1
    }
}

pub spec fn are_halves<d>(whole: Node<d>, left: Node<d>, right: Node<d>) -> Bool {
  whole.start == left.start
    and left.end == right.start
    and right.end == whole.end
    and left.bounds.is_before(right.bounds)
}

pub spec fn SplitTree.point<d>(self, slot: Int) -> [F64; d] { point_at(@points, @order, slot) }

pub spec fn SplitTree.has_slot<d>(self, id: NodeId, slot: Int) -> Bool {
  id < @nodes.size and @nodes[id].start <= slot < @nodes[id].end
}

pub spec fn is_repeat<d>(tree: SplitTree<d>, id: NodeId) -> Bool {
  id < tree.nodes.size
    and tree.nodes[id].is_leaf()
    and tree.nodes[id].end - tree.nodes[id].start > 1
}

// Any two slots at one position are together in exactly one of these leaves.
pub spec fn are_repeats<d>(tree: SplitTree<d>, leaves: [NodeId]) -> Bool {
  (every id in leaves { is_repeat(tree, id) }) and every j in 0..tree.order.size {
    every i in 0..j {
      leaves.count(id => tree.has_slot(id, i) and tree.has_slot(id, j))
        == Int(tree.point(i) == tree.point(j))
    }
  }
}
