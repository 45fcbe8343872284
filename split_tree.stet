// A fair split tree: each box is cut across the middle of its longest side, and both halves shrink
// to fit their points, until every box is a single position.

import parallel
import ./geometry { Bounds }

// Nodes are numbered by a u32, which halves the memory that the cluster pairs take, and a tree has
// almost two nodes for each point.
pub const max_points = 1 << 31

// Two halves are only grown on separate cores if each has this many points.
const least_points_for_a_core = 2048

// Growing two halves side by side takes a recursive call. Points that crowd toward one spot make a
// tree that's thousands of levels deep, so past this many calls, the rest stays on one core.
const most_nested_calls = 32

// A cluster that's cut before slot m has halves 2m - 1 and 2m. So a node's number is from 2 * start
// up to 2 * end, and of two nodes that share no slot, the one with the earlier slots is the lower.
pub type NodeId = u32

// A cluster: the points whose indexes are in the tree's order[start..end].
pub data Node<d> {
  bounds: Bounds<d>,
  width: F64,
  start: u32,
  end: u32,
  // The second half is the next node. For a leaf this is 0. A leaf is one position, which several
  // points may share.
  first_half: NodeId = 0,
}

pub fn Node.point_count<d>(self) -> Int { Int(@end) - @start }

pub fn Node.is_leaf<d>(self) -> Bool { @first_half == 0 }

pub fn Node.halves<d>(self) -> (NodeId, NodeId)? {
  if @is_leaf() { none } else { (@first_half, @first_half + 1) }
}

pub data Span { start: u32, count: u32 }

// The root is nodes[0]. A tree without points has no nodes. A leaf with several points is also
// copied to the numbers that its cuts would have used.
pub type SplitTree<d> {
  pub readonly points: List<[F64; d]>,
  pub readonly order: List<Int>,
  pub readonly nodes: List<Node<d>>,
  // Each node's slots again, since reading or counting the pairs needs nothing else of a node.
  pub readonly spans: List<Span>,
}

// While the tree grows, each point moves along with its index, so that it's read in order.
data Entry<d> { point: [F64; d], index: Int }

pub fn SplitTree.new<d>(take points: List<[F64; d]>) -> SplitTree<d> {
  require d > 0, points.size <= max_points
  proved require all_finite(points)
  claim identical(result.points, old points)

  if points.is_empty() { return SplitTree { points, order: [], nodes: [], spans: [] } }

  var entries = parallel.filled_by(points.size, index => Entry { point: points[index], index })
  blank = Node<d> { bounds: Bounds.around([0.0; d]), width: 0.0, start: 0, end: 0 }
  var nodes = List.filled(2 * points.size, blank)
  grow(edit entries, edit nodes, 0, enclose(entries, 0), most_nested_calls)

  // There's no cut after the last slot.
  nodes.pop()
  spans = parallel.map(nodes, node => Span { start: node.start, count: node.end - node.start })
  SplitTree { points, order: parallel.map(entries, entry => entry.index), nodes, spans }
}

// Returns the indexes of a node's points.
pub fn SplitTree.members<d>(self, id: NodeId) -> [Int] {
  Span { start, count } = @spans[id]
  @order[start..Int(start) + count]
}

// Returns a leaf for each position that several points share, in the order of their slots.
pub fn SplitTree.repeats<d>(self) -> List<NodeId> {
  // An odd node ends at the next slot, unless it's a copy of a leaf.
  var leaves = List<NodeId>()
  for id in 1..@spans.size by 2 {
    if (@spans[id].start == id / 2) & (@spans[id].count > 1) { leaves.push(NodeId(id)) }
  }

  leaves
}

// Stores a node and all that's below it. The slices are just that node's share of the tree's.
// allow(deep-input): it's never more than most_nested_calls deep
fn grow<d>(
  edit entries: [Entry<d>],
  edit nodes: [Node<d>],
  top_id: NodeId,
  top: Node<d>,
  calls_left: Size,
) {
  decreases calls_left

  offset: Int = top.start
  var pending: List<(NodeId, Node<d>)> = [(top_id, top)]
  while pending.pop() is some((id, node)) {
    (start, end) = (node.start - offset, node.end - offset)
    axis = node.bounds.longest_axis() else {
      nodes[id - 2 * offset] = node
      nodes[2 * start + 1..2 * end - 1].fill(node)
      continue
    }

    cut = cut_between(node.bounds.low(axis), node.bounds.high(axis))
    middle = start + partition(edit entries[start..end], axis, cut)
    first = enclose(entries[start..middle], node.start)
    second = enclose(entries[middle..end], first.end)
    first_half = 2 * first.end - 1

    if calls_left > 0 and min(middle - start, end - middle) >= least_points_for_a_core {
      entries[start..end].edit_split(middle - start, (edit first_entries, edit second_entries) => {
        nodes[2 * start..2 * end].edit_split(
          2 * (middle - start),
          (edit first_nodes, edit second_nodes) => {
            _ = parallel.both_complete(
              () => grow(edit first_entries, edit first_nodes, first_half, first, calls_left - 1),
              () => grow(
                edit second_entries,
                edit second_nodes,
                first_half + 1,
                second,
                calls_left - 1,
              ),
            )
          },
        )
      })
    } else {
      pending.push((first_half + 1, second))
      pending.push((first_half, first))
    }

    nodes[id - 2 * offset] = Node { ..node, first_half }
  }
}

// Returns the middle of a side, which has to be below `high` so that neither half is empty. Between
// neighboring floats, the middle may round up.
fn cut_between(low: F64, high: F64) -> F64 {
  middle = geometry.midpoint(low, high)
  if low <= middle < high { middle } else { low }
}

// Moves the points that aren't beyond the cut to the front, and returns where the others begin.
fn partition<d>(edit entries: [Entry<d>], axis: Size, cut: F64) -> Size {
  require axis < d

  // A branch here couldn't be predicted, so a point that stays is swapped with itself.
  var middle = 0
  for slot in 0..entries.size {
    moves = Int(entries[slot].point[axis] <= cut)
    entries.swap(slot - moves * (slot - middle), slot)
    middle += moves
  }

  middle
}

// Returns a node around these entries, whose slots begin at `start`.
fn enclose<d>(entries: [Entry<d>], start: u32) -> Node<d> {
  require entries.size > 0

  var bounds = Bounds.around(entries[0].point)
  for entry in entries[1..] { bounds.include(entry.point) }

  width = if entries.size == 1 { 0.0 } else { bounds.width() }
  Node { bounds, width, start, end: start + u32(entries.size) }
}

pub spec fn SplitTree.is_valid<d>(self) -> Bool {
  all_finite(@points)
    and is_permutation(@order, range_list(0, @points.size))
    and has_root(@nodes, @order.size)
    and @spans.size == @nodes.size
    and every id in 0..@nodes.size {
      is_sound(@points, @order, @nodes[id])
        and is_finished(@nodes, id)
        and @spans[id].start == @nodes[id].start
        and @spans[id].count == @nodes[id].end - @nodes[id].start
    }
}

pub spec fn all_finite<d>(points: [[F64; d]]) -> Bool {
  every point in points { geometry.is_finite(point) }
}

// A slot is a position in the tree's order.
pub spec fn point_at<d>(points: [[F64; d]], order: [Int], slot: Int) -> [F64; d] {
  if 0 <= slot < order.size and 0 <= order[slot] < points.size {
    points[order[slot]]
  } else {
    [0.0; d]
  }
}

pub spec fn has_root<d>(nodes: [Node<d>], point_count: Int) -> Bool {
  if nodes.size == 0 {
    point_count == 0
  } else {
    nodes[0].start == 0 and nodes[0].end == point_count
  }
}

// The node has some points, its box holds them all, and its width is that box's.
pub spec fn is_sound<d>(points: [[F64; d]], order: [Int], node: Node<d>) -> Bool {
  node.start < node.end <= order.size
    and identical(node.width, node.bounds.width())
    and every slot in node.start..node.end { node.bounds.holds(point_at(points, order, slot)) }
}

// The node is one position, or else it has two halves that share out its slots, and whose boxes
// don't touch.
pub spec fn is_finished<d>(nodes: [Node<d>], id: Int) -> Bool {
  0 <= id < nodes.size and match nodes[id].halves() {
    none => nodes[id].bounds.is_one_position()
    some((left, right)) =>
      left < nodes.size and right < nodes.size and are_halves(nodes[id], nodes[left], nodes[right])
  }
}

pub spec fn are_halves<d>(whole: Node<d>, left: Node<d>, right: Node<d>) -> Bool {
  whole.start == left.start
    and left.end == right.start
    and right.end == whole.end
    and left.bounds.is_before(right.bounds)
}

pub spec fn SplitTree.point<d>(self, slot: Int) -> [F64; d] { point_at(@points, @order, slot) }

pub spec fn SplitTree.has_slot<d>(self, id: NodeId, slot: Int) -> Bool {
  id < @nodes.size and @nodes[id].start <= slot < @nodes[id].end
}
