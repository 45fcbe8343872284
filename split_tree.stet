// A fair split tree: each box is cut across the middle of its longest side, and both halves shrink
// to fit their points, until every box is a single position.

import ./geometry { Bounds }

part proofs/split_tree

// Nodes are numbered by a u32, which halves the memory that the cluster pairs take, and a tree has
// almost two nodes for each point.
pub const max_points = 1 << 31

pub type NodeId = u32

// A cluster: the points whose indexes are in the tree's order[start..end].
pub data Node<d> {
  start: Size,
  end: Size,
  bounds: Bounds<d>,
  width: F64,
  // A leaf has none. It's one position, which several points may share.
  halves: (NodeId, NodeId)? = none,
}

pub fn Node.point_count<d>(self) -> Int { @end - @start }

// The root is nodes[0]. A tree without points has no nodes.
pub type SplitTree<d> {
  pub readonly points: List<[F64; d]>,
  pub readonly order: List<Int>,
  pub readonly nodes: List<Node<d>>,
}
  claim all_finite(@points) and is_permutation(@order, range_list(0, @points.size))
  claim has_root(@nodes, @order.size)
  claim every id in 0..@nodes.size {
    is_sound(@points, @order, @nodes[id]) and is_finished(@nodes, id)
  }

pub fn SplitTree.new<d>(take points: List<[F64; d]>) -> SplitTree<d> {
  require d > 0, points.size <= max_points
  proved require all_finite(points)
  claim identical(result.points, old points)

  var order = List.filled_by(points.size, index => index), nodes = List<Node<d>>()
  if not points.is_empty() { nodes.push(enclose(points, order, 0, points.size)) }

  // The list is its own queue. Recursion could overflow the stack, since points that crowd toward
  // one spot make a tree that's thousands of levels deep.
  var at = 0
  while at < nodes.size {
    // The nodes before `at` are finished, and splitting a later one moves no point out of them.
    invariant is_growing(points, order, nodes, at)

    split(points, edit order, edit nodes, at)
    at += 1
  }

  SplitTree { points, order, nodes }
}

// Returns the indexes of a node's points.
pub fn SplitTree.members<d>(self, id: NodeId) -> [Int] { @order[@nodes[id].start..@nodes[id].end] }

// Gives a node its two halves, unless it's a single position.
fn split<d>(points: [[F64; d]], edit order: List<Int>, edit nodes: List<Node<d>>, at: Size) {
  proved require all_finite(points), at < nodes.size, is_growing(points, order, nodes, at)
  claim is_permutation(order, old order), is_growing(points, order, nodes, at + 1)

  Node { start, end, bounds, .. } = nodes[at]
  axis = bounds.longest_axis() else return
  cut = cut_between(bounds.low[axis], bounds.high[axis])
  middle = partition(points, edit order, start, end, axis, cut)

  nodes[at].halves = (NodeId(nodes.size), NodeId(nodes.size + 1))
  nodes.push(enclose(points, order, start, middle))
  nodes.push(enclose(points, order, middle, end))

  proof split_keeps_growing(points, old order, order, old nodes, nodes, at)
}

// Returns the middle of a side, which has to be below `high` so that neither half is empty. Between
// neighboring floats, the middle may round up.
fn cut_between(low: F64, high: F64) -> F64 {
  middle = geometry.midpoint(low, high)
  if low <= middle < high { middle } else { low }
}

// Moves the points that aren't beyond the cut to the front of order[start..end], and returns where
// the others begin.
fn partition<d>(
  points: [[F64; d]],
  edit order: List<Int>,
  start: Size,
  end: Size,
  axis: Size,
  cut: F64,
) -> Size {
  proved require start <= end <= order.size, axis < d
  claim start <= result <= end
  claim is_permutation(order, old order), is_shuffled_within(old order, order, start, end)
  claim every slot in start..end {
    (point_at(points, order, slot)[axis] <= cut) == (slot < result)
  }

  var middle = start
  for slot in start..end {
    invariant start <= middle <= slot

    if points[order[slot]][axis] <= cut {
      order.swap(middle, slot)
      middle += 1
    }
  }

  middle
}

fn enclose<d>(points: [[F64; d]], order: [Int], start: Size, end: Size) -> Node<d> {
  require start < end
  proved require all_finite(points)
  claim result.start == start, result.end == end, result.halves is none
  claim is_sound(points, order, result), is_tight(points, order, start, end, result.bounds)

  var bounds = Bounds.around(points[order[start]])
  for slot in start + 1..end {
    invariant slot <= order.size
    invariant every done in start..slot { bounds.holds(point_at(points, order, done)) }

    bounds.include(points[order[slot]])
    prove identical(point_at(points, order, slot), points[order[slot]])
    prove bounds.holds(point_at(points, order, slot))
  }

  Node { start, end, bounds, width: bounds.width() }
}

pub spec fn all_finite<d>(points: [[F64; d]]) -> Bool {
  every point in points { geometry.is_finite(point) }
}

// A slot is a position in the tree's order.
pub spec fn point_at<d>(points: [[F64; d]], order: [Int], slot: Int) -> [F64; d] {
  if 0 <= slot < order.size and 0 <= order[slot] < points.size {
    points[order[slot]]
  } else {
    [0.0; d]
  }
}

pub spec fn has_root<d>(nodes: [Node<d>], point_count: Int) -> Bool {
  if nodes.size == 0 {
    point_count == 0
  } else {
    nodes[0].start == 0 and nodes[0].end == point_count
  }
}

// The node has some points, its box holds them all, and its width is that box's.
pub spec fn is_sound<d>(points: [[F64; d]], order: [Int], node: Node<d>) -> Bool {
  node.start < node.end <= order.size
    and identical(node.width, node.bounds.width())
    and every slot in node.start..node.end { node.bounds.holds(point_at(points, order, slot)) }
}

// The node is one position, or else it has two halves that share out its slots, and whose boxes
// don't touch.
pub spec fn is_finished<d>(nodes: [Node<d>], id: Int) -> Bool {
  0 <= id < nodes.size and match nodes[id].halves {
    none => nodes[id].bounds.is_one_position()
    some((left, right)) =>
      left < nodes.size and right < nodes.size and are_halves(nodes[id], nodes[left], nodes[right])
  }
}

pub spec fn are_halves<d>(whole: Node<d>, left: Node<d>, right: Node<d>) -> Bool {
  whole.start == left.start
    and left.end == right.start
    and right.end == whole.end
    and left.bounds.is_before(right.bounds)
}

pub spec fn SplitTree.point<d>(self, slot: Int) -> [F64; d] { point_at(@points, @order, slot) }

pub spec fn SplitTree.has_slot<d>(self, id: NodeId, slot: Int) -> Bool {
  id < @nodes.size and @nodes[id].start <= slot < @nodes[id].end
}
