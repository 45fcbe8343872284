// A fair split tree: each box is cut across the middle of its longest side, and both halves shrink
// to fit their points, until every box is a single position.

import ./geometry { Bounds }

// Nodes are numbered by a u32, which halves the memory that the cluster pairs take, and a tree has
// almost two nodes for each point.
pub const max_points = 1 << 31

pub type NodeId = u32

// A cluster: the points whose indexes are in the tree's order[start..end].
pub data Node<d> {
  start: Size,
  end: Size,
  bounds: Bounds<d>,
  width: F64,
  // A leaf has none. It's one position, which several points may share.
  halves: (NodeId, NodeId)? = none,
}

pub fn Node.point_count<d>(self) -> Int { @end - @start }

// The root is nodes[0]. A tree without points has no nodes.
pub type SplitTree<d> {
  pub readonly points: List<[F64; d]>,
  pub readonly order: List<Int>,
  pub readonly nodes: List<Node<d>>,
}

// Every coordinate has to be finite.
pub fn SplitTree.new<d>(take points: List<[F64; d]>) -> SplitTree<d> {
  require d > 0, points.size <= max_points

  var order = List.filled_by(points.size, index => index), nodes = List<Node<d>>()
  if not points.is_empty() { nodes.push(enclose(points, order, 0, points.size)) }

  // The list is its own queue. Recursion could overflow the stack, since points that crowd toward
  // one spot make a tree that's thousands of levels deep.
  var at = 0
  while at < nodes.size {
    split(points, edit order, edit nodes, at)
    at += 1
  }

  SplitTree { points, order, nodes }
}

// Returns the indexes of a node's points.
pub fn SplitTree.members<d>(self, id: NodeId) -> [Int] { @order[@nodes[id].start..@nodes[id].end] }

// Gives a node its two halves, unless it's a single position.
fn split<d>(points: [[F64; d]], edit order: List<Int>, edit nodes: List<Node<d>>, at: Size) {
  Node { start, end, bounds, .. } = nodes[at]
  axis = bounds.longest_axis() else return
  cut = cut_between(bounds.low[axis], bounds.high[axis])
  middle = partition(points, edit order, start, end, axis, cut)

  nodes[at].halves = (NodeId(nodes.size), NodeId(nodes.size + 1))
  nodes.push(enclose(points, order, start, middle))
  nodes.push(enclose(points, order, middle, end))
}

// Returns the middle of a side, which has to be below `high` so that neither half is empty. Between
// neighboring floats, the middle may round up.
fn cut_between(low: F64, high: F64) -> F64 {
  middle = geometry.midpoint(low, high)
  if low <= middle < high { middle } else { low }
}

// Moves the points that aren't beyond the cut to the front of order[start..end], and returns where
// the others begin.
fn partition<d>(
  points: [[F64; d]],
  edit order: List<Int>,
  start: Size,
  end: Size,
  axis: Size,
  cut: F64,
) -> Size {
  var middle = start
  for slot in start..end {
    if points[order[slot]][axis] <= cut {
      order.swap(middle, slot)
      middle += 1
    }
  }

  middle
}

fn enclose<d>(points: [[F64; d]], order: [Int], start: Size, end: Size) -> Node<d> {
  require start < end

  var bounds = Bounds.around(points[order[start]])
  for slot in start + 1..end { bounds.include(points[order[slot]]) }
  Node { start, end, bounds, width: bounds.width() }
}
