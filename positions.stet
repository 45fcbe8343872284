// An index of the tree by position. A position goes by the lowest index of its points.

import ./split_tree { Node, NodeId, SplitTree }

pub type Positions<d> {
  pub readonly tree: read SplitTree<d>,
  // In increasing order.
  pub readonly all: List<Int>,
  // For each node, the lowest of its positions.
  pub readonly lowest: List<Int>,
  // The root is its own parent.
  pub readonly parents: List<NodeId>,
  // For each point, its leaf.
  pub readonly leaves: List<NodeId>,
}

pub fn Positions.new<d>(tree: SplitTree<d>) -> Positions<d> {
  var lowest = List.filled(tree.nodes.size, 0), parents = List.filled(tree.nodes.size, NodeId(0))
  var leaves = List.filled(tree.points.size, NodeId(0))
  for id in reverse from_the_top(tree) {
    node = tree.nodes[id]
    if node.is_leaf() {
      lowest[id] = tree.members(id).min() else panic("a leaf has no points")
      for point in tree.members(id) { leaves[point] = id }
    } else {
      lowest[id] = min(lowest[node.first_half], lowest[node.first_half + 1])
      parents[node.first_half..node.first_half + 2].fill(id)
    }
  }

  all = List.filled_by(leaves.size, point => point).filter(point => lowest[leaves[point]] == point)
  Positions { tree, all, lowest, parents, leaves }
}

// Returns the tree's nodes, with each before its halves.
fn from_the_top<d>(tree: SplitTree<d>) -> List<NodeId> {
  var ids: List<NodeId> = if tree.nodes.is_empty() { [] } else { [0] }, at = 0
  while at < ids.size {
    node = tree.nodes[ids[at]]
    if not node.is_leaf() { ids.extend([node.first_half, node.first_half + 1]) }
    at += 1
  }

  ids
}

// Returns a point's position.
pub fn Positions.of<d>(self, point: Int) -> Int { @lowest[@leaves[point]] }

pub fn Positions.leaf<d>(self, position: Int) -> read Node<d> { @tree.nodes[@leaves[position]] }

// Returns all of the points at a position.
pub fn Positions.members<d>(self, position: Int) -> [Int] {
  require @leaves[position] < @tree.nodes.size

  @tree.members(@leaves[position])
}
