import ./tests/samples { Layout, Sample }

test "a box is cut across its longest side, and repeats share a leaf" {
  tree = SplitTree<2>.new([[9.0, 0.0], [0.0, 1.0], [9.0, 0.0], [1.0, 3.0]])
  groups = List.filled_by(tree.nodes.size, id => tree.members(NodeId(id)).sorted())
  expect groups == [[0, 1, 2, 3], [1], [3], [1, 3], [0, 2], [0, 2], [0, 2]]
}

test "no points make no nodes" { expect SplitTree<2>.new([]).nodes.is_empty() }

test "each node fits its points, and its halves share them out" (sample: Sample) {
  check_tree(sample.points<3>())
}

test "so does each node of a tree whose halves grow on separate cores" {
  check_tree(samples.scatter<3>(each(Layout.uniform, :lattice, :clumps), 9000, 1))
}

fn check_tree(points: [[F64; 3]]) {
  tree = SplitTree<3>.new(points)
  expect tree.order.sorted() == List.filled_by(points.size, index => index)

  for id, node in tree.nodes {
    expect 2 * node.start <= id < 2 * node.end
    if id > 0 and node == tree.nodes[id - 1] { continue }  // It's a copy of a leaf.

    members = tree.members(NodeId(id))
    for axis in 0..3 {
      values = members.map(index => points[index][axis])
      expect values.min() == node.bounds.low(axis) and values.max() == node.bounds.high(axis)
    }

    if not node.is_leaf() {
      (left, right) = (node.first_half, node.first_half + 1)
      expect tree.members(left) + tree.members(right) == members
      expect geometry.gap(tree.nodes[left].bounds, tree.nodes[right].bounds) > 0.0
    } else {
      expect members.all(index => points[index] == points[members[0]])
    }
  }
}
