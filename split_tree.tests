import ./tests/samples { Sample }

test "a box is cut across its longest side, and repeats share a leaf" {
  tree = SplitTree<2>.new([[9.0, 0.0], [0.0, 1.0], [9.0, 0.0], [1.0, 3.0]])
  groups = List.filled_by(tree.nodes.size, id => tree.members(NodeId(id)).sorted())
  expect groups == [[0, 1, 2, 3], [1, 3], [0, 2], [1], [3]]
}

test "no points make no nodes" { expect SplitTree<2>.new([]).nodes.is_empty() }

test "each node fits its points, and its halves share them out" (sample: Sample) {
  points = sample.points<3>()
  tree = SplitTree.new(points)
  expect tree.order.sorted() == List.filled_by(points.size, index => index)

  for id, node in tree.nodes {
    members = tree.members(NodeId(id))
    for axis in 0..3 {
      values = members.map(index => points[index][axis])
      expect values.min() == node.bounds.low[axis] and values.max() == node.bounds.high[axis]
    }

    if node.halves is some((left, right)) {
      expect tree.members(left) + tree.members(right) == members
      expect geometry.gap(tree.nodes[left].bounds, tree.nodes[right].bounds) > 0.0
    } else {
      expect members.all(index => points[index] == points[members[0]])
    }
  }
}
