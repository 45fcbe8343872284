test "a position goes by the lowest index of its points" {
  tree = SplitTree<1>.new([[5.0], [0.0], [5.0], [9.0], [-0.0], [5.0]])
  positions = Positions.new(tree)
  expect positions.all == [0, 1, 3]
  expect List.filled_by(6, point => positions.of(point)) == [0, 1, 0, 3, 1, 0]
  expect positions.members(0).sorted() == [0, 2, 5]
}
