part of pairing

// Any distance inside either node of a pair is small compared with their gap. Unless both are
// leaves, it's also strictly less than the gap.
pub proof fn gap_exceeds_inside<d>(
  tree: SplitTree<d>,
  pair: NodePair,
  separation: F64,
  id: NodeId,
  i: Int,
  j: Int,
) {
  require 1.0 <= separation, separation.is_finite(), is_kept(tree, pair, separation)
  require id == pair.left or id == pair.right, tree.has_slot(id, i), tree.has_slot(id, j)

  spec left = tree.nodes[pair.left]
  spec right = tree.nodes[pair.right]
  spec inside = geometry.distance(tree.point(i), tree.point(j))
  claim inside * separation <= geometry.gap(left.bounds, right.bounds)
  claim if not left.is_leaf() or not right.is_leaf() {
    inside < geometry.gap(left.bounds, right.bounds)
  }

  bounds = tree.nodes[id].bounds
  if left.is_leaf() and right.is_leaf() {
    geometry.distance_at_one_position(bounds, tree.point(i), tree.point(j))
    geometry.boxes_bound_distance(
      left.bounds,
      right.bounds,
      tree.point(left.start),
      tree.point(right.start),
    )
    prove inside * separation == 0.0
  } else {
    geometry.boxes_bound_distance(bounds, bounds, tree.point(i), tree.point(j))
    geometry.boxes_bound_distance(
      left.bounds,
      left.bounds,
      tree.point(left.start),
      tree.point(left.start),
    )
    geometry.boxes_bound_distance(
      right.bounds,
      right.bounds,
      tree.point(right.start),
      tree.point(right.start),
    )
    clearance_is_enough<d>(inside, geometry.larger(left.width, right.width), separation)
  }
}

proof fn clearance_is_enough<d>(inside: F64, width: F64, separation: F64) {
  require 0.0 <= inside <= width, 1.0 <= separation, separation.is_finite()
  claim inside <= inside * separation <= clearance<d>(width, separation)

  padded = width + 2.0 * least_float
  prove width <= padded <= padded * (1.0 + F64(d + 8) * F64.epsilon())
}

// Both nodes of a final pair are narrow, compared with their gap.
pub proof fn gap_exceeds_widths<d>(tree: SplitTree<d>, pair: NodePair, separation: F64) {
  require 1.0 <= separation, separation.is_finite(), is_kept(tree, pair, separation)

  spec (left, right) = (tree.nodes[pair.left], tree.nodes[pair.right])
  spec gap = geometry.gap(left.bounds, right.bounds)
  claim left.bounds.width() * separation <= gap, right.bounds.width() * separation <= gap

  split_tree.only_a_leaf_has_no_width(tree, pair.left)
  split_tree.only_a_leaf_has_no_width(tree, pair.right)
  geometry.gap_is_within_reach(left.bounds, right.bounds)
  if left.is_leaf() and right.is_leaf() {
    prove left.bounds.width() * separation == 0.0, right.bounds.width() * separation == 0.0
  } else {
    clearance_is_enough<d>(
      left.bounds.width(),
      geometry.larger(left.width, right.width),
      separation,
    )
    clearance_is_enough<d>(
      right.bounds.width(),
      geometry.larger(left.width, right.width),
      separation,
    )
  }
}
