// Lemmas for the count. It's the number of nearby pairs of slots, since reordering the points
// doesn't change it, and each of those is covered once.

part of allpairs

// The number of nearby slots i < j that these pairs cover, counting each time that one is covered.
spec fn near_in<d>(tree: SplitTree<d>, radius: F64, pairs: [NodePair]) -> Int {
  pairs.sum(pair => near_below(tree, radius, pair, tree.order.size))
}

// The same for one pair, where j < end.
spec fn near_below<d>(tree: SplitTree<d>, radius: F64, pair: NodePair, end: Int) -> Int {
  if end <= 0 { return 0 }
  near_below(tree, radius, pair, end - 1) + near_slot(tree, radius, pair, end - 1, end - 1)
}

// The same for one j, where i < end.
spec fn near_slot<d>(tree: SplitTree<d>, radius: F64, pair: NodePair, j: Int, end: Int) -> Int {
  if end <= 0 { return 0 }
  near_slot(tree, radius, pair, j, end - 1)
    + Int(pairing.covers(tree, pair, end - 1, j) and slots_are_near(tree, radius, end - 1, j))
}

spec fn slots_are_near<d>(tree: SplitTree<d>, radius: F64, i: Int, j: Int) -> Bool {
  are_near(tree.points, radius, tree.order.get(i) else -1, tree.order.get(j) else -1)
}

spec fn are_near<d>(points: [[F64; d]], radius: F64, a: Int, b: Int) -> Bool {
  opaque

  0 <= a < points.size and 0 <= b < points.size and distance(points[a], points[b]) <= radius
}

// The number of nearby pairs among the points that have these indexes.
spec fn near_among<d>(points: [[F64; d]], radius: F64, indexes: [Int]) -> Int {
  last = indexes.last() else return 0
  earlier = indexes[..indexes.size - 1]
  near_among(points, radius, earlier) + earlier.count(a => are_near(points, radius, a, last))
}

// How many of a node's slots are below `end`.
spec fn slots_below<d>(node: split_tree.Node<d>, end: Int) -> Int {
  max(min(end, node.end) - node.start, 0)
}

proof fn pairs_add_up<d>(cover: Cover<d>, radius: F64) {
  spec tree = cover.tree
  claim true_count(tree.points, radius)
    == near_in(tree, radius, pairing.within_each(cover.repeats))
      + near_in(tree, radius, cover.pairs)
  claim if radius < 0.0 { true_count(tree.points, radius) == 0 }

  every_pair = pairing.within_each(cover.repeats) + cover.pairs
  columns_add_up(tree, radius, every_pair, tree.order.size)
  order_is_ignored(tree.points, radius, tree.order, range_list(0, tree.points.size))
  in_given_order(tree.points, radius, tree.points.size)
  if radius < 0.0 {
    none_is_near(tree.points, radius, range_list(0, tree.points.size))
  }
}

spec fn is_partition<d>(tree: SplitTree<d>, pairs: [NodePair]) -> Bool {
  every j in 0..tree.order.size {
    every i in 0..j { pairing.times_covered(tree, pairs, i, j) == 1 }
  }
}

proof fn columns_add_up<d>(tree: SplitTree<d>, radius: F64, pairs: [NodePair], end: Int) {
  require is_partition(tree, pairs), 0 <= end <= tree.order.size
  claim pairs.sum(pair => near_below(tree, radius, pair, end))
    == near_among(tree.points, radius, tree.order[..end])

  if end > 0 {
    columns_add_up(tree, radius, pairs, end - 1)
    column_adds_up(tree, radius, pairs, end - 1, end - 1)
    prove pairs.sum(pair => near_below(tree, radius, pair, end))
      == pairs.sum(pair => near_below(tree, radius, pair, end - 1))
        + pairs.sum(pair => near_slot(tree, radius, pair, end - 1, end - 1))
  }
}

proof fn column_adds_up<d>(tree: SplitTree<d>, radius: F64, pairs: [NodePair], j: Int, end: Int) {
  require is_partition(tree, pairs), 0 <= end <= j < tree.order.size
  claim pairs.sum(pair => near_slot(tree, radius, pair, j, end))
    == tree.order[..end].count(a => are_near(tree.points, radius, a, tree.order[j]))

  if end > 0 {
    column_adds_up(tree, radius, pairs, j, end - 1)
    one_more_slot(tree, radius, pairs, j, end)
  }
}

proof fn one_more_slot<d>(tree: SplitTree<d>, radius: F64, pairs: [NodePair], j: Int, end: Int) {
  require 0 < end

  spec added = if slots_are_near(tree, radius, end - 1, j) {
    pairing.times_covered(tree, pairs, end - 1, j)
  } else {
    0
  }

  claim pairs.sum(pair => near_slot(tree, radius, pair, j, end))
    == pairs.sum(pair => near_slot(tree, radius, pair, j, end - 1)) + added

  if pairs.last() is some(last) { one_more_slot(tree, radius, pairs[..pairs.size - 1], j, end) }
}

proof fn in_given_order<d>(points: [[F64; d]], radius: F64, size: Int) {
  require 0 <= size <= points.size
  claim near_among(points, radius, range_list(0, size)) == range_list(0, size)
    .sum(b => range_list(0, b).count(a => distance(points[a], points[b]) <= radius))

  if size > 0 {
    in_given_order(points, radius, size - 1)
    count_same(
      range_list(0, size - 1),
      a => are_near(points, radius, a, size - 1),
      a => distance(points[a], points[size - 1]) <= radius,
    )
  }
}

proof fn none_is_near<d>(points: [[F64; d]], radius: F64, indexes: [Int]) {
  require split_tree.all_finite(points), radius < 0.0
  claim near_among(points, radius, indexes) == 0

  if indexes.last() is some(last) {
    none_is_near(points, radius, indexes[..indexes.size - 1])
    prove every a in indexes { not are_near(points, radius, a, last) } by {
      near_is_symmetric(points, radius, a, last)
    }
  }
}

proof fn near_is_symmetric<d>(points: [[F64; d]], radius: F64, a: Int, b: Int) {
  require split_tree.all_finite(points)
  claim are_near(points, radius, a, b) == are_near(points, radius, b, a)
  claim if radius < 0.0 { not are_near(points, radius, a, b) }

  if 0 <= a < points.size and 0 <= b < points.size {
    geometry.distance_is_symmetric(points[a], points[b])
  }
}

proof fn order_is_ignored<d>(points: [[F64; d]], radius: F64, one: [Int], other: [Int]) {
  require split_tree.all_finite(points), is_permutation(one, other)
  claim near_among(points, radius, one) == near_among(points, radius, other)

  // Each count is decided by a sum over its list, and the two sums have the same terms.
  proof {
    both_ways(points, radius, one)
    both_ways(points, radius, other)
  }

  prove every b in one {
    one.count(a => are_near(points, radius, a, b))
      == other.count(a => are_near(points, radius, a, b))
  }

  permutation_sum(one, other, b => other.count(a => are_near(points, radius, a, b)))
}

// Counting in both directions, and each point with itself, gives a sum that doesn't mention order.
proof fn both_ways<d>(points: [[F64; d]], radius: F64, indexes: [Int]) {
  require split_tree.all_finite(points)
  claim 2 * near_among(points, radius, indexes) + indexes.count(a => are_near(points, radius, a, a))
    == indexes.sum(b => indexes.count(a => are_near(points, radius, a, b)))

  if indexes.last() is some(last) {
    earlier = indexes[..indexes.size - 1]
    both_ways(points, radius, earlier)
    prove every b in earlier {
      indexes.count(a => are_near(points, radius, a, b))
        == earlier.count(a => are_near(points, radius, a, b))
          + Int(are_near(points, radius, b, last))
    } by {
      near_is_symmetric(points, radius, b, last)
    }

    prove earlier.sum(b => indexes.count(a => are_near(points, radius, a, b)))
      == earlier.sum(b => earlier.count(a => are_near(points, radius, a, b)))
        + earlier.count(b => are_near(points, radius, b, last))
  }
}

// What one more repeat adds.
proof fn repeat_step<d>(cover: Cover<d>, radius: F64, at: Int) {
  require 0 <= at < cover.repeats.size, 0.0 <= radius

  spec tree = cover.tree
  spec count = tree.nodes[cover.repeats[at]].point_count()
  claim near_in(tree, radius, pairing.within_each(cover.repeats[..at + 1]))
    == near_in(tree, radius, pairing.within_each(cover.repeats[..at])) + count * (count - 1) / 2

  leaf = cover.repeats[at]
  prove every j in tree.nodes[leaf].start..tree.nodes[leaf].end {
    every i in tree.nodes[leaf].start..tree.nodes[leaf].end { slots_are_near(tree, radius, i, j) }
  } by {
    geometry.distance_at_one_position(tree.nodes[leaf].bounds, tree.point(i), tree.point(j))
  }

  triangle(tree, radius, leaf, tree.order.size)
  prove slots_below(tree.nodes[leaf], tree.order.size) == count
}

// What one more cluster pair adds.
proof fn pair_step<d>(cover: Cover<d>, radius: F64, at: Int) {
  require 0 <= at < cover.pairs.size

  spec tree = cover.tree
  spec pair = cover.pairs[at]
  spec represented = tree.nodes[pair.left].point_count() * tree.nodes[pair.right].point_count()
  spec added =
    near_in(tree, radius, cover.pairs[..at + 1]) - near_in(tree, radius, cover.pairs[..at])
  claim 0 <= added <= represented
  claim if cover.gap(pair) > radius { added == 0 }
  claim if cover.reach(pair) <= radius { added == represented }

  (left, right) = (tree.nodes[pair.left], tree.nodes[pair.right])
  prove every j in right.start..right.end {
    every i in left.start..left.end {
      if slots_are_near(tree, radius, i, j) {
        not (cover.gap(pair) > radius)
      } else {
        not (cover.reach(pair) <= radius)
      }
    }
  } by {
    slots_are_bounded(cover, pair, i, j)
  }

  rectangle(tree, radius, pair, tree.order.size)
}

spec fn all_are<d>(tree: SplitTree<d>, radius: F64, pair: NodePair, is_near: Bool) -> Bool {
  require pair.left < tree.nodes.size, pair.right < tree.nodes.size

  every j in tree.nodes[pair.right].start..tree.nodes[pair.right].end {
    every i in tree.nodes[pair.left].start..tree.nodes[pair.left].end {
      slots_are_near(tree, radius, i, j) == is_near
    }
  }
}

proof fn column<d>(tree: SplitTree<d>, radius: F64, pair: NodePair, j: Int, end: Int) {
  require pair.left < tree.nodes.size, pair.right < tree.nodes.size

  spec covered = if tree.has_slot(pair.right, j) {
    slots_below(tree.nodes[pair.left], end)
  } else {
    0
  }

  claim 0 <= near_slot(tree, radius, pair, j, end) <= covered
  claim if all_are(tree, radius, pair, false) { near_slot(tree, radius, pair, j, end) == 0 }
  claim if all_are(tree, radius, pair, true) { near_slot(tree, radius, pair, j, end) == covered }

  if end > 0 { column(tree, radius, pair, j, end - 1) }
}

proof fn rectangle<d>(tree: SplitTree<d>, radius: F64, pair: NodePair, end: Int) {
  require pairing.are_apart(tree, pair)

  spec covered = tree.nodes[pair.left].point_count() * slots_below(tree.nodes[pair.right], end)
  claim 0 <= near_below(tree, radius, pair, end) <= covered
  claim if all_are(tree, radius, pair, false) { near_below(tree, radius, pair, end) == 0 }
  claim if all_are(tree, radius, pair, true) { near_below(tree, radius, pair, end) == covered }

  if end > 0 {
    rectangle(tree, radius, pair, end - 1)
    column(tree, radius, pair, end - 1, end - 1)
  }
}

proof fn triangle<d>(tree: SplitTree<d>, radius: F64, leaf: NodeId, end: Int) {
  require leaf < tree.nodes.size, all_are(tree, radius, pairing.within(leaf), true)

  spec count = slots_below(tree.nodes[leaf], end)
  claim 2 * near_below(tree, radius, pairing.within(leaf), end) == count * (count - 1)

  if end > 0 {
    triangle(tree, radius, leaf, end - 1)
    column(tree, radius, pairing.within(leaf), end - 1, end - 1)
  }
}
