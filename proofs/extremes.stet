// Lemmas for the closest pair and the diameter.

part of allpairs

// Two points are either a repeat, or between the gap and the reach of some pair.
spec fn is_bounded<d>(cover: Cover<d>, length: F64) -> Bool {
  (length == 0.0 and cover.repeats.size > 0)
    or any pair in cover.pairs { 0.0 <= cover.gap(pair) <= length <= cover.reach(pair) }
}

proof fn every_distance_is_bounded<d>(cover: Cover<d>) {
  spec points = cover.tree.points
  claim every b in 0..points.size {
    every a in 0..b { is_bounded(cover, distance(points[a], points[b])) }
  } by {
    (i, j) = (slot_of(cover.tree, a), slot_of(cover.tree, b))
    geometry.distance_is_symmetric(points[a], points[b])
    slot_distance_is_bounded(cover, min(i, j), max(i, j))
  }

  claim if points.size >= 2 { cover.repeats.size > 0 or cover.pairs.size > 0 }

  if points.size >= 2 { slot_distance_is_bounded(cover, 0, 1) }
}

proof fn slot_distance_is_bounded<d>(cover: Cover<d>, i: Int, j: Int) {
  require 0 <= i < j < cover.tree.order.size
  claim is_bounded(cover, distance(cover.tree.point(i), cover.tree.point(j)))

  tree = cover.tree
  if cover.pairs.first_where(pair => pairing.covers(tree, pair, i, j)) is some(pair) {
    slots_are_bounded(cover, pair, i, j)
  } else {
    prove pairing.times_covered(tree, pairing.within_each(cover.repeats), i, j) == 1
    if cover.repeats.first_where(id => pairing.covers(tree, pairing.within(id), i, j)) is some(id) {
      geometry.distance_at_one_position(tree.nodes[id].bounds, tree.point(i), tree.point(j))
    }
  }
}

proof fn slots_make_a_link<d>(cover: Cover<d>, i: Int, j: Int) {
  require 0 <= i < j < cover.tree.order.size

  spec link = cover.link(cover.tree.order[i], cover.tree.order[j])
  claim is_link(cover.tree.points, link)
  claim link.distance == distance(cover.tree.point(i), cover.tree.point(j))

  geometry.distance_is_symmetric(cover.tree.point(i), cover.tree.point(j))
}

proof fn repeat_is_a_link<d>(cover: Cover<d>, leaf: NodeId) {
  require split_tree.is_repeat(cover.tree, leaf)

  spec link = cover.link(cover.tree.members(leaf)[0], cover.tree.members(leaf)[1])
  claim is_link(cover.tree.points, link) and link.distance == 0.0

  node = cover.tree.nodes[leaf]
  geometry.distance_at_one_position(
    node.bounds,
    cover.tree.point(node.start),
    cover.tree.point(node.start + 1),
  )
}

proof fn every_pair_has_a_link<d>(cover: Cover<d>) {
  claim every pair in cover.pairs {
    is_link(cover.tree.points, cover.link_across(pair))
      and 0.0 <= cover.gap(pair) <= cover.link_across(pair).distance <= cover.reach(pair)
  } by {
    (i, j) = (cover.tree.nodes[pair.left].start, cover.tree.nodes[pair.right].start)
    slots_make_a_link(cover, i, j)
    slots_are_bounded(cover, pair, i, j)
  }
}

proof fn least_gap_is_a_distance<d>(cover: Cover<d>, nearest: NodePair) {
  require cover.repeats.size == 0, pairing.is_kept(cover.tree, nearest, cover.separation)
  require every pair in cover.pairs { cover.gap(nearest) <= cover.gap(pair) }
  claim cover.link_across(nearest).distance <= cover.gap(nearest)

  tree = cover.tree
  (left, right) = (tree.nodes[nearest.left], tree.nodes[nearest.right])
  if left.is_leaf() and right.is_leaf() {
    slots_make_a_link(cover, left.start, right.start)
    geometry.gap_of_positions(
      left.bounds,
      right.bounds,
      tree.point(left.start),
      tree.point(right.start),
    )
  } else {
    // This can't happen. Two points of the larger cluster would be in a pair with a smaller gap.
    id = if not left.is_leaf() { nearest.left } else { nearest.right }
    start = tree.nodes[id].start
    pairing.gap_exceeds_inside(tree, nearest, cover.separation, id, start, start + 1)
    slot_distance_is_bounded(cover, start, start + 1)
  }
}
