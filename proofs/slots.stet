// Carries facts about the tree's slots over to the indexes that callers see.

part of allpairs

spec fn slot_of<d>(tree: SplitTree<d>, index: Int) -> Int {
  require 0 <= index < tree.points.size
  claim 0 <= result < tree.order.size and tree.order[result] == index
  claim identical(tree.point(result), tree.points[index])

  order_is_a_numbering(tree)
  prove tree.order.has(index)
  tree.order.find(index) else 0
}

proof fn order_is_a_numbering<d>(tree: SplitTree<d>) {
  claim tree.order.size == tree.points.size
  claim every index in tree.order { 0 <= index < tree.points.size }
  claim every index in 0..tree.points.size { tree.order.has(index) }
  claim every j in 0..tree.order.size {
    every i in 0..j { tree.order[i] != tree.order[j] }
  }
}

proof fn membership<d>(tree: SplitTree<d>, id: NodeId, slot: Int) {
  require id < tree.nodes.size, 0 <= slot < tree.order.size
  claim tree.members(id).has(tree.order[slot]) == tree.has_slot(id, slot)
}

proof fn member_has_slot<d>(tree: SplitTree<d>, id: NodeId, index: Int) {
  require id < tree.nodes.size, tree.members(id).has(index)
  claim 0 <= index < tree.points.size and tree.has_slot(id, slot_of(tree, index))
}

proof fn slots_covered_once<d>(cover: Cover<d>, i: Int, j: Int) {
  require 0 <= i <= j < cover.tree.order.size
  claim pairing.times_covered(cover.tree, cover.pairs, i, j)
    == Int(cover.tree.point(i) != cover.tree.point(j))

  tree = cover.tree
  if tree.point(i) != tree.point(j) {
    prove tree.nodes[0].bounds.holds(tree.point(i))
    prove i < j
    prove every id in cover.repeats { not pairing.covers(tree, pairing.within(id), i, j) }
    prove pairing.times_covered(tree, pairing.within_each(cover.repeats), i, j) == 0
  } else {
    prove every pair in cover.pairs { not pairing.covers(tree, pair, i, j) }
  }
}

proof fn slots_are_bounded<d>(cover: Cover<d>, pair: NodePair, i: Int, j: Int) {
  require pairing.covers(cover.tree, pair, i, j)
  claim 0.0
    <= cover.gap(pair)
    <= distance(cover.tree.point(i), cover.tree.point(j))
    <= cover.reach(pair)

  tree = cover.tree
  geometry.boxes_bound_distance(
    tree.nodes[pair.left].bounds,
    tree.nodes[pair.right].bounds,
    tree.point(i),
    tree.point(j),
  )
}
