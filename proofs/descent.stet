// Why `descend` finds `all_pairs`, and why those represent every two positions once.

part of pairing

// The pairs that these lead to.
pub spec fn expanded<d>(tree: SplitTree<d>, separation: F64, pairs: [NodePair]) -> [NodePair] {
  pairs.flat_map(pair => pairs_for(tree, separation, pair))
}

// The same for a stack, whose last pair comes first.
spec fn stacked<d>(tree: SplitTree<d>, separation: F64, pending: [NodePair]) -> [NodePair] {
  last = pending.last() else return []
  pairs_for(tree, separation, last) + stacked(tree, separation, pending[..pending.size - 1])
}

spec fn is_seed<d>(tree: SplitTree<d>, separation: F64, light: Int, pair: NodePair) -> Bool {
  is_open(tree, pair) and (weight(tree.spans, pair) <= light or is_final(tree, separation, pair))
}

spec fn work_in<d>(tree: SplitTree<d>, pairs: [NodePair]) -> Int {
  claim result >= 0

  pairs.sum(pair => max(2 * weight(tree.spans, pair) - 1, 0))
}

proof fn one_more_expanded<d>(
  tree: SplitTree<d>,
  separation: F64,
  pairs: [NodePair],
  pair: NodePair,
) {
  claim expanded(tree, separation, pairs + [pair])
    == expanded(tree, separation, pairs) + pairs_for(tree, separation, pair)
}

proof fn stack_grows<d>(
  tree: SplitTree<d>,
  separation: F64,
  pending: [NodePair],
  parts: [NodePair],
) {
  claim stacked(tree, separation, pending + parts.reversed())
    == expanded(tree, separation, parts) + stacked(tree, separation, pending)
  claim work_in(tree, pending + parts.reversed()) == work_in(tree, pending) + work_in(tree, parts)

  if parts.size > 0 { stack_grows(tree, separation, pending, parts[1..]) }
}

proof fn parts_are_lighter<d>(tree: SplitTree<d>, separation: F64, pair: NodePair) {
  require is_open(tree, pair), not is_final(tree, separation, pair)

  spec parts = parts_of(tree, pair)
  claim every part in parts {
    is_open(tree, part) and 0 < weight(tree.spans, part) < weight(tree.spans, pair)
  }

  claim parts.sum(part => weight(tree.spans, part)) <= weight(tree.spans, pair)

  wider_has_halves(tree, separation, pair)
  split_tree.node_is_numbered(tree, pair.left)
  split_tree.node_is_numbered(tree, pair.right)
  (left, right) = (tree.nodes[pair.left], tree.nodes[pair.right])
  if pair.left == pair.right {
    if not left.is_leaf() {
      (a, b) = (tree.spans[left.first_half].count, tree.spans[left.first_half + 1].count)
      prove weight(tree.spans, pair) == (a + b) * (a + b)
      prove weight(tree.spans, parts[0]) == a * a > 0,
        weight(tree.spans, parts[1]) == a * b > 0,
        weight(tree.spans, parts[2]) == b * b > 0
    }
  } else {
    (wider, other) = if left.width >= right.width { (left, right) } else { (right, left) }
    (a, b, c) = (
      tree.spans[wider.first_half].count,
      tree.spans[wider.first_half + 1].count,
      other.end - other.start,
    )
    prove weight(tree.spans, pair) == (a + b) * c
    prove weight(tree.spans, parts[0]) == a * c > 0, weight(tree.spans, parts[1]) == b * c > 0
  }
}

pub proof fn wider_has_halves<d>(tree: SplitTree<d>, separation: F64, pair: NodePair) {
  require is_open(tree, pair), not is_final(tree, separation, pair)

  spec left = tree.nodes[pair.left]
  spec right = tree.nodes[pair.right]
  claim if pair.left != pair.right {
    if left.width >= right.width { not left.is_leaf() } else { not right.is_leaf() }
  }

  split_tree.only_a_leaf_has_no_width(tree, pair.left)
  split_tree.only_a_leaf_has_no_width(tree, pair.right)
}

pub proof fn weight_is_bounded<d>(tree: SplitTree<d>, pair: NodePair) {
  require pair.left < tree.nodes.size, pair.right < tree.nodes.size
  claim 0 < weight(tree.spans, pair) <= 1 << 62
  claim weight(tree.spans, pair)
    == tree.nodes[pair.left].point_count() * tree.nodes[pair.right].point_count()

  split_tree.node_is_numbered(tree, pair.right)
}

proof fn pair_is_split<d>(tree: SplitTree<d>, separation: F64, pair: NodePair) {
  require is_open(tree, pair)

  spec parts = parts_of(tree, pair)
  claim if is_final(tree, separation, pair) {
    pairs_for(tree, separation, pair) == [pair]
  } else {
    pairs_for(tree, separation, pair) == expanded(tree, separation, parts)
      and (every part in parts { is_open(tree, part) })
      and work_in(tree, parts) < work_in(tree, [pair])
  }

  weight_is_bounded(tree, pair)
  unfold pairs_for(tree, separation, pair)
  if not is_final(tree, separation, pair) { parts_are_lighter(tree, separation, pair) }
}

// Every pair that's found is final, and together they weigh no more than the one they came from.
pub proof fn pairs_are_final<d>(tree: SplitTree<d>, separation: F64, pair: NodePair) {
  require is_open(tree, pair)
  decreases weight(tree.spans, pair)

  spec found = pairs_for(tree, separation, pair)
  claim every each_pair in found { is_final(tree, separation, each_pair) }
  claim found.size
    <= found.sum(each_pair => weight(tree.spans, each_pair))
    <= weight(tree.spans, pair)
  claim if pair.left != pair.right { found.size > 0 }

  weight_is_bounded(tree, pair)
  unfold pairs_for(tree, separation, pair)
  if not is_final(tree, separation, pair) {
    parts = parts_of(tree, pair)
    parts_are_lighter(tree, separation, pair)
    if parts.size >= 2 {
      pairs_are_final(tree, separation, parts[0])
      pairs_are_final(tree, separation, parts[1])
    }

    if parts.size == 3 { pairs_are_final(tree, separation, parts[2]) }
    parts_are_in_order(tree, separation, pair)
  }
}

pub proof fn two_nodes_lead_to<d>(tree: SplitTree<d>, separation: F64, pair: NodePair) {
  require is_open(tree, pair), pair.left != pair.right

  spec found = pairs_for(tree, separation, pair)
  spec parts = parts_of(tree, pair)
  claim if is_final(tree, separation, pair) {
    found == [pair]
  } else {
    found.size > 1
      and parts.size == 2
      and is_open(tree, parts[0])
      and is_open(tree, parts[1])
      and found == pairs_for(tree, separation, parts[0]) + pairs_for(tree, separation, parts[1])
  }

  if not is_final(tree, separation, pair) {
    parts_are_lighter(tree, separation, pair)
    parts_are_in_order(tree, separation, pair)
  }
}

pub proof fn parts_are_in_order<d>(tree: SplitTree<d>, separation: F64, pair: NodePair) {
  require is_open(tree, pair), not is_final(tree, separation, pair)
  claim if pair.left != pair.right {
    every part in parts_of(tree, pair) { part.left < part.right }
  }

  wider_has_halves(tree, separation, pair)
  split_tree.node_is_numbered(tree, pair.left)
}

// Two slots that a pair has are in just one of the pairs that it leads to, unless they share a
// position.
proof fn covered_once<d>(tree: SplitTree<d>, separation: F64, pair: NodePair, i: Int, j: Int) {
  require is_open(tree, pair), i < j
  decreases weight(tree.spans, pair)
  claim times_covered(tree, pairs_for(tree, separation, pair), i, j)
    == Int(covers(tree, pair, i, j) and (pair.left != pair.right or tree.point(i) != tree.point(j)))

  if is_final(tree, separation, pair) { return }

  parts = parts_of(tree, pair)
  parts_are_lighter(tree, separation, pair)
  split_tree.node_is_numbered(tree, pair.left)
  split_tree.node_is_numbered(tree, pair.right)
  if parts.size >= 2 {
    covered_once(tree, separation, parts[0], i, j)
    covered_once(tree, separation, parts[1], i, j)
  }

  if parts.size == 3 {
    covered_once(tree, separation, parts[2], i, j)
    if covers(tree, parts[1], i, j) { split_tree.halves_differ(tree, pair.left, i, j) }
  }

  if parts.size == 0 and covers(tree, pair, i, j) {
    split_tree.leaf_is_one_position(tree, pair.left, i, j)
  }
}

pub proof fn all_pairs_are_final<d>(tree: SplitTree<d>, separation: F64) {
  spec pairs = all_pairs(tree, separation)
  claim every pair in pairs { is_final(tree, separation, pair) and is_open(tree, pair) }
  claim pairs.size <= total_weight(tree.spans, pairs) <= 1 << 62

  if tree.nodes.size > 0 { pairs_are_final(tree, separation, within(0)) }
}

pub proof fn all_pairs_are_complete<d>(tree: SplitTree<d>, separation: F64, repeats: [NodeId]) {
  require split_tree.are_repeats(tree, repeats)

  spec pairs = all_pairs(tree, separation)
  claim is_complete(tree, pairs, repeats, separation)

  if tree.nodes.size == 0 {
    unfold pairs_for(tree, separation, within(0))
    return
  }

  pairs_are_final(tree, separation, within(0))
  prove every j in 0..tree.order.size {
    every i in 0..j {
      times_covered(tree, pairs, i, j) == Int(tree.point(i) != tree.point(j))
    }
  } by {
    covered_once(tree, separation, within(0), i, j)
  }

  prove every pair in pairs { is_kept(tree, pair, separation) } by {
    unfold is_final(tree, separation, pair)
    split_tree.node_is_numbered(tree, pair.right)
    prove every i in tree.nodes[pair.left].start..tree.nodes[pair.left].end {
      every j in tree.nodes[pair.right].start..tree.nodes[pair.right].end {
        tree.point(i) != tree.point(j)
      }
    } by {
      prove times_covered(tree, pairs, i, j) > 0
    }
  }

  prove every j in 0..tree.order.size {
    every i in 0..j {
      times_covered(tree, within_each(repeats), i, j) == Int(tree.point(i) == tree.point(j))
    }
  } by {
    prove times_covered(tree, within_each(repeats), i, j)
      == repeats.count(id => tree.has_slot(id, i) and tree.has_slot(id, j))
  }
}
