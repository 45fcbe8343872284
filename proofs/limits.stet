// Why comparing a gap's square with two limits gives the same answer as `is_well_separated`.

part of pairing

spec fn has_a_limit<d>(node: Node<d>, separation: F64) -> Bool {
  node.is_leaf() or can_square(clearance<d>(node.width, separation))
}

pub spec fn is_limit<d>(node: Node<d>, separation: F64, limit: F64) -> Bool {
  opaque

  if node.is_leaf() { return limit == -1.0 }
  has_a_limit(node, separation) and is_last_square(clearance<d>(node.width, separation), limit)
}

spec fn is_last_square(needed: F64, limit: F64) -> Bool {
  0.0 <= limit and every square: F64 {
    if 0.0 <= square { (square <= limit) == (square.sqrt() <= needed) }
  }
}

proof fn square_is_in_range(needed: F64) {
  require geometry.is_plain(needed)
  claim 0.0 < needed * needed <= 1e271

  geometry.square_grows(1e-135, needed)
}

proof fn limit_is_last(needed: F64, bits: u64) {
  spec limit = F64.from_bits(bits)

  require bits < F64.infinity().bits(),
    limit.sqrt() <= needed,
    not (F64.from_bits(bits + 1).sqrt() <= needed)

  claim is_last_square(needed, limit)
}

proof fn clearance_grows<d>(narrower: F64, wider: F64, separation: F64) {
  require 0.0 <= narrower <= wider, 1.0 <= separation, separation.is_finite()
  claim clearance<d>(narrower, separation) <= clearance<d>(wider, separation)

  (a, b, margin) =
    (narrower + 2.0 * least_float, wider + 2.0 * least_float, 1.0 + F64(d + 8) * F64.epsilon())
  geometry.product_grows(a, b, margin)
}

proof fn can_square_between<d>(least: F64, width: F64, greatest: F64, separation: F64) {
  require 0.0 <= least <= width <= greatest, 1.0 <= separation, separation.is_finite()
  require can_square(clearance<d>(least, separation)),
    can_square(clearance<d>(greatest, separation))
  claim can_square(clearance<d>(width, separation))

  clearance_grows<d>(least, width, separation)
  clearance_grows<d>(width, greatest, separation)
  geometry.product_grows(clearance<d>(width, separation), clearance<d>(greatest, separation), 2.0)
}

pub proof fn limits_decide<d>(
  tree: SplitTree<d>,
  separation: F64,
  pair: NodePair,
  left_limit: F64,
  right_limit: F64,
) {
  spec left = tree.nodes[pair.left]
  spec right = tree.nodes[pair.right]
  spec square = geometry.gap_square(left.bounds, right.bounds, d)

  require is_open(tree, pair), pair.left != pair.right, 1.0 <= separation, separation.is_finite()
  require is_limit(left, separation, left_limit), is_limit(right, separation, right_limit)

  claim identical(square, geometry.gap_square(right.bounds, left.bounds, d))
  claim is_final(tree, separation, pair) != (square <= geometry.larger(left_limit, right_limit))
  claim is_final(tree, separation, pair) != (square <= geometry.larger(right_limit, left_limit))

  split_tree.only_a_leaf_has_no_width(tree, pair.left)
  split_tree.only_a_leaf_has_no_width(tree, pair.right)
  geometry.gap_by_square(left.bounds, right.bounds, 1.0)
  unfold is_final(tree, separation, pair)
  limit_decides(left, separation, left_limit, left.bounds, right.bounds)
  limit_decides(right, separation, right_limit, left.bounds, right.bounds)
  if left.width > right.width {
    clearance_grows<d>(right.width, left.width, separation)
  } else {
    clearance_grows<d>(left.width, right.width, separation)
  }
}

proof fn limit_decides<d>(node: Node<d>, separation: F64, limit: F64, a: Bounds<d>, b: Bounds<d>) {
  require is_limit(node, separation, limit), a.is_valid(), b.is_valid()
  claim not limit.is_nan()
  claim (geometry.gap_square(a, b, d) <= limit)
    == (not node.is_leaf() and not (geometry.gap(a, b) > clearance<d>(node.width, separation)))

  unfold is_limit(node, separation, limit)
  geometry.gap_by_square(
    a,
    b,
    if node.is_leaf() { 1.0 } else { clearance<d>(node.width, separation) },
  )
}
