// Why the brackets are narrow: a pair reaches no farther than its gap, widened.

part of allpairs

proof fn pair_is_narrow<d>(cover: Cover<d>, at: Int) {
  spec extent = cover.measures.extents[at]

  require is_moderate(cover.tree.points), 0 <= at < cover.pairs.size

  claim 0.0 <= extent.gap <= 1e22, extent.reach <= widened(extent.gap, cover.separation)

  (tree, pair) = (cover.tree, cover.pairs[at])
  (left, right) = (tree.nodes[pair.left].bounds, tree.nodes[pair.right].bounds)
  split_tree.box_is_moderate(tree, pair.left)
  geometry.reach_is_limited(left, right)
  pairing.gap_exceeds_widths(tree, pair, cover.separation)
  widths_are_a_share(extent.gap, left.width(), right.width(), extent.reach, cover.separation)
}

// What's small compared with `whole`, by this separation, is at most half of 2 / separation of it.
proof fn is_a_share(part: F64, whole: F64, separation: F64) {
  spec share = 2.0 / separation

  require 0.0 <= part <= 1e22,
    0.0 <= whole <= 1e22,
    1.0 <= separation,
    separation.is_finite(),
    part * separation <= whole

  claim 0.0 <= share <= 2.0, part <= whole * (0.5 * share + 1e-14) + 1e-40

  prove 0.0 <= share <= 2.0
}

proof fn widths_are_a_share(gap: F64, left: F64, right: F64, reach: F64, separation: F64) {
  require 0.0 <= gap <= 1e22,
    0.0 <= left <= 1e22,
    0.0 <= right <= 1e22,
    1.0 <= separation,
    separation.is_finite()
  require left * separation <= gap, right * separation <= gap
  require reach <= (gap + (left + right)) * (1.0 + 2e-10) + 5e-26
  claim reach <= widened(gap, separation)

  is_a_share(left, gap, separation)
  is_a_share(right, gap, separation)
}

proof fn widened_grows(shorter: F64, longer: F64, separation: F64) {
  require 0.0 <= shorter <= longer, 1.0 <= separation, separation.is_finite()
  claim 0.0 <= widened(shorter, separation) <= widened(longer, separation)

  factor = (1.0 + 2.0 / separation) * (1.0 + 1e-9)
  geometry.product_grows(shorter, longer, factor)
}

// Every pair that may be within one radius is surely within the other.
proof fn doubt_is_narrow<d>(cover: Cover<d>, inner: F64, outer: F64) {
  require is_moderate(cover.tree.points), 0.0 <= inner, widened(inner, cover.separation) <= outer
  claim 0.0 <= outer and cover.plain_count(inner).1 <= cover.plain_count(outer).0

  widened_grows(inner, inner, cover.separation)
  first_pairs_are_narrow(cover, inner, outer, cover.pairs.size)
}

proof fn first_pairs_are_narrow<d>(cover: Cover<d>, inner: F64, outer: F64, end: Int) {
  require is_moderate(cover.tree.points),
    widened(inner, cover.separation) <= outer,
    0 <= end <= cover.pairs.size
  claim cover.query(inner).below(:gap, end) <= cover.query(outer).below(:reach, end)

  if end > 0 {
    first_pairs_are_narrow(cover, inner, outer, end - 1)
    pair_is_narrow(cover, end - 1)
    gap = cover.measures.extents[end - 1].gap
    if gap <= inner { widened_grows(gap, inner, cover.separation) }
  }
}

proof fn count_is_narrow<d>(cover: Cover<d>, radius: F64) {
  spec (points, separation) = (cover.tree.points, cover.separation)

  require is_moderate(points), 0.0 <= radius

  claim cover.plain_count(radius).1 <= true_count(points, widened(radius, separation))
  claim every inner: F64 {
    if 0.0 <= inner and widened(inner, separation) <= radius {
      true_count(points, inner) <= cover.plain_count(radius).0
    }
  } by {
    doubt_is_narrow(cover, inner, radius)
  }

  widened_grows(radius, radius, separation)
}

// The far pair is at least as far apart as any pair's gap, and the upper bound is some pair's
// reach.
proof fn diameter_is_narrow<d>(cover: Cover<d>, far: F64, at_most: F64) {
  spec extents = cover.measures.extents

  require is_moderate(cover.tree.points), 0.0 <= far, every extent in extents { extent.gap <= far }
  require at_most == 0.0
    or any group in cover.measures.groups { identical(at_most, group.greatest_reach) }

  claim at_most <= widened(far, cover.separation)

  prove every at, extent in extents { extent.reach <= widened(far, cover.separation) } by {
    pair_is_narrow(cover, at)
    widened_grows(extent.gap, far, cover.separation)
  }

  prove every at, group in cover.measures.groups {
    group.greatest_reach <= widened(far, cover.separation)
  } by {
    measures.group_has_its_reach(cover.measures, cover.tree.spans, cover.pairs, at)
  }
}
