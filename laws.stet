// What's true of every cover's cluster pairs, in terms of its public methods.

part of allpairs

// Two points at different positions are in exactly one cluster pair, with one on each side. Two at
// the same position are in none.
pub proof fn represented_once<d>(cover: Cover<d>, a: Int, b: Int) {
  require 0 <= a < cover.points().size, 0 <= b < cover.points().size
  claim range_list(0, cover.pair_count()).count(at => represents(cover.pair(at), a, b))
    == Int(cover.points()[a] != cover.points()[b])

  (i, j) = (slot_of(cover.tree, a), slot_of(cover.tree, b))
  prove every at in 0..cover.pairs.size {
    represents(cover.pair(at), a, b)
      == pairing.covers(cover.tree, cover.pairs[at], min(i, j), max(i, j))
  } by {
    pair = cover.pairs[at]

    // A point is in a cluster just if its slot is in that node's range.
    membership(cover.tree, pair.left, i)
    membership(cover.tree, pair.left, j)
    membership(cover.tree, pair.right, i)
    membership(cover.tree, pair.right, j)
  }

  slots_covered_once(cover, min(i, j), max(i, j))
}

// A pair's bounds hold for any two points that it represents.
pub proof fn within_bounds<d>(cover: Cover<d>, at: Int, a: Int, b: Int) {
  require 0 <= at < cover.pair_count(), cover.pair(at).left.has(a), cover.pair(at).right.has(b)
  claim 0 <= a < cover.points().size
    and 0 <= b < cover.points().size
    and cover.pair(at).min_distance
      <= distance(cover.points()[a], cover.points()[b])
      <= cover.pair(at).max_distance

  // Each point has a slot in its node, and so lies in that node's box.
  member_has_slot(cover.tree, cover.pairs[at].left, a)
  member_has_slot(cover.tree, cover.pairs[at].right, b)
  slots_are_bounded(cover, cover.pairs[at], slot_of(cover.tree, a), slot_of(cover.tree, b))
}

// The gap between two clusters is at least `separation` times any distance inside either.
pub proof fn well_separated<d>(cover: Cover<d>, at: Int, a: Int, b: Int) {
  require 0 <= at < cover.pair_count()
  require (cover.pair(at).left.has(a) and cover.pair(at).left.has(b))
    or (cover.pair(at).right.has(a) and cover.pair(at).right.has(b))
  claim 0 <= a < cover.points().size
    and 0 <= b < cover.points().size
    and distance(cover.points()[a], cover.points()[b]) * cover.separation
      <= cover.pair(at).min_distance

  pair = cover.pairs[at]
  id = if cover.pair(at).left.has(a) and cover.pair(at).left.has(b) {
    pair.left
  } else {
    pair.right
  }

  // Both points lie in that one node's box.
  member_has_slot(cover.tree, id, a)
  member_has_slot(cover.tree, id, b)
  pairing.gap_exceeds_inside(
    cover.tree,
    pair,
    cover.separation,
    id,
    slot_of(cover.tree, a),
    slot_of(cover.tree, b),
  )
}

// A pair's two bounds are within a factor of 1 + 2 / separation.
pub proof fn narrow_bounds<d>(cover: Cover<d>, at: Int) {
  require is_moderate(cover.points()), 0 <= at < cover.pair_count()
  claim 0.0 <= cover.pair(at).min_distance <= 1e22
  claim cover.pair(at).max_distance <= widened(cover.pair(at).min_distance, cover.separation)

  pair_is_narrow(cover, at)
}

pub spec fn represents(pair: ClusterPair, a: Int, b: Int) -> Bool {
  (pair.left.has(a) and pair.right.has(b)) or (pair.left.has(b) and pair.right.has(a))
}
