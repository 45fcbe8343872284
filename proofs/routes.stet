// A route between any two points, found as the comment on `stretch_at` describes.

part of allpairs

spec fn has_point<d>(cover: Cover<d>, a: Int) -> Bool { 0 <= a < cover.tree.points.size }

spec fn Cover.between<d>(self, a: Int, b: Int) -> F64 {
  opaque

  if has_point(self, a) and has_point(self, b) {
    distance(@tree.points[a], @tree.points[b])
  } else {
    0.0
  }
}

// A whole number that's smaller for a shorter distance.
spec fn rank_of(length: F64) -> Int {
  if length > 0.0 { length.bits() } else { 0 }
}

// A link, and which of its ends is nearer to each of two points.
spec data Crossing { at: Int, near: Int, far: Int }

// The crossing's link is the one across the cluster pair that represents these two points.
spec fn Cover.is_crossing<d>(self, links: [Link], a: Int, b: Int, crossing: Crossing) -> Bool {
  Crossing { at, near, far } = crossing
  0 <= at < min(@pairs.size, links.size)
    and has_ends(links[at], near, far)
    and (are_across(@pair(at), a, near, far, b) or are_across(@pair(at), b, far, near, a))
}

spec fn are_across(pair: ClusterPair, a: Int, near: Int, far: Int, b: Int) -> Bool {
  pair.left.has(a) and pair.left.has(near) and pair.right.has(far) and pair.right.has(b)
}

spec fn Cover.crossing<d>(self, links: [Link], a: Int, b: Int) -> Crossing {
  opaque

  require is_network(self, links),
    has_point(self, a),
    has_point(self, b),
    @tree.points[a] != @tree.points[b]
  claim @is_crossing(links, a, b, result)

  proof represented_once(self, a, b)
  proof unfold is_network(self, links)

  at = range_list(0, @pairs.size).first_where(at => represents(@pair(at), a, b)) else never
  (pair, link) = (@pair(at), links[at])
  is_from_left = pair.left.has(link.from) and pair.right.has(link.to)
  is_a_left = pair.left.has(a) and pair.right.has(b)
  if is_from_left == is_a_left {
    Crossing { at, near: link.from, far: link.to }
  } else {
    Crossing { at, near: link.to, far: link.from }
  }
}

// Each end of the route spans much less than the whole, and its link isn't much longer.
proof fn crossing_is_short<d>(cover: Cover<d>, links: [Link], a: Int, b: Int, crossing: Crossing) {
  spec (at, near, far) = (crossing.at, crossing.near, crossing.far)
  spec (gap, reach) = (cover.pair(at).min_distance, cover.pair(at).max_distance)

  require cover.is_crossing(links, a, b, crossing)

  claim has_point(cover, near), has_point(cover, far)
  claim 0.0 <= gap <= cover.between(a, b), gap <= cover.between(near, far) <= reach
  claim 0.0 <= cover.between(a, near) < cover.between(a, b),
    cover.between(a, near) * cover.separation <= gap
  claim 0.0 <= cover.between(far, b) < cover.between(a, b),
    cover.between(far, b) * cover.separation <= gap

  if are_across(cover.pair(at), a, near, far, b) {
    sides_are_short(cover, at, a, near, far, b)
  } else {
    sides_are_short(cover, at, b, far, near, a)
    between_is_symmetric(cover, a, b)
    between_is_symmetric(cover, a, near)
    between_is_symmetric(cover, near, far)
    between_is_symmetric(cover, far, b)
  }
}

proof fn between_is_symmetric<d>(cover: Cover<d>, a: Int, b: Int) {
  require has_point(cover, a), has_point(cover, b)
  claim 0.0 <= cover.between(a, b) == cover.between(b, a)
  claim cover.between(a, b) == distance(cover.tree.points[a], cover.tree.points[b])
  claim cover.between(a, b) * cover.separation == cover.between(b, a) * cover.separation

  geometry.distance_is_symmetric(cover.tree.points[a], cover.tree.points[b])
}

proof fn sides_are_short<d>(cover: Cover<d>, at: Int, a: Int, near: Int, far: Int, b: Int) {
  spec (gap, reach) = (cover.pair(at).min_distance, cover.pair(at).max_distance)

  require 0 <= at < cover.pairs.size, are_across(cover.pair(at), a, near, far, b)

  claim has_point(cover, a), has_point(cover, near), has_point(cover, far), has_point(cover, b)
  claim 0.0 <= gap <= cover.between(a, b), gap <= cover.between(near, far) <= reach
  claim 0.0 <= cover.between(a, near) < cover.between(a, b),
    cover.between(a, near) * cover.separation <= gap
  claim 0.0 <= cover.between(far, b) < cover.between(a, b),
    cover.between(far, b) * cover.separation <= gap

  within_bounds(cover, at, a, b)
  within_bounds(cover, at, near, far)
  well_separated(cover, at, a, near)
  well_separated(cover, at, far, b)
  measures.pair_has_an_extent(cover.tree, cover.pairs[at])
  inside_is_nearer(cover, at, cover.pairs[at].left, a, near, a, b)
  inside_is_nearer(cover, at, cover.pairs[at].right, far, b, a, b)
}

// Two points in one cluster of a pair are nearer than any two across it.
proof fn inside_is_nearer<d>(cover: Cover<d>, at: Int, id: NodeId, p: Int, q: Int, a: Int, b: Int) {
  spec (tree, pair) = (cover.tree, cover.pairs[at])

  require 0 <= at < cover.pairs.size, id == pair.left or id == pair.right
  require tree.members(id).has(p),
    tree.members(id).has(q),
    tree.members(pair.left).has(a),
    tree.members(pair.right).has(b)
  require has_point(cover, p), has_point(cover, q), has_point(cover, a), has_point(cover, b)

  claim 0.0 <= distance(tree.points[p], tree.points[q]) < distance(tree.points[a], tree.points[b])

  member_has_slot(tree, pair.left, a)
  member_has_slot(tree, pair.right, b)
  geometry.distance_is_symmetric(tree.points[p], tree.points[q])
  if tree.nodes[id].is_leaf() {
    split_tree.node_is_valid(tree, id)
    geometry.distance_at_one_position(
      tree.nodes[id].bounds,
      tree.point(slot_of(tree, p)),
      tree.point(slot_of(tree, q)),
    )
    geometry.distance_is_positive(tree.points[a], tree.points[b])
  } else {
    pairing.gap_exceeds_inside(tree, pair, cover.separation, id, slot_of(tree, p), slot_of(tree, q))
    slots_are_bounded(cover, pair, slot_of(tree, a), slot_of(tree, b))
  }
}

// Goes from a point of a leaf to its first, or back.
spec fn route_in_leaf<d>(cover: Cover<d>, links: [Link], leaf: NodeId, slot: Int) -> Route {
  opaque

  spec tree = cover.tree

  require is_network(cover, links),
    cover.repeats.has(leaf),
    tree.has_slot(leaf, slot),
    slot < tree.order.size

  spec (first, own) = (tree.order[tree.nodes[leaf].start], tree.order[slot])
  claim result.joins(links, first, own),
    result.joins(links, own, first),
    result.length(links) == 0.0

  (order, start) = (cover.tree.order, cover.tree.nodes[leaf].start)
  if slot == start { return :stay }

  proof unfold is_network(cover, links)
  prove has_link(links, order[start], order[slot])
  at = links.find_where(link => has_ends(link, order[start], order[slot])) else never
  proof copy_is_a_link(cover, leaf, slot - start)
  prove is_link(cover.tree.points, links[at])
  :follow(at)
}

// Goes between two points at one position, by way of the first point there.
spec fn Cover.route_in_place<d>(self, links: [Link], a: Int, b: Int) -> Route {
  opaque

  require is_network(self, links),
    has_point(self, a),
    has_point(self, b),
    @tree.points[a] == @tree.points[b]
  claim result.joins(links, a, b), result.length(links) == 0.0

  if a == b { return :stay }

  (i, j) = (slot_of(@tree, a), slot_of(@tree, b))
  proof slots_share_a_repeat(self, min(i, j), max(i, j))
  leaf = @repeats.first_where(id => @tree.has_slot(id, min(i, j)) and @tree.has_slot(id, max(i, j)))
    else never
  :by_way_of(
    @tree.order[@tree.nodes[leaf].start],
    route_in_leaf(self, links, leaf, i),
    route_in_leaf(self, links, leaf, j),
  )
}

proof fn slots_share_a_repeat<d>(cover: Cover<d>, i: Int, j: Int) {
  spec tree = cover.tree

  require 0 <= i < j < tree.order.size, tree.point(i) == tree.point(j)

  claim any id in cover.repeats { tree.has_slot(id, i) and tree.has_slot(id, j) }

  slots_covered_once(cover, i, j)
  prove pairing.times_covered(tree, pairing.within_each(cover.repeats), i, j) == 1
}

spec fn Cover.route<d>(self, links: [Link], a: Int, b: Int) -> Route {
  opaque

  require is_network(self, links), has_point(self, a), has_point(self, b)
  decreases rank_of(@between(a, b))
  claim result.joins(links, a, b)

  if @tree.points[a] == @tree.points[b] { return @route_in_place(links, a, b) }

  crossing = @crossing(links, a, b)
  proof crossing_is_short(self, links, a, b, crossing)
  Crossing { at, near, far } = crossing
  :by_way_of(near, @route(links, a, near), :by_way_of(far, :follow(at), @route(links, far, b)))
}

proof fn every_route_is_found<d>(cover: Cover<d>, links: [Link]) {
  require is_network(cover, links)
  claim every a in 0..cover.tree.points.size {
    every b in 0..cover.tree.points.size {
      any route: Route { route.joins(links, a, b) }
    }
  } by {
    prove cover.route(links, a, b).joins(links, a, b)
  }
}
