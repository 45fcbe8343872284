part of allpairs

// One core makes this many links at a time.
const links_per_job = 1 << 17

const roots_at_once = 64

// Two-way links between the points. The shortest route between any two points is at most `stretch`
// times as long as the straight line between them.
pub data Network { links: List<Link>, stretch: F64 }

// The point that a cluster's links end at.
data Hub<d> { point: [F64; d], index: Int }

// Returns a network with one link for each cluster pair, and one of length 0 for each repeat of a
// position. Its stretch is (separation + 2) / (separation - 2), so the separation has to be above
// 2. To start from a stretch, use `separation_for_stretch`.
pub fn Cover.network<d>(self) -> Network fails Problem {
  claim fails == (@separation <= 2.0)
  claim if succeeds {
    every link in result.links { is_link(@points(), link) }
  }

  // There's a link across each cluster pair, and any others have no length.
  claim if succeeds {
    @pair_count() <= result.links.size and every at, link in result.links {
      if at < @pair_count() {
        represents(@pair(at), link.from, link.to)
      } else {
        link.distance == 0.0
      }
    }
  }

  // There's a route between any two points.
  claim if succeeds {
    every a in 0..@points().size {
      every b in 0..@points().size {
        any route: Route { route.joins(result.links, a, b) }
      }
    }
  }

  // The promised stretch is the formula's, or the next float up.
  spec formula = 1.0 + 4.0 / (@separation - 2.0)
  claim if succeeds { formula <= result.stretch <= next_up(formula) }
  claim if succeeds { result.stretch == stretch_at(@separation) }

  // Some route keeps that promise, to within a millionth for rounding.
  claim if succeeds and @separation >= 2.01 and is_moderate(@points()) and is_spread(@points()) {
    every a, from in @points() {
      every b, to in @points() {
        any route: Route {
          route.joins(result.links, a, b)
            and route.length(result.links) <= result.stretch * 1.000001 * distance(from, to)
        }
      }
    }
  }

  claim terminates
  claim never panics

  if @separation <= 2.0 { fail :separation_too_small_for_network(@separation) }

  hubs = find_hubs(@tree)
  var links = List.filled(@pairs.size + @count_copies(), Link { from: 0, to: 0, distance: 0.0 })
  link_all_pairs(hubs, @pairs, edit links[..@pairs.size])
  proof hubs_link_clusters(self, hubs, links[..@pairs.size])

  @link_repeats(edit links[@pairs.size..])
  proof links_make_a_network(self, links)
  proof every_route_is_found(self, links)
  proof stretch_is_the_formula(@separation)
  proof if @separation >= 2.01 and is_moderate(@points()) and is_spread(@points()) {
    every_route_is_short(self, links)
  }

  Network { links, stretch: stretch_at(@separation) }
}

// Returns how many points are at the same position as an earlier one.
fn Cover.count_copies<d>(self) -> Int {
  claim result == copies_in(@tree, @repeats), 0 <= result <= 1 << 61

  var copies = 0
  for at, leaf in @repeats {
    invariant copies == copies_in(@tree, @repeats[..at]), 0 <= copies <= 1 << 61

    proof one_more_leaf(self, at)
    copies += @tree.nodes[leaf].point_count() - 1
  }

  copies
}

// Links the first point at each position, which is its leaf's hub, to each of the others there.
fn Cover.link_repeats<d>(self, edit links: [Link]) {
  proved require links.size == copies_in(@tree, @repeats)
  claim every link in links { is_link(@tree.points, link) and link.distance == 0.0 }
  claim every leaf in @repeats { is_linked(@tree, links, leaf) }

  var next = 0
  for at, leaf in @repeats {
    invariant next == copies_in(@tree, @repeats[..at]), 0 <= next <= links.size
    invariant every link in links[..next] { is_link(@tree.points, link) and link.distance == 0.0 }

    spec earlier = links[..next]
    end = next + @tree.nodes[leaf].point_count() - 1
    @link_leaf(leaf, edit links[next..end])
    proof stay_linked(@tree, earlier, links[next..end], @repeats[..at + 1])
    next = end
  }
}

fn Cover.link_leaf<d>(self, leaf: NodeId, edit links: [Link]) {
  proved require split_tree.is_repeat(@tree, leaf),
    links.size == @tree.nodes[leaf].point_count() - 1
  claim every link in links { is_link(@tree.points, link) and link.distance == 0.0 }
  claim is_linked(@tree, links, leaf)

  members = @tree.members(leaf)
  for at in 0..links.size {
    invariant every done in 0..at {
      is_link(@tree.points, links[done])
        and links[done].distance == 0.0
        and has_ends(links[done], members[0], members[done + 1])
    }

    proof copy_is_a_link(self, leaf, at + 1)
    links[at] = @link(members[0], members[at + 1])
  }
}

// Returns a separation whose network promises this stretch or a smaller one. A stretch of 1.5
// allows routes that are half again as long as the straight line.
pub fn separation_for_stretch(stretch: F64) -> F64 fails Problem {
  claim fails == not (stretch > 1.0)
  claim if succeeds {
    2.0 < result and result.is_finite() and stretch_at(result) <= stretch
  }

  claim terminates
  claim never panics

  if not (stretch > 1.0) { fail :bad_stretch(stretch) }

  // Rounding may leave the formula's answer a float or two short.
  proof formula_is_in_range(stretch)
  var separation = 2.0 + 4.0 / (stretch - 1.0)
  while separation <= 2.0 or stretch_at(separation) > stretch {
    // It can't pass a separation that's enough for every stretch.
    invariant 2.0 <= separation <= ample_separation
    decreases ample_separation.bits() - separation.bits()

    proof ample_is_enough(separation, stretch)
    separation = next_up(separation)
  }

  separation
}

fn find_hubs<d>(tree: SplitTree<d>) -> List<Hub<d>> {
  claim result.size == tree.nodes.size,
    every id, hub in result { is_hub(tree, tree.nodes[id], hub) }

  // With the points in the tree's order, each cluster's are side by side.
  proof order_is_a_numbering(tree)

  placed = parallel.map(tree.order, index => tree.points[index])
  parallel.map(tree.nodes, node => {
    slot = node.start + find_hub(placed[node.start..node.end], node)
    Hub { point: placed[slot], index: tree.order[slot] }
  })
}

// Returns which of a cluster's points is its hub. Any of them would keep the promise, but the one
// nearest its center makes for shorter detours. If several are as near, it's the first.
fn find_hub<d>(points: [[F64; d]], node: Node<d>) -> Size {
  require points.size > 0
  claim result < points.size

  if node.is_leaf() { return 0 }

  center = node.bounds.center()
  var least = F64.infinity()
  for point in points {
    invariant least == F64.infinity()
      or any nearest in points { identical(geometry.plain_square(nearest, center), least) }

    least = geometry.smaller(geometry.plain_square(point, center), least)
  }

  proof if geometry.is_plain(least.sqrt()) { margin_is_above(least) }

  // Squares that differ a little can have the same root, so only those near the least need theirs.
  hub = if geometry.is_plain(least.sqrt()) {
    points.find_where(point => {
      geometry.plain_square(point, center) <= 1.000001 * least
        and distance(point, center) == least.sqrt()
    })
  } else {
    points.find_min_by(point => distance(point, center))
  }

  hub else panic("a cluster has no hub")
}

fn link_between<d>(a: Hub<d>, b: Hub<d>) -> Link {
  Link {
    from: min(a.index, b.index),
    to: max(a.index, b.index),
    distance: distance(a.point, b.point),
  }
}

fn link_all_pairs<d>(hubs: [Hub<d>], pairs: [NodePair], edit links: [Link]) {
  require links.size == pairs.size
  proved require measures.are_in_range(hubs.size, pairs)
  claim every at, pair in pairs { is_link_for(hubs, pair, links[at]) }

  links.parallel_chunks(links_per_job, (start, edit chunk) => {
    link_pairs(hubs, pairs[start..start + chunk.size], edit chunk)
  })
}

// Gives each pair the link that `link_between` would, but takes the roots in vector lanes.
simd fn link_pairs<d>(hubs: [Hub<d>], pairs: [NodePair], edit links: [Link]) {
  require links.size == pairs.size
  proved require measures.are_in_range(hubs.size, pairs)
  claim every at, pair in pairs { is_link_for(hubs, pair, links[at]) }

  var lengths = [0.0; roots_at_once], done: Size = 0
  while done + roots_at_once <= pairs.size {
    end = done + roots_at_once
    if not link_plain_pairs(hubs, pairs[done..end], edit lengths, edit links[done..end]) { break }
    done = end
  }

  for at in done..pairs.size {
    links[at] = link_between(hubs[pairs[at].left], hubs[pairs[at].right])
  }
}

// Returns false, and leaves the links unfinished, if one of their lengths isn't plain.
inline fn link_plain_pairs<d>(
  hubs: [Hub<d>],
  pairs: [NodePair],
  edit lengths: [F64; roots_at_once],
  edit links: [Link],
) -> Bool {
  require pairs.size == roots_at_once, links.size == roots_at_once
  proved require measures.are_in_range(hubs.size, pairs)
  claim if result {
    every k, pair in pairs { is_link_for(hubs, pair, links[k]) }
  }

  for k, pair in pairs {
    (a, b) = (hubs[pair.left], hubs[pair.right])
    lengths[k] = geometry.plain_square(a.point, b.point)
    links[k].from = min(a.index, b.index)
    links[k].to = max(a.index, b.index)
  }

  var plain_count = 0
  for k in 0..roots_at_once { lengths[k] = lengths[k].sqrt() }
  for k in 0..roots_at_once {
    invariant 0 <= plain_count <= k,
      plain_count < k or every done in 0..k { geometry.is_plain(lengths[done]) }

    plain_count += Int(geometry.is_plain(lengths[k]))
  }

  if plain_count < roots_at_once { return false }

  for k in 0..roots_at_once { links[k].distance = lengths[k] }
  true
}

// Take two points at distance D, and the pair that represents them, whose clusters are less than
// D / s wide. A route can go from one point to its hub, over the link, and on to the other point.
// The link is at most D + 2D / s long. Each end spans less than D / s, so by induction on distance,
// its route is at most t * D / s long. The total is at most t * D when t = 1 + 4 / (s - 2).
fn stretch_at(separation: F64) -> F64 {
  detour = 4.0 / (separation - 2.0)
  stretch = 1.0 + detour

  // Rounding down would promise too much.
  if stretch - 1.0 < detour { next_up(stretch) } else { stretch }
}

fn next_up(x: F64) -> F64 { x.nextafter(F64.infinity()) }

// A way through a network: staying put, following the link with this index, or going by way of
// some point.
pub spec type Route = stay | follow(Int) | by_way_of(Int, Route, Route)

pub spec fn Route.joins(self, links: [Link], from: Int, to: Int) -> Bool {
  match self {
    :stay => from == to
    :follow(at) => 0 <= at < links.size and has_ends(links[at], from, to)
    :by_way_of(point, first, second) =>
      first.joins(links, from, point) and second.joins(links, point, to)
  }
}

pub spec fn Route.length(self, links: [Link]) -> F64 {
  match self {
    :stay => 0.0
    :follow(at) => if 0 <= at < links.size { links[at].distance } else { F64.infinity() }
    :by_way_of(_, first, second) => first.length(links) + second.length(links)
  }
}

// No two positions are so close that their distance is lost in the proofs' margin for underflow.
pub spec fn is_spread<d>(points: [[F64; d]]) -> Bool {
  every a in points {
    every b in points { a == b or 1e-15 <= distance(a, b) }
  }
}

pub spec fn has_ends(link: Link, a: Int, b: Int) -> Bool {
  (link.from == a and link.to == b) or (link.from == b and link.to == a)
}
