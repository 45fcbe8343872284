// The routes that the planner has found, as many as its memory allows. They only spare it searches.

import ./allpairs { Link }
import ./geometry
import ./positions { Positions }
import ./shadows
import ./split_tree { NodeId }

// A cluster only shares a route if the route's ends are this many times as far apart as it's wide.
const least_ratio_to_share = 8.0

// README.md allows 1,000 bytes for each link, and there's about a link for each point, or more.
// These many known routes fit in what's left, at 16 bytes each and as much again for a list to
// grow. Evenly spread points need about three quarters of them in three dimensions.
const routes_per_point = 8
const routes_per_extra_link = 16

pub type KnownRoutes {
  // For each node, routes that begin at one of its points, and that all of them can use. Without
  // that, each point at the edge of a town would search the whole town for the way out.
  by_node: List<List<KnownRoute>>,
  count: Int = 0,
}

// The cost is at least the route's length over the stretch.
pub data KnownRoute { from: u32, to: u32, cost: F64 }

pub fn KnownRoutes.new(node_count: Size) -> KnownRoutes {
  KnownRoutes { by_node: List.filled(node_count, List<KnownRoute>()) }
}

// Returns the routes that all of a node's points can use, apart from those of the nodes above it.
pub fn KnownRoutes.shared_by(self, id: NodeId) -> [KnownRoute] { @by_node[id] }

// Remembers that a pair has a route whose length over the stretch is at most `cost`. The number
// of links so far limits how many routes are kept.
pub fn KnownRoutes.add<d>(
  edit self,
  positions: Positions<d>,
  pair: Link,
  cost: F64,
  link_count: Int,
) {
  // Routes that hide nothing could pile up, one for every pair.
  if not shadows.is_cast(pair.distance, cost) { return }

  tree = positions.tree
  if @count > most_routes(d, tree.points.size, link_count) { @forget_some(tree.points) }

  // A route is little use to a point that's farther from its start than it has to spare.
  widest = min(pair.distance / least_ratio_to_share, 2.0 * (pair.distance - cost))
  for (from, to) in [(pair.from, pair.to), (pair.to, pair.from)] {
    var id = positions.leaves[from]
    while id != 0 and tree.nodes[positions.parents[id]].width < widest {
      id = positions.parents[id]
    }

    @by_node[id].push(KnownRoute { from: u32(from), to: u32(to), cost })
    @count += 1
  }
}

// The allowance stops at three dimensions, and beyond those it takes more shadows to surround a
// point.
fn most_routes(dimensions: Int, point_count: Int, link_count: Int) -> Int {
  extra_links = max(link_count - point_count, 0)
  max(dimensions - 2, 1) * (routes_per_point * point_count + routes_per_extra_link * extra_links)
}

// Forgetting a route only costs a search. The widest shadows are kept, since those of short links
// can't be found again, and it would take a great many narrow ones to replace them.
fn KnownRoutes.forget_some<d>(edit self, points: [[F64; d]]) {
  // This is above the mean, so that some go even if all are alike.
  total = @by_node.sum(routes => routes.sum(route => route.spare_share(points)))
  least_share = 1.01 * total / F64(@count)
  for edit routes in @by_node {
    routes.retain(route => route.spare_share(points) > least_share)
    routes.shrink_to_fit()
  }

  @count = @by_node.sum(routes => routes.size)
}

// The share of its limit that a route has to spare. The more it has, the wider is its shadow.
fn KnownRoute.spare_share<d>(self, points: [[F64; d]]) -> F64 {
  1.0 - @cost / geometry.distance(points[@from], points[@to])
}
