// Finds, for one position at a time, the next other that it may need a link to.
//
// A shadow takes it that two shorter pairs have their routes: the point and the known route's
// start, and that route's end and the partner. Every pair does after its turn, barred or not,
// unless it was *passed over*: it needed a link, and couldn't have one. No shadow relies on such a
// pair once it's noted. One may have already, but only to rule out a pair at one of its two ends.
// So those have to go through their partners again, from that pair onward.
//
// It's enough for one end to ask for a pair. That's the earlier in the tree's order, but the ends
// of a pair that was passed over ask for all of theirs.

import ./allpairs { Link }
import ./geometry { Bounds }
import ./positions { Positions }
import ./shadows { Shadow, View }
import ./split_tree { Node, NodeId }

// A cluster only shares a route if the route's ends are this many times as far apart as it's wide.
const least_ratio_to_share = 8.0

// README.md allows 1,000 bytes for each link, and there's about a link for each point, or more.
// These many known routes fit in what's left, at 16 bytes each and as much again for a list to
// grow. Evenly spread points need about three quarters of them in three dimensions.
const routes_per_point = 8
const routes_per_extra_link = 16

pub type Partners {
  // For each node, routes that begin at one of its points, and that all of them can use. Without
  // that, each point at the edge of a town would search the whole town for the way out.
  known: List<List<KnownRoute>>,
  known_count: Int = 0,
  // For each end of a pair that was passed over, where the other ends of such pairs are in the
  // tree's order. These slots are sorted.
  passed_over: Map<Int, List<u32>> = Map(),
}

// The cost is at least the route's length over the stretch.
data KnownRoute { from: u32, to: u32, cost: F64 }

// A known route's shadow, and the position where that route ends.
data Cast<d> { shadow: Shadow<d>, end: Int }

// A node, and the best rank that a pair with one of its points could have. For one point's pairs,
// ties go by the other's index.
data Prospect { gap: F64, first: Int, id: NodeId }

pub fn Partners.new<d>(positions: Positions<d>) -> Partners {
  Partners { known: List.filled(positions.tree.nodes.size, List<KnownRoute>()) }
}

// Remembers that a pair has a route whose length over the stretch is at most `cost`. The number
// of links so far limits how many routes are kept.
pub fn Partners.note_route<d>(
  edit self,
  positions: Positions<d>,
  pair: Link,
  cost: F64,
  link_count: Int,
) {
  // Routes that hide nothing could pile up, one for every pair.
  if not shadows.is_cast(pair.distance, cost) { return }

  if @known_count > most_routes(d, positions.tree.points.size, link_count) {
    @forget_routes(positions.tree.points)
  }

  // A route is little use to a point that's farther from its start than it has to spare.
  widest = min(pair.distance / least_ratio_to_share, 2.0 * (pair.distance - cost))
  for (from, to) in [(pair.from, pair.to), (pair.to, pair.from)] {
    var id = positions.leaves[from]
    while id != 0 and positions.tree.nodes[positions.parents[id]].width < widest {
      id = positions.parents[id]
    }

    @known[id].push(KnownRoute { from: u32(from), to: u32(to), cost })
    @known_count += 1
  }
}

// The allowance stops at three dimensions, and beyond those it takes more shadows to surround a
// point.
fn most_routes(dimensions: Int, point_count: Int, link_count: Int) -> Int {
  extra_links = max(link_count - point_count, 0)
  max(dimensions - 2, 1) * (routes_per_point * point_count + routes_per_extra_link * extra_links)
}

// Forgetting a route only costs a search. The widest shadows are kept, since those of short links
// can't be found again, and it would take a great many narrow ones to replace them.
fn Partners.forget_routes<d>(edit self, points: [[F64; d]]) {
  // This is above the mean, so that some go even if all are alike.
  total = @known.sum(routes => routes.sum(route => route.spare_share(points)))
  least_share = 1.01 * total / F64(@known_count)
  for edit routes in @known {
    routes.retain(route => route.spare_share(points) > least_share)
    routes.shrink_to_fit()
  }

  @known_count = @known.sum(routes => routes.size)
}

// The share of its limit that a route has to spare. The more it has, the wider is its shadow.
fn KnownRoute.spare_share<d>(self, points: [[F64; d]]) -> F64 {
  1.0 - @cost / geometry.distance(points[@from], points[@to])
}

// Remembers that a pair of positions was left with no route at its turn.
pub fn Partners.note_passed_over<d>(edit self, positions: Positions<d>, pair: Link) {
  for (from, to) in [(pair.from, pair.to), (pair.to, pair.from)] {
    slot = positions.leaf(to).start
    edit slots = @passed_over.get_or_insert(from, [])
    slots.insert(slots.partition_point(other => other < slot), slot)
  }
}

// Whether the known routes show that one position needs no link to another.
pub fn Partners.rules_out<d>(self, positions: Positions<d>, point: Int, other: Int) -> Bool {
  (here, there) = (positions.tree.points[point], positions.tree.points[other])
  distance = geometry.distance(here, there)
  view = View.new(here, Bounds.around(there), distance, distance)
  @is_hidden(@shadows_from(positions, point), view, positions.leaf(other))
}

// Of the partners that `point` asks for, returns the first that's ranked after `last`, and that the
// known routes don't rule out. To begin, pass the point itself.
pub fn Partners.next<d>(self, positions: Positions<d>, point: Int, last: Int) -> Int? {
  here = positions.tree.points[point]
  (spot, casts) = (Bounds.around(here), @shadows_from(positions, point))
  done = Prospect { gap: geometry.distance(here, positions.tree.points[last]), first: last, id: 0 }
  first_slot = if @passed_over.has(point) { 0 } else { positions.leaf(point).end }

  var best: Prospect? = none, pending: List<Prospect> = [@prospect(positions, spot, 0)]
  while pending.pop() is some(prospect) {
    if best is some(found) and not is_better(prospect, found) { continue }

    node = positions.tree.nodes[prospect.id]
    if node.end <= first_slot { continue }

    reach = geometry.reach(spot, node.bounds)
    if reach < done.gap or (node.is_leaf() and not is_better(done, prospect)) { continue }

    // A box that's wide for its gap is seldom in one shadow.
    if 2.0 * prospect.gap > node.width {
      view = View.new(here, node.bounds, prospect.gap, reach)
      if @is_hidden(casts, view, node) { continue }
    }

    if node.is_leaf() {
      best = prospect
    } else {
      // The better half goes on top, since what it finds may spare a look at the other.
      (a, b) = (
        @prospect(positions, spot, node.first_half),
        @prospect(positions, spot, node.first_half + 1),
      )
      (better, worse) = if is_better(a, b) { (a, b) } else { (b, a) }
      pending.push(worse)
      pending.push(better)
    }
  }

  best?.first
}

fn Partners.prospect<d>(self, positions: Positions<d>, spot: Bounds<d>, id: NodeId) -> Prospect {
  Prospect {
    gap: geometry.gap(spot, positions.tree.nodes[id].bounds),
    first: positions.lowest[id],
    id,
  }
}

fn is_better(a: Prospect, b: Prospect) -> Bool {
  if a.gap != b.gap { a.gap < b.gap } else { a.first < b.first }
}

// Whether one of a point's shadows rules out all of a node, which it has this view of.
fn Partners.is_hidden<d>(self, casts: [Cast<d>], view: View<d>, node: Node<d>) -> Bool {
  casts.any(cast => cast.shadow.hides(view) and not @was_passed_over(cast.end, node))
}

// Whether a position's pair with any in a node was passed over.
fn Partners.was_passed_over<d>(self, point: Int, node: Node<d>) -> Bool {
  slots = @passed_over.get(point) else return false
  slots.get(slots.partition_point(slot => slot < node.start)) is some(slot) and slot < node.end
}

fn Partners.shadows_from<d>(self, positions: Positions<d>, point: Int) -> List<Cast<d>> {
  here = positions.tree.points[point]
  var casts = List<Cast<d>>(), id = positions.leaves[point]
  loop {
    for route in @known[id] {
      if @was_passed_over(point, positions.leaf(route.from)) { continue }

      // Getting to the route's start is a pair that's ranked before any in the shadow.
      cost = geometry.distance(here, positions.tree.points[route.from]) + route.cost
      if Shadow.of(here, positions.tree.points[route.to], cost) is some(shadow) {
        casts.push(Cast { shadow, end: route.to })
      }
    }

    if id == 0 { return casts }
    id = positions.parents[id]
  }
}
