// Finds the others that one position may still need a link to. The shadows of its known routes rule
// out the rest.
//
// A shadow takes it that two shorter pairs have their routes: the position and the known route's
// start, and that route's end and the partner. Every pair does after its turn, barred or not,
// unless it was passed over. No shadow relies on such a pair once it's noted. One may have already,
// but only to rule out a pair at one of its two ends. So those have to go through their partners
// again, from that pair onward.
//
// It's enough for one end to ask for a pair. That's the earlier in the tree's order, but the ends
// of a pair that was passed over ask for all of theirs.

import ./geometry { Bounds }
import ./known_routes { KnownRoutes }
import ./passed_over { PassedOver }
import ./positions { Positions }
import ./shadows { Shadow, View }
import ./split_tree { Node, NodeId }

// One position's partners, by what was known when this was made.
pub type Partners<d> {
  position: Int,
  casts: List<Cast<d>>,
  positions: read Positions<d>,
  passed_over: read PassedOver,
}

// A known route's shadow, and the position where that route ends.
data Cast<d> { shadow: Shadow<d>, end: Int }

// A node, and the best rank that a pair with one of its positions could have. For one position's
// pairs, ties go by the other's index.
data Prospect { gap: F64, lowest: Int, id: NodeId }

pub fn Partners.of<d>(
  position: Int,
  positions: Positions<d>,
  routes: KnownRoutes,
  passed_over: PassedOver,
) -> Partners<d> {
  points = positions.tree.points
  here = points[position]
  var casts = List<Cast<d>>(), id = positions.leaves[position]
  loop {
    for route in routes.shared_by(id) {
      if passed_over.has_pair(position, positions.leaf(route.from)) { continue }

      // Getting to the route's start is a pair that's ranked before any in the shadow.
      cost = geometry.distance(here, points[route.from]) + route.cost
      if Shadow.of(here, points[route.to], cost) is some(shadow) {
        casts.push(Cast { shadow, end: route.to })
      }
    }

    if id == 0 { return Partners { position, casts, positions, passed_over } }
    id = positions.parents[id]
  }
}

// Whether the known routes show that the position needs no link to this other.
pub fn Partners.rules_out<d>(self, other: Int) -> Bool {
  (here, there) = (@positions.tree.points[@position], @positions.tree.points[other])
  distance = geometry.distance(here, there)
  @is_hidden(View.new(here, Bounds.around(there), distance, distance), @positions.leaf(other))
}

// Of the partners that the position asks for, returns the first that's ranked after `last`, and
// that isn't ruled out. To begin, pass the position itself.
pub fn Partners.next_after<d>(self, last: Int) -> Int? {
  tree = @positions.tree
  here = tree.points[@position]
  spot = Bounds.around(here)
  done = Prospect { gap: geometry.distance(here, tree.points[last]), lowest: last, id: 0 }
  first_slot = if @passed_over.has_end(@position) { 0 } else { @positions.leaf(@position).end }

  var best: Prospect? = none, pending: List<Prospect> = [@prospect(spot, 0)]
  while pending.pop() is some(prospect) {
    if best is some(found) and not is_better(prospect, found) { continue }

    node = tree.nodes[prospect.id]
    if node.end <= first_slot { continue }

    reach = geometry.reach(spot, node.bounds)
    if reach < done.gap or (node.is_leaf() and not is_better(done, prospect)) { continue }

    // A box that's wide for its gap is seldom in one shadow.
    if 2.0 * prospect.gap > node.width {
      if @is_hidden(View.new(here, node.bounds, prospect.gap, reach), node) { continue }
    }

    if node.is_leaf() {
      best = prospect
    } else {
      // The better half goes on top, since what it finds may spare a look at the other.
      (a, b) = (@prospect(spot, node.first_half), @prospect(spot, node.first_half + 1))
      (better, worse) = if is_better(a, b) { (a, b) } else { (b, a) }
      pending.push(worse)
      pending.push(better)
    }
  }

  best?.lowest
}

fn Partners.prospect<d>(self, spot: Bounds<d>, id: NodeId) -> Prospect {
  gap = geometry.gap(spot, @positions.tree.nodes[id].bounds)
  Prospect { gap, lowest: @positions.lowest[id], id }
}

fn is_better(a: Prospect, b: Prospect) -> Bool {
  if a.gap != b.gap { a.gap < b.gap } else { a.lowest < b.lowest }
}

// Whether one of the position's shadows rules out all of a node, which it has this view of.
fn Partners.is_hidden<d>(self, view: View<d>, node: Node<d>) -> Bool {
  @casts.any(cast => cast.shadow.hides(view) and not @passed_over.has_pair(cast.end, node))
}
