// Finds, for one position at a time, the next other that it may need a link to. A position goes by
// the lowest index of its points.

import ./allpairs { Link }
import ./geometry { Bounds }
import ./shadows { Shadow, View }
import ./split_tree { NodeId, SplitTree }

// A node keeps only this many routes, so memory stays in step with the points. Forgetting one may
// cost another search, but can't change an answer.
const most_known_routes = 64

pub type Partners {
  // For each node, the lowest index of its points.
  firsts: List<Int>,
  // For each position, routes that begin there.
  known: List<List<KnownRoute>>,
}

// The cost is at least the route's length over the stretch.
data KnownRoute { to: Int, cost: F64 }

// A node, and the best rank that a pair with one of its points could have. For one point's pairs,
// ties go by the other's index.
data Prospect { gap: F64, first: Int, id: NodeId }

pub fn Partners.new<d>(tree: SplitTree<d>) -> Partners {
  var firsts = List.filled(tree.nodes.size, 0)
  for id in reverse from_the_top(tree) {
    node = tree.nodes[id]
    firsts[id] = if node.is_leaf() {
      tree.members(id).min() else panic("a leaf has no points")
    } else {
      min(firsts[node.first_half], firsts[node.first_half + 1])
    }
  }

  Partners { firsts, known: List.filled(tree.points.size, List<KnownRoute>()) }
}

// Returns the tree's nodes, with each before its halves.
fn from_the_top<d>(tree: SplitTree<d>) -> List<NodeId> {
  var ids: List<NodeId> = if tree.nodes.is_empty() { [] } else { [0] }, at = 0
  while at < ids.size {
    node = tree.nodes[ids[at]]
    if not node.is_leaf() { ids.extend([node.first_half, node.first_half + 1]) }
    at += 1
  }

  ids
}

// Remembers that a pair has a route whose length over the stretch is at most `cost`.
pub fn Partners.note_route(edit self, pair: Link, cost: F64) {
  for (from, to) in [(pair.from, pair.to), (pair.to, pair.from)] {
    edit routes = @known[from]
    if routes.size == most_known_routes { _ = routes.remove(0) }
    routes.push(KnownRoute { to, cost })
  }
}

// Whether the known routes show that one position needs no link to another.
pub fn Partners.rules_out<d>(self, tree: SplitTree<d>, point: Int, other: Int) -> Bool {
  (here, there) = (tree.points[point], tree.points[other])
  distance = geometry.distance(here, there)
  view = View.new(here, Bounds.around(there), distance, distance)
  @shadows_from(tree, point).any(shadow => shadow.hides(view))
}

// Returns the first position that's ranked after `last` as a partner for `point`, and that the
// known routes don't rule out. To begin, pass the point itself.
pub fn Partners.next<d>(self, tree: SplitTree<d>, point: Int, last: Int) -> Int? {
  here = tree.points[point]
  (spot, cast) = (Bounds.around(here), @shadows_from(tree, point))
  done = Prospect { gap: geometry.distance(here, tree.points[last]), first: last, id: 0 }

  var best: Prospect? = none, pending: List<Prospect> = [@prospect(tree, spot, 0)]
  while pending.pop() is some(prospect) {
    if best is some(found) and not is_better(prospect, found) { continue }

    node = tree.nodes[prospect.id]
    reach = geometry.reach(spot, node.bounds)
    if reach < done.gap { continue }
    if prospect.gap > 0.0 {
      view = View.new(here, node.bounds, prospect.gap, reach)
      if cast.any(shadow => shadow.hides(view)) { continue }
    }

    if node.is_leaf() {
      if is_better(done, prospect) { best = prospect }
    } else {
      // The better half goes on top, since what it finds may spare a look at the other.
      (a, b) = (@prospect(tree, spot, node.first_half), @prospect(tree, spot, node.first_half + 1))
      pending.extend(if is_better(a, b) { [b, a] } else { [a, b] })
    }
  }

  best?.first
}

fn Partners.prospect<d>(self, tree: SplitTree<d>, spot: Bounds<d>, id: NodeId) -> Prospect {
  Prospect { gap: geometry.gap(spot, tree.nodes[id].bounds), first: @firsts[id], id }
}

fn is_better(a: Prospect, b: Prospect) -> Bool {
  if a.gap != b.gap { a.gap < b.gap } else { a.first < b.first }
}

fn Partners.shadows_from<d>(self, tree: SplitTree<d>, point: Int) -> List<Shadow<d>> {
  @known[point].filter_map(
    route => Shadow.of(tree.points[point], tree.points[route.to], route.cost)
  )
}
