// Compares lean networks, link for link, with a plain version. It uses more points than the
// unoptimized tests can, since it takes many for whole clusters to be ruled out or to share routes.

import allpairs { BarProblem, Cover, Link, distance }
import random
import ../bench/shapes
import ../bench/surveys/loads
import ./checks { ends_of }
import ./searches { add_link, neighbors_of, routes_from, two_links_apart }

const point_count = 900

fn main() {
  for stretch in [1.1, 2.0, 5.0] {
    compare("even", shapes.even<2>(point_count), stretch)
    compare("a cube", shapes.even<3>(point_count), stretch)
    compare("towns", loads.towns(point_count), stretch)
    compare("a grid", shapes.grid(30, 30), stretch)
    compare("a ring", shapes.ring(point_count), stretch)
    compare("a regular ring", shapes.regular_ring(point_count), stretch)
    compare("two roads", shapes.roads(point_count), stretch)
    compare("a fork", shapes.fork(point_count), stretch)
    compare("a spiral", shapes.spiral(point_count), stretch)
    compare("repeats", shapes.repeats(point_count, shapes.even<2>(300)), stretch)
    for side in [0.05, 1e-4, 1e-14] {
      compare("towns of side {side}", shapes.square_towns(point_count, 12, side), stretch)
    }
  }
}

fn compare<d>(name: Str, points: [[F64; d]], stretch: F64) {
  cover = Cover<d>.new(copy points, 1.0)
  var pairs = List<Link>()
  for from in 0..points.size {
    for to in from + 1..points.size {
      pairs.push(Link { from, to, distance: distance(points[from], points[to]) })
    }
  }

  pairs.sort_by(pair => pair.distance)
  for existing in [List<(Int, Int)>(), shapes.random_links(points.size, 60)] {
    network = cover.lean_network(stretch, existing)
    if network.new_links != plain_links(pairs, stretch, network.existing_links, Set()) {
      panic("{name}, at stretch {stretch} with {existing.size} links, isn't the plain network")
    }
  }

  // At a lower stretch, lifting the bars takes dozens of rounds. tests/bar_rules.tests has those.
  if stretch >= 2.0 and not agrees_on_bars(cover, pairs, stretch) {
    panic("{name}, at stretch {stretch} with bars, isn't the plain network")
  }

  if not agrees_on_dense_bars(cover, pairs, stretch) {
    panic("{name}, at stretch {stretch} with half of its pairs barred, isn't the plain draft")
  }
}

// Bars a third of the links, and of the pairs that are likeliest to replace them. It then lifts the
// bars that are left with no detour, until the rest are accepted.
fn agrees_on_bars<d>(cover: Cover<d>, ranked: [Link], stretch: F64) -> Bool {
  existing = shapes.random_links(point_count, 10)
  unbarred = cover.lean_network(stretch, existing)
  nearby =
    ends_of(unbarred.new_links) + two_links_apart(neighbors_of(point_count, unbarred.new_links))

  var rng = random.new(1)
  var barred = Set.of(nearby.filter(_ => rng.below(3) == 0))
  loop {
    links = plain_links(ranked, stretch, unbarred.existing_links, barred)
    stranded = stranded_pairs(ranked, stretch, links + copy unbarred.existing_links)
    if stranded.all(((a, b)) => cover.points()[a] != cover.points()[b]) {
      draft = cover.lean_draft(stretch, existing, barred.keys())
      if draft.new_links != links or draft.stranded_pairs != stranded { return false }
    }

    network = cover.lean_network_with_bars(
      stretch,
      existing,
      barred.keys(),
    ) catch BarProblem.no_detour(a, b) {
      if stranded.first() != (a, b) { return false }
      barred.remove_all(Set.of(stranded))
      continue
    }

    return stranded.is_empty() and network.new_links == links
  }
}

// Bars half of the pairs at different positions, so that most points have some with no detour.
fn agrees_on_dense_bars<d>(cover: Cover<d>, ranked: [Link], stretch: F64) -> Bool {
  var rng = random.new(2)
  barred = shapes.pairs_where(cover.points(), pair => pair.distance > 0.0 and rng.below(2) == 0)
  links = plain_links(ranked, stretch, [], Set.of(barred))
  draft = cover.lean_draft(stretch, [], barred)
  draft.new_links == links and draft.stranded_pairs == stranded_pairs(ranked, stretch, links)
}

fn stranded_pairs(ranked: [Link], stretch: F64, links: [Link]) -> List<(Int, Int)> {
  neighbors = neighbors_of(point_count, links)
  routes = List.filled_by(point_count, from => routes_from(from, neighbors))
  ends_of(ranked.filter(pair => routes[pair.from][pair.to] > stretch * pair.distance))
}

// Goes through every pair. Routes only get shorter, so an earlier search may already settle one.
fn plain_links(
  ranked: [Link],
  stretch: F64,
  existing: [Link],
  barred: Set<(Int, Int)>,
) -> List<Link> {
  var neighbors = neighbors_of(point_count, existing), links = List<Link>()
  var known = List.filled(point_count, List.filled(point_count, F64.infinity()))
  for pair in ranked {
    if known[pair.from][pair.to] <= stretch * pair.distance { continue }
    if barred.has((pair.from, pair.to)) { continue }

    known[pair.from] = routes_from(pair.from, neighbors)
    if known[pair.from][pair.to] > stretch * pair.distance {
      links.push(pair)
      add_link(edit neighbors, pair)
    }
  }

  links
}
