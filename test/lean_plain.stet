// Compares lean networks, link for link, with a plain version. It uses more points than the
// unoptimized tests can, since it takes many for whole clusters to be ruled out or to share routes.

import allpairs { Cover, Link, distance }
import ../bench/lean/shapes
import ../bench/surveys/loads
import ./searches { add_link, neighbors_of, routes_from }

const point_count = 900

fn main() {
  for stretch in [1.1, 2.0, 5.0] {
    compare("even", shapes.even<2>(point_count), stretch)
    compare("a cube", shapes.even<3>(point_count), stretch)
    compare("towns", loads.towns(point_count), stretch)
    compare("a grid", shapes.grid(30, 30), stretch)
    compare("a ring", shapes.ring(point_count), stretch)
    compare("a spiral", shapes.spiral(point_count), stretch)
    compare("repeats", shapes.repeats(point_count, shapes.even<2>(300)), stretch)
    for side in [0.05, 1e-4, 1e-14] {
      compare("towns of side {side}", shapes.square_towns(point_count, 12, side), stretch)
    }
  }
}

fn compare<d>(name: Str, points: [[F64; d]], stretch: F64) {
  cover = Cover<d>.new(copy points, 1.0)
  var pairs = List<Link>()
  for from in 0..points.size {
    for to in from + 1..points.size {
      pairs.push(Link { from, to, distance: distance(points[from], points[to]) })
    }
  }

  pairs.sort_by(pair => pair.distance)
  for existing in [List<(Int, Int)>(), shapes.random_links(points.size, 60)] {
    network = cover.lean_network(stretch, existing)
    if network.new_links != plain_links(pairs, stretch, network.existing_links) {
      panic("{name}, at stretch {stretch} with {existing.size} links, isn't the plain network")
    }
  }
}

// Goes through every pair. Routes only get shorter, so an earlier search may already settle one.
fn plain_links(ranked: [Link], stretch: F64, existing: [Link]) -> List<Link> {
  var neighbors = neighbors_of(point_count, existing), links = List<Link>()
  var known = List.filled(point_count, List.filled(point_count, F64.infinity()))
  for pair in ranked {
    if known[pair.from][pair.to] <= stretch * pair.distance { continue }

    known[pair.from] = routes_from(pair.from, neighbors)
    if known[pair.from][pair.to] > stretch * pair.distance {
      links.push(pair)
      add_link(edit neighbors, pair)
    }
  }

  links
}
