// The lean network as its rules describe it, with a full search for every pair of points.

import allpairs { Link }
import ./brute_force { all_links }

// `stranded` has the barred pairs that the finished network leaves with no route within the
// stretch.
pub data PlainNetwork { existing_links: List<Link>, new_links: List<Link>, stranded: List<Link> }

pub fn lean_network<d>(
  points: [[F64; d]],
  stretch: F64,
  existing: [(Int, Int)],
  barred: [(Int, Int)] = [],
) -> PlainNetwork {
  ranked = all_links(points).sorted_by(pair => (pair.distance, pair.from, pair.to))
  existing_links = ranked.filter(pair => is_listed(existing, pair))

  var links = copy existing_links
  for pair in ranked {
    if not is_listed(barred, pair) and not has_route(points, stretch, links, pair) {
      links.push(pair)
    }
  }

  stranded =
    ranked.filter(pair => is_listed(barred, pair) and not has_route(points, stretch, links, pair))
  PlainNetwork { existing_links, new_links: copy links[existing_links.size..], stranded }
}

pub fn is_listed(pairs: [(Int, Int)], link: Link) -> Bool {
  pairs.has((link.from, link.to)) or pairs.has((link.to, link.from))
}

fn has_route<d>(points: [[F64; d]], stretch: F64, links: [Link], pair: Link) -> Bool {
  // A sum's last digit depends on the end that it starts from, which the rules leave open. Like the
  // package, this starts from the position that's listed first.
  is_forward =
    points.first_where(p => p == points[pair.from] or p == points[pair.to]) == points[pair.from]
  (from, to) = if is_forward { (pair.from, pair.to) } else { (pair.to, pair.from) }
  is_within(routes_from(from, points.size, links)[to], stretch, pair.distance)
}

// Whether there's a route, and it's at most the stretch times the distance.
pub fn is_within(route: F64?, stretch: F64, distance: F64) -> Bool {
  // A product near zero would lose its digits.
  scale = if distance < 1e-300 { 1.0.ldexp(100) } else { 1.0 }
  route is some(length) and length * scale <= stretch * (distance * scale)
}

// Returns the length of the shortest route to each point, or none if there's no route. Links are
// added up from the source onward. This is Bellman and Ford's algorithm.
pub fn routes_from(source: Int, point_count: Size, links: [Link]) -> List<F64?> {
  var routes = List<F64?>.filled(point_count, none), has_changed = true
  routes[source] = 0.0
  while has_changed {
    has_changed = false
    for link in links {
      for (from, to) in [(link.from, link.to), (link.to, link.from)] {
        length = (routes[from] else continue) + link.distance
        if routes[to] is some(known) and known <= length { continue }
        routes[to] = length
        has_changed = true
      }
    }
  }

  routes
}
