// The checks that the scripts share.

import allpairs { Link, distance }
import ./searches { Neighbors, has_detour }

// The share of a limit that's allowed for rounding.
const slack = 1e-9

pub fn verify(holds: Bool, message: Str) {
  if not holds { panic("{message}") }
}

pub fn verify_links_are_needed(name: Str, links: [Link], neighbors: Neighbors, stretch: F64) {
  for link in links {
    // A search from the busy end of a repeat's only link would visit all of the other repeats.
    if link.distance == 0.0 and neighbors[link.to].size == 1 { continue }

    if has_detour(link, neighbors, stretch * link.distance * (1.0 - slack)) {
      panic("{name} has a needless link")
    }
  }
}

// `routes` has the length of the shortest route from one point to each.
pub fn verify_stretch<d>(name: Str, points: [[F64; d]], from: Int, routes: [F64], stretch: F64) {
  for to, length in routes {
    if not (length <= stretch * distance(points[from], points[to]) * (1.0 + slack)) {
      panic("{name} has a route that's too long")
    }
  }
}

pub fn ends_of(links: [Link]) -> List<(Int, Int)> { links.map(link => (link.from, link.to)) }
