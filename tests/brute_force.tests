// The plain way to answer each question, which looks at every pair of points.

import allpairs { Link, distance }

pub fn all_links<d>(points: [[F64; d]]) -> List<Link> {
  var links = List<Link>()
  for to in 0..points.size {
    for from in 0..to {
      links.push(Link { from, to, distance: distance(points[from], points[to]) })
    }
  }

  links
}

pub fn all_distances<d>(points: [[F64; d]]) -> List<F64> {
  all_links(points).map(link => link.distance)
}

// Returns length * factor, raised by enough to cover the rounding of a few dozen operations.
pub fn times_with_slack(length: F64, factor: F64) -> F64 {
  (length + 4.0 * 5e-324) * factor * (1.0 + 1e-14)
}

// Returns the length of the shortest route between each two points, or none if there's no route.
// This is Floyd and Warshall's algorithm.
pub fn shortest_routes(point_count: Size, links: [Link]) -> List<List<F64?>> {
  var routes = List.filled(point_count, List<F64?>.filled(point_count, none))
  for index in 0..point_count { routes[index][index] = 0.0 }
  for link in links {
    routes[link.from][link.to] = link.distance
    routes[link.to][link.from] = link.distance
  }

  for via in 0..point_count {
    for from in 0..point_count {
      first = routes[from][via] else continue
      for to in 0..point_count {
        length = first + (routes[via][to] else continue)
        routes[from][to] = min(length, routes[from][to] else length)
      }
    }
  }

  routes
}
