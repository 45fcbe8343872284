// Plain searches of a network, which the lean network's scripts share.

import allpairs { Link }

// For each point, its neighbors and how far away they are.
pub type Neighbors = List<List<(Int, F64)>>

pub fn neighbors_of(point_count: Size, links: [Link]) -> Neighbors {
  var neighbors = List.filled(point_count, List<(Int, F64)>())
  for link in links { add_link(edit neighbors, link) }
  neighbors
}

pub fn add_link(edit neighbors: Neighbors, link: Link) {
  neighbors[link.from].push((link.to, link.distance))
  neighbors[link.to].push((link.from, link.distance))
}

// Dijkstra's algorithm.
pub fn routes_from(source: Int, neighbors: Neighbors) -> List<F64> {
  var routes = List.filled(neighbors.size, F64.infinity()), frontier = Heap<(F64, Int)>()
  routes[source] = 0.0
  frontier.push((0.0, source), is_shorter)
  while frontier.pop(is_shorter) is some((length, index)) {
    if length > routes[index] { continue }
    for (next, step) in neighbors[index] {
      if length + step < routes[next] {
        routes[next] = length + step
        frontier.push((length + step, next), is_shorter)
      }
    }
  }

  routes
}

pub fn is_shorter(a: (F64, Int), b: (F64, Int)) -> Bool { a.0 < b.0 }
