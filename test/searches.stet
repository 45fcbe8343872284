// Plain searches of a network, which the lean network's scripts share.

import allpairs { Link }

// For each point, its neighbors and how far away they are.
pub type Neighbors = List<List<(Int, F64)>>

pub fn neighbors_of(point_count: Size, links: [Link]) -> Neighbors {
  var neighbors = List.filled(point_count, List<(Int, F64)>())
  for link in links { add_link(edit neighbors, link) }
  neighbors
}

pub fn add_link(edit neighbors: Neighbors, link: Link) {
  neighbors[link.from].push((link.to, link.distance))
  neighbors[link.to].push((link.from, link.distance))
}

// Returns the pairs that are two links apart, and have no link of their own.
pub fn two_links_apart(neighbors: Neighbors) -> List<(Int, Int)> {
  var pairs = Set<(Int, Int)>()
  for from, steps in neighbors {
    for (middle, _) in steps {
      for (to, _) in neighbors[middle] {
        if from < to and not steps.any(step => step.0 == to) { pairs.add((from, to)) }
      }
    }
  }

  pairs.into_list()
}

// Dijkstra's algorithm.
pub fn routes_from(source: Int, neighbors: Neighbors) -> List<F64> {
  var routes = List.filled(neighbors.size, F64.infinity()), frontier = Heap<(F64, Int)>()
  routes[source] = 0.0
  frontier.push((0.0, source), is_shorter)
  while frontier.pop(is_shorter) is some((length, index)) {
    if length > routes[index] { continue }
    for (next, step) in neighbors[index] {
      if length + step < routes[next] {
        routes[next] = length + step
        frontier.push((length + step, next), is_shorter)
      }
    }
  }

  routes
}

pub fn is_shorter(a: (F64, Int), b: (F64, Int)) -> Bool { a.0 < b.0 }
