// Plain searches of a network, which the scripts share. They check the package, so they use none of
// its searches.

import allpairs { Link }

// For each point, its neighbors and how far away they are.
pub type Neighbors = List<List<(Int, F64)>>

pub fn neighbors_of(point_count: Size, links: [Link]) -> Neighbors {
  var neighbors = List.filled(point_count, List<(Int, F64)>())
  for link in links { add_link(edit neighbors, link) }
  neighbors
}

pub fn add_link(edit neighbors: Neighbors, link: Link) {
  neighbors[link.from].push((link.to, link.distance))
  neighbors[link.to].push((link.from, link.distance))
}

// Returns the pairs that are two links apart, and have no link of their own.
pub fn two_links_apart(neighbors: Neighbors) -> List<(Int, Int)> {
  var pairs = Set<(Int, Int)>()
  for from, steps in neighbors {
    for (middle, _) in steps {
      for (to, _) in neighbors[middle] {
        if from < to and not steps.any(step => step.0 == to) { pairs.add((from, to)) }
      }
    }
  }

  pairs.into_list()
}

// Dijkstra's algorithm.
pub fn routes_from(source: Int, neighbors: Neighbors) -> List<F64> {
  var routes = List.filled(neighbors.size, F64.infinity()), frontier = Heap<(F64, Int)>()
  routes[source] = 0.0
  frontier.push((0.0, source), is_shorter)
  while frontier.pop(is_shorter) is some((length, index)) {
    if length > routes[index] { continue }
    for (next, step) in neighbors[index] {
      if length + step < routes[next] {
        routes[next] = length + step
        frontier.push((length + step, next), is_shorter)
      }
    }
  }

  routes
}

// Whether the link's ends have a route within the limit that doesn't use it.
pub fn has_detour(link: Link, neighbors: Neighbors, limit: F64) -> Bool {
  var seen = Set<Int>(), frontier = Heap<(F64, Int)>()
  frontier.push((0.0, link.from), is_shorter)
  while frontier.pop(is_shorter) is some((length, index)) {
    if index == link.to { return true }
    if not seen.add(index) { continue }
    for (next, step) in neighbors[index] {
      if length + step <= limit and (index, next) != (link.from, link.to) {
        frontier.push((length + step, next), is_shorter)
      }
    }
  }

  false
}

fn is_shorter(a: (F64, Int), b: (F64, Int)) -> Bool { a.0 < b.0 }
