// A network that's still growing, and a search of it for a route that's short enough.

import graph { UnionFind }
import ./allpairs { Link }
import ./routing { Step }
import ./search { Search }

pub type Detours {
  steps: List<List<Step>>,
  joined: UnionFind,
  // How many links have joined two parts that had no route between them.
  pub readonly join_count: Int,
  search: Search,
}

pub fn Detours.new(point_count: Size) -> Detours {
  Detours {
    steps: List.filled(point_count, List<Step>()),
    joined: UnionFind.new(),
    join_count: 0,
    search: Search.new(point_count),
  }
}

pub fn Detours.add(edit self, link: Link) {
  routing.add_steps(edit @steps, link)
  if @joined.union(link.from, link.to) { @join_count += 1 }
}

// If some route between two points is within the limit, returns a length that one doesn't exceed.
pub fn Detours.find<d>(edit self, points: [[F64; d]], from: Int, to: Int, limit: F64) -> F64? {
  if @joined.find(from) != @joined.find(to) { return none }
  if limit == F64.infinity() { return limit }

  @search.run(points, @steps, from, to, limit)
}
