part of allpairs

// Two-way links that give any two points a route of at most `stretch` times their distance, with no
// new link to spare. Each list is ranked by distance, then by lower index, then by higher.
pub type LeanNetwork {
  pub readonly stretch: F64,
  pub readonly existing_links: List<Link>,
  pub readonly new_links: List<Link>,
  map: RoadMap,
}

// A route's points in order, with both ends and none twice, and the sum of its links' distances.
pub data ShortestRoute { points: List<Int>, length: F64 }

// Keeps the existing links, and goes through all pairs of points in ranked order. A pair gets a new
// link if it has no route yet of at most `stretch` times its distance. An existing link is two
// indexes, in either order, and may be listed again. The cover's separation makes no difference.
pub fn Cover.lean_network<d>(self, stretch: F64, existing: [(Int, Int)]) -> LeanNetwork
    fails Problem {
  if not (stretch > 1.0 and stretch.is_finite()) { fail :bad_stretch(stretch) }
  for (a, b) in existing {
    if not are_two_points(@points().size, a, b) { fail :bad_link(a, b) }
  }

  existing_links = ranked_links(@points(), existing)
  new_links = ranked_links(@points(), greedy.choose_links(@tree, stretch, existing_links))
  map = RoadMap.new(@points().size, existing_links + new_links)
  LeanNetwork { stretch, existing_links, new_links, map }
}

// Returns the shortest route over both kinds of link. If several tie, it's the same one each time.
pub fn LeanNetwork.route(self, from: Int, to: Int) -> ShortestRoute fails Problem {
  if not @map.has_point(from) { fail :no_such_point(from) }
  if not @map.has_point(to) { fail :no_such_point(to) }

  @map.shortest_route(from, to) else panic("a lean network doesn't join all of its points")
}

fn are_two_points(point_count: Int, a: Int, b: Int) -> Bool {
  0 <= a < point_count and 0 <= b < point_count and a != b
}

// Returns one link for each of these pairs, however often it's listed.
fn ranked_links<d>(points: [[F64; d]], pairs: [(Int, Int)]) -> List<Link> {
  var links = pairs.map(((a, b)) => greedy.link_for(points, a, b))
  links.sort_with(greedy.ranks_before)
  links.dedup()
  links
}
