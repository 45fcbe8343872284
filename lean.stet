part of allpairs

// Two-way links that give any two points a route of at most `stretch` times their distance, with no
// new link to spare. Each list is ranked by distance, then by lower index, then by higher.
pub type LeanNetwork {
  pub readonly stretch: F64,
  pub readonly existing_links: List<Link>,
  pub readonly new_links: List<Link>,
  map: RoadMap,
}
  claim identical(@map.links, @existing_links + @new_links)

// The new links that the usual rule gives, and the barred pairs that those and the existing links
// leave with no route within the stretch. Both lists are in ranked order, and each pair is as it
// was first written. It isn't a lean network, and promises no stretch for those pairs.
pub data LeanDraft { new_links: List<Link>, stranded_pairs: List<(Int, Int)> }

// A route's points in order, with both ends and none twice, and the sum of its links' distances.
pub data ShortestRoute { points: List<Int>, length: F64 }

// Keeps the existing links, and goes through all pairs of points in ranked order. A pair gets a new
// link if it has no route yet of at most `stretch` times its distance. An existing link is two
// indexes, in either order, and may be listed again. The cover's separation makes no difference.
pub fn Cover.lean_network<d>(self, stretch: F64, existing: [(Int, Int)]) -> LeanNetwork
    fails Problem {
  spec points = @points()

  claim if not (1.0 < stretch < F64.infinity()) {
    fails :bad_stretch(given) and identical(given, stretch)
  } else if first_bad_pair(points.size, existing) is some(bad) {
    fails :bad_link(a, b) and (a, b) == bad
  } else {
    succeeds
  }

  claim if succeeds {
    result.stretch == stretch and result.point_count() == points.size
  }

  claim if succeeds { are_links_for(result.existing_links, existing) }
  claim if succeeds {
    is_ranked(points, result.existing_links) and is_ranked(points, result.new_links)
  }

  @lean_network_with_bars(stretch, existing, []) catch BarProblem { never }
}

// The same, but a barred pair is passed over when its turn comes. It's two indexes, in either
// order, and may be listed again. It still needs a route within the stretch, so the call fails if
// the finished network wouldn't give it one.
pub fn Cover.lean_network_with_bars<d>(
  self,
  stretch: F64,
  existing: [(Int, Int)],
  barred: [(Int, Int)],
) -> LeanNetwork fails Problem | BarProblem {
  spec points = @points()

  claim if not (1.0 < stretch < F64.infinity()) {
    fails :bad_stretch(given) and identical(given, stretch)
  } else if first_bad_pair(points.size, existing) is some(bad) {
    fails :bad_link(a, b) and (a, b) == bad
  } else if first_bad_pair(points.size, barred) is some(bad) {
    fails :bad_pair(a, b) and (a, b) == bad
  } else {
    succeeds or (fails :no_detour(a, b) and barred.has((a, b)))
  }

  claim if succeeds {
    every link in result.new_links {
      every pair in barred { not has_ends(link, pair.0, pair.1) }
    }
  }

  claim if succeeds {
    result.stretch == stretch and result.point_count() == points.size
  }

  claim if succeeds { are_links_for(result.existing_links, existing) }
  claim if succeeds {
    is_ranked(points, result.existing_links) and is_ranked(points, result.new_links)
  }

  @check_lean_input(stretch, existing, barred)
  (existing_links, bars) = (ranked_links(@points(), existing), Bars.new(barred))
  var planner = greedy.plan(@tree, stretch, existing_links, bars)
  if planner.first_stranded() is some(pair) { fail bars.refusal_for(pair) }

  new_links = ranked_links(@points(), planner.into_links())
  map = RoadMap.new(@points().size, existing_links + new_links)
  LeanNetwork { stretch, existing_links, new_links, map }
}

// Shows what `lean_network_with_bars` would lay, even if it refuses to for want of a detour. This
// only fails with `no_detour` if two points at one position would have no route of length 0.
pub fn Cover.lean_draft<d>(
  self,
  stretch: F64,
  existing: [(Int, Int)],
  barred: [(Int, Int)],
) -> LeanDraft fails Problem | BarProblem {
  spec points = @points()

  claim if not (1.0 < stretch < F64.infinity()) {
    fails :bad_stretch(given) and identical(given, stretch)
  } else if first_bad_pair(points.size, existing) is some(bad) {
    fails :bad_link(a, b) and (a, b) == bad
  } else if first_bad_pair(points.size, barred) is some(bad) {
    fails :bad_pair(a, b) and (a, b) == bad
  } else {
    succeeds or (fails :no_detour(a, b) and barred.has((a, b)))
  }

  claim if succeeds {
    every link in result.new_links {
      every pair in barred { not has_ends(link, pair.0, pair.1) }
    }
  }

  claim if succeeds { is_ranked(points, result.new_links) }
  claim if succeeds { are_first_written(barred, result.stranded_pairs) }
  claim if succeeds {
    any links: List<Link> {
      is_ranked(points, links) and are_ends_of(result.stranded_pairs, links)
    }
  }

  @check_lean_input(stretch, existing, barred)
  bars = Bars.new(barred)
  var planner = greedy.plan(@tree, stretch, ranked_links(@points(), existing), bars)
  stranded = planner.stranded()
  LeanDraft {
    new_links: ranked_links(@points(), planner.into_links()),
    stranded_pairs: ranked_links(@points(), stranded)
      .map(link => bars.as_written(link.from, link.to)),
  }
}

fn Cover.check_lean_input<d>(self, stretch: F64, existing: [(Int, Int)], barred: [(Int, Int)])
    fails Problem | BarProblem {
  if not (stretch > 1.0 and stretch.is_finite()) { fail :bad_stretch(stretch) }
  for (a, b) in existing {
    if not are_two_points(@points().size, a, b) { fail :bad_link(a, b) }
  }

  for (a, b) in barred {
    if not are_two_points(@points().size, a, b) { fail :bad_pair(a, b) }
  }
}

// Returns the shortest route over both kinds of link. If several tie, it's the same one each time.
pub fn LeanNetwork.route(self, from: Int, to: Int) -> ShortestRoute fails Problem {
  spec links = @existing_links + @new_links

  claim if not (0 <= from < @point_count()) {
    fails :no_such_point(index) and index == from
  } else if not (0 <= to < @point_count()) {
    fails :no_such_point(index) and index == to
  } else {
    succeeds
  }

  claim if succeeds { result.follows(links, from, to) }
  claim if succeeds {
    every walk: Walk {
      if walk.joins(links, from, to) { result.length <= walk.length() }
    }
  }

  if not @map.has_point(from) { fail :no_such_point(from) }
  if not @map.has_point(to) { fail :no_such_point(to) }

  @map.shortest_route(from, to) else panic("a lean network doesn't join all of its points")
}

fn are_two_points(point_count: Int, a: Int, b: Int) -> Bool {
  0 <= a < point_count and 0 <= b < point_count and a != b
}

// Returns one link for each of these pairs, however often it's listed.
fn ranked_links<d>(points: [[F64; d]], pairs: [(Int, Int)]) -> List<Link> {
  require pairs.all(((a, b)) => are_two_points(points.size, a, b))
  proved require split_tree.all_finite(points)
  claim is_ranked(points, result), are_links_for(result, pairs)

  var links = pairs.map(((a, b)) => Link.between(points, a, b))
  prove every link in links { is_link(points, link) and 0.0 <= link.distance } by {
    geometry.distance_is_symmetric(points[link.from], points[link.to])
  }

  rank(edit links)
  links
}

// Sorts the links, and keeps one of each.
fn rank(edit links: List<Link>) {
  proved require every link in links { 0.0 <= link.distance }
  claim is_in_rank_order(links)
  claim every link in old links { links.has(link) }
  claim every link in links {
    any given in old links { identical(given, link) }
  }

  links.sort_with(Link.ranks_before)
  links.dedup()
}

pub spec fn LeanNetwork.point_count(self) -> Int { @map.steps.size }

pub spec fn first_bad_pair(point_count: Int, pairs: [(Int, Int)]) -> (Int, Int)? {
  pairs.first_where(((a, b)) => { a == b or min(a, b) < 0 or max(a, b) >= point_count })
}

// Each link has its points' distance, and is ranked before all that follow it, so none repeats.
pub spec fn is_ranked<d>(points: [[F64; d]], links: [Link]) -> Bool {
  (every link in links { is_link(points, link) and 0.0 <= link.distance })
    and is_in_rank_order(links)
}

pub spec fn is_in_rank_order(links: [Link]) -> Bool {
  every later in 0..links.size {
    every earlier in 0..later { is_ranked_before(links[earlier], links[later]) }
  }
}

pub spec fn is_ranked_before(a: Link, b: Link) -> Bool {
  a.distance < b.distance
    or (a.distance == b.distance and (a.from < b.from or (a.from == b.from and a.to < b.to)))
}

// These pairs have links, and no others do.
pub spec fn are_links_for(links: [Link], pairs: [(Int, Int)]) -> Bool {
  (every pair in pairs {
    any link in links { has_ends(link, pair.0, pair.1) }
  })
    and every link in links {
      any pair in pairs { has_ends(link, pair.0, pair.1) }
    }
}

// Each pair is in the list, and isn't there any earlier the other way round.
pub spec fn are_first_written(list: [(Int, Int)], pairs: [(Int, Int)]) -> Bool {
  every pair in pairs {
    any at in 0..list.size {
      list[at] == pair and every earlier in 0..at { list[earlier] != (pair.1, pair.0) }
    }
  }
}

pub spec fn are_ends_of(pairs: [(Int, Int)], links: [Link]) -> Bool {
  pairs.size == links.size
    and every at in 0..pairs.size { has_ends(links[at], pairs[at].0, pairs[at].1) }
}

// Some points in order, and how far one has gone at each.
pub spec data Walk { points: List<Int>, totals: List<F64> }

pub spec fn Walk.joins(self, links: [Link], from: Int, to: Int) -> Bool {
  0 < @points.size == @totals.size
    and @points[0] == from
    and @points[@points.size - 1] == to
    and @totals[0] == 0.0
    and every at in 1..@points.size {
      any link in links {
        has_ends(link, @points[at - 1], @points[at])
          and @totals[at] == @totals[at - 1] + link.distance
      }
    }
}

pub spec fn Walk.length(self) -> F64 { @totals.last() else 0.0 }

// The route is a walk over these links, has that walk's length, and has no point twice.
pub spec fn ShortestRoute.follows(self, links: [Link], from: Int, to: Int) -> Bool {
  (any walk: Walk {
    walk.points == @points and walk.joins(links, from, to) and walk.length() == @length
  })
    and every later in 0..@points.size {
      every earlier in 0..later { @points[earlier] != @points[later] }
    }
}
