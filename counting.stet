part of allpairs

// Two integers that a true count lies between, inclusive.
pub data CountRange { at_least: Int, at_most: Int }

// Brackets the number of pairs of points whose distance is at most `radius`. Each pair counts once,
// including one whose points share a position. Apart from rounding, the only pairs in doubt are
// those whose distance is within a factor of 1 + 2 / separation of the radius.
pub fn Cover.count_within<d>(self, radius: F64) -> CountRange fails Problem {
  claim fails == radius.is_nan()
  claim if succeeds {
    result.at_least <= true_count(@points(), radius) <= result.at_most
  }

  proof pairs_add_up(self, radius)
  if radius.is_nan() { fail :nan_radius }
  if radius < 0.0 { return CountRange { at_least: 0, at_most: 0 } }

  var repeated = 0
  for at, leaf in @repeats {
    invariant repeated == near_in(@tree, radius, pairing.within_each(@repeats[..at]))

    proof repeat_step(self, radius, at)
    count = @tree.nodes[leaf].point_count()
    repeated += count * (count - 1) / 2
  }

  var at_least = repeated, at_most = repeated
  for at, pair in @pairs {
    invariant at_least <= repeated + near_in(@tree, radius, @pairs[..at]) <= at_most

    proof pair_step(self, radius, at)
    if @gap(pair) > radius { continue }
    represented = @tree.nodes[pair.left].point_count() * @tree.nodes[pair.right].point_count()
    at_most += represented
    if @reach(pair) <= radius { at_least += represented }
  }

  CountRange { at_least, at_most }
}

// What looking at every pair of points would find.
pub spec fn true_count<d>(points: [[F64; d]], radius: F64) -> Int {
  range_list(0, points.size).sum(b => {
    range_list(0, b).count(a => distance(points[a], points[b]) <= radius)
  })
}
