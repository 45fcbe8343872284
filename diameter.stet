part of allpairs

// The greatest distance between any two points is at least far_pair.distance, and at most at_most.
pub data Diameter { far_pair: Link, at_most: F64 }

// Brackets the diameter, or returns none if there are fewer than two points. Apart from rounding,
// the upper bound is at most 1 + 2 / separation times the lower.
pub fn Cover.diameter<d>(self) -> Diameter? {
  claim (result is none) == (@points().size < 2)
  claim if result is some(found) {
    is_link(@points(), found.far_pair) and every b in 0..@points().size {
      every a in 0..b { distance(@points()[a], @points()[b]) <= found.at_most }
    }
  }

  claim if is_moderate(@points()) and result is some(found) {
    found.at_most <= widened(found.far_pair.distance, @separation)
  }

  claim terminates
  claim never panics

  proof {
    every_distance_is_bounded(self)
    every_pair_has_a_link(self)
  }

  // Any two points will do to start with, and if all share one position, they're the answer.
  if @tree.points.size < 2 { return none }
  var far_pair = @link(0, 1)

  for number, group in @measures.groups {
    invariant is_link(@tree.points, far_pair), 0.0 <= far_pair.distance
    invariant every done in 0..min(number * measures.pairs_per_group, @pairs.size) {
      @measures.extents[done].gap <= far_pair.distance
    }

    if group.greatest_reach <= far_pair.distance { continue }

    start = number * measures.pairs_per_group
    for at in start..min(start + measures.pairs_per_group, @pairs.size) {
      invariant is_link(@tree.points, far_pair), 0.0 <= far_pair.distance
      invariant every done in 0..at { @measures.extents[done].gap <= far_pair.distance }

      if @measures.extents[at].reach > far_pair.distance {
        link = @link_across(@pairs[at])
        if link.distance > far_pair.distance { far_pair = link }
      }
    }
  }

  at_most = @measures.greatest_reach()
  proof if is_moderate(@points()) { diameter_is_narrow(self, far_pair.distance, at_most) }
  Diameter { far_pair, at_most }
}
