part of allpairs

// The greatest distance between any two points is at least far_pair.distance, and at most at_most.
pub data Diameter { far_pair: Link, at_most: F64 }

// Brackets the diameter, or returns none if there are fewer than two points. Apart from rounding,
// the upper bound is at most 1 + 2 / separation times the lower.
pub fn Cover.diameter<d>(self) -> Diameter? {
  // Any two points will do to start with, and if all share one position, they're the answer.
  if @tree.points.size < 2 { return none }
  var far_pair = @link(0, 1), at_most = 0.0

  for pair in @pairs {
    reach = @reach(pair)
    at_most = geometry.larger(at_most, reach)
    if reach > far_pair.distance {
      link = @link_across(pair)
      if link.distance > far_pair.distance { far_pair = link }
    }
  }

  Diameter { far_pair, at_most }
}
