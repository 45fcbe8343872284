part of allpairs

// Returns two points that are as close as any two are, or none if there are fewer than two. The
// answer is exact at any separation. Points that share a position are at distance 0.
pub fn Cover.closest_pair<d>(self) -> Link? {
  claim (result is none) == (@points().size < 2)
  claim if result is some(link) {
    is_link(@points(), link) and every b in 0..@points().size {
      every a in 0..b { link.distance <= distance(@points()[a], @points()[b]) }
    }
  }

  claim terminates
  claim never panics

  proof every_distance_is_bounded(self)
  if @repeats.first() is some(leaf) {
    proof repeat_is_a_link(self, leaf)
    members = @tree.members(leaf)
    return @link(members[0], members[1])
  }

  // The pair with the least gap is two single positions. If either cluster had two, the pair that
  // represents those would have a smaller gap still.
  proof every_pair_has_a_link(self)
  nearest = @pairs[try @measures.find_least_gap()]
  proof least_gap_is_a_distance(self, nearest)
  @link_across(nearest)
}
