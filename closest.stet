part of allpairs

// Returns two points that are as close as any two are, or none if there are fewer than two. The
// answer is exact at any separation. Points that share a position are at distance 0.
pub fn Cover.closest_pair<d>(self) -> Link? {
  if @repeats.first() is some(leaf) {
    members = @tree.members(leaf)
    return @link(members[0], members[1])
  }

  // The pair with the least gap is two single positions. If either cluster had two, the pair that
  // represents those would have a smaller gap still.
  nearest = try @pairs.min_by(pair => @gap(pair))
  @link_across(nearest)
}
