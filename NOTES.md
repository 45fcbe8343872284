# Notes

## Open questions about the spec
- **What does the separation factor measure?** The spec only says that clusters are "small compared
  with the gap between them". Here the gap between the two bounding boxes is more than `separation`
  times the longer of their diagonals. Textbooks that compare the gap with a radius would call the
  same factor twice as large.
- **Which distance makes the "true count"?** Here it's the F64 that the package's `distance`
  returns, so the bracket agrees with a brute-force loop over that function, ties included. Exact
  real arithmetic could disagree about a pair that's within a rounding error of the radius.
- **Do repeated points count?** The spec only covers "distinct positions". Here repeats are
  accepted. No cluster pair represents two points at one position, but they are a pair at distance
  0 for the count, the closest pair and the network.
- **How sparse does the network have to be?** Here it has a link for each cluster pair. At stretch
  2, 10,000 evenly spread points get 1.1 million links in two dimensions, 7 million in three and 20
  million in four, of a possible 50 million. Leaving out each link whose ends already have a short
  enough route would give fewer, but would take a search for each, and a new proof.
- **Does it have to be quick for points that close in on one spot?** Here each level of the tree
  goes over all of its points, and a path that decays to 0 makes some 2,000 levels. A million such
  points take seconds (README.md has the times). A tree that's built from sorted lists wouldn't,
  but it would change the order of a cluster's members, and need new proofs.

## Rules that must always hold
1. Any two points at different positions are in exactly one cluster pair, one on each side.
2. Both clusters of a pair are small compared with their gap, by the factor that I asked for.
3. The network has a route between any two points, and it's never longer than the straight
   distance times the promised stretch.
4. The true number of pairs within my radius is never outside the two integers that I get.
5. No two points are closer than the closest pair.
6. No two points are farther apart than the diameter's upper bound, and its lower bound is the
   distance between two of my points.

## Other rules
- 0.0 and -0.0 are the same position.
- The same points in the same order always give the same answers, on any number of cores. If several
  pairs tie for closest or farthest, which of them is returned isn't promised.
