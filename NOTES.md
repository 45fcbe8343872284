# Notes

## Open questions about the spec
- **How short must a lean network's route be where lengths overflow?** The ticket only asks that
  there be one. Here, if the stretch times a pair's distance is too large for an F64, any route is
  good enough for that pair. Routes whose lengths overflow are all infinite, and so they tie.

## Rules that must always hold
1. Any two points at different positions are in exactly one cluster pair, one on each side.
2. Both clusters of a pair are small compared with their gap, by the factor that I asked for.
3. The network has a route between any two points, and it's never longer than the straight
   distance times the promised stretch.
4. The true number of pairs within my radius is never outside the two integers that I get.
5. No two points are closer than the closest pair.
6. No two points are farther apart than the diameter's upper bound, and its lower bound is the
   distance between two of my points.
7. Between any two points, the lean network has a route of at most my stretch times their distance.
8. No new link of a lean network is needless: without it, its two ends would have no such route.
9. A route that I'm given follows the lean network's links, and no other is shorter.

In the last three, rounding may decide a comparison that's within a millionth.

## Other rules
- 0.0 and -0.0 are the same position.
- Points at one position are a pair at distance 0 for the count, the closest pair and both networks.
- The same points in the same order always give the same answers, on any number of cores. If several
  pairs tie for closest or farthest, which of them is returned isn't promised.
- A lean network keeps every existing link, needed or not. One that's listed again, either way
  round, counts once.
- Pairs are ranked by distance, then by lower index, then by higher. A pair gets a new link just when
  the existing links and the new ones ranked before it give it no route of at most the stretch times
  its distance. The cover's separation makes no difference.
- A lean network's stretch is checked first, and then its existing links in order. A refused link is
  reported as it was written. If both ends of a route are out of range, its start is reported.
- If routes tie, the same one is given each time, whatever order the existing links were listed in.
  The route back may be another of them.
