# Notes

## Rules that must always hold
1. Any two points at different positions are in exactly one cluster pair, one on each side.
2. Both clusters of a pair are small compared with their gap, by the factor that I asked for.
3. The network has a route between any two points, and it's never longer than the straight
   distance times the promised stretch.
4. The true number of pairs within my radius is never outside the two integers that I get.
5. No two points are closer than the closest pair.
6. No two points are farther apart than the diameter's upper bound, and its lower bound is the
   distance between two of my points.
7. Between any two points, the lean network has a route of at most my stretch times their distance.
   That goes for barred pairs too, so I get a refusal where the bars would break it.
8. No new link of a lean network is needless: without it, its two ends would have no such route.
9. A route that I'm given follows the lean network's links, and no other is shorter.
10. A pair that I bar gets no new link.
11. If I only bar pairs that would have got no new link, I get the same network as with no bars.
12. A draft lists just the barred pairs that it leaves with no route within the stretch.
13. In up to three dimensions at stretch 2, a lean network fits in the memory that README.md says to
    allow.

In rules 7 to 9 and 12, rounding may decide a comparison that's within a millionth. Where the stretch
times a distance overflows, any route is good enough.

## Other rules
- Points at one position are a pair at distance 0 for the count, the closest pair and both networks.
  0.0 and -0.0 are the same position.
- If pairs tie for closest or farthest, or routes tie for shortest, which one is given isn't promised.
  But the same points in the same order always give the same one, whatever order the existing links
  were listed in. The route back may be another.
