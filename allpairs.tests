expect "{Problem.bad_separation(0.5)}"
  == "the separation has to be finite and at least 1, but it's 0.5"

expect "{Problem.not_finite(3)}" == "point 3 has a coordinate that isn't finite"
expect "{Problem.too_many_points}" == "a cover can't hold more than 2147483648 points"
expect "{Problem.nan_radius}" == "the radius isn't a number"
expect "{Problem.bad_stretch(1.0)}" == "the stretch has to be above 1, but it's 1"

expect "{Problem.separation_too_small_for_network(2.0)}"
  == "a network needs a separation above 2, but it's 2"

expect "{Problem.bad_stretch(F64.infinity())}" == "the stretch has to be finite, but it's Infinity"
expect "{Problem.bad_link(4, 0)}" == "the existing link (4, 0) doesn't join two of the points"
expect "{Problem.no_such_point(-1)}" == "there's no point -1"

expect "{BarProblem.bad_pair(4, 0)}" == "the barred pair (4, 0) isn't two of the points"

expect "{BarProblem.no_detour(1, 0)}"
  == "the barred pair (1, 0) would have no route within the stretch"
