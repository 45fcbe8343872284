// This file is only here for its proofs. The package's users can't import it.

import ./geometry { Bounds }

// Two boxes bound the distance between any of their points, whatever the rounding.
pub proof fn boxes_bound_distance<d>(a: Bounds<d>, b: Bounds<d>, p: [F64; d], q: [F64; d]) {
  require a.holds(p), b.holds(q)
  claim geometry.gap(a, b) <= geometry.distance(p, q) <= geometry.reach(a, b)

  geometry.boxes_bound_distance(a, b, p, q)
}
