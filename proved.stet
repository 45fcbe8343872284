// This file is only here for its proofs. The package's users can't import it.
//
// Generic code is only proved at the sizes where it's used. So this file uses every call and every
// law, in one to four dimensions. Only the sizes matter, since a claim is proved for all arguments.

import ./allpairs { Cover }

pub fn in_few_dimensions(separation: F64, radius: F64) {
  use_everything<1>([], separation, radius)
  use_everything<2>([], separation, radius)
  use_everything<3>([], separation, radius)
  use_everything<4>([], separation, radius)
}

fn use_everything<d>(points: [[F64; d]], separation: F64, radius: F64) {
  cover = Cover<d>.new(points, separation)
  for at in 0..cover.pair_count() { _ = cover.pair(at) }
  _ = cover.closest_pair()
  _ = cover.diameter()
  _ = cover.count_within(radius)
  _ = cover.network()
  _ = cover.lean_network(separation, []).route(0, 1)
  _ = cover.lean_network_with_bars(separation, [], [(0, 1)])
  _ = cover.lean_draft(separation, [], [(0, 1)])

  // Citing a law is what has it proved at this size, so keep them all.
  proof if cover.pair_count() > 0 and cover.pair(0).left.has(0) and cover.pair(0).right.has(1) {
    allpairs.within_bounds(cover, 0, 0, 1)
    allpairs.well_separated(cover, 0, 0, 0)
    allpairs.represented_once(cover, 0, 1)
    if allpairs.is_moderate(cover.points()) { allpairs.narrow_bounds(cover, 0) }
    _ = cover.plain_count(1.0)
  }
}
