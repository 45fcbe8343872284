// Covers every pair of points with a short list of well-separated cluster pairs.

pub module

import ./geometry

// Returns the straight-line distance between two points. Every answer in this package is in terms
// of this function. It's accurate for any finite coordinates, however large or small, and is only
// infinite if the distance itself is too large for an F64.
pub fn distance<d>(a: [F64; d], b: [F64; d]) -> F64 { geometry.distance(a, b) }
