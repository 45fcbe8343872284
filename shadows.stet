// Rules out a whole box of points as partners for a new link.
//
// Say that a route from P to Q is at most stretch * c long, and that |PR| > c + |QR|. Then Q and R
// are ranked before P and R, so by their turn they have a route of at most stretch * |QR|. Going by
// way of Q is short enough, and P needs no link to R. Such an R is in Q's *shadow*, which is the
// inside of a hyperbola. With x = R - P and v = Q - P, squaring the condition twice gives
//
//   x · v / |v| - |x| * c / |v| > |v| * (1 - (c / |v|)^2) / 2

import ./geometry { Bounds }

// A point only counts as shaded if it's so by this share of its distance, and by this length, which
// are far more than rounding can account for. Any that's in doubt gets a search.
const relative_margin = 1e-10
const absolute_margin = 1e-305

// Within this reach, no share of a view overflows.
const greatest_reach = 1e308

pub type Shadow<d> { direction: [F64; d], slope: F64, threshold: F64, distance: F64 }

// A box as it's seen from P. For each end of each side, it has that axis's part of x, and its share
// of an upper bound on |x|.
pub type View<d> { offsets: [[F64; 2]; d], shares: [[F64; 2]; d], reach: F64 }

// Returns the shadow of a route whose length over the stretch is `cost`, or none if the route is
// too long to cast one.
pub fn Shadow.of<d>(from: [F64; d], to: [F64; d], cost: F64) -> Shadow<d>? {
  distance = geometry.distance(from, to)
  if not is_cast(distance, cost) { return none }

  var direction = [0.0; d]
  for axis in 0..d { direction[axis] = (to[axis] - from[axis]) / distance }
  slope = cost / distance
  Shadow { direction, slope, threshold: 0.5 * distance * (1.0 - slope * slope), distance }
}

// Whether a route has more to spare than the margins would take.
pub fn is_cast(distance: F64, cost: F64) -> Bool {
  distance - cost > relative_margin * distance + absolute_margin
}

// `gap` and `reach` are the least and greatest distances from the point to the box.
pub fn View.new<d>(from: [F64; d], bounds: Bounds<d>, gap: F64, reach: F64) -> View<d> {
  // For any m, |x| is at most (|x|^2 / m + m) / 2, which is a sum over the axes. It's nearly equal
  // if m is near |x|.
  middle = geometry.midpoint(gap, reach)
  var offsets = [[0.0; 2]; d], shares = [[0.0; 2]; d]
  for axis in 0..d {
    for end in 0..2 {
      offset = bounds.sides[axis][end] - from[axis]
      offsets[axis][end] = offset
      shares[axis][end] = 0.5 * offset * (offset / middle) + 0.5 * middle / F64(d)
    }
  }

  View { offsets, shares, reach }
}

// If this is true, all of the box is in the shadow.
pub fn Shadow.hides<d>(self, view: View<d>) -> Bool {
  // Most shadows miss the box, and one corner shows that at half the cost.
  var along = 0.0, share = 0.0
  for axis in 0..d {
    along += @direction[axis] * view.offsets[axis][0]
    share += view.shares[axis][0]
  }

  if along - @slope * share <= @threshold { return false }

  // Each axis's term is concave, so it's least at one end of that side.
  var least = 0.0
  for axis in 0..d {
    (offsets, shares) = (view.offsets[axis], view.shares[axis])
    least += geometry.smaller(
      @direction[axis] * offsets[0] - @slope * shares[0],
      @direction[axis] * offsets[1] - @slope * shares[1],
    )
  }

  // The formula's sides differ by at most |x| / |v| times as much as the condition's do.
  least > @threshold
    and view.reach <= greatest_reach
    and least - @threshold
      > (relative_margin * view.reach + absolute_margin) * (view.reach / @distance)
}
