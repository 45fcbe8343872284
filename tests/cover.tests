import allpairs { CountRange, Cover, Diameter, Link, distance }
import big
import ./samples { Finite, Layout, Sample, Spacing }

test "two far-off groups take one pair between them" {
  cover = Cover<1>.new([[0.0], [100.0], [1.0], [102.0]], 4.0)
  expect cover.pair_count() == 3

  pair = cover.pair(1)
  expect pair.left == [0, 2] and pair.right == [1, 3]
  expect pair.min_distance == 99.0 and pair.max_distance == 102.0
}

test "fewer than two positions take no pairs" {
  expect Cover<2>.new([], 2.0).pair_count() == 0
  expect Cover<2>.new([[1.0, 2.0]], 2.0).pair_count() == 0
  expect Cover<2>.new([[0.0, 2.0], [-0.0, 2.0]], 2.0).pair_count() == 0
}

test "a separation that's below 1 or isn't finite is refused" {
  separation = each(0.999, 0.0, -3.0, F64.infinity(), F64.nan())
  expect Cover<1>.new([[0.0]], separation) fails :bad_separation(_)
}

test "the first point that isn't finite is named" {
  bad = each(F64.infinity(), -F64.infinity(), F64.nan())
  expect Cover<2>.new([[0.0, 0.0], [1.0, bad], [bad, 1.0]], 2.0) fails :not_finite(1)
}

test "every two positions are in one well-separated pair" (sample: Sample, spacing: Spacing) {
  check_cover(sample.points<1>(), spacing.separation)
  check_cover(sample.points<2>(), spacing.separation)
  check_cover(sample.points<3>(), spacing.separation)
  check_cover(sample.points<6>(), spacing.separation)
}

test "any finite points are covered" (coordinates: List<(Finite, Finite)>, spacing: Spacing) {
  check_cover<2>(coordinates.map(((x, y)) => [F64(x), y]), spacing.separation)
}

test "clusters are separated in exact arithmetic too" {
  points = samples.scatter<2>(each(Layout.all), 24, 1)
  separation = each(1, 3, 6)
  cover = Cover.new(points, F64(separation))
  for at in 0..cover.pair_count() {
    pair = cover.pair(at)
    check_exact_separation(box_of(points, pair.left), box_of(points, pair.right), separation)
  }
}

test "points that crowd toward the origin through every exponent are covered" {
  var points = List<[F64; 2]>()
  for exponent in -1074..=1023 { points.push([F64(1).ldexp(exponent), 0.0]) }

  cover = Cover.new(points, 2.0)
  var represented = 0
  for at in 0..cover.pair_count() {
    represented += cover.pair(at).left.size * cover.pair(at).right.size
  }

  expect represented == points.size * (points.size - 1) / 2
  expect cover.pair_count() <= 4 * points.size
}

test "points whose distance overflows are covered, measured and counted" {
  (cover, infinity) = (Cover<1>.new([[-1e308], [1e308], [0.0]], 6.0), F64.infinity())
  expect cover.pair_count() == 3
  expect cover.diameter()
    == Diameter { far_pair: Link { from: 0, to: 1, distance: infinity }, at_most: infinity }
  expect cover.count_within(1e308) == CountRange { at_least: 2, at_most: 2 }
  expect cover.count_within(infinity) == CountRange { at_least: 3, at_most: 3 }
}

test "the list is short, with a few pairs for each point" {
  cover = Cover.new(samples.scatter<2>(:uniform, each(1000, 4000), 1), 2.0)
  expect cover.pair_count() <= 25 * cover.points().size
}

fn check_cover<d>(points: [[F64; d]], separation: F64) {
  cover = Cover<d>.new(points, separation)
  expect cover.points() == points

  var times = List.filled(points.size, List.filled(points.size, 0))
  for at in 0..cover.pair_count() {
    pair = cover.pair(at)
    expect not pair.left.is_empty() and not pair.right.is_empty()
    for cluster in [pair.left, pair.right] {
      (low, high) = box_of(points, cluster)
      expect distance(low, high) * separation < pair.min_distance
    }

    for a in pair.left {
      for b in pair.right {
        expect pair.min_distance <= distance(points[a], points[b]) <= pair.max_distance
        times[a][b] += 1
        times[b][a] += 1
      }
    }
  }

  for a, row in times { expect row == points.map(point => Int(point != points[a])) }
}

// Returns the low and the high corner of a cluster's bounding box.
fn box_of<d>(points: [[F64; d]], cluster: [Int]) -> ([F64; d], [F64; d]) {
  var low = points[cluster[0]], high = points[cluster[0]]
  for index in cluster {
    for axis, coordinate in points[index] {
      low[axis] = min(low[axis], coordinate)
      high[axis] = max(high[axis], coordinate)
    }
  }

  (low, high)
}

fn check_exact_separation(a: ([F64; 2], [F64; 2]), b: ([F64; 2], [F64; 2]), separation: Int) {
  var gap_squared = big.Integer.from_int(0)
  for axis in 0..2 {
    gap_squared = gap_squared.add(exact_square(a.1[axis], b.0[axis]))
    gap_squared = gap_squared.add(exact_square(b.1[axis], a.0[axis]))
  }

  for (low, high) in [a, b] {
    width_squared = exact_square(low[0], high[0]).add(exact_square(low[1], high[1]))
    expect width_squared.mul_int(separation * separation).compare(gap_squared) < 0
  }
}

// Returns the square of how far `to` is above `from`, or 0 if it isn't.
fn exact_square(from: F64, to: F64) -> big.Integer {
  if to > from { exact(to).sub(exact(from)).pow(2) } else { big.Integer.from_int(0) }
}

// Returns x * 2^1127, which is a whole number for any finite F64.
fn exact(x: F64) -> big.Integer {
  (fraction, exponent) = x.frexp()
  big.Integer.from_int(Int(fraction.ldexp(53))).shl(exponent + 1074)
}
