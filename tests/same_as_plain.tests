import allpairs { Cover }
import ../bench/surveys/loads
import ./plain { PlainCover }
import ./samples { Finite, Layout, Sample, Spacing }

test "a few points give the plain answers" (sample: Sample, spacing: Spacing) {
  check_same(sample.points<1>(), spacing.separation)
  check_same(sample.points<2>(), spacing.separation)
  check_same(sample.points<3>(), spacing.separation)
  check_same(sample.points<5>(), spacing.separation)
}

test "any finite points give the plain answers" (
  coordinates: List<(Finite, Finite)>,
  spacing: Spacing,
) {
  check_same<2>(coordinates.map(((x, y)) => [F64(x), y]), spacing.separation)
}

test "hundreds of points in each layout give the plain answers" {
  layout = each(Layout.all)
  check_same(samples.scatter<1>(layout, 700, 1), 6.0)
  check_same(samples.scatter<2>(layout, 400, 2), 3.0)
  check_same(samples.scatter<4>(layout, 200, 3), 2.5)
}

test "small versions of the surveys give the plain answers" {
  check_same(loads.towns(5000), 2.5)
  check_same(loads.scan(1500), 4.0)
  check_same(loads.cube(600), 6.0)
}

test "clusters too heavy for a sketch give the plain answers" {
  positions = samples.scatter<2>(:uniform, 60, 1)
  check_same(positions + positions[..3].repeat(300), 6.0)
}

test "ordinary points with one tiny or huge distance among them give the plain answers" {
  odd: List<[F64; 2]> = [[0.0, 0.0], [each(1e-135, 1e-134, 1e-200, 1e133, 1e135, 1e200), 0.0]]
  check_same(samples.scatter<2>(:uniform, 150, 1) + odd, 3.0)
}

test "points whose distances pass from plain to scaled give the plain answers" {
  scale = each(1e-135, 3e-134, 1e134, 3e135)
  check_same<2>(samples.scatter<2>(:uniform, 100, 1).map(([x, y]) => [x * scale, y * scale]), 3.0)
}

fn check_same<d>(points: [[F64; d]], separation: F64) {
  cover = Cover<d>.new(points, separation)
  expected = PlainCover<d>.new(points, separation)

  expect cover.pair_count() == expected.pairs.size
  for at, pair in expected.pairs {
    found = cover.pair(at)
    expect found.left == expected.clusters[pair.left].members
    expect found.right == expected.clusters[pair.right].members
    expect found.min_distance.bits() == pair.gap.bits()
    expect found.max_distance.bits() == pair.reach.bits()
  }

  if separation > 2.0 { expect cover.network().links == expected.links() }
  expect cover.closest_pair() == expected.closest_pair()
  expect cover.diameter() == expected.diameter()

  // Most of these radii tie with a pair's bound or just miss it, which a sketch can't decide. The
  // others are between a pair's bounds, where it usually can.
  var radii: List<F64> = [-1.0, 0.0, F64.infinity()]
  for at in 0..expected.pairs.size by expected.pairs.size / 3 + 1 {
    for bound in [expected.pairs[at].gap, expected.pairs[at].reach] {
      radii += [bound, bound.nextafter(0.0)]
    }

    radii.push(0.5 * expected.pairs[at].gap + 0.5 * expected.pairs[at].reach)
  }

  for radius in radii {
    expect cover.count_within(radius) == expected.count_within(radius)
  }
}
