import allpairs { CountRange, Cover }
import ./brute_force { all_distances, times_with_slack }
import ./samples { Sample, Spacing }

fn exactly(count: Int) -> CountRange { CountRange { at_least: count, at_most: count } }

test "only a cluster pair that straddles the radius is in doubt" {
  cover = Cover<1>.new([[0.0], [1.0], [100.0], [102.0]], 4.0)
  expect cover.count_within(0.5) == exactly(0)
  expect cover.count_within(1.0) == exactly(1)
  expect cover.count_within(98.0) == exactly(2)
  expect cover.count_within(99.0) == CountRange { at_least: 2, at_most: 6 }
  expect cover.count_within(102.0) == exactly(6)
  expect cover.count_within(F64.infinity()) == exactly(6)
}

test "points that share a position are within any radius that isn't negative" {
  cover = Cover<1>.new([[7.0], [3.0], [7.0], [3.0], [7.0]], 2.0)
  expect cover.count_within(each(0.0, -0.0, 3.9)) == exactly(4)
  expect cover.count_within(each(-5e-324, -F64.infinity())) == exactly(0)
}

test "a count can pass 32 bits" {
  cover = Cover<1>.new(List.filled_by(140_000, index => [F64(index % 2)]), 2.0)
  expect cover.pair_count() == 1
  expect cover.count_within(0.0) == exactly(70_000 * 69_999)
  expect cover.count_within(1.0) == exactly(70_000 * 139_999)
}

test "a radius that isn't a number is refused" {
  expect Cover<1>.new([], 2.0).count_within(F64.nan()) fails :nan_radius
}

test "the true count is inside a narrow bracket" (sample: Sample, spacing: Spacing, pick: u16) {
  check_counts(sample.points<1>(), spacing.separation, pick)
  check_counts(sample.points<2>(), spacing.separation, pick)
  check_counts(sample.points<5>(), spacing.separation, pick)
}

// Tries a radius that ties with some pair's distance, and the floats on either side of it.
fn check_counts<d>(points: [[F64; d]], separation: F64, pick: Size) {
  cover = Cover<d>.new(points, separation)
  distances = all_distances(points)
  tie = if distances.is_empty() { 1.0 } else { distances[pick % distances.size] }
  doubt = 1.0 + 2.0 / separation

  for radius in [0.0, tie.nextafter(0.0), tie, tie.nextafter(F64.infinity())] {
    CountRange { at_least, at_most } = cover.count_within(radius)
    expect at_least <= distances.count(distance => distance <= radius) <= at_most
    expect at_least >= distances.count(distance => times_with_slack(distance, doubt) <= radius)
    expect at_most <= distances.count(distance => distance <= times_with_slack(radius, doubt))
  }
}
