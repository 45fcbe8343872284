import allpairs { Cover, Diameter, Link }
import ./brute_force { all_distances, all_links, times_with_slack }
import ./samples { Sample, Spacing }

test "a larger separation narrows the diameter's bracket" {
  points: List<[F64; 1]> = [[0.0], [1.0], [99.0], [100.0]]
  expect Cover.new(points, 2.0).diameter()
    == Diameter { far_pair: Link { from: 0, to: 2, distance: 99.0 }, at_most: 100.0 }
  expect Cover.new(points, 200.0).diameter()
    == Diameter { far_pair: Link { from: 0, to: 3, distance: 100.0 }, at_most: 100.0 }
}

test "points that all share a position have a diameter of 0" {
  expect Cover<1>.new([[7.0], [7.0], [7.0]], 2.0).diameter()
    == Diameter { far_pair: Link { from: 0, to: 1, distance: 0.0 }, at_most: 0.0 }
}

test "the diameter is inside a narrow bracket" (sample: Sample, spacing: Spacing) {
  check_diameter(sample.points<1>(), spacing.separation)
  check_diameter(sample.points<2>(), spacing.separation)
  check_diameter(sample.points<5>(), spacing.separation)
}

fn check_diameter<d>(points: [[F64; d]], separation: F64) {
  found = Cover<d>.new(points, separation).diameter()
  expect (found is none) == (points.size < 2)

  Diameter { far_pair, at_most } = found else return
  expect all_links(points).has(far_pair)
  expect all_distances(points).all(distance => distance <= at_most)
  expect at_most <= times_with_slack(far_pair.distance, 1.0 + 2.0 / separation)
}
