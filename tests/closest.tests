import allpairs { Cover, Link }
import ./brute_force { all_distances, all_links }
import ./samples { Sample, Spacing }

test "the closest pair is found across the first cut" {
  cover = Cover<2>.new([[0.0, 0.0], [53.0, 4.0], [100.0, 0.0], [50.0, 0.0]], 1.0)
  expect cover.closest_pair() == Link { from: 1, to: 3, distance: 5.0 }
}

test "points that share a position are the closest" {
  cover = Cover<1>.new([[7.0], [0.0], [5e-324], [7.0]], 2.0)
  expect cover.closest_pair() == Link { from: 0, to: 3, distance: 0.0 }
}

test "fewer than two points have no closest pair" {
  expect Cover<2>.new([], 2.0).closest_pair() is none
  expect Cover<2>.new([[1.0, 2.0]], 2.0).closest_pair() is none
}

test "no two points are closer than the closest pair" (sample: Sample, spacing: Spacing) {
  check_closest(sample.points<1>(), spacing.separation)
  check_closest(sample.points<2>(), spacing.separation)
  check_closest(sample.points<5>(), spacing.separation)
}

fn check_closest<d>(points: [[F64; d]], separation: F64) {
  closest = Cover<d>.new(points, separation).closest_pair()
  expect closest?.distance == all_distances(points).min()
  if closest is some(link) { expect all_links(points).has(link) }
}
