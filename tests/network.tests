import allpairs { Cover, Link, distance, separation_for_stretch }
import ./brute_force { shortest_routes, times_with_slack }
import ./samples { Layout, Sample, Spacing }

test "a far-off point has one link, to the middle of a cluster" {
  network = Cover<1>.new([[0.0], [1.0], [2.0], [100.0]], 6.0).network()
  expect network.stretch == 2.0
  expect network.links.filter(link => link.to == 3) == [Link { from: 1, to: 3, distance: 99.0 }]
}

test "points that share a position are joined by a link each" {
  network = Cover<1>.new([[7.0], [7.0], [7.0]], 3.0).network()
  expect network.links
    == [Link { from: 0, to: 1, distance: 0.0 }, Link { from: 0, to: 2, distance: 0.0 }]
}

test "a separation of 2 or less can't promise a stretch" {
  cover = Cover<1>.new([[0.0], [1.0]], each(1.0, 2.0))
  expect cover.network() fails :separation_too_small_for_network(_)
}

test "a promise is never rounded down to a straight line" {
  expect Cover<1>.new([], 1e300).network().stretch == 1.0 + F64.epsilon()
}

expect separation_for_stretch(2.0) == 6.0
expect separation_for_stretch(1.5) == 10.0

test "a stretch that isn't above 1 is refused" {
  expect separation_for_stretch(each(1.0, 0.5, -2.0, F64.nan())) fails :bad_stretch(_)
}

test "the separation for a stretch promises that stretch" (fraction: u32) {
  for exponent in -52..=60 {
    check_promise(1.0 + (1.0 + F64(fraction).ldexp(-32)).ldexp(exponent))
  }

  check_promise(F64.max_value())
  check_promise(F64.infinity())
}

test "no route is longer than promised" (sample: Sample, spacing: Spacing) {
  if spacing.separation <= 2.0 { return }
  check_network(sample.points<1>(), spacing.separation)
  check_network(sample.points<2>(), spacing.separation)
  check_network(sample.points<3>(), spacing.separation)
}

test "no route is longer than promised in a network that leaves out most links" {
  points = samples.scatter<2>(each(Layout.uniform, :clumps, :line), 200, 1)
  check_network(points, 4.0)
  expect Cover.new(points, 4.0).network().links.size < 200 * 199 / 2 / 3
}

fn check_promise(stretch: F64) {
  separation = separation_for_stretch(stretch)
  expect Cover<1>.new([], separation).network().stretch <= stretch

  // A huge separation would keep any promise, with a link for every two points.
  expect separation <= (2.0 + 4.0 / (stretch - 1.0)) * (1.0 + 4.0 * F64.epsilon())
}

fn check_network<d>(points: [[F64; d]], separation: F64) {
  cover = Cover<d>.new(points, separation)
  network = cover.network()
  repeat_count = points.size - List
    .filled_by(points.size, index => index)
    .count(index => not points[..index].has(points[index]))
  expect network.links.size == cover.pair_count() + repeat_count
  expect Set.of(network.links.map(link => (link.from, link.to))).size == network.links.size
  for link in network.links {
    expect link.from < link.to and link.distance == distance(points[link.from], points[link.to])
  }

  for from, routes in shortest_routes(points.size, network.links) {
    for to, route in routes {
      expect route is some(length)
        and length <= times_with_slack(distance(points[from], points[to]), network.stretch)
    }
  }
}
