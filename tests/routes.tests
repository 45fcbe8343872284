import allpairs { Cover, LeanNetwork, ShortestRoute }
import ./by_hand { box, line_with_repeats }
import ./plain_lean { routes_from }
import ./samples { Sample, Stretch, some_links }

test "a route goes around the box" {
  network = box(each(1.0, 6.0)).lean_network(2.5, [])
  expect network.route(1, 2) == ShortestRoute { points: [1, 0, 3, 2], length: 10.0 }
  expect network.route(2, 2) == ShortestRoute { points: [2], length: 0.0 }
}

test "a route uses both kinds of link" {
  expect box().lean_network(2.0, [(2, 0), (0, 2)]).route(3, 1)
    == ShortestRoute { points: [3, 1], length: 5.0 }
  expect line_with_repeats().lean_network(2.0, [(4, 3)]).route(1, 3)
    == ShortestRoute { points: [1, 0, 4, 3], length: 9.0 }
}

test "there's a route where lengths overflow" {
  expect Cover<1>.new([[-1e308], [1e308]], 6.0).lean_network(2.0, []).route(0, 1)
    == ShortestRoute { points: [0, 1], length: F64.infinity() }
  expect Cover<1>.new([[-1e308], [1e308], [0.0]], 6.0).lean_network(2.0, []).route(0, 1)
    == ShortestRoute { points: [0, 2, 1], length: F64.infinity() }
}

test "an end that's out of range is refused" {
  network = box().lean_network(2.0, [])
  expect network.route(0, 4) fails :no_such_point(4)
  expect network.route(-1, 0) fails :no_such_point(-1)
  expect network.route(5, 4) fails :no_such_point(5)
  expect network.route(4, 4) fails :no_such_point(4)
  expect Cover<1>.new([], 6.0).lean_network(2.0, []).route(0, 0) fails :no_such_point(0)
}

test "a tie goes the same way however the existing links were listed" {
  sides = [(0, 1), (1, 2), (2, 3), (3, 0)]
  expect box().lean_network(2.0, sides).route(0, 2)
    == box().lean_network(2.0, sides.reversed().map(((a, b)) => (b, a))).route(0, 2)
}

test "a route follows the links, and no other is shorter" (
  sample: Sample,
  stretch: Stretch,
  existing_count: u8,
) {
  set_time_limit(120s)
  existing = some_links(sample.count, existing_count % 24, sample.seed)
  network = Cover.new(sample.points<2>(), 1.0).lean_network(stretch.factor, existing)
  for from in 0..sample.count by 5 { check_routes_from(from, sample.count, network) }
}

fn check_routes_from(from: Int, point_count: Size, network: LeanNetwork) {
  links = network.existing_links + network.new_links
  distances = Map.of(links, link => ((link.from, link.to), link.distance))
  for to, shortest in routes_from(from, point_count, links) {
    ShortestRoute { points, length } = network.route(from, to)
    expect points.first() == from and points.last() == to and Set.of(points).size == points.size

    var total = 0.0
    for at in 1..points.size {
      ends = (min(points[at - 1], points[at]), max(points[at - 1], points[at]))
      total += distances.get(ends) else panic("the route leaves the network")
    }

    expect length == total and length == shortest
  }
}
