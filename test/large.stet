// Checks the rules on 100,000 points, against plain methods that are still quick at that size.

import allpairs { Cover, distance }
import random
import ./checks { verify }
import ./searches { neighbors_of, routes_from }

const point_count = 100_000
const radius = 0.003

fn main() {
  var rng = random.new(7)
  points = List<[F64; 2]>.filled_by(point_count, _ => [rng.float(), rng.float().powi(3)])
  cover = Cover.new(points, 4.0)

  check_each_point_meets_the_others(cover)

  nearby = nearby_distances(points)
  bracket = cover.count_within(radius)
  verify(bracket.at_least <= nearby.size <= bracket.at_most, "the count is outside its bracket")
  verify(cover.closest_pair()?.distance == nearby.min(), "the closest pair is wrong")

  network = cover.network()
  span = cover.diameter() else panic("there's no diameter")
  source = span.far_pair.from
  for index, route in routes_from(source, neighbors_of(point_count, network.links)) {
    straight = distance(points[source], points[index])
    verify(route <= network.stretch * straight, "a route is too long")
    verify(straight <= span.at_most, "the diameter's upper bound is too low")
  }
}

fn check_each_point_meets_the_others(cover: Cover<2>) {
  var met = List.filled(point_count, 0)
  for at in 0..cover.pair_count() {
    pair = cover.pair(at)
    for index in pair.left { met[index] += pair.right.size }
    for index in pair.right { met[index] += pair.left.size }
  }

  verify(met.all(count => count == point_count - 1), "a point doesn't meet each other point once")
}

// Sweeps along x, and returns each distance that's within the radius.
fn nearby_distances(points: [[F64; 2]]) -> List<F64> {
  by_x = points.sorted_by(point => point[0])
  var distances = List<F64>()
  for at, point in by_x {
    for other in by_x[at + 1..] {
      if other[0] - point[0] > radius { break }
      if distance(point, other) <= radius { distances.push(distance(point, other)) }
    }
  }

  distances
}
