// Checks the rules on 100,000 points, against plain methods that are still quick at that size.

import allpairs { Cover, Link, distance }
import random

const point_count = 100_000
const radius = 0.003

fn main() {
  var rng = random.new(7)
  points = List<[F64; 2]>.filled_by(point_count, _ => [rng.float(), rng.float().powi(3)])
  cover = Cover.new(points, 4.0)

  check_each_point_meets_the_others(cover)

  nearby = nearby_distances(points)
  bracket = cover.count_within(radius)
  verify(bracket.at_least <= nearby.size <= bracket.at_most, "the count is outside its bracket")
  verify(cover.closest_pair()?.distance == nearby.min(), "the closest pair is wrong")

  network = cover.network()
  span = cover.diameter() else panic("there's no diameter")
  source = span.far_pair.from
  for index, route in routes_from(source, network.links) {
    straight = distance(points[source], points[index])
    verify(route <= network.stretch * straight, "a route is too long")
    verify(straight <= span.at_most, "the diameter's upper bound is too low")
  }
}

fn verify(holds: Bool, message: Str) {
  if not holds { panic("{message}") }
}

fn check_each_point_meets_the_others(cover: Cover<2>) {
  var met = List.filled(point_count, 0)
  for at in 0..cover.pair_count() {
    pair = cover.pair(at)
    for index in pair.left { met[index] += pair.right.size }
    for index in pair.right { met[index] += pair.left.size }
  }

  verify(met.all(count => count == point_count - 1), "a point doesn't meet each other point once")
}

// Sweeps along x, and returns each distance that's within the radius.
fn nearby_distances(points: [[F64; 2]]) -> List<F64> {
  by_x = points.sorted_by(point => point[0])
  var distances = List<F64>()
  for at, point in by_x {
    for other in by_x[at + 1..] {
      if other[0] - point[0] > radius { break }
      if distance(point, other) <= radius { distances.push(distance(point, other)) }
    }
  }

  distances
}

// Dijkstra's algorithm.
fn routes_from(source: Int, links: [Link]) -> List<F64> {
  var neighbors = List.filled(point_count, List<(Int, F64)>())
  for link in links {
    neighbors[link.from].push((link.to, link.distance))
    neighbors[link.to].push((link.from, link.distance))
  }

  var routes = List.filled(point_count, F64.infinity()), frontier = Heap<(F64, Int)>()
  routes[source] = 0.0
  frontier.push((0.0, source), is_shorter)
  while frontier.pop(is_shorter) is some((length, index)) {
    if length > routes[index] { continue }
    for (next, step) in neighbors[index] {
      if length + step < routes[next] {
        routes[next] = length + step
        frontier.push((length + step, next), is_shorter)
      }
    }
  }

  routes
}

fn is_shorter(a: (F64, Int), b: (F64, Int)) -> Bool { a.0 < b.0 }
