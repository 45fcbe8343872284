// Shortest routes through a finished network.

import ./allpairs { Link, ShortestRoute }

// For each point, the ways to leave it.
pub type RoadMap { steps: List<List<Step>> }

pub data Step { to: Int, length: F64 }

// A route, by its last point and the one before. The start is its own previous point.
data Arrival { point: Int, previous: Int, length: F64 }

pub fn RoadMap.new(point_count: Size, links: [Link]) -> RoadMap {
  var steps = List.filled(point_count, List<Step>())
  for link in links { add_steps(edit steps, link) }
  RoadMap { steps }
}

pub fn add_steps(edit steps: [List<Step>], link: Link) {
  steps[link.from].push(Step { to: link.to, length: link.distance })
  steps[link.to].push(Step { to: link.from, length: link.distance })
}

pub fn RoadMap.has_point(self, point: Int) -> Bool { 0 <= point < @steps.size }

// Returns none if there's no route at all. This is Dijkstra's algorithm. Steering it by straight
// lines would be quicker, but rounding could then hide a route that's a little shorter.
pub fn RoadMap.shortest_route(self, from: Int, to: Int) -> ShortestRoute? {
  var arrivals = List<Arrival?>.filled(@steps.size, none), waiting = Heap<Arrival>()
  waiting.push(Arrival { point: from, previous: from, length: 0.0 }, is_shorter)
  while waiting.pop(is_shorter) is some(arrival) {
    if arrivals[arrival.point] is not none { continue }

    arrivals[arrival.point] = arrival
    if arrival.point == to {
      return ShortestRoute { points: trace_back(arrivals, from, to), length: arrival.length }
    }

    for step in @steps[arrival.point] {
      if arrivals[step.to] is not none { continue }

      length = arrival.length + step.length
      waiting.push(Arrival { point: step.to, previous: arrival.point, length }, is_shorter)
    }
  }

  none
}

fn is_shorter(a: Arrival, b: Arrival) -> Bool { a.length < b.length }

fn trace_back(arrivals: [Arrival?], from: Int, to: Int) -> List<Int> {
  var points: List<Int> = [to], point = to
  while point != from {
    point = (arrivals[point] else panic("a route passes a point that wasn't reached")).previous
    points.push(point)
  }

  points.reverse()
  points
}
