// Shortest routes through a finished network.

import ./allpairs { Link, ShortestRoute }

// For each point, the ways to leave it.
pub type RoadMap { steps: List<List<Step>> }

pub data Step { to: Int, length: F64 }

// The shortest route that has been found to a point. Until there's one, it has no points.
data Visit { length: F64, previous: u32, point_count: u32 }

// A point whose steps have yet to be tried, and the length of a route to it.
data Arrival { point: Int, length: F64 }

pub fn RoadMap.new(point_count: Size, links: [Link]) -> RoadMap {
  var steps = List.filled(point_count, List<Step>())
  for link in links { add_steps(edit steps, link) }
  RoadMap { steps }
}

pub fn add_steps(edit steps: [List<Step>], link: Link) {
  steps[link.from].push(Step { to: link.to, length: link.distance })
  steps[link.to].push(Step { to: link.from, length: link.distance })
}

pub fn RoadMap.has_point(self, point: Int) -> Bool { 0 <= point < @steps.size }

// Returns none if there's no route at all. This is Dijkstra's algorithm. Steering it by straight
// lines would be quicker, but rounding could then hide a route that's a little shorter.
pub fn RoadMap.shortest_route(self, from: Int, to: Int) -> ShortestRoute? {
  var visits = List.filled(@steps.size, Visit { length: 0.0, previous: 0, point_count: 0 })
  var waiting = Heap<Arrival>()
  visits[from].point_count = 1
  waiting.push(Arrival { point: from, length: 0.0 }, is_shorter)
  while waiting.pop(is_shorter) is some(Arrival { point, length }) {
    if length > visits[point].length { continue }
    if point == to {
      return ShortestRoute { points: trace_back(visits, to), length }
    }

    // Neighbors are seldom near each other in memory.
    if waiting.peek() is some(next) { @steps[next.point].prefetch(0) }
    for step in @steps[point] { try_step(edit visits, edit waiting, point, step) }
  }

  none
}

fn try_step(edit visits: [Visit], edit waiting: Heap<Arrival>, point: Int, step: Step) {
  length = visits[point].length + step.length
  if visits[step.to].point_count > 0 and visits[step.to].length <= length { return }

  visits[step.to] = Visit {
    length,
    previous: u32(point),
    point_count: visits[point].point_count + 1,
  }

  waiting.push(Arrival { point: step.to, length }, is_shorter)
}

fn is_shorter(a: Arrival, b: Arrival) -> Bool { a.length < b.length }

fn trace_back(visits: [Visit], to: Int) -> List<Int> {
  var points = List.filled(visits[to].point_count, to)
  for at in reverse 1..points.size { points[at - 1] = visits[points[at]].previous }
  points
}
