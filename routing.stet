// Shortest routes through a finished network.

import ./allpairs { Link, ShortestRoute, Walk }
import ./geometry

part proofs/routing

// For each point, the ways to leave it.
pub type RoadMap { pub readonly steps: List<List<Step>>, pub readonly links: ProofOnly<List<Link>> }
  claim are_steps_for(@steps, @links)

pub data Step { to: Int, length: F64 }

// The shortest route that has been found to a point. Until there's one, it has no points.
data Visit { length: F64, previous: u32, point_count: u32 }

// A point whose steps have yet to be tried, and the length of a route to it.
data Arrival { point: Int, length: F64 }

pub fn RoadMap.new(point_count: Size, links: [Link]) -> RoadMap {
  proved require every link in links { is_usable(point_count, link) }
  claim result.steps.size == point_count, identical(result.links, links)

  var steps = List.filled(point_count, List<Step>())
  for link in links { add_steps(edit steps, link) }
  RoadMap { steps, links: proof_only(links) }
}

pub fn add_steps(edit steps: [List<Step>], link: Link) {
  claim if link.from != link.to { has_added(old steps, steps, link) }

  steps[link.from].push(Step { to: link.to, length: link.distance })
  steps[link.to].push(Step { to: link.from, length: link.distance })
}

pub fn RoadMap.has_point(self, point: Int) -> Bool { 0 <= point < @steps.size }

// Returns none if there's no route at all. This is Dijkstra's algorithm. Steering it by straight
// lines would be quicker, but rounding could then hide a route that's a little shorter.
pub fn RoadMap.shortest_route(self, from: Int, to: Int) -> ShortestRoute? {
  require @has_point(from), @has_point(to)
  claim if result is some(route) { route.follows(@links, from, to) }
  claim every walk: Walk {
    if walk.joins(@links, from, to) { result is some(route) and route.length <= walk.length() }
  }

  var visits = List.filled(@steps.size, Visit { length: 0.0, previous: 0, point_count: 0 })
  var waiting = Heap<Arrival>()
  visits[from].point_count = 1
  waiting.push(Arrival { point: from, length: 0.0 }, is_shorter)

  spec var floor = 0.0
  while not waiting.is_empty() {
    // The routes so far form a tree, no arrival is below the floor, and each point that has been
    // reached is either waiting or has had all of its steps tried.
    invariant visits.size == @steps.size, is_tree(@steps, visits, from, floor)
    invariant is_queue(visits, waiting.items(), floor)
    invariant is_complete_but_for(@steps, visits, waiting.items(), to, -1)

    spec (queued, last_floor) = (waiting.items(), floor)
    Arrival { point, length } = take_nearest(edit waiting)
    spec floor = length
    proof after_taking(@steps, visits, queued, waiting.items(), from, to, last_floor, point, length)
    if length > visits[point].length { continue }
    if point == to {
      proof no_walk_is_shorter(self, visits, waiting.items(), from, to)
      route = ShortestRoute { points: trace_back(visits, to), length }
      proof traced_route_follows(self, visits, from, to, route)
      return route
    }

    // Neighbors are seldom near each other in memory.
    if waiting.peek() is some(next) { @steps[next.point].prefetch(0) }
    for at, step in @steps[point] {
      invariant visits.size == @steps.size, is_tree(@steps, visits, from, floor)
      invariant is_queue(visits, waiting.items(), floor)

      // The same holds here, apart from the point that's in hand.
      invariant is_complete_but_for(@steps, visits, waiting.items(), to, point)
      invariant is_reached(visits, point), visits[point].length == floor
      invariant every done in 0..at { is_tried(visits, point, @steps[point][done]) }

      spec (visits_before, queue_before) = (visits, waiting.items())
      try_step(edit visits, edit waiting, point, step)
      proof after_trying(
        @steps,
        visits_before,
        visits,
        queue_before,
        waiting.items(),
        from,
        to,
        floor,
        point,
        at,
      )
    }
  }

  proof there_is_no_walk(self, visits, from, to, floor)
  none
}

inline fn take_nearest(edit waiting: Heap<Arrival>) -> Arrival {
  proved require waiting.size > 0, is_in_order(waiting.items())
  claim was_nearest((old waiting).items(), waiting.items(), result)

  waiting.pop(is_shorter) else never
}

fn try_step(edit visits: [Visit], edit waiting: Heap<Arrival>, point: Int, step: Step) {
  proved require is_reached(visits, point), 0 <= step.to < visits.size
  proved require 0.0 <= visits[point].length, 0.0 <= step.length, is_in_order(waiting.items())
  claim has_tried(old visits, visits, (old waiting).items(), waiting.items(), point, step)

  length = visits[point].length + step.length
  if visits[step.to].point_count > 0 and visits[step.to].length <= length { return }

  visits[step.to] = Visit {
    length,
    previous: u32(point),
    point_count: visits[point].point_count + 1,
  }

  waiting.push(Arrival { point: step.to, length }, is_shorter)
}

fn is_shorter(a: Arrival, b: Arrival) -> Bool { a.length < b.length }

fn trace_back(visits: [Visit], to: Int) -> List<Int> {
  claim is_traced(visits, to, result)

  var points = List.filled(visits[to].point_count, to)
  for at in reverse 1..points.size { points[at - 1] = visits[points[at]].previous }
  points
}
