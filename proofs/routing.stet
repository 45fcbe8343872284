// Why Dijkstra's algorithm finds a shortest route, even with rounding: adding a link never makes a
// length smaller, and never puts two lengths out of order.
//
// The *floor* is the length of the last arrival that was taken. No visit at or below it changes.

part of routing

pub spec fn is_usable(point_count: Int, link: Link) -> Bool {
  0 <= link.from < link.to < point_count and 0.0 <= link.distance
}

spec fn has_step(steps: [List<Step>], from: Int, to: Int, length: F64) -> Bool {
  0 <= from < steps.size and any step in steps[from] { step.to == to and step.length == length }
}

spec fn has_link(links: [Link], a: Int, b: Int, length: F64) -> Bool {
  any link in links { allpairs.has_ends(link, a, b) and link.distance == length }
}

spec fn are_steps_for(steps: [List<Step>], links: [Link]) -> Bool {
  (every link in links {
    is_usable(steps.size, link)
      and has_step(steps, link.from, link.to, link.distance)
      and has_step(steps, link.to, link.from, link.distance)
  })
    and every point in 0..steps.size {
      every step in steps[point] { has_link(links, point, step.to, step.length) }
    }
}

spec fn has_added(before: [List<Step>], after: [List<Step>], link: Link) -> Bool {
  after.size == before.size and every point in 0..after.size {
    if point == link.from {
      identical(after[point], before[point] + [Step { to: link.to, length: link.distance }])
    } else if point == link.to {
      identical(after[point], before[point] + [Step { to: link.from, length: link.distance }])
    } else {
      identical(after[point], before[point])
    }
  }
}

spec fn is_reached(visits: [Visit], point: Int) -> Bool {
  0 <= point < visits.size and visits[point].point_count > 0
}

// The point's route is its previous point's and one more step, and that one's is final.
spec fn is_branch(steps: [List<Step>], visits: [Visit], point: Int, floor: F64) -> Bool {
  require 0 <= point < visits.size

  Visit { length, previous, point_count } = visits[point]
  is_reached(visits, previous)
    and previous < steps.size
    and visits[previous].length <= floor
    and point_count == visits[previous].point_count + 1
    and any step in steps[previous] {
      step.to == point and length == visits[previous].length + step.length
    }
}

spec fn is_tree(steps: [List<Step>], visits: [Visit], from: Int, floor: F64) -> Bool {
  0 <= from < visits.size
    and visits[from].point_count == 1
    and visits[from].length == 0.0
    and 0.0 <= floor
    and every point in 0..visits.size {
      if is_reached(visits, point) {
        0.0 <= visits[point].length and (point == from or is_branch(steps, visits, point, floor))
      }
    }
}

spec fn is_in_order(queue: [Arrival]) -> Bool {
  is_heap(queue, is_shorter) and every arrival in queue { 0.0 <= arrival.length }
}

spec fn is_queue(visits: [Visit], queue: [Arrival], floor: F64) -> Bool {
  is_in_order(queue) and every arrival in queue {
    is_reached(visits, arrival.point)
      and visits[arrival.point].length <= arrival.length
      and floor <= arrival.length
  }
}

spec fn is_waiting(queue: [Arrival], point: Int, length: F64) -> Bool {
  any arrival in queue { arrival.point == point and arrival.length == length }
}

spec fn is_tried(visits: [Visit], point: Int, step: Step) -> Bool {
  is_reached(visits, point)
    and is_reached(visits, step.to)
    and visits[step.to].length <= visits[point].length + step.length
}

spec fn is_done(steps: [List<Step>], visits: [Visit], point: Int) -> Bool {
  0 <= point < steps.size and every step in steps[point] { is_tried(visits, point, step) }
}

// Every point that has been reached is waiting or done, apart from the one that's in hand.
spec fn is_complete_but_for(
  steps: [List<Step>],
  visits: [Visit],
  queue: [Arrival],
  to: Int,
  in_hand: Int,
) -> Bool {
  every point in 0..visits.size {
    if is_reached(visits, point) and point != in_hand {
      is_waiting(queue, point, visits[point].length)
        or (point != to and is_done(steps, visits, point))
    }
  }
}

spec fn is_among(queue: [Arrival], arrival: Arrival) -> Bool {
  any other in queue { identical(other, arrival) }
}

spec fn was_nearest(before: [Arrival], after: [Arrival], taken: Arrival) -> Bool {
  is_in_order(after)
    and is_among(before, taken)
    and (every arrival in after { is_among(before, arrival) and taken.length <= arrival.length })
    and every arrival in before { identical(arrival, taken) or is_among(after, arrival) }
}

proof fn after_taking(
  steps: [List<Step>],
  visits: [Visit],
  before: [Arrival],
  after: [Arrival],
  from: Int,
  to: Int,
  floor: F64,
  point: Int,
  length: F64,
) {
  require is_tree(steps, visits, from, floor), is_queue(visits, before, floor)
  require is_complete_but_for(steps, visits, before, to, -1)
  require was_nearest(before, after, Arrival { point, length })

  claim is_reached(visits, point), visits[point].length <= length
  claim is_tree(steps, visits, from, length), is_queue(visits, after, length)
  claim is_complete_but_for(steps, visits, after, to, point)
  claim if length > visits[point].length { is_complete_but_for(steps, visits, after, to, -1) }
}

spec fn has_tried(
  before: [Visit],
  after: [Visit],
  queue_before: [Arrival],
  queue: [Arrival],
  point: Int,
  step: Step,
) -> Bool {
  require 0 <= point < before.size, 0 <= step.to < before.size

  length = before[point].length + step.length
  if is_tried(before, point, step) {
    return identical(after, before) and identical(queue, queue_before)
  }

  added = Arrival { point: step.to, length }
  after.size == before.size
    and (every other in 0..after.size {
      other == step.to or identical(after[other], before[other])
    })
    and identical(after[step.to].length, length)
    and after[step.to].previous == point
    and after[step.to].point_count == before[point].point_count + 1
    and is_in_order(queue)
    and is_among(queue, added)
    and (every arrival in queue_before { is_among(queue, arrival) })
    and every arrival in queue { identical(arrival, added) or is_among(queue_before, arrival) }
}

proof fn after_trying(
  steps: [List<Step>],
  before: [Visit],
  after: [Visit],
  queue_before: [Arrival],
  queue: [Arrival],
  from: Int,
  to: Int,
  floor: F64,
  point: Int,
  at: Int,
) {
  require before.size == steps.size, is_reached(before, point), before[point].length == floor
  require 0 <= at < steps[point].size

  spec step = steps[point][at]

  require 0 <= step.to < steps.size, 0.0 <= step.length
  require is_tree(steps, before, from, floor), is_queue(before, queue_before, floor)
  require is_complete_but_for(steps, before, queue_before, to, point)
  require every done in 0..at { is_tried(before, point, steps[point][done]) }
  require has_tried(before, after, queue_before, queue, point, step)

  claim after.size == steps.size, is_reached(after, point), after[point].length == floor
  claim is_tree(steps, after, from, floor), is_queue(after, queue, floor)
  claim is_complete_but_for(steps, after, queue, to, point)
  claim every done in 0..at + 1 { is_tried(after, point, steps[point][done]) }

  geometry.addition_grows(floor, floor, 0.0, step.length)
  prove floor <= before[point].length + step.length
}

// Up to the floor, a walk is never ahead of the visits.
proof fn walk_is_behind(map: RoadMap, visits: [Visit], floor: F64?, walk: Walk, at: Int) {
  require 0 <= at < walk.points.size
  require walk.joins(map.links, walk.points[0], walk.points[walk.points.size - 1])
  require is_reached(visits, walk.points[0]), visits[walk.points[0]].length == 0.0
  require every point in 0..visits.size {
    if is_reached(visits, point) {
      0.0 <= visits[point].length
        and (is_past(floor, visits[point].length) or is_done(map.steps, visits, point))
    }
  }

  decreases at

  spec (point, total) = (walk.points[at], walk.totals[at])
  claim 0.0 <= total
  claim is_past(floor, total) or (is_reached(visits, point) and visits[point].length <= total)

  if at == 0 { return }

  walk_is_behind(map, visits, floor, walk, at - 1)
  (previous, so_far) = (walk.points[at - 1], walk.totals[at - 1])
  link = map.links.first_where(link => {
    allpairs.has_ends(link, previous, point) and total == so_far + link.distance
  }) else never

  geometry.addition_grows(so_far, so_far, 0.0, link.distance)
  prove so_far <= total
  if not is_past(floor, so_far) {
    prove has_step(map.steps, previous, point, link.distance)
    step = map.steps[previous].first_where(
      step => step.to == point and step.length == link.distance
    ) else never
    prove is_tried(visits, previous, step)
    geometry.addition_grows(visits[previous].length, so_far, step.length, link.distance)
  }
}

spec fn is_past(floor: F64?, length: F64) -> Bool { floor is some(least) and least <= length }

proof fn no_walk_is_shorter(map: RoadMap, visits: [Visit], queue: [Arrival], from: Int, to: Int) {
  require is_reached(visits, to)

  spec floor = visits[to].length

  require is_tree(map.steps, visits, from, floor), is_queue(visits, queue, floor)
  require is_complete_but_for(map.steps, visits, queue, to, to)

  claim every walk: Walk {
    if walk.joins(map.links, from, to) { floor <= walk.length() }
  } by {
    walk_is_behind(map, visits, floor, walk, walk.points.size - 1)
  }
}

proof fn there_is_no_walk(map: RoadMap, visits: [Visit], from: Int, to: Int, floor: F64) {
  require is_tree(map.steps, visits, from, floor),
    is_complete_but_for(map.steps, visits, [], to, -1)
  claim every walk: Walk { not walk.joins(map.links, from, to) } by {
    if walk.joins(map.links, from, to) {
      walk_is_behind(map, visits, none, walk, walk.points.size - 1)
    }
  }
}

spec fn is_previous(visits: [Visit], previous: Int, point: Int) -> Bool {
  0 <= point < visits.size and visits[point].previous == previous
}

spec fn is_traced(visits: [Visit], to: Int, points: [Int]) -> Bool {
  0 <= to < visits.size
    and points.size == visits[to].point_count
    and (points.size == 0 or points[points.size - 1] == to)
    and every at in 1..points.size { is_previous(visits, points[at - 1], points[at]) }
}

proof fn traced_route_follows(
  map: RoadMap,
  visits: [Visit],
  from: Int,
  to: Int,
  route: ShortestRoute,
) {
  spec points = route.points

  require is_reached(visits, to), route.length == visits[to].length
  require is_traced(visits, to, points), is_tree(map.steps, visits, from, visits[to].length)

  claim route.follows(map.links, from, to)

  prove every at in 0..points.size {
    is_reached(visits, points[at]) and visits[points[at]].point_count == at + 1
  }

  walk = Walk { points, totals: points.map(point => visits.get(point)?.length else 0.0) }
  prove points[0] == from
  prove every at in 1..points.size {
    any link in map.links {
      allpairs.has_ends(link, points[at - 1], points[at])
        and walk.totals[at] == walk.totals[at - 1] + link.distance
    }
  } by {
    (previous, point) = (points[at - 1], points[at])
    step = map.steps[previous].first_where(step => {
      step.to == point and visits[point].length == visits[previous].length + step.length
    }) else never

    link = map.links.first_where(link => {
      allpairs.has_ends(link, previous, point) and link.distance == step.length
    }) else never

    geometry.addition_grows(walk.totals[at - 1], walk.totals[at - 1], step.length, link.distance)
    geometry.addition_grows(walk.totals[at - 1], walk.totals[at - 1], link.distance, step.length)
  }
}
