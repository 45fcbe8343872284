// Checks that sites along rings and roads take seconds at an ordinary stretch.

import allpairs { Cover }
import ../../bench/shapes
import ../checks { ends_of }
import ../time_limit { plan_in_time }

const many = 100_000
const time = 30s

fn main() {
  check_crossings(400, 21)
  check_crossings(20_000, 1001)
  check_ring()
  check_roads()
}

fn check_ring() {
  cover = Cover.new(shapes.regular_ring(many), 1.0)
  ring = Set.of(ends_of(plan_in_time("the ring", time, cover, 1.5)))
  if not (ring.has((0, many - 1)) and joins_in_order(ring, 0, many)) { panic("the ring has a gap") }
}

fn check_roads() {
  cover = Cover.new(shapes.roads(many), 1.0)
  roads = Set.of(ends_of(plan_in_time("the roads", time, cover, 1.2)))
  if not (joins_in_order(roads, 0, many / 2) and joins_in_order(roads, many / 2, many)) {
    panic("a road has a gap")
  }
}

// Ten links go straight from one road to the other.
fn check_crossings(point_count: Size, spacing: Int) {
  (cover, half) = (Cover.new(shapes.roads(point_count), 1.0), point_count / 2)
  links = plan_in_time("the roads", time, cover, 1.2)
  crossings = ends_of(links.filter(link => link.distance == F64(half)))
  if links.size != point_count + 32
      or links.count(link => link.distance == 1.0) != point_count - 2
      or crossings != List.filled_by(10, at => (at * spacing, at * spacing + half)) {
    panic("the roads of {point_count} points have the wrong links")
  }
}

fn joins_in_order(links: Set<(Int, Int)>, start: Int, end: Int) -> Bool {
  for to in start + 1..end {
    if not links.has((to - 1, to)) { return false }
  }

  true
}
