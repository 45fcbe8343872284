// Checks that sites along rings and roads take seconds at an ordinary stretch.

import allpairs { Cover, Link }
import ../../bench/shapes
import ../limits { in_time }

const many = 100_000

fn main() {
  check_crossings(400, 21)
  check_crossings(20_000, 1001)

  ring = ends_of(plan("the ring", shapes.regular_ring(many), 1.5, 30s))
  if not (ring.has((0, many - 1)) and joins_in_order(ring, 0, many)) { panic("the ring has a gap") }

  roads = ends_of(plan("the roads", shapes.roads(many), 1.2, 30s))
  if not (joins_in_order(roads, 0, many / 2) and joins_in_order(roads, many / 2, many)) {
    panic("a road has a gap")
  }
}

// Ten links go straight from one road to the other.
fn check_crossings(point_count: Size, spacing: Int) {
  (links, half) = (plan("the roads", shapes.roads(point_count), 1.2, 30s), point_count / 2)
  crossings = links.filter(link => link.distance == F64(half)).map(link => (link.from, link.to))
  if links.size != point_count + 32
      or links.count(link => link.distance == 1.0) != point_count - 2
      or crossings != List.filled_by(10, at => (at * spacing, at * spacing + half)) {
    panic("the roads of {point_count} points have the wrong links")
  }
}

fn plan<d>(name: Str, points: [[F64; d]], stretch: F64, time: Duration) -> List<Link> {
  cover = Cover<d>.new(copy points, 1.0)
  in_time(name, time, () => copy cover.lean_network(stretch, []).new_links)
}

fn ends_of(links: [Link]) -> Set<(Int, Int)> { Set.of(links.map(link => (link.from, link.to))) }

fn joins_in_order(links: Set<(Int, Int)>, start: Int, end: Int) -> Bool {
  for to in start + 1..end {
    if not links.has((to - 1, to)) { return false }
  }

  true
}
