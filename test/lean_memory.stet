// Checks that lean networks fit in the memory that README.md says to allow, at stretch 2.

import allpairs { Cover, Link }
import math { tau }
import random
import tasks
import ../bench/shapes
import ../bench/surveys/loads
import ./checks { ends_of }

fn main() {
  check_drawn_shapes()

  expected = [(0, 1), (1, 2)] + List.filled_by(3997, at => (at + 1, at + 3))
  links = plan_in_allowance("the fork", shapes.fork(4000))
  if ends_of(links).sorted() != expected.sorted() { panic("the fork has the wrong links") }
}

// Shapes with about one link for each point have the least room, and those with many routes close
// to their limit have the most to remember. A list has the most slack just past a power of two.
fn check_drawn_shapes() {
  var rng = random.new(1)
  for count in [300, 1030, 2100, 4200] {
    _ = plan_in_allowance("roads from a hub", roads_from_hub(count, edit rng))
    _ = plan_in_allowance("a shell", shell(count, 1.7315 - 0.01 * rng.float()))
    _ = plan_in_allowance("a ring", shapes.ring(count))
    _ = plan_in_allowance("a spiral", shapes.spiral(count))
    _ = plan_in_allowance("towns", loads.towns(count))
    _ = plan_in_allowance("a surface", loads.scan(count))
    _ = plan_in_allowance("a cube", shapes.even<3>(count))
    _ = plan_in_allowance("a line", shapes.even<1>(count))
  }
}

// Each road is at about 60 degrees to the next, so the way through the hub is about twice as long
// as the way across.
fn roads_from_hub(point_count: Size, edit rng: random.Rng) -> List<[F64; 3]> {
  road_count = 3 + rng.below(4)
  lean = (0.5 + 1e-4 * rng.float()) / (0.5 * tau / F64(road_count)).sin()
  (spread, rise) = (min(lean, 1.0), max(1.0 - lean * lean, 0.0).sqrt())
  List<[F64; 3]>.filled_by(point_count, at => {
    (along, angle) = (F64(at) + rng.float(), tau * F64(at % road_count) / F64(road_count))
    [along * spread * angle.cos(), along * spread * angle.sin(), along * rise]
  })
}

// At a twist of root 3, the way along this spiral to its center is twice as long as the way across.
fn shell(point_count: Size, twist: F64) -> List<[F64; 2]> {
  List<[F64; 2]>.filled_by(point_count, at => {
    (radius, angle) = (F64(at + 1), twist * F64(at + 1).ln())
    [radius * angle.cos(), radius * angle.sin()]
  })
}

fn plan_in_allowance<d>(name: Str, points: [[F64; d]]) -> List<Link> {
  cover = Cover<d>.new(copy points, 1.0)
  memory = 1_000_000 + 1000 * cover.lean_network(2.0, []).new_links.size
  tasks.isolated(limits: tasks.Limits { memory }, () => {
    copy cover.lean_network(2.0, []).new_links
  }) catch tasks.StopReport(_) {
    panic("{name} didn't fit in {memory} bytes")
  }
}
