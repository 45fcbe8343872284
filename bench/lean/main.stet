// Times lean networks and their routes, for the tables in SPEED.md. It runs for about five
// minutes. The first group of inputs should take seconds, so it panics if one takes half a minute.

import allpairs { BarProblem, Cover }
import random
import ../shapes
import ../surveys/loads

const many = 100_000

fn main() {
  even = shapes.even<2>(many)
  quick = [
    measure("evenly spread", even),
    measure("200 towns of all sizes", loads.towns(many)),
    measure("10 square towns", shapes.square_towns(many, 10, 0.05)),
    measure("10 tiny towns", shapes.square_towns(many, 10, 1e-12)),
    measure("100 positions", shapes.repeats(many, shapes.grid(10, 10))),
    measure("a grid", shapes.grid(400, 250)),
    measure<2>("a stray point", even + [[F64.max_value(), F64.max_value()]]),
    measure("long existing links", even, existing: shapes.random_links(many, many)),
    measure("3 dimensions", shapes.even<3>(20_000)),
    measure("a ring at stretch 1.5", shapes.regular_ring(many), stretch: 1.5),
    measure("two roads at stretch 1.2", shapes.roads(many), stretch: 1.2),
    measure_draft("on links", even, 2.0, some_links(even)),
    measure_bars("on long pairs", even, shapes.random_links(many, 1000)),
    measure_bars("on links", even, some_links(even)),
    measure_bars("on one point", even, List.filled_by(1000, at => (0, at + 1))),
  ]

  if quick.any(time => time >= 30s) { panic("an input that should be quick took half a minute") }

  _ = measure("a ring", shapes.ring(many))
  _ = measure("a square's outline", shapes.outline(many))
  _ = measure("a stretch of a million", even, stretch: 1e6)
  _ = measure("a ring at stretch 1.1", shapes.regular_ring(many), stretch: 1.1)
  _ = measure("a ring with a town at stretch 1.5", shapes.ring_with_town(20_000), stretch: 1.5)
  _ = measure("a fork", shapes.fork(20_000))
  _ = measure("a spiral", shapes.spiral(many))
  _ = measure("a surface", loads.scan(20_000))
  _ = measure("4 dimensions", shapes.even<4>(5000))
  _ = measure("8 dimensions", shapes.even<8>(500))
  _ = measure("stretch 1.1", even, stretch: 1.1)
  _ = measure("a sphere at stretch 1.1", shapes.sphere(2000), stretch: 1.1)
  _ = measure("a cube at stretch 1.01", shapes.even<3>(1000), stretch: 1.01)
  _ = measure("a grid at stretch root 2", shapes.grid(100, 100), stretch: 2.0.sqrt())
  _ = measure("subnormal", shapes.scaled(even[..1000], 1e-310))

  grid = shapes.grid(40, 40)
  too_long = shapes.pairs_where(grid, pair => pair.distance > 1.0)
  _ = measure_bars("on a grid's long pairs", grid, too_long)
  _ = measure_draft("on those at stretch 1.2", grid, 1.2, too_long)
}

fn measure_draft(name: Str, points: [[F64; 2]], stretch: F64, barred: [(Int, Int)]) -> Duration {
  start = Clock.monotonic()
  draft = Cover<2>.new(copy points, 1.0).lean_draft(stretch, [], barred)
  time = Clock.monotonic() - start
  Console.print("{barred.size.with_commas()} bars {name}, {points.size.with_commas()} points")
  Console.print("  a draft that lists {draft.stranded_pairs.size.with_commas()}, in {time.ms()} ms")
  time
}

// A refusal is timed too.
fn measure_bars(name: Str, points: [[F64; 2]], barred: [(Int, Int)]) -> Duration {
  start = Clock.monotonic()
  cover = Cover<2>.new(copy points, 1.0)
  outcome: Text = {
    "{cover.lean_network_with_bars(2.0, [], barred).new_links.size.with_commas()} new links"
  } catch BarProblem {
    "refused"
  }

  time = Clock.monotonic() - start
  Console.print("{barred.size.with_commas()} bars {name}, {points.size.with_commas()} points")
  Console.print("  {outcome}, in {time.ms()} ms")
  time
}

// Returns a thousand of the points' new links, of all lengths.
fn some_links(points: [[F64; 2]]) -> List<(Int, Int)> {
  links = Cover<2>.new(copy points, 1.0).lean_network(2.0, []).new_links
  List.filled_by(1000, at => links[at * links.size / 1000]).map(link => (link.from, link.to))
}

// Returns the longer of the times for the network and for a thousand routes.
fn measure<d>(
  name: Str,
  points: [[F64; d]],
  stretch: F64 = 2.0,
  existing: [(Int, Int)] = [],
) -> Duration {
  start = Clock.monotonic()
  network = Cover<d>.new(copy points, 1.0).lean_network(stretch, existing)
  planned = Clock.monotonic()
  var rng = random.new(1), stops = 0
  for _ in 0..1000 {
    stops += network.route(rng.below(points.size), rng.below(points.size)).points.size
  }

  (planning, routing) = (planned - start, Clock.monotonic() - planned)
  Console.print("{name}, {points.size.with_commas()} points")
  Console.print("  {network.new_links.size.with_commas()} new links, in {planning.ms()} ms")
  Console.print("  1,000 routes through {stops.with_commas()} points, in {routing.ms()} ms")
  max(planning, routing)
}
