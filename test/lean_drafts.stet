// Checks that a draft lists just the pairs that it strands, among up to 100,000 points.

import allpairs { Cover, Link, distance }
import random
import ../bench/shapes
import ./checks { ends_of }
import ./searches { has_detour, neighbors_of, routes_from }
import ./time_limit { in_time }

fn main() {
  for seed in 0..20 { check_ten_bars(seed) }
  check_a_thousand_bars()
}

fn check_ten_bars(seed: Int) {
  points = shapes.even<2>(1000)
  cover = Cover<2>.new(copy points, 1.0)
  barred = links_to_bar(cover, 10, seed)
  draft = cover.lean_draft(2.0, [], ends_of(barred))
  if draft.new_links.any(link => barred.has(link)) { panic("a barred pair has a link") }

  _ = cover.lean_network_with_bars(2.0, [], ends_of(barred)) catch problem {
    if not (problem is allpairs.BarProblem(:no_detour(a, b))
        and draft.stranded_pairs.first() == (a, b)) {
      panic("the refused pair isn't the first that's listed")
    }
  }

  neighbors = neighbors_of(points.size, draft.new_links)
  for from in 0..points.size {
    routes = routes_from(from, neighbors)
    for to in from + 1..points.size {
      is_too_long = routes[to] > 2.0 * distance(points[from], points[to])
      if is_too_long != draft.stranded_pairs.has((from, to)) { panic("the wrong pairs are listed") }
    }
  }
}

fn check_a_thousand_bars() {
  cover = Cover<2>.new(shapes.even<2>(100_000), 1.0)
  barred = links_to_bar(cover, 1000, 1)
  draft =
    in_time("a draft with a thousand bars", 30s, () => cover.lean_draft(2.0, [], ends_of(barred)))
  neighbors = neighbors_of(100_000, draft.new_links)
  stranded = barred.filter(pair => not has_detour(pair, neighbors, 2.0 * pair.distance))
  if draft.stranded_pairs != ends_of(stranded) { panic("the wrong pairs are listed") }
}

// Returns some of the lean network's links, in ranked order.
fn links_to_bar(cover: Cover<2>, count: Size, seed: Int) -> List<Link> {
  var links = copy cover.lean_network(2.0, []).new_links, rng = random.new(seed)
  rng.shuffle(edit links)
  links[..count].sorted_by(link => link.distance)
}
