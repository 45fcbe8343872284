// Checks a thousand barred pairs among 100,000 points.

import allpairs { Cover }
import random
import ../bench/shapes
import ./checks { ends_of, verify_links_are_needed }
import ./searches { has_detour, neighbors_of, two_links_apart }

const many = 100_000

fn main() {
  check_idle_bars()
  check_bars_on_links()
}

fn check_idle_bars() {
  cover = Cover<2>.new(shapes.even<2>(many), 1.0)
  links = cover.lean_network(2.0, []).new_links
  var pairs = two_links_apart(neighbors_of(many, links)), rng = random.new(1)
  rng.shuffle(edit pairs)
  if cover.lean_network_with_bars(2.0, [], pairs[..1000]).new_links != links {
    panic("bars on pairs with no link changed the network")
  }
}

// Of a thousand links that are drawn at random, some are sure to have no detour. So each of these
// has a twin of one end close by.
fn check_bars_on_links() {
  sites = shapes.even<2>(many - 1000)
  cover = Cover<2>.new(sites + sites[..1000].map(([x, y]) => [x + 1e-9, y]), 1.0)
  barred = cover.lean_network(2.0, []).new_links
    .filter(link => link.from < 1000 <= link.to < sites.size)[..1000]

  links = cover.lean_network_with_bars(2.0, [], ends_of(barred)).new_links
  neighbors = neighbors_of(many, links)
  for pair in barred {
    if links.has(pair) { panic("a barred pair has a link") }
    if not has_detour(pair, neighbors, 2.0 * pair.distance * (1.0 + 1e-9)) {
      panic("a barred pair's route is too long")
    }
  }

  verify_links_are_needed("the network with bars", links, neighbors, 2.0)
}
