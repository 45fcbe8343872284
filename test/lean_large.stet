// Checks the lean network's rules on up to 100,000 points.

import allpairs { Cover, Link }
import random
import ../bench/shapes
import ../bench/surveys/loads
import ./checks { verify, verify_links_are_needed, verify_stretch }
import ./searches { neighbors_of, routes_from }

const many = 100_000

fn main() {
  link_count = check_rules("an even spread", shapes.even<2>(many)).size
  verify(link_count < 150_000, "there are too many links")
  _ = check_rules("a map of towns", loads.towns(many))
  _ = check_rules("a map of tiny towns", shapes.square_towns(many, 10, 1e-12))
  _ = check_rules("a cube", shapes.even<3>(20_000))

  links = check_rules("a grid of repeats", shapes.repeats(many, shapes.grid(10, 10)))
  verify(
    links.map(link => link.distance) == List.filled(99_900, 0.0) + List.filled(180, 1.0),
    "the repeats have the wrong links",
  )
}

// Checks every new link at stretch 2, and the routes from some of the points. Returns the links.
fn check_rules<d>(name: Str, points: [[F64; d]]) -> List<Link> {
  network = Cover<d>.new(copy points, 1.0).lean_network(2.0, [])
  neighbors = neighbors_of(points.size, network.new_links)
  verify_links_are_needed(name, network.new_links, neighbors, 2.0)

  var rng = random.new(1)
  for _ in 0..20 {
    from = rng.below(points.size)
    routes = routes_from(from, neighbors)
    verify_stretch(name, points, from, routes, 2.0)

    to = rng.below(points.size)
    verify(network.route(from, to).length == routes[to], "a route isn't the shortest")
  }

  copy network.new_links
}
