// Checks the lean network's rules on up to 100,000 points.

import allpairs { Cover, Link, distance }
import random
import ../bench/shapes
import ../bench/surveys/loads
import ./searches { has_detour, neighbors_of, routes_from }

const many = 100_000

fn main() {
  verify(check_rules(shapes.even<2>(many)).size < 150_000, "there are too many links")
  _ = check_rules(loads.towns(many))
  _ = check_rules(shapes.square_towns(many, 10, 1e-12))
  _ = check_rules(shapes.even<3>(20_000))

  links = check_rules(shapes.repeats(many, shapes.grid(10, 10)))
  verify(
    links.map(link => link.distance) == List.filled(99_900, 0.0) + List.filled(180, 1.0),
    "the repeats have the wrong links",
  )
}

fn verify(holds: Bool, message: Str) {
  if not holds { panic("{message}") }
}

// Checks every new link at stretch 2, and the routes from some of the points. Returns the links.
fn check_rules<d>(points: [[F64; d]]) -> List<Link> {
  network = Cover<d>.new(copy points, 1.0).lean_network(2.0, [])
  neighbors = neighbors_of(points.size, network.new_links)
  for link in network.new_links {
    // A search from the busy end of a repeat's link would visit all of the other repeats.
    if link.distance == 0.0 and neighbors[link.to].size == 1 { continue }
    verify(
      not has_detour(link, neighbors, 2.0 * link.distance * (1.0 - 1e-9)),
      "a link is needless",
    )
  }

  var rng = random.new(1)
  for _ in 0..20 {
    from = rng.below(points.size)
    routes = routes_from(from, neighbors)
    for to, length in routes {
      verify(
        length <= 2.0 * distance(points[from], points[to]) * (1.0 + 1e-9),
        "a route is too long",
      )
    }

    to = rng.below(points.size)
    verify(network.route(from, to).length == routes[to], "a route isn't the shortest")
  }

  copy network.new_links
}
