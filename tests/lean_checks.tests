// Checks of a lean network's two promises, by plain searches.

import allpairs { LeanNetwork, distance }
import ./plain_lean { is_within, routes_from }

pub fn check_stretch<d>(points: [[F64; d]], network: LeanNetwork) {
  links = network.existing_links + network.new_links
  allowed = min(network.stretch * (1.0 + 1e-12), F64.max_value())
  for from in 0..points.size {
    for to, route in routes_from(from, points.size, links) {
      expect is_within(route, allowed, distance(points[from], points[to]))
    }
  }
}

pub fn check_each_new_link_is_needed(point_count: Size, network: LeanNetwork) {
  for link in network.new_links {
    others = network.existing_links + network.new_links.filter(other => other != link)
    route = routes_from(link.from, point_count, others)[link.to]
    expect not is_within(route, network.stretch * (1.0 - 1e-12), link.distance)
  }
}
