// The lean network's rules, on generated points.

import allpairs { Cover, LeanNetwork, distance }
import random
import ./plain_lean { is_within, routes_from }
import ./samples { Layout, Sample, Spacing }

pub table Allowance | stretch: F64 {
  least             | 1.0000000000000002
  slight            | 1.01
  modest            | 1.25
  root_two          | 1.4142135623730951
  usual             | 2.0
  ample             | 3.0
  vast              | 1000.0
  greatest          | 1.7976931348623157e308
}

test "the links are just those of the plain version" (
  sample: Sample,
  allowance: Allowance,
  spacing: Spacing,
  existing_count: u8,
) {
  set_time_limit(120s)
  existing = some_links(sample.count, existing_count % 24, sample.seed)
  compare(Cover.new(sample.points<1>(), spacing.separation), allowance.stretch, existing)
  compare(Cover.new(sample.points<2>(), spacing.separation), allowance.stretch, existing)
  compare(Cover.new(sample.points<3>(), spacing.separation), allowance.stretch, existing)
}

test "so are they for every layout and stretch" {
  set_time_limit(120s)
  (layout, stretch) = (each(Layout.all), each(Allowance.all).stretch)
  compare(Cover.new(samples.scatter<2>(layout, 40, 1), 1.0), stretch, [])
  compare(Cover.new(samples.scatter<5>(layout, 20, 2), 1.0), stretch, some_links(20, 5, 3))
}

test "so are they for clusters of very different sizes" (seed: u32, allowance: Allowance) {
  set_time_limit(120s)
  var rng = random.new(seed), points = List<[F64; 2]>()
  for _ in 0..4 {
    (x, y, exponent) = (F64(rng.below(4)), F64(rng.below(4)), -rng.below(60))
    layout = [Layout.uniform, :lattice, :line, :crowding][rng.below(4)]
    for [dx, dy] in samples.scatter<2>(layout, 1 + rng.below(12), rng.below(1000)) {
      points.push([x + dx.ldexp(exponent), y + dy.ldexp(exponent)])
    }
  }

  rng.shuffle(edit points)
  existing = some_links(points.size, rng.below(8), seed)
  for exponent in [0, -1023, 1020] {
    scaled = points.map(([x, y]) => [x.ldexp(exponent), y.ldexp(exponent)])
    compare(Cover.new(scaled, 1.0), allowance.stretch, existing)
  }
}

test "no route is too long, and no new link is needless" (
  sample: Sample,
  allowance: Allowance,
  existing_count: u8,
) {
  set_time_limit(120s)
  points = sample.points<2>()
  existing = some_links(sample.count, existing_count % 24, sample.seed)
  network = Cover.new(points, 1.0).lean_network(allowance.stretch, existing)
  check_stretch(points, network)
  check_each_new_link_is_needed(points.size, network)
}

// Returns at most this many links, which may repeat.
pub fn some_links(point_count: Size, link_count: Size, seed: Int) -> List<(Int, Int)> {
  if point_count < 2 { return [] }

  var rng = random.new(seed)
  List
    .filled_by(link_count, _ => (rng.below(point_count), rng.below(point_count)))
    .filter(((a, b)) => a != b)
}

fn compare<d>(cover: Cover<d>, stretch: F64, existing: [(Int, Int)]) {
  network = cover.lean_network(stretch, existing)
  plain = plain_lean.lean_network(cover.points(), stretch, existing)
  expect network.stretch == stretch
  expect network.existing_links == plain.existing_links
  expect network.new_links == plain.new_links
}

pub fn check_stretch<d>(points: [[F64; d]], network: LeanNetwork) {
  links = network.existing_links + network.new_links
  allowed = min(network.stretch * (1.0 + 1e-12), F64.max_value())
  for from in 0..points.size {
    for to, route in routes_from(from, points.size, links) {
      expect is_within(route, allowed, distance(points[from], points[to]))
    }
  }
}

pub fn check_each_new_link_is_needed(point_count: Size, network: LeanNetwork) {
  for link in network.new_links {
    others = network.existing_links + network.new_links.filter(other => other != link)
    route = routes_from(link.from, point_count, others)[link.to]
    expect not is_within(route, network.stretch * (1.0 - 1e-12), link.distance)
  }
}
