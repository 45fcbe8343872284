// The lean network's rules, on generated points.

import allpairs { Cover }
import random
import ./lean_checks { check_each_new_link_is_needed, check_stretch }
import ./plain_lean
import ./samples { Layout, Sample, Spacing, Stretch, some_links }

test "the links are just those of the plain version" (
  sample: Sample,
  stretch: Stretch,
  spacing: Spacing,
  existing_count: u8,
) {
  set_time_limit(120s)
  existing = some_links(sample.count, existing_count % 24, sample.seed)
  compare(Cover.new(sample.points<1>(), spacing.separation), stretch.factor, existing)
  compare(Cover.new(sample.points<2>(), spacing.separation), stretch.factor, existing)
  compare(Cover.new(sample.points<3>(), spacing.separation), stretch.factor, existing)
}

test "so are they for every layout and stretch" {
  set_time_limit(120s)
  (layout, stretch) = (each(Layout.all), each(Stretch.all).factor)
  compare(Cover.new(samples.scatter<2>(layout, 40, 1), 1.0), stretch, [])
  compare(Cover.new(samples.scatter<5>(layout, 20, 2), 1.0), stretch, some_links(20, 5, 3))
}

test "so are they for clusters of very different sizes" (seed: u32, stretch: Stretch) {
  set_time_limit(120s)
  var rng = random.new(seed), points = List<[F64; 2]>()
  for _ in 0..4 {
    (x, y, exponent) = (F64(rng.below(4)), F64(rng.below(4)), -rng.below(60))
    layout = [Layout.uniform, :lattice, :line, :crowding][rng.below(4)]
    for [dx, dy] in samples.scatter<2>(layout, 1 + rng.below(12), rng.below(1000)) {
      points.push([x + dx.ldexp(exponent), y + dy.ldexp(exponent)])
    }
  }

  rng.shuffle(edit points)
  existing = some_links(points.size, rng.below(8), seed)
  for exponent in [0, -1023, 1020] {
    scaled = points.map(([x, y]) => [x.ldexp(exponent), y.ldexp(exponent)])
    compare(Cover.new(scaled, 1.0), stretch.factor, existing)
  }
}

test "no route is too long, and no new link is needless" (
  sample: Sample,
  stretch: Stretch,
  existing_count: u8,
) {
  set_time_limit(120s)
  points = sample.points<2>()
  existing = some_links(sample.count, existing_count % 24, sample.seed)
  network = Cover.new(points, 1.0).lean_network(stretch.factor, existing)
  check_stretch(points, network)
  check_each_new_link_is_needed(points.size, network)
}

fn compare<d>(cover: Cover<d>, stretch: F64, existing: [(Int, Int)]) {
  network = cover.lean_network(stretch, existing)
  plain = plain_lean.lean_network(cover.points(), stretch, existing)
  expect network.stretch == stretch
  expect network.existing_links == plain.existing_links
  expect network.new_links == plain.new_links
}
