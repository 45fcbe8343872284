// The rules for barred pairs, on generated points.

import allpairs { BarProblem, Cover }
import random
import ./brute_force { all_links }
import ./lean_checks { check_each_new_link_is_needed, check_stretch }
import ./plain_lean { is_listed }
import ./samples { Layout, Sample, Stretch, some_links }

test "the links, the refusals and the drafts are just those of the plain version" (
  sample: Sample,
  stretch: Stretch,
  existing_count: u8,
) {
  set_time_limit(120s)
  existing = some_links(sample.count, existing_count % 8, sample.seed)
  compare_on_links(Cover.new(sample.points<1>(), 1.0), stretch.factor, existing, sample.seed)
  compare_on_links(Cover.new(sample.points<2>(), 1.0), stretch.factor, existing, sample.seed)
}

test "so are they for every layout and stretch" {
  set_time_limit(120s)
  (layout, stretch) = (each(Layout.all), each(Stretch.all).factor)
  compare_on_links(Cover.new(samples.scatter<2>(layout, 30, 1), 1.0), stretch, [], 1)
  compare_on_links(
    Cover.new(samples.scatter<3>(layout, 20, 2), 1.0),
    stretch,
    some_links(20, 5, 3),
    2,
  )
}

test "so are they when most pairs of a few points are barred" (
  layout: Layout,
  stretch: Stretch,
  seed: u32,
) {
  set_time_limit(120s)
  for count in 2..12 {
    // There are only a few positions, so that many points share each.
    var rng = random.new(seed + count)
    positions = samples.scatter<2>(layout, 1 + rng.below(count), seed)
    cover = Cover<2>.new(List.filled_by(count, _ => positions[rng.below(positions.size)]), 1.0)
    barred = some_links(count, rng.below(count * count), rng.below(1000))
    compare(cover, stretch.factor, some_links(count, rng.below(3), rng.below(1000)), barred)
  }
}

test "a barred pair gets no new link, no route is too long, and no new link is needless" (
  sample: Sample,
  stretch: Stretch,
  existing_count: u8,
) {
  set_time_limit(120s)
  cover = Cover.new(sample.points<2>(), 1.0)
  existing = some_links(sample.count, existing_count % 8, sample.seed)
  (barred, _) = bar_links(cover, stretch.factor, existing, sample.seed)
  network = cover.lean_network_with_bars(stretch.factor, existing, barred)
  expect not network.new_links.any(link => is_listed(barred, link))
  check_stretch(cover.points(), network)
  check_each_new_link_is_needed(sample.count, network)
}

test "barring some or all of the pairs that get no new link changes nothing" (
  sample: Sample,
  stretch: Stretch,
  existing_count: u8,
) {
  set_time_limit(120s)
  cover = Cover.new(sample.points<2>(), 1.0)
  existing = some_links(sample.count, existing_count % 24, sample.seed)
  unbarred = cover.lean_network(stretch.factor, existing)
  idle = all_links(cover.points())
    .filter(pair => not unbarred.new_links.has(pair))
    .map(pair => (pair.to, pair.from))

  var rng = random.new(sample.seed)
  for one_in in [1, 2, 20] {
    barred = idle.filter(_ => rng.below(one_in) == 0)
    network = cover.lean_network_with_bars(stretch.factor, existing, barred)
    expect network.new_links == unbarred.new_links
    expect network.existing_links == unbarred.existing_links
  }
}

// Pairs that are drawn at random seldom have links. So this bars a new link, then one of the
// network that results, and so on. It returns the bars that were accepted, and those that weren't.
fn bar_links<d>(
  cover: Cover<d>,
  stretch: F64,
  existing: [(Int, Int)],
  seed: Int,
) -> (List<(Int, Int)>, List<(Int, Int)>) {
  var rng = random.new(seed), network = cover.lean_network(stretch, existing)
  var accepted = List<(Int, Int)>(), refused = List<(Int, Int)>()
  for _ in 0..12 {
    link = rng.choice(network.new_links) else break
    pair = if rng.below(2) == 0 { (link.from, link.to) } else { (link.to, link.from) }
    network = cover.lean_network_with_bars(stretch, existing, accepted + [pair]) catch BarProblem {
      refused.push(pair)
      continue
    }

    accepted.push(pair)
  }

  (accepted, refused)
}

fn compare_on_links<d>(cover: Cover<d>, stretch: F64, existing: [(Int, Int)], seed: Int) {
  (accepted, refused) = bar_links(cover, stretch, existing, seed)
  compare(cover, stretch, existing, accepted)
  compare(cover, stretch, existing, refused + accepted)
}

fn compare<d>(cover: Cover<d>, stretch: F64, existing: [(Int, Int)], barred: [(Int, Int)]) {
  plain = plain_lean.lean_network(cover.points(), stretch, existing, barred)
  stranded = plain.stranded.filter_map(link => barred.first_where(pair => is_listed([pair], link)))
  if stranded.first() is some(first) {
    expect cover.lean_network_with_bars(stretch, existing, barred) fails :no_detour(a, b)
      and (a, b) == first
  } else {
    network = cover.lean_network_with_bars(stretch, existing, barred)
    expect network.existing_links == plain.existing_links and network.new_links == plain.new_links
  }

  if plain.stranded.any(link => link.distance == 0.0) {
    expect cover.lean_draft(stretch, existing, barred) fails :no_detour(a, b)
      and (a, b) == stranded[0]
  } else {
    draft = cover.lean_draft(stretch, existing, barred)
    expect draft.new_links == plain.new_links and draft.stranded_pairs == stranded
  }
}
