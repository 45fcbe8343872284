// How runs make groups, and groups make a whole Measures.

part of measures

spec fn is_least(least: F64, lengths: [F64]) -> Bool {
  (every length in lengths { least <= length }) and any length in lengths { length == least }
}

spec fn is_greatest(greatest: F64, lengths: [F64]) -> Bool {
  (every length in lengths { length <= greatest }) and any length in lengths { length == greatest }
}

spec fn are_squares<d>(nodes: [Node<d>], pair: NodePair, gap: F64, reach: F64, axes: Int) -> Bool {
  pair.left < nodes.size
    and pair.right < nodes.size
    and identical(gap, geometry.gap_square(nodes[pair.left].bounds, nodes[pair.right].bounds, axes))
    and identical(
      reach,
      geometry.reach_square(nodes[pair.left].bounds, nodes[pair.right].bounds, axes),
    )
}

spec fn is_run<d>(
  tree: SplitTree<d>,
  pairs: [NodePair],
  extents: [Extent],
  rows: [sketch.Row],
  run: Summary,
) -> Bool {
  opaque

  are_extents(tree, pairs, extents) and can_count_run(tree.spans, pairs, extents, rows, run)
}

spec fn has_run<d>(
  tree: SplitTree<d>,
  pairs: [NodePair],
  extents: [Extent],
  runs: [Summary],
  sketches: [sketch.Row],
  at: Int,
) -> Bool {
  0 <= at < runs.size
    and is_run(
      tree,
      chunk(pairs, at, run_size),
      chunk(extents, at, run_size),
      chunk(sketches, at, sketch.row_count),
      runs[at],
    )
}

spec fn is_group<d>(
  tree: SplitTree<d>,
  pairs: [NodePair],
  extents: [Extent],
  runs: [Summary],
  sketches: [sketch.Row],
  group: Summary,
) -> Bool {
  opaque

  summarizes(group, tree.spans, pairs, extents)
    and every at in 0..runs.size { has_run(tree, pairs, extents, runs, sketches, at) }
}

spec fn has_group<d>(
  tree: SplitTree<d>,
  pairs: [NodePair],
  extents: [Extent],
  runs: [Summary],
  sketches: [sketch.Row],
  groups: [Summary],
  at: Int,
) -> Bool {
  0 <= at < groups.size
    and is_group(
      tree,
      chunk(pairs, at, pairs_per_group),
      chunk(extents, at, pairs_per_group),
      chunk(runs, at, group_size),
      chunk(sketches, at, rows_per_group),
      groups[at],
    )
}

proof fn part_can_be_measured<d>(tree: SplitTree<d>, pairs: [NodePair], number: Int, size: Int) {
  require can_measure(tree, pairs), 0 <= number * size <= pairs.size, 0 <= size
  claim can_measure(tree, chunk(pairs, number, size))
}

proof fn one_more_weight<d>(tree: SplitTree<d>, pairs: [NodePair], at: Int) {
  require can_measure(tree, pairs), 0 <= at < pairs.size
  claim pairing.weight(tree.spans, pairs[at]) > 0
  claim pairing.total_weight(tree.spans, pairs[..at]) + pairing.weight(tree.spans, pairs[at])
    == pairing.total_weight(tree.spans, pairs[..at + 1])
    <= 1 << 62
}

pub proof fn pair_has_an_extent<d>(tree: SplitTree<d>, pair: NodePair) {
  spec left = tree.nodes[pair.left].bounds
  spec right = tree.nodes[pair.right].bounds

  require pair.left < tree.nodes.size, pair.right < tree.nodes.size

  claim left.is_valid(),
    right.is_valid(),
    0.0 <= geometry.gap(left, right) <= geometry.reach(left, right)

  geometry.gap_is_within_reach(left, right)
}

proof fn roots_are_lengths<d>(
  tree: SplitTree<d>,
  pairs: [NodePair],
  squares: Lengths,
  least: F64,
  greatest: F64,
) {
  require pairs.size == run_size, geometry.is_plain(least), geometry.is_plain(greatest)
  require every k in 0..run_size {
    are_squares(tree.nodes, pairs[k], squares.gaps[k], squares.reaches[k], d)
  }

  claim every k in 0..run_size {
    (gap, reach) = (squares.gaps[k].sqrt(), squares.reaches[k].sqrt())
    0.0 <= gap <= reach
      and (not (least <= gap and reach <= greatest)
        or is_extent_of(tree, pairs[k], Extent { gap, reach }))
  } by {
    geometry.plain_roots(
      tree.nodes[pairs[k].left].bounds,
      tree.nodes[pairs[k].right].bounds,
      least,
      greatest,
    )
  }
}

proof fn summaries_join(
  first: Summary,
  second: Summary,
  spans: [Span],
  pairs: [NodePair],
  extents: [Extent],
  middle: Int,
  end: Int,
) {
  require 0 <= middle < end <= pairs.size,
    extents.size == pairs.size,
    pairing.total_weight(spans, pairs) <= 1 << 62
  require summarizes(first, spans, pairs[..middle], extents[..middle])
  require summarizes(second, spans, pairs[middle..end], extents[middle..end])
  claim 0 <= first.weight + second.weight <= 1 << 62
    and summarizes(
      Summary {
        least_gap: smaller(first.least_gap, second.least_gap),
        greatest_reach: larger(first.greatest_reach, second.greatest_reach),
        weight: first.weight + second.weight,
      },
      spans,
      pairs[..end],
      extents[..end],
    )
}

spec fn are_groups<d>(
  tree: SplitTree<d>,
  pairs: [NodePair],
  extents: [Extent],
  runs: [Summary],
  sketches: [sketch.Row],
  groups: [Summary],
) -> Bool {
  extents.size == pairs.size
    and runs.size == pairs.size.ceil_div(run_size)
    and sketches.size == runs.size * sketch.row_count
    and groups.size == runs.size.ceil_div(group_size)
    and every at in 0..groups.size { has_group(tree, pairs, extents, runs, sketches, groups, at) }
}

proof fn group_has_its_run<d>(
  tree: SplitTree<d>,
  pairs: [NodePair],
  extents: [Extent],
  runs: [Summary],
  sketches: [sketch.Row],
  groups: [Summary],
  at: Int,
) {
  require are_groups(tree, pairs, extents, runs, sketches, groups), 0 <= at < runs.size
  claim has_run(tree, pairs, extents, runs, sketches, at)

  (group, k) = (at / group_size, at % group_size)
  (own_pairs, own_extents) =
    (chunk(pairs, group, pairs_per_group), chunk(extents, group, pairs_per_group))
  (own_runs, own_rows) = (chunk(runs, group, group_size), chunk(sketches, group, rows_per_group))
  unfold is_group(tree, own_pairs, own_extents, own_runs, own_rows, groups[group])
  prove identical(chunk(own_extents, k, run_size), chunk(extents, at, run_size))
}

proof fn groups_describe_all<d>(
  tree: SplitTree<d>,
  pairs: [NodePair],
  extents: [Extent],
  runs: [Summary],
  sketches: [sketch.Row],
  groups: [Summary],
) {
  spec measures = Measures { extents, sketches, runs, groups }

  require are_groups(tree, pairs, extents, runs, sketches, groups)

  claim measures.describes(tree, pairs)

  prove every at in 0..runs.size {
    are_extents(tree, chunk(pairs, at, run_size), chunk(extents, at, run_size))
      and can_count_run(
        tree.spans,
        chunk(pairs, at, run_size),
        chunk(extents, at, run_size),
        chunk(sketches, at, sketch.row_count),
        runs[at],
      )
  } by {
    group_has_its_run(tree, pairs, extents, runs, sketches, groups, at)
  }

  prove every at in 0..pairs.size { is_extent_of(tree, pairs[at], extents[at]) } by {
    (run, k) = (at / run_size, at % run_size)
    prove are_extents(tree, chunk(pairs, run, run_size), chunk(extents, run, run_size))
  }

  groups_are_true(measures, tree.spans, pairs)
}

proof fn groups_are_true(measures: Measures, spans: [Span], pairs: [NodePair]) {
  require measures.can_count(spans, pairs)
  claim measures.has_true_groups()
}

pub proof fn group_has_its_reach(measures: Measures, spans: [Span], pairs: [NodePair], at: Int) {
  require measures.can_count(spans, pairs), 0 <= at < measures.groups.size
  claim any extent in measures.extents { extent.reach == measures.groups[at].greatest_reach }
}
