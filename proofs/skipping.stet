// Why counting by groups, runs and sketches gives what going through every pair would.

part of allpairs

// Which of a pair's two bounds is compared with the radius.
spec type Bound = gap | reach

// All that a count reads.
spec data Query { spans: List<Span>, pairs: List<NodePair>, measured: Measures, radius: F64 }

spec fn Cover.query<d>(self, radius: F64) -> Query {
  Query { spans: @tree.spans, pairs: @pairs, measured: @measures, radius }
}

spec fn Query.is_valid(self) -> Bool {
  @measured.can_count(@spans, @pairs)
    and @measured.extents.size == @pairs.size
    and @measured.runs.size == @pairs.size.ceil_div(measures.run_size)
    and @measured.sketches.size == @measured.runs.size * sketch.row_count
    and @measured.groups.size == @measured.runs.size.ceil_div(measures.group_size)
    and measures.are_in_range(@spans.size, @pairs)
    and pairing.total_weight(@spans, @pairs) <= 1 << 62
}

// What one pair adds to the count.
spec fn Query.in_pair(self, bound: Bound, at: Int) -> Int {
  if not (0 <= at < min(@pairs.size, @measured.extents.size)) { return 0 }
  extent = @measured.extents[at]
  length = if bound is :gap { extent.gap } else { extent.reach }
  if length <= @radius { pairing.weight(@spans, @pairs[at]) } else { 0 }
}

// What the pairs before `end` add.
spec fn Query.below(self, bound: Bound, end: Int) -> Int {
  claim result >= 0

  if end <= 0 { 0 } else { @below(bound, end - 1) + @in_pair(bound, end - 1) }
}

spec fn Query.between(self, bound: Bound, start: Int, end: Int) -> Int {
  @below(bound, end) - @below(bound, start)
}

spec fn Query.in_run(self, bound: Bound, number: Int) -> Int {
  claim result >= 0

  proof counts_grow(self, bound, number * measures.run_size, (number + 1) * measures.run_size)

  @between(bound, number * measures.run_size, (number + 1) * measures.run_size)
}

spec fn Query.in_runs(self, bound: Bound, numbers: [Int]) -> Int {
  claim result >= 0

  numbers.sum(number => @in_run(bound, number))
}

spec fn Query.is_doubtful(self, number: Int) -> Bool {
  0 <= number < @measured.runs.size
    and @measured.runs[number].least_gap <= @radius < @measured.runs[number].greatest_reach
}

// The pairs from `start` up to `end` add `inside`, and whatever the doubtful runs do.
spec fn Query.is_sifted(self, start: Int, end: Int, inside: Int, doubtful: [Int]) -> Bool {
  (every number in doubtful { @is_doubtful(number) })
    and inside + @in_runs(:reach, doubtful) == @between(:reach, start, end)
    and inside + @in_runs(:gap, doubtful) == @between(:gap, start, end)
}

spec fn repeated_in<d>(tree: SplitTree<d>, leaves: [NodeId]) -> Int {
  leaves.sum(leaf => {
    count = if leaf < tree.nodes.size { tree.nodes[leaf].end - tree.nodes[leaf].start } else { 0 }
    count * (count - 1) / 2
  })
}

proof fn query_is_valid<d>(cover: Cover<d>, radius: F64) { claim cover.query(radius).is_valid() }

proof fn few_are_repeated<d>(cover: Cover<d>) {
  claim 0 <= repeated_in(cover.tree, cover.repeats) <= 1 << 61
  claim every leaf in cover.repeats {
    leaf < cover.tree.nodes.size
      and 0 < cover.tree.nodes[leaf].point_count() <= split_tree.max_points
  }

  prove repeated_in(cover.tree, cover.repeats) <= cover.plain_count(0.0).0

  count_is_small(cover.tree.points, 0.0, cover.tree.points.size)
}

proof fn count_is_small<d>(points: [[F64; d]], radius: F64, size: Int) {
  require 0 <= size <= points.size
  claim 2 * range_list(0, size)
      .sum(b => range_list(0, b).count(a => distance(points[a], points[b]) <= radius))
    <= size * size

  if size > 0 { count_is_small(points, radius, size - 1) }
}

proof fn pair_is_counted<d>(cover: Cover<d>, radius: F64, at: Int) {
  require 0 <= at < cover.pairs.size, not radius.is_nan()

  spec pair = cover.pairs[at]
  spec weight =
    cover.tree.nodes[pair.left].point_count() * cover.tree.nodes[pair.right].point_count()
  claim cover.query(radius).in_pair(:gap, at) == if cover.gap(pair) > radius { 0 } else { weight }
  claim cover.query(radius).in_pair(:reach, at)
    == if not (cover.gap(pair) > radius) and cover.reach(pair) <= radius { weight } else { 0 }

  pairing.weight_is_bounded(cover.tree, pair)
  measures.pair_has_an_extent(cover.tree, pair)
}

proof fn counts_grow(query: Query, bound: Bound, start: Int, end: Int) {
  require start <= end
  decreases end - start
  claim query.below(bound, start) <= query.below(bound, end)

  if start < end { counts_grow(query, bound, start, end - 1) }
}

proof fn counts_stop(query: Query, end: Int) {
  require query.pairs.size <= end
  claim query.between(:gap, query.pairs.size, end) == 0,
    query.between(:reach, query.pairs.size, end) == 0

  if query.pairs.size < end { counts_stop(query, end - 1) }
}

// A stretch of pairs adds at most its weight. It adds all of that, or none, if all its bounds are
// on one side of the radius.
proof fn stretch_is_counted(query: Query, bound: Bound, start: Int, end: Int) {
  require query.is_valid(), 0 <= start <= end <= query.pairs.size
  decreases end - start

  spec (count, weight) =
    (query.between(bound, start, end), pairing.total_weight(query.spans, query.pairs[start..end]))
  spec extents = query.measured.extents
  claim 0 <= count <= weight
  claim if every at in start..end { extents[at].gap <= extents[at].reach <= query.radius } {
    count == weight
  }

  claim if every at in start..end {
    extents[at].gap <= extents[at].reach and not (extents[at].gap <= query.radius)
  } {
    count == 0
  }

  if start < end { stretch_is_counted(query, bound, start, end - 1) }
}

proof fn counts_are_small(query: Query, end: Int) {
  require query.is_valid()
  claim query.below(:gap, end) <= 1 << 62, query.below(:reach, end) <= 1 << 62

  size = query.pairs.size
  stretch_is_counted(query, :gap, 0, size)
  stretch_is_counted(query, :reach, 0, size)
}

proof fn pair_is_light(query: Query, at: Int) {
  require query.is_valid(), 0 <= at < query.pairs.size
  claim pairing.weight(query.spans, query.pairs[at]) <= 1 << 62
}

proof fn sifted_is_small(query: Query, start: Int, end: Int, inside: Int, doubtful: [Int]) {
  require query.is_valid(), query.is_sifted(start, end, inside, doubtful)
  claim inside + query.in_runs(:gap, doubtful) <= 1 << 62,
    inside + query.in_runs(:reach, doubtful) <= 1 << 62

  counts_are_small(query, end)
}

// The summary is right about the pairs from `start` up to `end`, unless it straddles the radius.
spec fn Query.is_decided_by(self, summary: Summary, start: Int, end: Int) -> Bool {
  (by_gap, by_reach) = (@between(:gap, start, end), @between(:reach, start, end))
  0 <= summary.weight
    and summary.least_gap <= summary.greatest_reach
    and if summary.greatest_reach <= @radius {
      by_gap == summary.weight and by_reach == summary.weight and @below(:gap, end) <= 1 << 62
    } else {
      summary.least_gap <= @radius or (by_gap == 0 and by_reach == 0)
    }
}

proof fn summary_is_counted(query: Query, summary: Summary, start: Int, size: Int) {
  spec end = min(start + size, query.pairs.size)
  spec extents = query.measured.extents

  require query.is_valid(), 0 <= start < query.pairs.size, 0 < size
  require measures.summarizes(summary, query.spans, query.pairs[start..end], extents[start..end])

  claim query.is_decided_by(summary, start, start + size)

  stretch_is_counted(query, :gap, start, end)
  stretch_is_counted(query, :reach, start, end)
  counts_are_small(query, start + size)
}

proof fn group_is_counted(query: Query, group: Int) {
  spec size = measures.pairs_per_group

  require query.is_valid(), 0 <= group < query.measured.groups.size

  claim query.is_decided_by(query.measured.groups[group], group * size, (group + 1) * size)

  summary_is_counted(query, query.measured.groups[group], group * size, size)
}

proof fn run_is_sifted(query: Query, start: Int, number: Int, inside: Int, doubtful: [Int]) {
  spec size = measures.run_size
  spec run = query.measured.runs[number]

  require query.is_valid(), 0 <= number < query.measured.runs.size
  require query.is_sifted(start, number * size, inside, doubtful)

  claim 0 <= run.weight
  claim if run.greatest_reach <= query.radius {
    inside + run.weight <= 1 << 62
      and query.is_sifted(start, (number + 1) * size, inside + run.weight, doubtful)
  } else {
    query.is_sifted(
      start,
      (number + 1) * size,
      inside,
      if query.is_doubtful(number) { doubtful + [number] } else { doubtful },
    )
  }

  summary_is_counted(query, run, number * size, size)
}

proof fn sketch_is_counted(query: Query, number: Int, count: Int) {
  spec rows = measures.chunk(query.measured.sketches, number, sketch.row_count)
  spec run = query.measured.runs[number]
  spec start = number * measures.run_size

  require query.is_valid(), query.is_doubtful(number), 0 <= count <= measures.run_size
  require sketch.can_tell(rows, run, query.radius)

  claim sketch.weight_below(rows, sketch.gap_row, run, query.radius, count)
    == query.between(:gap, start, start + count)
  claim sketch.weight_below(rows, sketch.reach_row, run, query.radius, count)
    == query.between(:reach, start, start + count)

  if count > 0 {
    sketch_is_counted(query, number, count - 1)
    sketch_has_pair(query, number, count - 1)
    extent = query.measured.extents[start + count - 1]
    sketch.levels_decide(run, extent.gap, query.radius)
    sketch.levels_decide(run, extent.reach, query.radius)
  }
}

proof fn sketch_has_pair(query: Query, number: Int, k: Int) {
  spec rows = measures.chunk(query.measured.sketches, number, sketch.row_count)
  spec run = query.measured.runs[number]
  spec at = number * measures.run_size + k

  require query.is_valid(), query.is_doubtful(number), 0 <= k < measures.run_size
  require sketch.can_tell(rows, run, query.radius)

  claim query.measured.extents.get(at) is some(extent)
    and 0.0 <= run.least_gap <= extent.gap <= extent.reach
    and sketch.has_pair(
      rows,
      run,
      k,
      extent.gap,
      extent.reach,
      pairing.weight(query.spans, query.pairs[at]),
    )
}
