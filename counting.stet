part of allpairs

// One core counts this many groups of pairs at a time.
const groups_per_count = 64
const pairs_per_count = groups_per_count * measures.pairs_per_group

// A run's sketch is asked for this many runs before it's counted, since it isn't in a cache.
const runs_ahead = 8

// Two integers that a true count lies between, inclusive.
pub data CountRange { at_least: Int, at_most: Int }

// Brackets the number of pairs of points whose distance is at most `radius`. Each pair counts once,
// including one whose points share a position. Apart from rounding, the only pairs in doubt are
// those whose distance is within a factor of 1 + 2 / separation of the radius.
pub fn Cover.count_within<d>(self, radius: F64) -> CountRange fails Problem {
  claim fails == radius.is_nan()
  claim if succeeds { (result.at_least, result.at_most) == @plain_count(radius) }
  claim if succeeds {
    result.at_least <= true_count(@points(), radius) <= result.at_most
  }

  // No pair counts as possible beyond the widened radius, and each counts as certain if its own
  // widened distance is within the radius.
  claim if succeeds and radius < 0.0 { result.at_most == 0 }
  claim if succeeds and 0.0 <= radius and is_moderate(@points()) {
    result.at_most <= true_count(@points(), widened(radius, @separation)) and every inner: F64 {
      if 0.0 <= inner and widened(inner, @separation) <= radius {
        true_count(@points(), inner) <= result.at_least
      }
    }
  }

  claim terminates
  claim never panics

  if radius.is_nan() { fail :nan_radius }
  if radius < 0.0 { return CountRange { at_least: 0, at_most: 0 } }

  spec query = @query(radius)
  repeated = @count_repeated()
  job_count = @measures.groups.size.ceil_div(groups_per_count)
  var total = CountRange { at_least: repeated, at_most: repeated }
  for job, part in parallel.filled_by(job_count, job => @count_in_job(job, radius)) {
    invariant total.at_least == repeated + query.below(:reach, job * pairs_per_count)
    invariant total.at_most == repeated + query.below(:gap, job * pairs_per_count)

    proof counts_are_small(query, (job + 1) * pairs_per_count)
    prove total.at_least + part.at_least
      == repeated + query.below(:reach, (job + 1) * pairs_per_count)
    prove total.at_most + part.at_most == repeated + query.below(:gap, (job + 1) * pairs_per_count)
    total.at_least += part.at_least
    total.at_most += part.at_most
  }

  proof counts_stop(query, job_count * pairs_per_count)
  proof if is_moderate(@points()) { count_is_narrow(self, radius) }
  total
}

// Returns the number of pairs of points that share a position.
fn Cover.count_repeated<d>(self) -> Int {
  claim result == repeated_in(@tree, @repeats), 0 <= result <= 1 << 61

  proof few_are_repeated(self)
  var repeated = 0
  for at, leaf in @repeats {
    invariant 0 <= repeated == repeated_in(@tree, @repeats[..at])

    count = @tree.nodes[leaf].point_count()
    repeated += count * (count - 1) / 2
  }

  repeated
}

// Counts a whole group or run at once, unless the radius falls among its pairs' bounds.
fn Cover.count_in_job<d>(self, job: Size, radius: F64) -> CountRange {
  require job * groups_per_count < @measures.groups.size

  spec query = @query(radius)
  spec start = job * pairs_per_count
  claim result.at_least == query.between(:reach, start, start + pairs_per_count)
  claim result.at_most == query.between(:gap, start, start + pairs_per_count)

  proof query_is_valid(self, radius)
  (runs, groups) = (@measures.runs[..], @measures.groups[..])
  var inside = 0, doubtful = List<Int>()
  first_group = job * groups_per_count
  end = min(first_group + groups_per_count, groups.size)
  for group in first_group..end {
    invariant 0 <= inside,
      query.is_sifted(start, group * measures.pairs_per_group, inside, doubtful)

    proof group_is_counted(query, group)
    proof sifted_is_small(query, start, group * measures.pairs_per_group, inside, doubtful)
    if groups[group].greatest_reach <= radius {
      inside += groups[group].weight
    } else if groups[group].least_gap <= radius {
      sift_runs(
        runs,
        group,
        radius,
        edit inside,
        edit doubtful,
        proof_only(query),
        proof_only(start),
      )
    }
  }

  proof sifted_is_small(query, start, end * measures.pairs_per_group, inside, doubtful)
  proof if end < first_group + groups_per_count {
    counts_stop(query, end * measures.pairs_per_group)
    counts_stop(query, start + pairs_per_count)
  }

  found = count_in_runs(@tree.spans, @pairs, @measures, doubtful, radius)
  CountRange { at_least: inside + found.at_least, at_most: inside + found.at_most }
}

// Adds the weight of a group's runs that are wholly within the radius to `inside`, and the numbers
// of those that straddle it to `doubtful`.
inline fn sift_runs(
  runs: [Summary],
  group: Size,
  radius: F64,
  edit inside: Int,
  edit doubtful: List<Int>,
  query: ProofOnly<Query>,
  start: ProofOnly<Int>,
) {
  require group * measures.group_size <= runs.size
  proved require query.is_valid(),
    identical(runs, query.measured.runs),
    identical(radius, query.radius)
  proved require 0 <= inside,
    query.is_sifted(start, group * measures.pairs_per_group, inside, doubtful)
  claim 0 <= inside,
    query.is_sifted(start, (group + 1) * measures.pairs_per_group, inside, doubtful)

  first_run = group * measures.group_size
  var kept = doubtful.size
  doubtful.grow_by(measures.group_size, 0)
  for at, run in runs.chunk_up_to(group, measures.group_size) {
    // Each run so far is counted as inside, kept as doubtful, or wholly beyond the radius.
    invariant query.is_sifted(start, (first_run + at) * measures.run_size, inside, doubtful[..kept])

    spec before = doubtful[..kept]
    proof run_is_sifted(query, start, first_run + at, inside, before)
    inside += run.weight * Int(run.greatest_reach <= radius)
    doubtful[kept] = first_run + at
    kept += Int((run.least_gap <= radius) & (radius < run.greatest_reach))
  }

  proof if runs.size < first_run + measures.group_size {
    counts_stop(query, runs.size * measures.run_size)
    counts_stop(query, (group + 1) * measures.pairs_per_group)
  }

  doubtful.truncate(kept)
}

// Counts each run by its sketch, or if that can't tell, by its pairs.
simd fn count_in_runs(
  spans: [Span],
  pairs: [NodePair],
  measured: Measures,
  numbers: [Int],
  radius: F64,
) -> CountRange {
  spec query = Query { spans, pairs, measured, radius }
  proved require query.is_valid(), every number in numbers { query.is_doubtful(number) }
  proved require query.in_runs(:reach, numbers) <= 1 << 62, query.in_runs(:gap, numbers) <= 1 << 62
  claim result.at_least == query.in_runs(:reach, numbers),
    result.at_most == query.in_runs(:gap, numbers)

  var at_least = 0, at_most = 0
  for at, number in numbers {
    invariant at_least == query.in_runs(:reach, numbers[..at]),
      at_most == query.in_runs(:gap, numbers[..at])

    if numbers.get(at + runs_ahead) is some(later) {
      for row in 0..sketch.row_count { measured.sketches.prefetch(later * sketch.row_count + row) }
    }

    (by_reach, by_gap) = count_run(spans, pairs, measured, number, radius)
    at_least += by_reach
    at_most += by_gap
  }

  CountRange { at_least, at_most }
}

// Returns the weights of a run's pairs whose reach and whose gap are within the radius.
inline fn count_run(
  spans: [Span],
  pairs: [NodePair],
  measured: Measures,
  number: Int,
  radius: F64,
) -> (Int, Int) {
  spec query = Query { spans, pairs, measured, radius }
  proved require query.is_valid(), query.is_doubtful(number)
  claim result.0 == query.in_run(:reach, number), result.1 == query.in_run(:gap, number)

  rows = measured.sketches.chunk(number, sketch.row_count)
  if sketch.weights_within(rows, measured.runs[number], radius) is some(found) {
    proof sketch_is_counted(query, number, measures.run_size)
    return found
  }

  start = number * measures.run_size
  var by_reach = 0, by_gap = 0
  for k in start..min(start + measures.run_size, pairs.size) {
    invariant by_reach == query.between(:reach, start, k), by_gap == query.between(:gap, start, k)

    proof counts_are_small(query, k + 1)
    proof pair_is_light(query, k)
    weight = pairing.weight_of(spans, pairs[k])
    by_reach += weight * Int(measured.extents[k].reach <= radius)
    by_gap += weight * Int(measured.extents[k].gap <= radius)
  }

  proof if pairs.size < start + measures.run_size { counts_stop(query, start + measures.run_size) }
  (by_reach, by_gap)
}

// The bracket that `count_within` has to return, found by looking at every cluster pair.
pub spec fn Cover.plain_count<d>(self, radius: F64) -> (Int, Int) {
  require not radius.is_nan()
  claim result.0 <= true_count(@points(), radius) <= result.1
  claim if 0.0 <= radius {
    result.0 == repeated_in(@tree, @repeats) + @query(radius).below(:reach, @pairs.size)
      and result.1 == repeated_in(@tree, @repeats) + @query(radius).below(:gap, @pairs.size)
  }

  proof pairs_add_up(self, radius)

  if radius < 0.0 { return (0, 0) }

  var repeated = 0
  for at, leaf in @repeats {
    invariant repeated == near_in(@tree, radius, pairing.within_each(@repeats[..at]))
    invariant repeated == repeated_in(@tree, @repeats[..at])

    proof repeat_step(self, radius, at)
    count = @tree.nodes[leaf].point_count()
    repeated += count * (count - 1) / 2
  }

  var at_least = repeated, at_most = repeated
  for at, pair in @pairs {
    invariant at_least <= repeated + near_in(@tree, radius, @pairs[..at]) <= at_most
    invariant at_least == repeated + @query(radius).below(:reach, at)
    invariant at_most == repeated + @query(radius).below(:gap, at)

    proof pair_step(self, radius, at)
    proof pair_is_counted(self, radius, at)
    if @gap(pair) > radius { continue }
    represented = @tree.nodes[pair.left].point_count() * @tree.nodes[pair.right].point_count()
    at_most += represented
    if @reach(pair) <= radius { at_least += represented }
  }

  (at_least, at_most)
}

// What looking at every pair of points would find.
pub spec fn true_count<d>(points: [[F64; d]], radius: F64) -> Int {
  range_list(0, points.size).sum(b => {
    range_list(0, b).count(a => distance(points[a], points[b]) <= radius)
  })
}
