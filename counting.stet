part of allpairs

// One core counts this many groups of pairs at a time.
const groups_per_count = 64

// A run's sketch is asked for this many runs before it's counted, since it isn't in a cache.
const runs_ahead = 8

// Two integers that a true count lies between, inclusive.
pub data CountRange { at_least: Int, at_most: Int }

// Brackets the number of pairs of points whose distance is at most `radius`. Each pair counts once,
// including one whose points share a position. Apart from rounding, the only pairs in doubt are
// those whose distance is within a factor of 1 + 2 / separation of the radius.
pub fn Cover.count_within<d>(self, radius: F64) -> CountRange fails Problem {
  claim fails == radius.is_nan()
  tested claim if succeeds { (result.at_least, result.at_most) == @plain_count(radius) }

  tested claim if succeeds {
    result.at_least <= true_count(@points(), radius) <= result.at_most
  }

  if radius.is_nan() { fail :nan_radius }
  if radius < 0.0 { return CountRange { at_least: 0, at_most: 0 } }

  repeated = @repeats.sum(leaf => {
    count = @tree.nodes[leaf].point_count()
    count * (count - 1) / 2
  })

  job_count = @measures.groups.size.ceil_div(groups_per_count)
  var total = CountRange { at_least: repeated, at_most: repeated }
  for part in parallel.filled_by(job_count, job => @count_in_job(job, radius)) {
    total.at_least += part.at_least
    total.at_most += part.at_most
  }

  total
}

// Counts a whole group or run at once, unless the radius falls among its pairs' bounds.
fn Cover.count_in_job<d>(self, job: Size, radius: F64) -> CountRange {
  (runs, groups) = (@measures.runs[..], @measures.groups[..])
  var inside = 0, doubtful = List<Int>()
  first_group = job * groups_per_count
  for group in first_group..min(first_group + groups_per_count, groups.size) {
    if groups[group].greatest_reach <= radius {
      inside += groups[group].weight
    } else if groups[group].least_gap <= radius {
      inside += sift_runs(runs, group, radius, edit doubtful)
    }
  }

  found = count_in_runs(@tree.spans, @pairs, @measures, doubtful, radius)
  CountRange { at_least: inside + found.at_least, at_most: inside + found.at_most }
}

// Returns the weight of a group's runs that are wholly within the radius, and adds the numbers of
// those that straddle it to `doubtful`.
fn sift_runs(runs: [Summary], group: Size, radius: F64, edit doubtful: List<Int>) -> Int {
  var inside = 0, kept = doubtful.size
  doubtful.grow_by(measures.group_size, 0)
  for at, run in runs.chunk_up_to(group, measures.group_size) {
    inside += run.weight * Int(run.greatest_reach <= radius)
    doubtful[kept] = group * measures.group_size + at
    kept += Int((run.least_gap <= radius) & (radius < run.greatest_reach))
  }

  doubtful.truncate(kept)
  inside
}

// Counts each run by its sketch, or if that can't tell, by its pairs.
simd fn count_in_runs(
  spans: [Span],
  pairs: [NodePair],
  measured: Measures,
  numbers: [Int],
  radius: F64,
) -> CountRange {
  var at_least = 0, at_most = 0
  for at, number in numbers {
    if numbers.get(at + runs_ahead) is some(later) {
      for row in 0..sketch.row_count { measured.sketches.prefetch(later * sketch.row_count + row) }
    }

    rows = measured.sketches.chunk(number, sketch.row_count)
    if sketch.weights_within(rows, measured.runs[number], radius) is some((by_reach, by_gap)) {
      at_least += by_reach
      at_most += by_gap
      continue
    }

    start = number * measures.run_size
    for k in start..min(start + measures.run_size, pairs.size) {
      weight = pairing.weight_of(spans, pairs[k])
      at_least += weight * Int(measured.extents[k].reach <= radius)
      at_most += weight * Int(measured.extents[k].gap <= radius)
    }
  }

  CountRange { at_least, at_most }
}

// The bracket that `count_within` has to return, found by looking at every cluster pair.
pub spec fn Cover.plain_count<d>(self, radius: F64) -> (Int, Int) {
  require not radius.is_nan()
  claim result.0 <= true_count(@points(), radius) <= result.1

  proof pairs_add_up(self, radius)

  if radius < 0.0 { return (0, 0) }

  var repeated = 0
  for at, leaf in @repeats {
    invariant repeated == near_in(@tree, radius, pairing.within_each(@repeats[..at]))

    proof repeat_step(self, radius, at)
    count = @tree.nodes[leaf].point_count()
    repeated += count * (count - 1) / 2
  }

  var at_least = repeated, at_most = repeated
  for at, pair in @pairs {
    invariant at_least <= repeated + near_in(@tree, radius, @pairs[..at]) <= at_most

    proof pair_step(self, radius, at)
    if @gap(pair) > radius { continue }
    represented = @tree.nodes[pair.left].point_count() * @tree.nodes[pair.right].point_count()
    at_most += represented
    if @reach(pair) <= radius { at_least += represented }
  }

  (at_least, at_most)
}

// What looking at every pair of points would find.
pub spec fn true_count<d>(points: [[F64; d]], radius: F64) -> Int {
  range_list(0, points.size).sum(b => {
    range_list(0, b).count(a => distance(points[a], points[b]) <= radius)
  })
}
