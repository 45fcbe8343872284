// Each cluster pair's distance bounds, and summaries that let a search skip most of the pairs.

import parallel
import ./geometry { larger, smaller }
import ./pairing { NodePair }
import ./sketch
import ./split_tree { Node, Span, SplitTree }

part proofs/measures

// Neighbors in the list of pairs are close together in space, so their bounds are alike. A run is
// this many pairs in a row, and a group is this many runs.
pub const run_size = 64
pub const group_size = 32
pub const pairs_per_group = group_size * run_size
const rows_per_group = group_size * sketch.row_count

// One core measures this many groups at a time.
const groups_per_job = 16

const lane_count = 8

// The least and the greatest distance between a pair's two boxes.
pub data Extent { gap: F64, reach: F64 }

// What some pairs have in common. They represent `weight` pairs of points.
pub data Summary { least_gap: F64, greatest_reach: F64, weight: Int }

// A whole run's extents, laid out for vector code.
pub data Lengths {
  gaps: [F64; run_size] = [0.0; run_size],
  reaches: [F64; run_size] = [0.0; run_size],
}

// Each run has a sketch and a summary. The last run and the last group may be short.
pub data Measures {
  extents: List<Extent>,
  sketches: List<sketch.Row>,
  runs: List<Summary>,
  groups: List<Summary>,
}

pub fn Measures.new<d>(tree: SplitTree<d>, pairs: [NodePair]) -> Measures {
  proved require can_measure(tree, pairs)
  claim result.describes(tree, pairs)
  claim terminates
  claim never panics

  blank = Summary { least_gap: 0.0, greatest_reach: 0.0, weight: 0 }
  var extents = List.filled(pairs.size, Extent { gap: 0.0, reach: 0.0 })
  var runs = List.filled(pairs.size.ceil_div(run_size), blank)
  var sketches = List.filled(runs.size * sketch.row_count, [u16(0); run_size])
  var groups = List.filled(runs.size.ceil_div(group_size), blank)

  parallel.each_index(groups.size.ceil_div(groups_per_job), job => {
    // Later jobs' sketches are still blank, and earlier jobs' groups are finished.
    invariant every row in job * groups_per_job * rows_per_group..sketches.size {
      sketches[row][0] == 0
    }

    invariant every group in 0..min(job * groups_per_job, groups.size) {
      has_group(tree, pairs, extents, runs, sketches, groups, group)
    }

    own_pairs = pairs.chunk_up_to(job, groups_per_job * pairs_per_group)
    edit own_extents = extents.chunk_up_to(job, groups_per_job * pairs_per_group)
    edit own_runs = runs.chunk_up_to(job, groups_per_job * group_size)
    edit own_rows = sketches.chunk_up_to(job, groups_per_job * rows_per_group)
    edit own_groups = groups.chunk_up_to(job, groups_per_job)

    // Don't prune this. A caller's proof of `never panics` needs it, as slow/caller.sh shows.
    prove sketch.are_blank(own_rows)
    measure_groups(tree, own_pairs, edit own_extents, edit own_runs, edit own_rows, edit own_groups)
  })

  proof groups_describe_all(tree, pairs, extents, runs, sketches, groups)
  Measures { extents, sketches, runs, groups }
}

// Returns the greatest reach of any pair, or 0 if there are none.
pub fn Measures.greatest_reach(self) -> F64 {
  claim if @has_true_groups() {
    0.0 <= result and every extent in @extents { extent.reach <= result }
  }

  claim result == 0.0 or any group in @groups { identical(result, group.greatest_reach) }

  var greatest = 0.0
  for group in @groups { greatest = larger(greatest, group.greatest_reach) }

  greatest
}

// Returns where the first pair with the least gap is, or none if there are no pairs.
pub fn Measures.find_least_gap(self) -> Int? {
  proved require @has_true_groups()
  claim (result is none) == @extents.is_empty()
  claim if result is some(at) {
    0 <= at < @extents.size and every extent in @extents { @extents[at].gap <= extent.gap }
  }

  group = try @groups.find_min_by(summary => summary.least_gap)
  start = group * pairs_per_group
  end = min(start + pairs_per_group, @extents.size)
  start + try @extents[start..end].find_min_by(extent => extent.gap)
}

fn measure_groups<d>(
  tree: SplitTree<d>,
  pairs: [NodePair],
  edit extents: [Extent],
  edit runs: [Summary],
  edit sketches: [sketch.Row],
  edit groups: [Summary],
) {
  require extents.size == pairs.size, runs.size == pairs.size.ceil_div(run_size)
  require sketches.size == runs.size * sketch.row_count,
    groups.size == runs.size.ceil_div(group_size)
  proved require can_measure(tree, pairs), sketch.are_blank(sketches)
  claim every group in 0..groups.size {
    has_group(tree, pairs, extents, runs, sketches, groups, group)
  }

  for at in 0..groups.size {
    invariant every group in 0..at {
      has_group(tree, pairs, extents, runs, sketches, groups, group)
    }

    proof part_can_be_measured(tree, pairs, at, pairs_per_group)
    groups[at] = measure_group(
      tree,
      pairs.chunk_up_to(at, pairs_per_group),
      edit extents.chunk_up_to(at, pairs_per_group),
      edit runs.chunk_up_to(at, group_size),
      edit sketches.chunk_up_to(at, rows_per_group),
    )
  }
}

fn measure_group<d>(
  tree: SplitTree<d>,
  pairs: [NodePair],
  edit extents: [Extent],
  edit runs: [Summary],
  edit sketches: [sketch.Row],
) -> Summary {
  require pairs.size > 0, extents.size == pairs.size, runs.size == pairs.size.ceil_div(run_size)
  require sketches.size == runs.size * sketch.row_count
  proved require can_measure(tree, pairs), sketch.are_blank(sketches)
  claim is_group(tree, pairs, extents, runs, sketches, result)

  var group = Summary.empty(), lengths = Lengths {}
  for at in 0..runs.size {
    spec done = min(at * run_size, pairs.size)

    invariant every run in 0..at { has_run(tree, pairs, extents, runs, sketches, run) }
    invariant every row in at * sketch.row_count..sketches.size {
      sketches[row] == (old sketches)[row]
    }

    invariant summarizes(group, tree.spans, pairs[..done], extents[..done])

    spec before = extents
    proof part_can_be_measured(tree, pairs, at, run_size)
    runs[at] = measure_run(
      tree,
      pairs.chunk_up_to(at, run_size),
      edit lengths,
      edit extents.chunk_up_to(at, run_size),
      edit sketches.chunk(at, sketch.row_count),
    )
    prove identical(extents[..done], before[..done])
    proof summaries_join(
      group,
      runs[at],
      tree.spans,
      pairs,
      extents,
      done,
      min(done + run_size, pairs.size),
    )
    group.include(runs[at])
  }

  group
}

inline fn measure_run<d>(
  tree: SplitTree<d>,
  pairs: [NodePair],
  edit lengths: Lengths,
  edit extents: [Extent],
  edit rows: [sketch.Row],
) -> Summary {
  require extents.size == pairs.size, rows.size == sketch.row_count
  proved require can_measure(tree, pairs), sketch.are_blank(rows)
  claim is_run(tree, pairs, extents, rows, result), summarizes(result, tree.spans, pairs, extents)

  measure_whole_run(tree, pairs, edit lengths, edit extents, edit rows)
    else measure_singly(tree, pairs, edit extents)
}

// Does what `measure_singly` would, and draws the run's sketch. Returns none if the run is short,
// or has a length that isn't plain.
fn measure_whole_run<d>(
  tree: SplitTree<d>,
  pairs: [NodePair],
  edit lengths: Lengths,
  edit extents: [Extent],
  edit rows: [sketch.Row],
) -> Summary? {
  require extents.size == pairs.size, rows.size == sketch.row_count
  proved require can_measure(tree, pairs), sketch.are_blank(rows)
  claim match result {
    some(run) => is_run(tree, pairs, extents, rows, run)
    none => rows == old rows
  }

  if pairs.size != run_size { return none }

  find_squares(tree.nodes, pairs, edit lengths.gaps, edit lengths.reaches)
  proof roots_are_lengths(tree, pairs, lengths, 1.0, 1.0)

  spec squares = lengths
  (least_gap, greatest_reach) = lengths.take_roots(edit extents)
  if not (geometry.is_plain(least_gap) and geometry.is_plain(greatest_reach)) { return none }
  proof roots_are_lengths(tree, pairs, squares, least_gap, greatest_reach)

  var weights = [0; run_size], weight = 0
  for k, pair in pairs {
    invariant weight == pairing.total_weight(tree.spans, pairs[..k])
    invariant every done in 0..k { weights[done] == pairing.weight(tree.spans, pairs[done]) > 0 }

    proof one_more_weight(tree, pairs, k)
    weights[k] = pairing.weight_of(tree.spans, pair)
    weight += weights[k]
  }

  run = Summary { least_gap, greatest_reach, weight }
  sketch.draw(edit rows, run, lengths, weights)
  prove summarizes(run, tree.spans, pairs, extents)
  prove sketch.is_sketch(rows, run, tree.spans, pairs, extents)
  run
}

// Adds up the squares of the offsets that `geometry.gap` and `geometry.reach` take the length of.
simd fn find_squares<d>(
  nodes: [Node<d>],
  pairs: [NodePair],
  edit gaps: [F64],
  edit reaches: [F64],
) {
  require gaps.size == pairs.size, reaches.size == pairs.size
  proved require pairs.size % lane_count == 0, are_in_range(nodes.size, pairs)
  claim every at, pair in pairs { are_squares(nodes, pair, gaps[at], reaches[at], d) }

  for row in 0..pairs.size / lane_count {
    start = row * lane_count
    var lefts = [0; lane_count], rights = [0; lane_count]
    for k in 0..lane_count {
      lefts[k] = pairs[start + k].left
      rights[k] = pairs[start + k].right
    }

    var least = [0.0; lane_count], greatest = [0.0; lane_count]
    for axis in 0..d {
      invariant every k in 0..lane_count {
        are_squares(nodes, pairs[start + k], least[k], greatest[k], axis)
      }

      var left_lows = [0.0; lane_count], left_highs = [0.0; lane_count]
      var right_lows = [0.0; lane_count], right_highs = [0.0; lane_count]
      for k in 0..lane_count {
        left_lows[k] = nodes[lefts[k]].bounds.low(axis)
        left_highs[k] = nodes[lefts[k]].bounds.high(axis)
      }

      for k in 0..lane_count {
        right_lows[k] = nodes[rights[k]].bounds.low(axis)
        right_highs[k] = nodes[rights[k]].bounds.high(axis)
      }

      for k in 0..lane_count {
        near = larger(larger(left_lows[k] - right_highs[k], right_lows[k] - left_highs[k]), 0.0)
        far = larger(left_highs[k] - right_lows[k], right_highs[k] - left_lows[k])
        least[k] += near * near
        greatest[k] += far * far
      }
    }

    for k in 0..lane_count { gaps[start + k] = least[k] }
    for k in 0..lane_count { reaches[start + k] = greatest[k] }
  }
}

// Replaces each square with its root, and stores those. Returns the least gap and greatest reach.
// This is a loop of its own because slow roots would hold up the loads in `find_squares`.
simd fn Lengths.take_roots(edit self, edit extents: [Extent]) -> (F64, F64) {
  require extents.size == run_size
  proved require every k in 0..run_size { 0.0 <= @gaps[k].sqrt() and 0.0 <= @reaches[k].sqrt() }
  claim every k in 0..run_size {
    identical(@gaps[k], (old @gaps)[k].sqrt())
      and identical(@reaches[k], (old @reaches)[k].sqrt())
      and identical(extents[k], Extent { gap: @gaps[k], reach: @reaches[k] })
  }

  claim is_least(result.0, @gaps), is_greatest(result.1, @reaches)

  for row in 0..run_size / lane_count {
    invariant every k in 0..run_size {
      identical(@gaps[k], if k < row * lane_count { (old @gaps)[k].sqrt() } else { (old @gaps)[k] })
        and identical(
          @reaches[k],
          if k < row * lane_count { (old @reaches)[k].sqrt() } else { (old @reaches)[k] },
        )
    }

    start = row * lane_count
    for k in 0..lane_count { @gaps[start + k] = @gaps[start + k].sqrt() }
    for k in 0..lane_count { @reaches[start + k] = @reaches[start + k].sqrt() }
  }

  for k in 0..run_size { extents[k] = Extent { gap: @gaps[k], reach: @reaches[k] } }
  (least_of(@gaps), greatest_of(@reaches))
}

inline fn least_of(lengths: [F64; run_size]) -> F64 {
  proved require every length in lengths { 0.0 <= length }
  claim is_least(result, lengths)

  var lanes = [0.0; lane_count]
  for k in 0..lane_count { lanes[k] = lengths[k] }
  for row in 1..run_size / lane_count {
    invariant every at in 0..row * lane_count { lanes[at % lane_count] <= lengths[at] }
    invariant every lane in lanes {
      any length in lengths { length == lane }
    }

    for k in 0..lane_count { lanes[k] = smaller(lanes[k], lengths[row * lane_count + k]) }
  }

  var least = lanes[0]
  for k in 1..lane_count {
    invariant is_least(least, lanes[..k])

    least = smaller(least, lanes[k])
  }

  least
}

inline fn greatest_of(lengths: [F64; run_size]) -> F64 {
  proved require every length in lengths { 0.0 <= length }
  claim is_greatest(result, lengths)

  var lanes = [0.0; lane_count]
  for k in 0..lane_count { lanes[k] = lengths[k] }
  for row in 1..run_size / lane_count {
    invariant every at in 0..row * lane_count { lanes[at % lane_count] >= lengths[at] }
    invariant every lane in lanes {
      any length in lengths { length == lane }
    }

    for k in 0..lane_count { lanes[k] = larger(lanes[k], lengths[row * lane_count + k]) }
  }

  var greatest = lanes[0]
  for k in 1..lane_count {
    invariant is_greatest(greatest, lanes[..k])

    greatest = larger(greatest, lanes[k])
  }

  greatest
}

fn measure_singly<d>(tree: SplitTree<d>, pairs: [NodePair], edit extents: [Extent]) -> Summary {
  require extents.size == pairs.size
  proved require can_measure(tree, pairs)
  claim are_extents(tree, pairs, extents), summarizes(result, tree.spans, pairs, extents)

  var run = Summary.empty()
  for at, pair in pairs {
    invariant every done in 0..at { is_extent_of(tree, pairs[done], extents[done]) }
    invariant summarizes(run, tree.spans, pairs[..at], extents[..at])

    spec before = extents
    proof one_more_weight(tree, pairs, at)
    proof pair_has_an_extent(tree, pair)
    (left, right) = (tree.nodes[pair.left].bounds, tree.nodes[pair.right].bounds)
    (gap, reach) = (geometry.gap(left, right), geometry.reach(left, right))
    extents[at] = Extent { gap, reach }
    own = Summary {
      least_gap: gap,
      greatest_reach: reach,
      weight: pairing.weight_of(tree.spans, pair),
    }

    prove identical(extents[..at], before[..at]),
      summarizes(own, tree.spans, pairs[at..at + 1], extents[at..at + 1])
    proof summaries_join(run, own, tree.spans, pairs, extents, at, at + 1)
    run.include(own)
  }

  run
}

fn Summary.empty() -> Summary {
  Summary { least_gap: F64.infinity(), greatest_reach: 0.0, weight: 0 }
}

fn Summary.include(edit self, other: Summary) {
  @least_gap = smaller(@least_gap, other.least_gap)
  @greatest_reach = larger(@greatest_reach, other.greatest_reach)
  @weight += other.weight
}

// Each pair is two of the tree's nodes, and their weights can be added up.
pub spec fn can_measure<d>(tree: SplitTree<d>, pairs: [NodePair]) -> Bool {
  are_in_range(tree.nodes.size, pairs) and pairing.total_weight(tree.spans, pairs) <= 1 << 62
}

pub spec fn are_in_range(node_count: Int, pairs: [NodePair]) -> Bool {
  every pair in pairs { pair.left < node_count and pair.right < node_count }
}

// Each extent is its pair's, and each summary and sketch is true of its own pairs.
pub spec fn Measures.describes<d>(self, tree: SplitTree<d>, pairs: [NodePair]) -> Bool {
  are_extents(tree, pairs, @extents) and @has_true_groups() and @can_count(tree.spans, pairs)
}

pub spec fn Measures.can_count(self, spans: [Span], pairs: [NodePair]) -> Bool {
  opaque

  @extents.size == pairs.size
    and @runs.size == pairs.size.ceil_div(run_size)
    and @sketches.size == @runs.size * sketch.row_count
    and @groups.size == @runs.size.ceil_div(group_size)
    and (every at, group in @groups {
      summarizes(
        group,
        spans,
        chunk(pairs, at, pairs_per_group),
        chunk(@extents, at, pairs_per_group),
      )
    })
    and every at, run in @runs {
      can_count_run(
        spans,
        chunk(pairs, at, run_size),
        chunk(@extents, at, run_size),
        chunk(@sketches, at, sketch.row_count),
        run,
      )
    }
}

pub spec fn can_count_run(
  spans: [Span],
  pairs: [NodePair],
  extents: [Extent],
  rows: [sketch.Row],
  run: Summary,
) -> Bool {
  summarizes(run, spans, pairs, extents) and sketch.is_sketch(rows, run, spans, pairs, extents)
}

// What `chunk_up_to` gives, or nothing if that's past the end.
pub spec fn chunk<T: Exact>(items: [T], number: Int, size: Int) -> [T] {
  if 0 <= number * size <= items.size and size >= 0 {
    items[number * size..min(number * size + size, items.size)]
  } else {
    []
  }
}

// The summary has just these pairs' weight, their least gap and their greatest reach.
pub spec fn summarizes(
  summary: Summary,
  spans: [Span],
  pairs: [NodePair],
  extents: [Extent],
) -> Bool {
  opaque

  summary.weight == pairing.total_weight(spans, pairs)
    and (every extent in extents {
      0.0 <= summary.least_gap <= extent.gap <= extent.reach <= summary.greatest_reach
    })
    and if extents.size == 0 {
      summary.least_gap == F64.infinity() and summary.greatest_reach == 0.0
    } else {
      (any extent in extents { extent.gap == summary.least_gap })
        and any extent in extents { extent.reach == summary.greatest_reach }
    }
}

// Each group's bounds hold for all of its pairs, and one of them has its least gap.
pub spec fn Measures.has_true_groups(self) -> Bool {
  @groups.size == @extents.size.ceil_div(pairs_per_group)
    and (every at in 0..@extents.size {
      @groups[at / pairs_per_group].least_gap <= @extents[at].gap
        and @extents[at].reach <= @groups[at / pairs_per_group].greatest_reach
    })
    and every group in 0..@groups.size {
      any at in group * pairs_per_group..min((group + 1) * pairs_per_group, @extents.size) {
        @extents[at].gap == @groups[group].least_gap
          and @extents[at].reach <= @groups[group].greatest_reach
      }
    }
}

pub spec fn are_extents<d>(tree: SplitTree<d>, pairs: [NodePair], extents: [Extent]) -> Bool {
  extents.size == pairs.size
    and every at in 0..pairs.size { is_extent_of(tree, pairs[at], extents[at]) }
}

spec fn is_extent_of<d>(tree: SplitTree<d>, pair: NodePair, extent: Extent) -> Bool {
  pair.left < tree.nodes.size
    and pair.right < tree.nodes.size
    and identical(
      extent.gap,
      geometry.gap(tree.nodes[pair.left].bounds, tree.nodes[pair.right].bounds),
    )
    and identical(
      extent.reach,
      geometry.reach(tree.nodes[pair.left].bounds, tree.nodes[pair.right].bounds),
    )
}
