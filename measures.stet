// Each cluster pair's distance bounds, and summaries that let a search skip most of the pairs.

import parallel
import ./geometry { larger, smaller }
import ./pairing { NodePair }
import ./sketch
import ./split_tree { Node, SplitTree }

// Neighbors in the list of pairs are close together in space, so their bounds are alike. A run is
// this many pairs in a row, and a group is this many runs.
pub const run_size = 64
pub const group_size = 32
pub const pairs_per_group = group_size * run_size
const rows_per_group = group_size * sketch.row_count

// One core measures this many groups at a time.
const groups_per_job = 16

const lane_count = 8

// The least and the greatest distance between a pair's two boxes.
pub data Extent { gap: F64, reach: F64 }

// What some pairs have in common. They represent `weight` pairs of points.
pub data Summary { least_gap: F64, greatest_reach: F64, weight: Int }

// A whole run's extents, laid out for vector code.
pub data Lengths {
  gaps: [F64; run_size] = [0.0; run_size],
  reaches: [F64; run_size] = [0.0; run_size],
}

// Each run has a sketch and a summary. The last run and the last group may be short.
pub data Measures {
  extents: List<Extent>,
  sketches: List<sketch.Row>,
  runs: List<Summary>,
  groups: List<Summary>,
}

pub fn Measures.new<d>(tree: SplitTree<d>, pairs: [NodePair]) -> Measures {
  blank = Summary { least_gap: 0.0, greatest_reach: 0.0, weight: 0 }
  var extents = List.filled(pairs.size, Extent { gap: 0.0, reach: 0.0 })
  var runs = List.filled(pairs.size.ceil_div(run_size), blank)
  var sketches = List.filled(runs.size * sketch.row_count, [u16(0); run_size])
  var groups = List.filled(runs.size.ceil_div(group_size), blank)

  parallel.each_index(groups.size.ceil_div(groups_per_job), job => {
    own_pairs = pairs.chunk_up_to(job, groups_per_job * pairs_per_group)
    edit own_extents = extents.chunk_up_to(job, groups_per_job * pairs_per_group)
    edit own_runs = runs.chunk_up_to(job, groups_per_job * group_size)
    edit own_sketches = sketches.chunk_up_to(job, groups_per_job * rows_per_group)
    for at, edit group in groups.chunk_up_to(job, groups_per_job) {
      group = measure_group(
        tree,
        own_pairs.chunk_up_to(at, pairs_per_group),
        edit own_extents.chunk_up_to(at, pairs_per_group),
        edit own_runs.chunk_up_to(at, group_size),
        edit own_sketches.chunk_up_to(at, rows_per_group),
      )
    }
  })

  Measures { extents, sketches, runs, groups }
}

// Returns the greatest reach of any pair, or 0 if there are none.
pub fn Measures.greatest_reach(self) -> F64 {
  claim if @has_true_groups() {
    0.0 <= result and every extent in @extents { extent.reach <= result }
  }

  var greatest = 0.0
  for group in @groups { greatest = larger(greatest, group.greatest_reach) }

  greatest
}

// Returns where the first pair with the least gap is, or none if there are no pairs.
pub fn Measures.find_least_gap(self) -> Int? {
  claim if @has_true_groups() { (result is none) == @extents.is_empty() }
  claim if @has_true_groups() and result is some(at) {
    0 <= at < @extents.size and every extent in @extents { @extents[at].gap <= extent.gap }
  }

  group = try @groups.find_min_by(summary => summary.least_gap)
  start = group * pairs_per_group
  end = min(start + pairs_per_group, @extents.size)
  start + try @extents[start..end].find_min_by(extent => extent.gap)
}

fn measure_group<d>(
  tree: SplitTree<d>,
  pairs: [NodePair],
  edit extents: [Extent],
  edit runs: [Summary],
  edit sketches: [sketch.Row],
) -> Summary {
  var group = Summary.empty(), lengths = Lengths {}
  for at, edit run in runs {
    own_pairs = pairs.chunk_up_to(at, run_size)
    edit own_extents = extents.chunk_up_to(at, run_size)
    edit rows = sketches.chunk(at, sketch.row_count)
    run = measure_whole_run(tree, own_pairs, edit lengths, edit own_extents, edit rows)
      else measure_singly(tree, own_pairs, edit own_extents)
    group.include(run)
  }

  group
}

// Does what `measure_singly` would, and draws the run's sketch. Returns none if the run is short,
// or has a length that isn't plain.
fn measure_whole_run<d>(
  tree: SplitTree<d>,
  pairs: [NodePair],
  edit lengths: Lengths,
  edit extents: [Extent],
  edit rows: [sketch.Row],
) -> Summary? {
  if pairs.size != run_size { return none }

  find_squares(tree.nodes, pairs, edit lengths.gaps, edit lengths.reaches)
  (least_gap, greatest_reach) = lengths.take_roots(edit extents)
  if not (geometry.is_plain(least_gap) and geometry.is_plain(greatest_reach)) { return none }

  var weights = [0; run_size], weight = 0
  for k, pair in pairs {
    weights[k] = pairing.weight_of(tree.spans, pair)
    weight += weights[k]
  }

  run = Summary { least_gap, greatest_reach, weight }
  sketch.draw(edit rows, run, lengths, weights)
  run
}

// Adds up the squares of the offsets that `geometry.gap` and `geometry.reach` take the length of.
simd fn find_squares<d>(
  nodes: [Node<d>],
  pairs: [NodePair],
  edit gaps: [F64],
  edit reaches: [F64],
) {
  require gaps.size == pairs.size, reaches.size == pairs.size

  for row in 0..pairs.size / lane_count {
    start = row * lane_count
    var lefts = [0; lane_count], rights = [0; lane_count]
    for k in 0..lane_count {
      lefts[k] = pairs[start + k].left
      rights[k] = pairs[start + k].right
    }

    var least = [0.0; lane_count], greatest = [0.0; lane_count]
    for axis in 0..d {
      var ahead = [0.0; lane_count], behind = [0.0; lane_count]
      for k in 0..lane_count {
        ahead[k] = nodes[lefts[k]].bounds.low(axis) - nodes[rights[k]].bounds.high(axis)
      }

      for k in 0..lane_count {
        behind[k] = nodes[rights[k]].bounds.low(axis) - nodes[lefts[k]].bounds.high(axis)
      }

      for k in 0..lane_count {
        near = larger(larger(ahead[k], behind[k]), 0.0)
        far = smaller(ahead[k], behind[k])  // Its sign is lost in the square.
        least[k] += near * near
        greatest[k] += far * far
      }
    }

    for k in 0..lane_count { gaps[start + k] = least[k] }
    for k in 0..lane_count { reaches[start + k] = greatest[k] }
  }
}

// Replaces each square with its root, and stores those. Returns the least gap and greatest reach.
// This is a loop of its own because slow roots would hold up the loads in `find_squares`.
simd fn Lengths.take_roots(edit self, edit extents: [Extent]) -> (F64, F64) {
  require extents.size == run_size

  var least = [F64.infinity(); lane_count], greatest = [0.0; lane_count]
  for row in 0..run_size / lane_count {
    start = row * lane_count
    for k in 0..lane_count { @gaps[start + k] = @gaps[start + k].sqrt() }
    for k in 0..lane_count { @reaches[start + k] = @reaches[start + k].sqrt() }
    for k in 0..lane_count { least[k] = smaller(least[k], @gaps[start + k]) }
    for k in 0..lane_count { greatest[k] = larger(greatest[k], @reaches[start + k]) }
  }

  for k in 0..run_size { extents[k] = Extent { gap: @gaps[k], reach: @reaches[k] } }

  var least_gap = least[0], greatest_reach = greatest[0]
  for k in 1..lane_count {
    least_gap = smaller(least_gap, least[k])
    greatest_reach = larger(greatest_reach, greatest[k])
  }

  (least_gap, greatest_reach)
}

fn measure_singly<d>(tree: SplitTree<d>, pairs: [NodePair], edit extents: [Extent]) -> Summary {
  var run = Summary.empty()
  for at, pair in pairs {
    (left, right) = (tree.nodes[pair.left].bounds, tree.nodes[pair.right].bounds)
    (gap, reach) = (geometry.gap(left, right), geometry.reach(left, right))
    extents[at] = Extent { gap, reach }
    weight = pairing.weight_of(tree.spans, pair)
    run.include(Summary { least_gap: gap, greatest_reach: reach, weight })
  }

  run
}

fn Summary.empty() -> Summary {
  Summary { least_gap: F64.infinity(), greatest_reach: 0.0, weight: 0 }
}

fn Summary.include(edit self, other: Summary) {
  @least_gap = smaller(@least_gap, other.least_gap)
  @greatest_reach = larger(@greatest_reach, other.greatest_reach)
  @weight += other.weight
}

// Each extent is its pair's, and the groups bound them. The rest is only used for counting, and is
// tested through that.
pub spec fn Measures.describes<d>(self, tree: SplitTree<d>, pairs: [NodePair]) -> Bool {
  @extents.size == pairs.size
    and (every at in 0..pairs.size { is_extent_of(tree, pairs[at], @extents[at]) })
    and @has_true_groups()
}

// Each group's bounds hold for all of its pairs, and one of them has its least gap.
pub spec fn Measures.has_true_groups(self) -> Bool {
  @groups.size == @extents.size.ceil_div(pairs_per_group)
    and (every at in 0..@extents.size {
      @groups[at / pairs_per_group].least_gap <= @extents[at].gap
        and @extents[at].reach <= @groups[at / pairs_per_group].greatest_reach
    })
    and every group in 0..@groups.size {
      any at in group * pairs_per_group..min((group + 1) * pairs_per_group, @extents.size) {
        @extents[at].gap == @groups[group].least_gap
          and @extents[at].reach <= @groups[group].greatest_reach
      }
    }
}

spec fn is_extent_of<d>(tree: SplitTree<d>, pair: NodePair, extent: Extent) -> Bool {
  pair.left < tree.nodes.size
    and pair.right < tree.nodes.size
    and identical(
      extent.gap,
      geometry.gap(tree.nodes[pair.left].bounds, tree.nodes[pair.right].bounds),
    )
    and identical(
      extent.reach,
      geometry.reach(tree.nodes[pair.left].bounds, tree.nodes[pair.right].bounds),
    )
}
