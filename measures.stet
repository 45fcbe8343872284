// Each cluster pair's distance bounds, and summaries that let a search skip most of the pairs.

import parallel
import ./geometry { larger, smaller }
import ./pairing { NodePair }
import ./split_tree { Node, Span, SplitTree }

// Neighbors in the list of pairs are close together in space, so their bounds are alike. A run is
// this many pairs in a row, and a group is this many runs.
pub const run_size = 32
pub const group_size = 32
pub const pairs_per_group = group_size * run_size

// One core measures this many groups at a time.
const groups_per_job = 32

const lane_count = 8

// The least and the greatest distance between a pair's two boxes.
pub data Extent { gap: F64, reach: F64 }

// What some pairs have in common. They represent `weight` pairs of points.
pub data Summary { least_gap: F64, greatest_reach: F64, weight: Int }

// The last run and the last group may be short.
pub data Measures { extents: List<Extent>, runs: List<Summary>, groups: List<Summary> }

pub fn Measures.new<d>(tree: SplitTree<d>, pairs: [NodePair]) -> Measures {
  blank = Summary { least_gap: 0.0, greatest_reach: 0.0, weight: 0 }
  var extents = List.filled(pairs.size, Extent { gap: 0.0, reach: 0.0 })
  var runs = List.filled(pairs.size.ceil_div(run_size), blank)
  var groups = List.filled(runs.size.ceil_div(group_size), blank)

  parallel.each_index(groups.size.ceil_div(groups_per_job), job => {
    own_pairs = pairs.chunk_up_to(job, groups_per_job * pairs_per_group)
    edit own_extents = extents.chunk_up_to(job, groups_per_job * pairs_per_group)
    edit own_runs = runs.chunk_up_to(job, groups_per_job * group_size)
    for at, edit group in groups.chunk_up_to(job, groups_per_job) {
      group = measure_group(
        tree,
        own_pairs.chunk_up_to(at, pairs_per_group),
        edit own_extents.chunk_up_to(at, pairs_per_group),
        edit own_runs.chunk_up_to(at, group_size),
      )
    }
  })

  Measures { extents, runs, groups }
}

// Returns where the first pair with the least gap is, or none if there are no pairs.
pub fn Measures.find_least_gap(self) -> Int? {
  group = try @groups.find_min_by(summary => summary.least_gap)
  at = try @extents.chunk_up_to(group, pairs_per_group).find_min_by(extent => extent.gap)
  group * pairs_per_group + at
}

// Returns how many pairs of points a cluster pair represents.
pub inline fn weight_of(spans: [Span], pair: NodePair) -> Int {
  spans[pair.left].count * spans[pair.right].count
}

fn measure_group<d>(
  tree: SplitTree<d>,
  pairs: [NodePair],
  edit extents: [Extent],
  edit runs: [Summary],
) -> Summary {
  if pairs.size % lane_count == 0 {
    measure_in_lanes(tree.nodes, pairs, edit extents)
    group = summarize(tree.spans, pairs, extents, edit runs)
    if geometry.is_plain(group.least_gap) and geometry.is_plain(group.greatest_reach) {
      return group
    }
  }

  for at, pair in pairs {
    (left, right) = (tree.nodes[pair.left].bounds, tree.nodes[pair.right].bounds)
    extents[at] = Extent { gap: geometry.gap(left, right), reach: geometry.reach(left, right) }
  }

  summarize(tree.spans, pairs, extents, edit runs)
}

// Finds what `geometry.gap` and `geometry.reach` would, for each length that turns out to be plain.
simd fn measure_in_lanes<d>(nodes: [Node<d>], pairs: [NodePair], edit extents: [Extent]) {
  require extents.size == pairs.size

  for at in 0..pairs.size / lane_count {
    row = pairs[at * lane_count..at * lane_count + lane_count]
    var gaps = [0.0; lane_count], reaches = [0.0; lane_count]
    for axis in 0..d {
      var ahead = [0.0; lane_count], behind = [0.0; lane_count]
      for k in 0..lane_count {
        ahead[k] =
          nodes[row[k].left].bounds.sides[axis].low - nodes[row[k].right].bounds.sides[axis].high
      }

      for k in 0..lane_count {
        behind[k] =
          nodes[row[k].right].bounds.sides[axis].low - nodes[row[k].left].bounds.sides[axis].high
      }

      for k in 0..lane_count {
        near = larger(larger(ahead[k], behind[k]), 0.0)
        far = smaller(ahead[k], behind[k])
        gaps[k] += near * near
        reaches[k] += far * far
      }
    }

    for k in 0..lane_count { (gaps[k], reaches[k]) = (gaps[k].sqrt(), reaches[k].sqrt()) }
    for k in 0..lane_count {
      extents[at * lane_count + k] = Extent { gap: gaps[k], reach: reaches[k] }
    }
  }
}

// Summarizes each run, and returns a summary of them all.
simd fn summarize(
  spans: [Span],
  pairs: [NodePair],
  extents: [Extent],
  edit runs: [Summary],
) -> Summary {
  require extents.size == pairs.size

  var group = Summary.empty()
  for at, edit run in runs {
    run = Summary.empty()
    for k in at * run_size..min(at * run_size + run_size, pairs.size) {
      run.include(Summary {
        least_gap: extents[k].gap,
        greatest_reach: extents[k].reach,
        weight: weight_of(spans, pairs[k]),
      })
    }

    group.include(run)
  }

  group
}

fn Summary.empty() -> Summary {
  Summary { least_gap: F64.infinity(), greatest_reach: 0.0, weight: 0 }
}

fn Summary.include(edit self, other: Summary) {
  @least_gap = smaller(@least_gap, other.least_gap)
  @greatest_reach = larger(@greatest_reach, other.greatest_reach)
  @weight += other.weight
}

// Each extent is its pair's, and each run and group is summarized truly.
pub spec fn Measures.describes<d>(self, tree: SplitTree<d>, pairs: [NodePair]) -> Bool {
  @extents.size == pairs.size
    and @runs.size == pairs.size.ceil_div(run_size)
    and @groups.size == @runs.size.ceil_div(group_size)
    and (every at in 0..pairs.size { is_extent_of(tree, pairs[at], @extents[at]) })
    and (every at in 0..@runs.size { @summarizes(tree, pairs, @runs[at], at * run_size, run_size) })
    and every at in 0..@groups.size {
      @summarizes(tree, pairs, @groups[at], at * pairs_per_group, pairs_per_group)
    }
}

spec fn is_extent_of<d>(tree: SplitTree<d>, pair: NodePair, extent: Extent) -> Bool {
  pair.left < tree.nodes.size
    and pair.right < tree.nodes.size
    and identical(
      extent.gap,
      geometry.gap(tree.nodes[pair.left].bounds, tree.nodes[pair.right].bounds),
    )
    and identical(
      extent.reach,
      geometry.reach(tree.nodes[pair.left].bounds, tree.nodes[pair.right].bounds),
    )
}

spec fn Measures.summarizes<d>(
  self,
  tree: SplitTree<d>,
  pairs: [NodePair],
  summary: Summary,
  start: Int,
  size: Int,
) -> Bool {
  end = min(start + size, pairs.size)
  0 <= start < end <= @extents.size
    and (every at in start..end {
      summary.least_gap <= @extents[at].gap and @extents[at].reach <= summary.greatest_reach
    })
    and (any at in start..end { summary.least_gap == @extents[at].gap })
    and (any at in start..end { summary.greatest_reach == @extents[at].reach })
    and summary.weight == pairs[start..end].sum(pair => {
      Int(tree.spans.get(pair.left)?.count else 0) * Int(tree.spans.get(pair.right)?.count else 0)
    })
}
