// Covers every pair of points with a short list of well-separated cluster pairs.
//
// A point is an array of d coordinates, and results name it by its index in the list that you gave.

pub module

part closest, counting, diameter, network, lean, laws
part proofs/counting, proofs/extremes, proofs/network, proofs/routes, proofs/skipping, proofs/slots
part proofs/stretch
part proofs/widths

import parallel
import ./bars { Bars }
import ./geometry
import ./greedy
import ./measures { Extent, Measures, Summary }
import ./pairing { NodePair }
import ./routing { RoadMap }
import ./sketch
import ./split_tree { Node, NodeId, Span, SplitTree }

pub type Problem =
  | bad_separation(F64)
  | not_finite(Int)  // The index of the first such point.
  | too_many_points
  | nan_radius
  | bad_stretch(F64)
  | separation_too_small_for_network(F64)
  | bad_link(Int, Int)  // The first such link, as it was given.
  | no_such_point(Int)

Problem is Shown {
  fn text(self) -> Text {
    match self {
      :bad_separation(given) => "the separation has to be finite and at least 1, but it's {given}"
      :not_finite(index) => "point {index} has a coordinate that isn't finite"
      :too_many_points => "a cover can't hold more than {split_tree.max_points} points"
      :nan_radius => "the radius isn't a number"
      :bad_stretch(given) if given == F64.infinity() =>
        "the stretch has to be finite, but it's {given}"
      :bad_stretch(given) => "the stretch has to be above 1, but it's {given}"
      :separation_too_small_for_network(given) =>
        "a network needs a separation above 2, but it's {given}"
      :bad_link(a, b) => "the existing link ({a}, {b}) doesn't join two of the points"
      :no_such_point(index) => "there's no point {index}"
    }
  }
}

// What can be wrong with barred pairs. These aren't cases of Problem, since a program that matches
// all of those would stop compiling. Each has its pair as it was given.
pub type BarProblem =
  | bad_pair(Int, Int)   // The first listed pair that isn't two of the points.
  | no_detour(Int, Int)  // The first-ranked pair that's left with no route within the stretch.

BarProblem is Shown {
  fn text(self) -> Text {
    match self {
      :bad_pair(a, b) => "the barred pair ({a}, {b}) isn't two of the points"
      :no_detour(a, b) => "the barred pair ({a}, {b}) would have no route within the stretch"
    }
  }
}

// Some points, and a list of cluster pairs that represents every two of them at different positions
// exactly once.
pub type Cover<d> {
  pub readonly separation: F64,
  tree: SplitTree<d>,
  pairs: List<NodePair>,
  measures: Measures,
  // The positions that several points share. No cluster pair represents two of those points.
  repeats: List<NodeId>,
}
  claim @separation >= 1.0 and @separation.is_finite()
  claim pairing.is_complete(@tree, @pairs, @repeats, @separation)
  claim measures.can_measure(@tree, @pairs) and @measures.describes(@tree, @pairs)

// Two clusters, as the indexes of their points. Each point on the left is at least min_distance and
// at most max_distance from each point on the right.
pub data ClusterPair { left: [Int], right: [Int], min_distance: F64, max_distance: F64 }

// Two different points, with the lower index first, and the distance between them.
pub data Link { from: Int, to: Int, distance: F64 }

internal fn Link.between<d>(points: [[F64; d]], a: Int, b: Int) -> Link {
  (from, to) = (min(a, b), max(a, b))
  Link { from, to, distance: distance(points[from], points[to]) }
}

internal fn Link.ranks_before(self, other: Link) -> Bool {
  if @distance != other.distance { return @distance < other.distance }
  if @from != other.from { @from < other.from } else { @to < other.to }
}

// Returns the straight-line distance between two points. Every answer in this package is in terms
// of this function. It's accurate for any finite coordinates, however large or small, and is only
// infinite if the distance itself is too large for an F64.
pub fn distance<d>(a: [F64; d], b: [F64; d]) -> F64 {
  claim never panics

  geometry.distance(a, b)
}

// Pairs up clusters whose gap is more than `separation` times the width of either. A larger
// separation gives tighter answers, and takes more pairs.
pub fn Cover.new<d>(take points: List<[F64; d]>, separation: F64) -> Cover<d> fails Problem {
  require d > 0
  claim succeeds
    == (1.0 <= separation
      and separation.is_finite()
      and old points.size <= 1 << 31
      and split_tree.all_finite(old points))
  claim if succeeds {
    identical(result.points(), old points) and result.separation == separation
  }

  claim terminates
  claim never panics except ["deep recursion"]

  // Below 1, a cluster could be wider than its gap, and hide the closest pair.
  if not (separation >= 1.0 and separation.is_finite()) { fail :bad_separation(separation) }
  if points.size > split_tree.max_points { fail :too_many_points }
  for index, point in points {
    if not point.all(coordinate => coordinate.is_finite()) { fail :not_finite(index) }
  }

  tree = SplitTree.new(points)
  pairs = pairing.pair_up(tree, separation)
  proof pairing.all_pairs_are_final(tree, separation)
  measures = Measures.new(tree, pairs)
  repeats = tree.repeats()
  proof pairing.all_pairs_are_complete(tree, separation, repeats)
  Cover { separation, tree, pairs, measures, repeats }
}

// Returns the points, in the order that they were given.
pub fn Cover.points<d>(self) -> [[F64; d]] { @tree.points }

pub fn Cover.pair_count<d>(self) -> Size { @pairs.size }

// Returns one of the cluster pairs, in constant time.
pub fn Cover.pair<d>(self, at: Int) -> ClusterPair {
  require 0 <= at < @pair_count()
  claim never panics

  (pair, extent) = (@pairs[at], @measures.extents[at])
  ClusterPair {
    left: @tree.members(pair.left),
    right: @tree.members(pair.right),
    min_distance: extent.gap,
    max_distance: extent.reach,
  }
}

spec fn Cover.gap<d>(self, pair: NodePair) -> F64 {
  geometry.gap(@tree.nodes[pair.left].bounds, @tree.nodes[pair.right].bounds)
}

spec fn Cover.reach<d>(self, pair: NodePair) -> F64 {
  geometry.reach(@tree.nodes[pair.left].bounds, @tree.nodes[pair.right].bounds)
}

fn Cover.link<d>(self, a: Int, b: Int) -> Link { Link.between(@tree.points, a, b) }

// Links the first point of each cluster.
fn Cover.link_across<d>(self, pair: NodePair) -> Link {
  proved require pair.left < @tree.nodes.size, pair.right < @tree.nodes.size

  @link(@tree.members(pair.left)[0], @tree.members(pair.right)[0])
}

// This is true of every cover, so a proof doesn't have to assume it.
pub spec fn Cover.is_valid<d>(self) -> Bool {
  pairing.is_complete(@tree, @pairs, @repeats, @separation) and @measures.describes(@tree, @pairs)
}

// The link joins two different points, and has their distance.
pub spec fn is_link<d>(points: [[F64; d]], link: Link) -> Bool {
  0 <= link.from < link.to < points.size
    and link.distance == distance(points[link.from], points[link.to])
}

// The claims about a factor are proved for such points. Beyond them, the prover can't follow the
// rounding errors.
pub spec fn is_moderate<d>(points: [[F64; d]]) -> Bool {
  d <= 16 and every point in points {
    every coordinate in point { -1e20 <= coordinate <= 1e20 }
  }
}

// A length times 1 + 2 / separation, and a little more for rounding.
pub spec fn widened(length: F64, separation: F64) -> F64 {
  length * ((1.0 + 2.0 / separation) * (1.0 + 1e-9)) + 1e-25
}
