// Pairs up a tree's clusters, as in Callahan and Kosaraju's well-separated pair decomposition.

import ./geometry
import ./split_tree { Node, NodeId, SplitTree }

part proofs/pairing

// The distance between neighboring floats near zero.
const least_float = 5e-324

// Stands for each pair of points that has one in the left node and one in the right. If both are
// the same node, it stands for the pairs inside that node.
pub data NodePair { left: NodeId, right: NodeId }

pub data Pairing {
  // The well-separated pairs.
  pairs: List<NodePair> = [],
  // The leaves that hold more than one point.
  repeats: List<NodeId> = [],
}

pub fn pair_up<d>(tree: SplitTree<d>, separation: F64) -> Pairing {
  var pairing = Pairing {}, pending = List<NodePair>()
  if not tree.nodes.is_empty() { pending.push(NodePair { left: 0, right: 0 }) }

  while pending.pop() is some(pair) {
    if pair.left == pair.right {
      pair_within(tree, pair.left, edit pending, edit pairing.repeats)
    } else {
      pair_between(tree, pair, separation, edit pending, edit pairing.pairs)
    }
  }

  pairing
}

// Two points of a node are both in one half, or one in each.
fn pair_within<d>(
  tree: SplitTree<d>,
  id: NodeId,
  edit pending: List<NodePair>,
  edit repeats: List<NodeId>,
) {
  if tree.nodes[id].halves() is some((left, right)) {
    pending.push(NodePair { left: right, right })
    pending.push(NodePair { left, right })
    pending.push(NodePair { left, right: left })
  } else if tree.nodes[id].point_count() > 1 {
    repeats.push(id)
  }
}

// Keeps a pair that's well separated, and otherwise splits its wider node. Two leaves have no
// width, so they're always well separated.
fn pair_between<d>(
  tree: SplitTree<d>,
  pair: NodePair,
  separation: F64,
  edit pending: List<NodePair>,
  edit pairs: List<NodePair>,
) {
  left = tree.nodes[pair.left]
  right = tree.nodes[pair.right]

  if is_well_separated(left, right, separation) {
    pairs.push(pair)
  } else if left.halves() is some((first, second)) and left.width >= right.width {
    pending.push(NodePair { ..pair, left: second })
    pending.push(NodePair { ..pair, left: first })
  } else {
    (first, second) = right.halves() else panic("the wider of two close nodes is a leaf")
    pending.push(NodePair { ..pair, right: second })
    pending.push(NodePair { ..pair, right: first })
  }
}

fn is_well_separated<d>(a: Node<d>, b: Node<d>, separation: F64) -> Bool {
  if a.halves() is none and b.halves() is none { return true }
  geometry.gap(a.bounds, b.bounds) > clearance<d>(geometry.larger(a.width, b.width), separation)
}

// Returns the gap that a cluster needs. It's a little more than width * separation, to cover the
// rounding of the width, the gap and this product, which is at most (d + 7) / 2 epsilons. So the
// clusters are separated in exact arithmetic too, which the network's stretch depends on.
fn clearance<d>(width: F64, separation: F64) -> F64 {
  (width + 2.0 * least_float) * (1.0 + F64(d + 8) * F64.epsilon()) * separation
}

// Every two slots are covered exactly once, either by a well-separated pair or by a repeat.
pub spec fn is_complete<d>(
  tree: SplitTree<d>,
  pairs: [NodePair],
  repeats: [NodeId],
  separation: F64,
) -> Bool {
  (every pair in pairs { is_kept(tree, pair, separation) })
    and (every id in repeats { is_repeat(tree, id) })
    and every j in 0..tree.order.size {
      every i in 0..j {
        times_covered(tree, pairs, i, j) + times_covered(tree, within_each(repeats), i, j) == 1
      }
    }
}

pub spec fn times_covered<d>(tree: SplitTree<d>, pairs: [NodePair], i: Int, j: Int) -> Int {
  pairs.count(pair => covers(tree, pair, i, j))
}

pub spec fn covers<d>(tree: SplitTree<d>, pair: NodePair, i: Int, j: Int) -> Bool {
  tree.has_slot(pair.left, i) and tree.has_slot(pair.right, j)
}

pub spec fn within(id: NodeId) -> NodePair { NodePair { left: id, right: id } }

pub spec fn within_each(ids: [NodeId]) -> [NodePair] { ids.map(id => within(id)) }

pub spec fn is_kept<d>(tree: SplitTree<d>, pair: NodePair, separation: F64) -> Bool {
  are_apart(tree, pair)
    and is_well_separated(tree.nodes[pair.left], tree.nodes[pair.right], separation)
}

pub spec fn is_repeat<d>(tree: SplitTree<d>, id: NodeId) -> Bool {
  id < tree.nodes.size
    and tree.nodes[id].halves() is none
    and tree.nodes[id].end - tree.nodes[id].start > 1
}

// The left node's slots come before the right's, and the two share no position.
pub spec fn are_apart<d>(tree: SplitTree<d>, pair: NodePair) -> Bool {
  pair.left < tree.nodes.size
    and pair.right < tree.nodes.size
    and tree.nodes[pair.left].end <= tree.nodes[pair.right].start
    and every i in tree.nodes[pair.left].start..tree.nodes[pair.left].end {
      every j in tree.nodes[pair.right].start..tree.nodes[pair.right].end {
        tree.point(i) != tree.point(j)
      }
    }
}
