// Pairs up a tree's clusters, as in Callahan and Kosaraju's well-separated pair decomposition.

import parallel
import ./batch { Batch, Candidate, Shape }
import ./geometry { least_float }
import ./split_tree { Node, NodeId, Span, SplitTree }

part proofs/pairing, proofs/descent

// With fewer points than this, setting up batches takes longer than it saves.
const fewest_points_for_batches = 32

// A batch is given pairs until their weights add up to this, and none that's heavier has to be
// split there. That bounds its memory, since a pair leads to no more pairs than its weight.
const batch_weight = 1 << 17

// Batches differ widely in cost, so they're dealt out in turn to a few workers, which evens that
// out.
const most_workers = 8
const least_batches_per_worker = 4

// A worker sets aside room for up to this many pairs at once, which saves moving them as they pile
// up. Room that isn't written to takes no memory.
const most_reserved = 1 << 22

// Stands for each pair of points that has one in the left node and one in the right. If both are
// the same node, it stands for the pairs inside that node.
pub data NodePair { left: NodeId, right: NodeId }

// What a worker found. Its nth batch's pairs are found[bounds[n]..bounds[n + 1]].
data Output { found: List<Candidate> = [], bounds: List<Int> = [0] }

// Returns how many pairs of points a pair of nodes represents.
pub inline fn weight_of(spans: [Span], pair: NodePair) -> Int {
  spans[pair.left].count * spans[pair.right].count
}

// Returns the well-separated pairs, in the order that a depth-first search finds them.
pub fn pair_up<d>(tree: SplitTree<d>, separation: F64) -> List<NodePair> {
  if tree.points.size >= fewest_points_for_batches and can_batch(tree, separation) {
    pair_in_batches(tree, separation, batch_weight)
  } else {
    descend(tree, separation, 0)
  }
}

// Splits pairs one at a time, from the root down. Returns those that are well separated, along with
// any that weigh no more than `light`, which are left for a batch.
fn descend<d>(tree: SplitTree<d>, separation: F64, light: Int) -> List<NodePair> {
  claim expanded(tree, separation, result) == all_pairs(tree, separation)
  claim every pair in result { is_seed(tree, separation, light, pair) }

  var found = List<NodePair>(), pending = List<NodePair>()
  if not tree.nodes.is_empty() { pending.push(NodePair { left: 0, right: 0 }) }

  while not pending.is_empty() {
    invariant every pair in pending { is_open(tree, pair) }
    invariant every pair in found { is_seed(tree, separation, light, pair) }
    invariant expanded(tree, separation, found) + stacked(tree, separation, pending)
      == all_pairs(tree, separation)
    decreases work_in(tree, pending)

    spec (found_before, pending_before) = (found, pending)
    pair = pending.pop() else never
    if not split(tree, separation, light, pair, edit pending) { found.push(pair) }
    proof one_more_expanded(tree, separation, found_before, pair)
    proof unfold stacked(tree, separation, pending_before)
  }

  found
}

// Pushes the pairs that this one is made of, from last to first. Returns false if it's to be kept.
inline fn split<d>(
  tree: SplitTree<d>,
  separation: F64,
  light: Int,
  pair: NodePair,
  edit pending: List<NodePair>,
) -> Bool {
  proved require is_open(tree, pair), every other in pending { is_open(tree, other) }
  claim every other in pending { is_open(tree, other) }
  claim work_in(tree, pending) < work_in(tree, old pending + [pair])
  claim if result {
    stacked(tree, separation, pending)
      == pairs_for(tree, separation, pair) + stacked(tree, separation, old pending)
  } else {
    pending == old pending and is_seed(tree, separation, light, pair)
  }

  proof pair_is_split(tree, separation, pair)
  proof stack_grows(tree, separation, pending, parts_of(tree, pair))

  (left, right) = (tree.nodes[pair.left], tree.nodes[pair.right])
  if left.point_count() * right.point_count() <= light { return false }

  if pair.left == pair.right {
    // Two points of a node are both in one half, or one in each.
    if left.is_leaf() { return true }
    (first, second) = (left.first_half, left.first_half + 1)
    pending.push(NodePair { left: second, right: second })
    pending.push(NodePair { left: first, right: second })
    pending.push(NodePair { left: first, right: first })
  } else if is_well_separated(left, right, separation) {
    return false
  } else if left.width >= right.width {
    // Two leaves are always well separated, so the wider node has halves.
    pending.push(NodePair { ..pair, left: left.first_half + 1 })
    pending.push(NodePair { ..pair, left: left.first_half })
  } else {
    pending.push(NodePair { ..pair, right: right.first_half + 1 })
    pending.push(NodePair { ..pair, right: right.first_half })
  }

  prove pending == old pending + parts_of(tree, pair).reversed()
  true
}

// A batch compares the squares of gaps. That's exact if each clearance is a plain length, and short
// of the longest, since a gap that isn't plain is then on the same side of it either way.
fn can_batch<d>(tree: SplitTree<d>, separation: F64) -> Bool {
  var least = F64.infinity()
  for node in tree.nodes {
    least = geometry.smaller(least, if node.width > 0.0 { node.width } else { F64.infinity() })
  }

  geometry.is_plain(clearance<d>(least, separation))
    and geometry.is_plain(2.0 * clearance<d>(tree.nodes[0].width, separation))
}

// Gives the same pairs as `descend` does by itself.
fn pair_in_batches<d>(tree: SplitTree<d>, separation: F64, light: Int) -> List<NodePair> {
  shapes = parallel.map(tree.nodes, node => Shape {
    bounds: node.bounds,
    size: [node.width, limit_of(node, separation)],
  })

  first_halves = parallel.map(tree.nodes, node => node.first_half)
  seeds = descend(tree, separation, light)
  batches = share_out(tree.spans, seeds, light)

  worker_count = min(batches.size.ceil_div(least_batches_per_worker), most_workers)
  outputs = parallel.filled_by(worker_count, worker => {
    var work = Batch.new(), output = Output {}
    if worker_count == most_workers {
      output.found.reserve(min(batches.size / worker_count * light, most_reserved))
    }

    for at in worker..batches.size by worker_count {
      for seed in batches[at] { add_seed(tree, separation, seed, edit work) }
      work.finish(shapes, first_halves, edit output.found)
      output.bounds.push(output.found.size)
    }

    output
  })

  joined(List.filled_by(batches.size, at => {
    (output, turn) = (outputs[at % worker_count], at / worker_count)
    output.found[output.bounds[turn]..output.bounds[turn + 1]]
  }))
}

// Divides the seeds into batches. One that isn't light is already well separated.
fn share_out(spans: [Span], seeds: [NodePair], light: Int) -> List<[NodePair]> {
  var batches = List<[NodePair]>(), start = 0, total = 0
  for at, seed in seeds {
    weight = weight_of(spans, seed)
    total += if weight <= light { weight } else { 1 }
    if total >= light or at + 1 == seeds.size {
      batches.push(seeds[start..at + 1])
      (start, total) = (at + 1, 0)
    }
  }

  batches
}

fn add_seed<d>(tree: SplitTree<d>, separation: F64, seed: NodePair, edit work: Batch) {
  if seed.left != seed.right { return add_pair(tree, separation, seed, edit work) }

  // The pairs inside a node are those across each of its cuts. There's no cut inside a leaf.
  for slot in tree.nodes[seed.left].start + 1..tree.nodes[seed.left].end {
    second = NodeId(2 * slot)
    if tree.spans[second].start == slot {
      add_pair(tree, separation, NodePair { left: second - 1, right: second }, edit work)
    }
  }
}

fn add_pair<d>(tree: SplitTree<d>, separation: F64, pair: NodePair, edit work: Batch) {
  (left, right) = (tree.nodes[pair.left], tree.nodes[pair.right])
  (wider, narrower) = if left.width >= right.width {
    (pair.left, pair.right)
  } else {
    (pair.right, pair.left)
  }

  work.add(batch.candidate(wider, narrower), is_well_separated(left, right, separation))
}

fn joined(parts: [[Candidate]]) -> List<NodePair> {
  var bounds: List<Int> = [0]
  for at, part in parts { bounds.push(bounds[at] + part.size) }

  var pairs = List.filled(bounds[parts.size], NodePair { left: 0, right: 0 })
  parallel.parts(edit pairs, bounds, (at, edit own) => unpack(parts[at], edit own))
  pairs
}

simd fn unpack(candidates: [Candidate], edit pairs: [NodePair]) {
  require pairs.size == candidates.size

  for at, pair in candidates { pairs[at] = batch.unpacked(pair) }
}

// Returns the greatest square whose root is within a node's clearance. A leaf needs no clearance.
fn limit_of<d>(node: Node<d>, separation: F64) -> F64 {
  if node.is_leaf() { return -1.0 }

  // The root of a rounded square is the number itself. The next float may have that root too, but
  // the one after it is over an ulp and a half from the exact square, which is too far.
  needed = clearance<d>(node.width, separation)
  bits = (needed * needed).bits()
  F64.from_bits(bits + u64(F64.from_bits(bits + 1).sqrt() <= needed))
}

fn is_well_separated<d>(a: Node<d>, b: Node<d>, separation: F64) -> Bool {
  if a.is_leaf() and b.is_leaf() { return true }
  geometry.gap(a.bounds, b.bounds) > clearance<d>(geometry.larger(a.width, b.width), separation)
}

// Returns the gap that a cluster needs. It's a little more than width * separation, to cover the
// rounding of the width, the gap and this product, which is at most (d + 7) / 2 epsilons. So the
// clusters are separated in exact arithmetic too, which the network's stretch depends on.
fn clearance<d>(width: F64, separation: F64) -> F64 {
  (width + 2.0 * least_float) * (1.0 + F64(d + 8) * F64.epsilon()) * separation
}

// Every two slots are covered exactly once, either by a well-separated pair or by a repeat.
pub spec fn is_complete<d>(
  tree: SplitTree<d>,
  pairs: [NodePair],
  repeats: [NodeId],
  separation: F64,
) -> Bool {
  (every pair in pairs { is_kept(tree, pair, separation) })
    and (every id in repeats { split_tree.is_repeat(tree, id) })
    and every j in 0..tree.order.size {
      every i in 0..j {
        times_covered(tree, pairs, i, j) + times_covered(tree, within_each(repeats), i, j) == 1
      }
    }
}

pub spec fn times_covered<d>(tree: SplitTree<d>, pairs: [NodePair], i: Int, j: Int) -> Int {
  pairs.count(pair => covers(tree, pair, i, j))
}

pub spec fn covers<d>(tree: SplitTree<d>, pair: NodePair, i: Int, j: Int) -> Bool {
  tree.has_slot(pair.left, i) and tree.has_slot(pair.right, j)
}

pub spec fn within(id: NodeId) -> NodePair { NodePair { left: id, right: id } }

pub spec fn within_each(ids: [NodeId]) -> [NodePair] { ids.map(id => within(id)) }

pub spec fn is_kept<d>(tree: SplitTree<d>, pair: NodePair, separation: F64) -> Bool {
  are_apart(tree, pair)
    and is_well_separated(tree.nodes[pair.left], tree.nodes[pair.right], separation)
}

// The left node's slots come before the right's, and the two share no position.
pub spec fn are_apart<d>(tree: SplitTree<d>, pair: NodePair) -> Bool {
  pair.left < tree.nodes.size
    and pair.right < tree.nodes.size
    and tree.nodes[pair.left].end <= tree.nodes[pair.right].start
    and every i in tree.nodes[pair.left].start..tree.nodes[pair.left].end {
      every j in tree.nodes[pair.right].start..tree.nodes[pair.right].end {
        tree.point(i) != tree.point(j)
      }
    }
}

// The pairs that a depth-first search from the root finds, in order.
pub spec fn all_pairs<d>(tree: SplitTree<d>, separation: F64) -> [NodePair] {
  pairs_for(tree, separation, within(0))
}

// The same for a search from one pair.
pub spec fn pairs_for<d>(tree: SplitTree<d>, separation: F64, pair: NodePair) -> [NodePair] {
  opaque

  decreases weight(tree.spans, pair)

  if not is_open(tree, pair) { return [] }
  if is_final(tree, separation, pair) { return [pair] }

  proof parts_are_lighter(tree, separation, pair)
  match parts_of(tree, pair) {
    [a, b] => pairs_for(tree, separation, a) + pairs_for(tree, separation, b)
    [a, b, c] => pairs_for(tree, separation, a)
      + pairs_for(tree, separation, b)
      + pairs_for(tree, separation, c)
    else => []
  }
}

// The pair is one node twice, or else the left node's slots come before the right's.
pub spec fn is_open<d>(tree: SplitTree<d>, pair: NodePair) -> Bool {
  pair.left < tree.nodes.size
    and pair.right < tree.nodes.size
    and (pair.left == pair.right or tree.nodes[pair.left].end <= tree.nodes[pair.right].start)
}

pub spec fn is_final<d>(tree: SplitTree<d>, separation: F64, pair: NodePair) -> Bool {
  opaque

  is_open(tree, pair)
    and pair.left != pair.right
    and is_well_separated(tree.nodes[pair.left], tree.nodes[pair.right], separation)
}

// What a pair that isn't final is split into.
pub spec fn parts_of<d>(tree: SplitTree<d>, pair: NodePair) -> [NodePair] {
  require is_open(tree, pair)

  (left, right) = (tree.nodes[pair.left], tree.nodes[pair.right])
  proof {
    split_tree.node_is_numbered(tree, pair.left)
    split_tree.node_is_numbered(tree, pair.right)
  }

  if pair.left == pair.right {
    (first, second) = (left.first_half, NodeId(left.first_half + 1))
    if left.is_leaf() {
      []
    } else {
      [within(first), NodePair { left: first, right: second }, within(second)]
    }
  } else if left.width >= right.width {
    [
      NodePair { ..pair, left: left.first_half },
      NodePair { ..pair, left: NodeId(left.first_half + 1) },
    ]
  } else {
    [
      NodePair { ..pair, right: right.first_half },
      NodePair { ..pair, right: NodeId(right.first_half + 1) },
    ]
  }
}

// How many pairs of points a pair of nodes represents.
pub spec fn weight(spans: [Span], pair: NodePair) -> Int {
  claim result >= 0

  if pair.left < spans.size and pair.right < spans.size {
    spans[pair.left].count * spans[pair.right].count
  } else {
    0
  }
}
