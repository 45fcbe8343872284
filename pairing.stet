// Pairs up a tree's clusters, as in Callahan and Kosaraju's well-separated pair decomposition.

import parallel
import ./batch { Batch, Candidate, PairingInput, Shape }
import ./geometry { Bounds, least_float }
import ./split_tree { Node, NodeId, Span, SplitTree }

part proofs/descent, proofs/limits, proofs/pairing, proofs/seeds

// With fewer points than this, setting up batches takes longer than it saves.
const fewest_points_for_batches = 32

// A batch is given pairs until their weights add up to this, and none that's heavier has to be
// split there. That bounds its memory, since a pair leads to no more pairs than its weight.
const batch_weight = 1 << 17

// Batches differ widely in cost, so they're dealt out in turn to a few workers, which evens that
// out.
const most_workers = 8
const least_batches_per_worker = 4

// Stands for each pair of points that has one in the left node and one in the right. If both are
// the same node, it stands for the pairs inside that node.
pub data NodePair { left: NodeId, right: NodeId }

// What a worker found. Its nth batch's pairs are found[bounds[n]..bounds[n + 1]].
data Output { found: List<Candidate> = [], bounds: List<Int> = [0] }

// Returns how many pairs of points a pair of nodes represents.
pub inline fn weight_of(spans: [Span], pair: NodePair) -> Int {
  spans[pair.left].count * spans[pair.right].count
}

// Returns the well-separated pairs, in the order that a depth-first search finds them.
pub fn pair_up<d>(tree: SplitTree<d>, separation: F64) -> List<NodePair> {
  proved require 1.0 <= separation, separation.is_finite()
  claim result == all_pairs(tree, separation)
  claim terminates
  claim never panics

  if tree.points.size >= fewest_points_for_batches and can_batch(tree, separation) {
    pair_in_batches(tree, separation, batch_weight)
  } else {
    found = descend(tree, separation, 0)
    proof finals_lead_to_themselves(tree, separation, found)
    found
  }
}

// Splits pairs one at a time, from the root down. Returns those that are well separated, along with
// any that weigh no more than `light`, which are left for a batch.
fn descend<d>(tree: SplitTree<d>, separation: F64, light: Int) -> List<NodePair> {
  claim expanded(tree, separation, result) == all_pairs(tree, separation)
  claim every pair in result { is_seed(tree, separation, light, pair) }

  var found = List<NodePair>(), pending = List<NodePair>()
  if not tree.nodes.is_empty() { pending.push(NodePair { left: 0, right: 0 }) }

  while not pending.is_empty() {
    invariant expanded(tree, separation, found) + stacked(tree, separation, pending)
      == all_pairs(tree, separation)
    decreases work_in(tree, pending)

    spec found_before = found
    pair = pending.pop() else never
    if not split(tree, separation, light, pair, edit pending) { found.push(pair) }
    proof one_more_expanded(tree, separation, found_before, pair)
  }

  found
}

// Pushes the pairs that this one is made of, from last to first. Returns false if it's to be kept.
inline fn split<d>(
  tree: SplitTree<d>,
  separation: F64,
  light: Int,
  pair: NodePair,
  edit pending: List<NodePair>,
) -> Bool {
  proved require is_open(tree, pair), every other in pending { is_open(tree, other) }
  claim every other in pending { is_open(tree, other) }
  claim work_in(tree, pending) < work_in(tree, old pending + [pair])
  claim if result {
    stacked(tree, separation, pending)
      == pairs_for(tree, separation, pair) + stacked(tree, separation, old pending)
  } else {
    pending == old pending and is_seed(tree, separation, light, pair)
  }

  proof pair_is_split(tree, separation, pair)
  proof stack_grows(tree, separation, pending, parts_of(tree, pair))

  (left, right) = (tree.nodes[pair.left], tree.nodes[pair.right])
  if left.point_count() * right.point_count() <= light { return false }

  if pair.left == pair.right {
    // Two points of a node are both in one half, or one in each.
    if left.is_leaf() { return true }
    (first, second) = (left.first_half, left.first_half + 1)
    pending.push(NodePair { left: second, right: second })
    pending.push(NodePair { left: first, right: second })
    pending.push(NodePair { left: first, right: first })
  } else if is_well_separated(left, right, separation) {
    return false
  } else if left.width >= right.width {
    // Two leaves are always well separated, so the wider node has halves.
    pending.push(NodePair { ..pair, left: left.first_half + 1 })
    pending.push(NodePair { ..pair, left: left.first_half })
  } else {
    pending.push(NodePair { ..pair, right: right.first_half + 1 })
    pending.push(NodePair { ..pair, right: right.first_half })
  }

  prove pending == old pending + parts_of(tree, pair).reversed()
  true
}

// A batch compares the squares of gaps. That's exact if each clearance is a plain length, and short
// of the longest, since a gap that isn't plain is then on the same side of it either way.
fn can_batch<d>(tree: SplitTree<d>, separation: F64) -> Bool {
  proved require 1.0 <= separation, separation.is_finite()
  claim if result {
    every node in tree.nodes { has_a_limit(node, separation) }
  }

  var least = F64.infinity(), greatest = 0.0
  for at, node in tree.nodes {
    invariant every done in 0..at {
      tree.nodes[done].is_leaf() or least <= tree.nodes[done].width <= greatest
    }

    proof split_tree.only_a_leaf_has_no_width(tree, at)
    least = geometry.smaller(least, if node.width > 0.0 { node.width } else { F64.infinity() })
    greatest = geometry.larger(greatest, node.width)
  }

  prove every node in tree.nodes {
    if can_square(clearance<d>(least, separation))
        and can_square(clearance<d>(greatest, separation)) {
      has_a_limit(node, separation)
    }
  } by {
    if not node.is_leaf() {
      can_square_between<d>(least, node.width, greatest, separation)
    }
  }

  can_square(clearance<d>(least, separation)) and can_square(clearance<d>(greatest, separation))
}

fn can_square(needed: F64) -> Bool {
  geometry.is_plain(needed) and geometry.is_plain(2.0 * needed)
}

// Gives the same pairs as `descend` does by itself.
fn pair_in_batches<d>(tree: SplitTree<d>, separation: F64, light: Int) -> List<NodePair> {
  require 0 < light <= batch_weight
  proved require 1.0 <= separation,
    separation.is_finite(),
    every node in tree.nodes { has_a_limit(node, separation) }
  claim result == all_pairs(tree, separation)

  shapes = shapes_of(tree.nodes, separation)
  first_halves = parallel.map(tree.nodes, node => node.first_half)
  seeds = descend(tree, separation, light)
  batches = share_out(tree, seeds, light)

  spec input = PairingInput { tree, separation }
  prove input.is_shown_by(shapes, first_halves) by {
    unfold input.is_shown_by(shapes, first_halves)
  }

  proof batches_are_small(tree, separation, light, seeds, batches)

  worker_count = min(batches.size.ceil_div(least_batches_per_worker), most_workers)
  outputs = parallel.filled_by(worker_count, worker => {
    take_turns(tree, separation, shapes, first_halves, batches, worker, worker_count)
  })

  proof turns_are_batches(tree, separation, batches, outputs)
  parts = List.filled_by(batches.size, at => outputs[at % worker_count].batch(at / worker_count))
  spec wanted = batches.map(own => expanded(tree, separation, own))
  proof batches_add_up(tree, separation, seeds, batches)
  joined(parts, proof_only(wanted))
}

fn shapes_of<d>(nodes: [Node<d>], separation: F64) -> List<Shape<d>> {
  proved require every node in nodes { has_a_limit(node, separation) }
  claim result.size == nodes.size and every id, shape in result {
    identical(shape.bounds, nodes[id].bounds)
      and identical(shape.size[0], nodes[id].width)
      and is_limit(nodes[id], separation, shape.size[1])
  }

  claim terminates
  claim never panics

  parallel.filled_by(nodes.size, id => Shape {
    bounds: nodes[id].bounds,
    size: [nodes[id].width, limit_of(nodes[id], separation)],
  })
}

// Divides the seeds into batches. One that isn't light is already well separated.
fn share_out<d>(tree: SplitTree<d>, seeds: [NodePair], light: Int) -> List<[NodePair]> {
  from seeds

  require 0 < light <= batch_weight
  proved require every seed in seeds { is_open(tree, seed) }
  claim result.flat_map(own => own) == seeds
  claim every own in result { cost_of(tree.spans, own, light) < 2 * light }

  var batches = List<[NodePair]>(), start = 0, total = 0
  for at, seed in seeds {
    invariant 0 <= start <= at,
      batches.flat_map(own => own) == seeds[..start],
      start == at or at < seeds.size
    invariant total == cost_of(tree.spans, seeds[start..at], light) < light

    weight = weight_of(tree.spans, seed)
    total += if weight <= light { weight } else { 1 }
    if total >= light or at + 1 == seeds.size {
      batches.push(seeds[start..at + 1])
      (start, total) = (at + 1, 0)
    }
  }

  batches
}

// Runs one worker's batches.
fn take_turns<d>(
  tree: SplitTree<d>,
  separation: F64,
  shapes: [Shape<d>],
  first_halves: [NodeId],
  batches: [[NodePair]],
  worker: Size,
  worker_count: Size,
) -> Output {
  require worker < worker_count <= most_workers

  spec input = PairingInput { tree, separation }
  proved require input.is_shown_by(shapes, first_halves),
    every own in batches { is_batch(tree, separation, own) }
  claim has_turns(tree, separation, batches, result, worker, worker_count)
  claim worker + (result.bounds.size - 1) * worker_count >= batches.size

  var work = Batch.new(), output = Output {}, at = worker
  while at < batches.size {
    invariant at == worker + (output.bounds.size - 1) * worker_count
    decreases batches.size - at

    add_seeds(tree, separation, batches[at], edit work)
    work.finish(shapes, first_halves, edit output.found, proof_only(input))
    output.bounds.push(output.found.size)
    at += worker_count
  }

  output
}

fn add_seeds<d>(tree: SplitTree<d>, separation: F64, seeds: [NodePair], edit work: Batch) {
  spec input = PairingInput { tree, separation }
  proved require is_batch(tree, separation, seeds), work.is_ready(input), work.leads_to(input) == []
  claim work.is_ready(input), work.leads_to(input) == expanded(tree, separation, seeds)

  for at, seed in seeds {
    invariant work.is_ready(input), work.leads_to(input) == expanded(tree, separation, seeds[..at])

    proof one_more_seed(tree, separation, seeds, at)
    if seed.left == seed.right {
      add_cuts(tree, separation, seed.left, edit work)
    } else {
      add_pair(tree, separation, seed, edit work)
    }
  }
}

// The pairs inside a node are those across each of its cuts. There's no cut inside a leaf.
inline fn add_cuts<d>(tree: SplitTree<d>, separation: F64, id: NodeId, edit work: Batch) {
  spec input = PairingInput { tree, separation }
  spec wanted = (old work).leads_to(input) + pairs_for(tree, separation, within(id))
  proved require id < tree.nodes.size, work.is_ready(input), wanted.size <= batch.most_pairs
  claim work.is_ready(input), work.leads_to(input) == wanted

  proof cuts_make_a_node(tree, separation, id)
  Node { start, end, .. } = tree.nodes[id]
  for slot in Int(start) + 1..end {
    invariant work.leads_to(input)
      == (old work).leads_to(input) + across_cuts(tree, separation, start + 1, slot)

    proof one_more_cut(tree, separation, id, slot)
    second = NodeId(2 * slot)
    if tree.spans[second].start == slot {
      add_pair(tree, separation, NodePair { left: second - 1, right: second }, edit work)
    }
  }
}

fn add_pair<d>(tree: SplitTree<d>, separation: F64, pair: NodePair, edit work: Batch) {
  spec input = PairingInput { tree, separation }
  spec wanted = (old work).leads_to(input) + pairs_for(tree, separation, pair)
  proved require is_open(tree, pair), pair.left != pair.right
  proved require work.is_ready(input), wanted.size <= batch.most_pairs
  claim work.is_ready(input), work.leads_to(input) == wanted

  (left, right) = (tree.nodes[pair.left], tree.nodes[pair.right])
  packed = if left.width >= right.width {
    batch.candidate(pair.left, pair.right)
  } else {
    batch.candidate(pair.right, pair.left)
  }

  prove batch.unpacked(packed) == pair

  work.add<d>(packed, is_well_separated(left, right, separation), proof_only(input))
}

fn Output.batch(self, turn: Size) -> [Candidate] {
  proved require turn + 1 < @bounds.size and 0 <= @bounds[turn] <= @bounds[turn + 1] <= @found.size

  @found[@bounds[turn]..@bounds[turn + 1]]
}

fn joined(parts: [[Candidate]], wanted: ProofOnly<List<List<NodePair>>>) -> List<NodePair> {
  proved require wanted.size == parts.size, joined_up_to(wanted, wanted.size).size <= 1 << 62
  proved require every at, part in parts { batch.are_packed(part, wanted[at]) }
  claim result == joined_up_to(wanted, wanted.size)

  var bounds: List<Int> = [0]
  for at, part in parts {
    invariant bounds.size == at + 1,
      every done in 0..at + 1 { bounds[done] == joined_up_to(wanted, done).size }

    bounds.push(bounds[at] + part.size)
  }

  prove every at in 0..parts.size {
    0 <= bounds[at] and bounds[at + 1] == bounds[at] + parts[at].size <= bounds[parts.size]
  } by {
    joined_only_grows(wanted, at + 1, wanted.size)
  }

  var pairs = List.filled(bounds[parts.size], NodePair { left: 0, right: 0 })
  parallel.parts(edit pairs, bounds, (at, edit own) => {
    invariant pairs[..bounds[at]] == joined_up_to(wanted, at)

    unpack(parts[at], edit own)
  })

  pairs
}

simd fn unpack(candidates: [Candidate], edit pairs: [NodePair]) {
  require pairs.size == candidates.size
  claim batch.are_packed(candidates, pairs)

  for at, pair in candidates { pairs[at] = batch.unpacked(pair) }
}

// Returns the greatest square whose root is within a node's clearance. A leaf needs no clearance.
fn limit_of<d>(node: Node<d>, separation: F64) -> F64 {
  proved require has_a_limit(node, separation)
  claim is_limit(node, separation, result)

  if node.is_leaf() { return -1.0 }

  // The root of a rounded square is the number itself. The next float may have that root too, but
  // the one after it is over an ulp and a half from the exact square, which is too far.
  needed = clearance<d>(node.width, separation)
  proof square_is_in_range(needed)
  var bits = (needed * needed).bits()
  bits += u64(F64.from_bits(bits + 1).sqrt() <= needed)

  // So these loops never move it. They're what lets a proof know that.
  while F64.from_bits(bits).sqrt() > needed {
    invariant bits < F64.infinity().bits()
    decreases bits

    bits -= 1
  }

  while F64.from_bits(bits + 1).sqrt() <= needed {
    invariant bits < F64.infinity().bits(), F64.from_bits(bits).sqrt() <= needed
    decreases u64.max_value() - bits

    bits += 1
  }

  proof limit_is_last(needed, bits)
  F64.from_bits(bits)
}

fn is_well_separated<d>(a: Node<d>, b: Node<d>, separation: F64) -> Bool {
  if a.is_leaf() and b.is_leaf() { return true }
  geometry.gap(a.bounds, b.bounds) > clearance<d>(geometry.larger(a.width, b.width), separation)
}

// Returns the gap that a cluster needs. It's a little more than width * separation, to cover the
// rounding of the width, the gap and this product, which is at most (d + 7) / 2 epsilons. So the
// clusters are separated in exact arithmetic too, which the network's stretch depends on.
fn clearance<d>(width: F64, separation: F64) -> F64 {
  (width + 2.0 * least_float) * (1.0 + F64(d + 8) * F64.epsilon()) * separation
}

// Every two slots are covered exactly once, either by a well-separated pair or by a repeat.
pub spec fn is_complete<d>(
  tree: SplitTree<d>,
  pairs: [NodePair],
  repeats: [NodeId],
  separation: F64,
) -> Bool {
  (every pair in pairs { is_kept(tree, pair, separation) })
    and (every id in repeats { split_tree.is_repeat(tree, id) })
    and every j in 0..tree.order.size {
      every i in 0..j {
        times_covered(tree, pairs, i, j) + times_covered(tree, within_each(repeats), i, j) == 1
      }
    }
}

pub spec fn times_covered<d>(tree: SplitTree<d>, pairs: [NodePair], i: Int, j: Int) -> Int {
  pairs.count(pair => covers(tree, pair, i, j))
}

pub spec fn covers<d>(tree: SplitTree<d>, pair: NodePair, i: Int, j: Int) -> Bool {
  tree.has_slot(pair.left, i) and tree.has_slot(pair.right, j)
}

pub spec fn within(id: NodeId) -> NodePair { NodePair { left: id, right: id } }

pub spec fn within_each(ids: [NodeId]) -> [NodePair] { ids.map(id => within(id)) }

pub spec fn is_kept<d>(tree: SplitTree<d>, pair: NodePair, separation: F64) -> Bool {
  are_apart(tree, pair)
    and is_well_separated(tree.nodes[pair.left], tree.nodes[pair.right], separation)
}

// The left node's slots come before the right's, and the two share no position.
pub spec fn are_apart<d>(tree: SplitTree<d>, pair: NodePair) -> Bool {
  pair.left < tree.nodes.size
    and pair.right < tree.nodes.size
    and tree.nodes[pair.left].end <= tree.nodes[pair.right].start
    and every i in tree.nodes[pair.left].start..tree.nodes[pair.left].end {
      every j in tree.nodes[pair.right].start..tree.nodes[pair.right].end {
        tree.point(i) != tree.point(j)
      }
    }
}

// The pairs that a depth-first search from the root finds, in order.
pub spec fn all_pairs<d>(tree: SplitTree<d>, separation: F64) -> [NodePair] {
  pairs_for(tree, separation, within(0))
}

// The same for a search from one pair.
pub spec fn pairs_for<d>(tree: SplitTree<d>, separation: F64, pair: NodePair) -> [NodePair] {
  opaque

  decreases weight(tree.spans, pair)

  if not is_open(tree, pair) { return [] }
  if is_final(tree, separation, pair) { return [pair] }

  proof parts_are_lighter(tree, separation, pair)
  match parts_of(tree, pair) {
    [a, b] => pairs_for(tree, separation, a) + pairs_for(tree, separation, b)
    [a, b, c] => pairs_for(tree, separation, a)
      + pairs_for(tree, separation, b)
      + pairs_for(tree, separation, c)
    else => []
  }
}

// The pair is one node twice, or else the left node's slots come before the right's.
pub spec fn is_open<d>(tree: SplitTree<d>, pair: NodePair) -> Bool {
  pair.left < tree.nodes.size
    and pair.right < tree.nodes.size
    and (pair.left == pair.right or tree.nodes[pair.left].end <= tree.nodes[pair.right].start)
}

pub spec fn is_final<d>(tree: SplitTree<d>, separation: F64, pair: NodePair) -> Bool {
  opaque

  is_open(tree, pair)
    and pair.left != pair.right
    and is_well_separated(tree.nodes[pair.left], tree.nodes[pair.right], separation)
}

// What a pair that isn't final is split into.
pub spec fn parts_of<d>(tree: SplitTree<d>, pair: NodePair) -> [NodePair] {
  require is_open(tree, pair)

  (left, right) = (tree.nodes[pair.left], tree.nodes[pair.right])
  proof {
    split_tree.node_is_numbered(tree, pair.left)
    split_tree.node_is_numbered(tree, pair.right)
  }

  if pair.left == pair.right {
    (first, second) = (left.first_half, NodeId(left.first_half + 1))
    if left.is_leaf() {
      []
    } else {
      [within(first), NodePair { left: first, right: second }, within(second)]
    }
  } else if left.width >= right.width {
    [
      NodePair { ..pair, left: left.first_half },
      NodePair { ..pair, left: NodeId(left.first_half + 1) },
    ]
  } else {
    [
      NodePair { ..pair, right: right.first_half },
      NodePair { ..pair, right: NodeId(right.first_half + 1) },
    ]
  }
}

// How many pairs of points a pair of nodes represents.
pub spec fn weight(spans: [Span], pair: NodePair) -> Int {
  claim result >= 0

  if pair.left < spans.size and pair.right < spans.size {
    spans[pair.left].count * spans[pair.right].count
  } else {
    0
  }
}

pub spec fn total_weight(spans: [Span], pairs: [NodePair]) -> Int {
  claim result >= 0

  pairs.sum(pair => weight(spans, pair))
}
