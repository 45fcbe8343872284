// Why the batches, taken together and in order, lead to `all_pairs`.

part of pairing

proof fn finals_lead_to_themselves<d>(tree: SplitTree<d>, separation: F64, pairs: [NodePair]) {
  require every pair in pairs { is_seed(tree, separation, 0, pair) }
  claim expanded(tree, separation, pairs) == pairs

  if pairs.last() is some(last) {
    finals_lead_to_themselves(tree, separation, pairs[..pairs.size - 1])
    weight_is_bounded(tree, last)
  }
}

// The most pairs that these seeds can lead to.
spec fn cost_of(spans: [Span], seeds: [NodePair], light: Int) -> Int {
  seeds.sum(seed => if weight(spans, seed) <= light { weight(spans, seed) } else { 1 })
}

spec fn is_batch<d>(tree: SplitTree<d>, separation: F64, seeds: [NodePair]) -> Bool {
  (every seed in seeds { is_open(tree, seed) })
    and expanded(tree, separation, seeds).size <= batch.most_pairs
}

proof fn batches_are_small<d>(
  tree: SplitTree<d>,
  separation: F64,
  light: Int,
  seeds: [NodePair],
  batches: [List<NodePair>],
) {
  require light <= batch_weight, batches.flat_map(own => own) == seeds
  require every seed in seeds { is_seed(tree, separation, light, seed) }
  require every own in batches { cost_of(tree.spans, own, light) < 2 * light }
  claim every own in batches { is_batch(tree, separation, own) } by {
    cost_is_a_limit(tree, separation, light, own)
  }
}

proof fn cost_is_a_limit<d>(tree: SplitTree<d>, separation: F64, light: Int, seeds: [NodePair]) {
  require every seed in seeds { is_seed(tree, separation, light, seed) }
  claim expanded(tree, separation, seeds).size <= cost_of(tree.spans, seeds, light)

  if seeds.last() is some(last) {
    cost_is_a_limit(tree, separation, light, seeds[..seeds.size - 1])
    pairs_are_final(tree, separation, last)
  }
}

proof fn one_more_seed<d>(tree: SplitTree<d>, separation: F64, seeds: [NodePair], at: Int) {
  require 0 <= at < seeds.size
  claim expanded(tree, separation, seeds[..at + 1])
    == expanded(tree, separation, seeds[..at]) + pairs_for(tree, separation, seeds[at])
  claim expanded(tree, separation, seeds[..at + 1]).size <= expanded(tree, separation, seeds).size
}

// What the cut before this slot leads to, if there is one.
spec fn across_cut<d>(tree: SplitTree<d>, separation: F64, slot: Int) -> [NodePair] {
  if not (0 < 2 * slot < tree.nodes.size and tree.nodes[2 * slot].start == slot) { return [] }
  pairs_for(tree, separation, NodePair { left: NodeId(2 * slot - 1), right: NodeId(2 * slot) })
}

spec fn across_cuts<d>(tree: SplitTree<d>, separation: F64, from: Int, to: Int) -> [NodePair] {
  decreases to - from

  if to <= from {
    []
  } else {
    across_cuts(tree, separation, from, to - 1) + across_cut(tree, separation, to - 1)
  }
}

proof fn cuts_join<d>(tree: SplitTree<d>, separation: F64, from: Int, middle: Int, to: Int) {
  require from <= middle <= to
  decreases to - middle
  claim across_cuts(tree, separation, from, to)
    == across_cuts(tree, separation, from, middle) + across_cuts(tree, separation, middle, to)

  if middle < to { cuts_join(tree, separation, from, middle, to - 1) }
}

proof fn cuts_make_a_node<d>(tree: SplitTree<d>, separation: F64, id: NodeId) {
  spec node = tree.nodes[id]

  require id < tree.nodes.size
  decreases node.end - node.start

  claim node.start < node.end <= tree.order.size
  claim across_cuts(tree, separation, node.start + 1, node.end)
    == pairs_for(tree, separation, within(id))

  if node.is_leaf() {
    leaf_has_no_cuts(tree, separation, id, node.end)
  } else {
    middle = tree.nodes[node.first_half].end
    cuts_make_a_node(tree, separation, node.first_half)
    cuts_make_a_node(tree, separation, NodeId(node.first_half + 1))
    cuts_join(tree, separation, node.start + 1, middle + 1, node.end)
  }
}

proof fn leaf_has_no_cuts<d>(tree: SplitTree<d>, separation: F64, id: NodeId, end: Int) {
  spec node = tree.nodes[id]

  require id < tree.nodes.size, node.is_leaf(), node.start < end <= node.end

  claim across_cuts(tree, separation, node.start + 1, end) == []

  if end > node.start + 1 { leaf_has_no_cuts(tree, separation, id, end - 1) }
}

proof fn one_more_cut<d>(tree: SplitTree<d>, separation: F64, id: NodeId, slot: Int) {
  spec node = tree.nodes[id]

  require id < tree.nodes.size, node.start < slot < node.end

  claim across_cuts(tree, separation, node.start + 1, slot + 1).size
    <= across_cuts(tree, separation, node.start + 1, node.end).size
  claim 2 * slot < tree.nodes.size
  claim if 2 * slot < tree.nodes.size and tree.nodes[2 * slot].start == slot {
    tree.nodes[2 * slot - 1].end == slot
  }
}

spec fn has_turn<d>(
  tree: SplitTree<d>,
  separation: F64,
  output: Output,
  turn: Int,
  seeds: [NodePair],
) -> Bool {
  0 <= turn < output.bounds.size - 1
    and 0 <= output.bounds[turn] <= output.bounds[turn + 1] <= output.found.size
    and batch.are_packed(
      output.found[output.bounds[turn]..output.bounds[turn + 1]],
      expanded(tree, separation, seeds),
    )
}

// Each turn that the worker has had so far gave its batch's pairs.
spec fn has_turns<d>(
  tree: SplitTree<d>,
  separation: F64,
  batches: [List<NodePair>],
  output: Output,
  worker: Int,
  worker_count: Int,
) -> Bool {
  output.bounds.last() == output.found.size and every turn in 0..output.bounds.size - 1 {
    0 <= worker + turn * worker_count < batches.size
      and has_turn(tree, separation, output, turn, batches[worker + turn * worker_count])
  }
}

proof fn turns_are_batches<d>(
  tree: SplitTree<d>,
  separation: F64,
  batches: [List<NodePair>],
  outputs: [Output],
) {
  spec count = outputs.size

  require count > 0 or batches.size == 0
  require every worker, output in outputs {
    has_turns(tree, separation, batches, output, worker, count)
      and worker + (output.bounds.size - 1) * count >= batches.size
  }

  claim every at in 0..batches.size {
    has_turn(tree, separation, outputs[at % count], at / count, batches[at])
  }
}

spec fn joined_up_to(lists: [List<NodePair>], count: Int) -> [NodePair] {
  if 0 < count <= lists.size { joined_up_to(lists, count - 1) + lists[count - 1] } else { [] }
}

proof fn joined_only_grows(lists: [List<NodePair>], count: Int, more: Int) {
  require 0 <= count <= more <= lists.size
  claim joined_up_to(lists, count).size <= joined_up_to(lists, more).size

  if count < more { joined_only_grows(lists, count, more - 1) }
}

proof fn batches_add_up<d>(
  tree: SplitTree<d>,
  separation: F64,
  seeds: [NodePair],
  batches: [List<NodePair>],
) {
  spec wanted = batches.map(own => expanded(tree, separation, own))

  require batches.flat_map(own => own) == seeds,
    expanded(tree, separation, seeds) == all_pairs(tree, separation)

  claim joined_up_to(wanted, wanted.size) == all_pairs(tree, separation),
    all_pairs(tree, separation).size <= 1 << 62

  first_batches_add_up(tree, separation, batches, batches.size)
  all_pairs_are_final(tree, separation)
}

proof fn first_batches_add_up<d>(
  tree: SplitTree<d>,
  separation: F64,
  batches: [List<NodePair>],
  count: Int,
) {
  require 0 <= count <= batches.size
  claim joined_up_to(batches.map(own => expanded(tree, separation, own)), count)
    == expanded(tree, separation, batches[..count].flat_map(own => own))

  if count > 0 { first_batches_add_up(tree, separation, batches, count - 1) }
}
