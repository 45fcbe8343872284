// Why the batches, taken together and in order, lead to `all_pairs`.

part of pairing

proof fn finals_lead_to_themselves<d>(tree: SplitTree<d>, separation: F64, pairs: [NodePair]) {
  require every pair in pairs { is_seed(tree, separation, 0, pair) }
  claim expanded(tree, separation, pairs) == pairs

  if pairs.last() is some(last) {
    finals_lead_to_themselves(tree, separation, pairs[..pairs.size - 1])
    weight_is_bounded(tree, last)
    pair_is_split(tree, separation, last)
    prove pairs == pairs[..pairs.size - 1] + [last]
    one_more_expanded(tree, separation, pairs[..pairs.size - 1], last)
  }
}

// The most pairs that these seeds can lead to.
spec fn cost_of(spans: [Span], seeds: [NodePair], light: Int) -> Int {
  seeds.sum(seed => if weight(spans, seed) <= light { weight(spans, seed) } else { 1 })
}

spec fn is_batch<d>(tree: SplitTree<d>, separation: F64, seeds: [NodePair]) -> Bool {
  (every seed in seeds { is_open(tree, seed) })
    and expanded(tree, separation, seeds).size <= batch.most_pairs
}

proof fn batches_are_small<d>(
  tree: SplitTree<d>,
  separation: F64,
  light: Int,
  seeds: [NodePair],
  batches: [List<NodePair>],
) {
  require light <= batch_weight, batches.flat_map(own => own) == seeds
  require every seed in seeds { is_seed(tree, separation, light, seed) }
  require every own in batches { cost_of(tree.spans, own, light) < 2 * light }
  claim every own in batches { is_batch(tree, separation, own) } by {
    prove every seed in own { seeds.has(seed) }
    cost_is_a_limit(tree, separation, light, own)
  }
}

proof fn cost_is_a_limit<d>(tree: SplitTree<d>, separation: F64, light: Int, seeds: [NodePair]) {
  require every seed in seeds { is_seed(tree, separation, light, seed) }
  claim expanded(tree, separation, seeds).size <= cost_of(tree.spans, seeds, light)

  if seeds.last() is some(last) {
    cost_is_a_limit(tree, separation, light, seeds[..seeds.size - 1])
    pairs_are_final(tree, separation, last)
    pair_is_split(tree, separation, last)
    prove seeds == seeds[..seeds.size - 1] + [last]
    one_more_expanded(tree, separation, seeds[..seeds.size - 1], last)
  }
}

proof fn one_more_seed<d>(tree: SplitTree<d>, separation: F64, seeds: [NodePair], at: Int) {
  require 0 <= at < seeds.size
  claim expanded(tree, separation, seeds[..at + 1])
    == expanded(tree, separation, seeds[..at]) + pairs_for(tree, separation, seeds[at])
  claim expanded(tree, separation, seeds[..at + 1]).size <= expanded(tree, separation, seeds).size

  prove seeds == seeds[..at + 1] + seeds[at + 1..], seeds[..at + 1] == seeds[..at] + [seeds[at]]

  flat_map_join(seeds[..at + 1], seeds[at + 1..], pair => pairs_for(tree, separation, pair))
}

// What the cut before this slot leads to, if there is one.
spec fn across_cut<d>(tree: SplitTree<d>, separation: F64, slot: Int) -> [NodePair] {
  if not (0 < 2 * slot < tree.nodes.size and tree.nodes[2 * slot].start == slot) { return [] }
  pairs_for(tree, separation, NodePair { left: NodeId(2 * slot - 1), right: NodeId(2 * slot) })
}

spec fn across_cuts<d>(tree: SplitTree<d>, separation: F64, from: Int, to: Int) -> [NodePair] {
  decreases to - from

  if to <= from {
    []
  } else {
    across_cuts(tree, separation, from, to - 1) + across_cut(tree, separation, to - 1)
  }
}

proof fn cuts_join<d>(tree: SplitTree<d>, separation: F64, from: Int, middle: Int, to: Int) {
  require from <= middle <= to
  decreases to - middle
  claim across_cuts(tree, separation, from, to)
    == across_cuts(tree, separation, from, middle) + across_cuts(tree, separation, middle, to)

  if middle < to { cuts_join(tree, separation, from, middle, to - 1) }
}

proof fn cuts_make_a_node<d>(tree: SplitTree<d>, separation: F64, id: NodeId) {
  spec node = tree.nodes[id]

  require id < tree.nodes.size
  decreases node.end - node.start

  claim node.start < node.end <= tree.order.size
  claim across_cuts(tree, separation, node.start + 1, node.end)
    == pairs_for(tree, separation, within(id))

  split_tree.node_is_numbered(tree, id)
  unfold is_final(tree, separation, within(id))
  unfold pairs_for(tree, separation, within(id))
  if node.is_leaf() {
    leaf_has_no_cuts(tree, separation, id, node.end)
  } else {
    middle = tree.nodes[node.first_half].end
    cuts_make_a_node(tree, separation, node.first_half)
    cuts_make_a_node(tree, separation, NodeId(node.first_half + 1))
    cuts_join(tree, separation, node.start + 1, middle + 1, node.end)
    unfold across_cuts(tree, separation, node.start + 1, middle + 1)
  }
}

proof fn leaf_has_no_cuts<d>(tree: SplitTree<d>, separation: F64, id: NodeId, end: Int) {
  spec node = tree.nodes[id]

  require id < tree.nodes.size, node.is_leaf(), node.start < end <= node.end

  claim across_cuts(tree, separation, node.start + 1, end) == []

  if end > node.start + 1 {
    leaf_has_no_cuts(tree, separation, id, end - 1)
    split_tree.node_is_valid(tree, id)
    prove tree.nodes[2 * (end - 1)].start == node.start
  }
}

proof fn one_more_cut<d>(tree: SplitTree<d>, separation: F64, id: NodeId, slot: Int) {
  spec node = tree.nodes[id]

  require id < tree.nodes.size, node.start < slot < node.end

  claim across_cuts(tree, separation, node.start + 1, slot + 1).size
    <= across_cuts(tree, separation, node.start + 1, node.end).size
  claim 2 * slot < tree.nodes.size
  claim if 2 * slot < tree.nodes.size and tree.nodes[2 * slot].start == slot {
    tree.nodes[2 * slot - 1].end == slot
  }

  cuts_join(tree, separation, node.start + 1, slot + 1, node.end)
  cut_has_halves(tree, id, slot)
}

proof fn cut_has_halves<d>(tree: SplitTree<d>, id: Int, slot: Int) {
  spec node = tree.nodes[id]

  require 0 <= id < tree.nodes.size, node.start < slot < node.end
  decreases node.end - node.start

  claim 2 * slot < tree.nodes.size
    and (tree.nodes[2 * slot].start != slot or tree.nodes[2 * slot - 1].end == slot)

  split_tree.node_is_numbered(tree, id)
  if node.is_leaf() {
    split_tree.node_is_valid(tree, id)
    prove tree.nodes[2 * slot].start == node.start
  } else if 2 * slot < node.first_half {
    cut_has_halves(tree, node.first_half, slot)
  } else if 2 * slot > node.first_half + 1 {
    cut_has_halves(tree, node.first_half + 1, slot)
  }
}

spec fn has_turn<d>(
  tree: SplitTree<d>,
  separation: F64,
  output: Output,
  turn: Int,
  seeds: [NodePair],
) -> Bool {
  0 <= turn < output.bounds.size - 1
    and 0 <= output.bounds[turn] <= output.bounds[turn + 1] <= output.found.size
    and batch.are_packed(
      output.found[output.bounds[turn]..output.bounds[turn + 1]],
      expanded(tree, separation, seeds),
    )
}

// Each turn that the worker has had so far gave its batch's pairs.
spec fn has_turns<d>(
  tree: SplitTree<d>,
  separation: F64,
  batches: [List<NodePair>],
  output: Output,
  worker: Int,
  worker_count: Int,
) -> Bool {
  output.bounds.last() == output.found.size and every turn in 0..output.bounds.size - 1 {
    0 <= worker + turn * worker_count < batches.size
      and has_turn(tree, separation, output, turn, batches[worker + turn * worker_count])
  }
}

proof fn one_more_turn<d>(
  tree: SplitTree<d>,
  separation: F64,
  batches: [List<NodePair>],
  before: Output,
  after: Output,
  worker: Int,
  worker_count: Int,
) {
  spec at = worker + (before.bounds.size - 1) * worker_count

  require has_turns(tree, separation, batches, before, worker, worker_count), 0 <= at < batches.size
  require before.found.size <= after.found.size, after.found[..before.found.size] == before.found
  require after.bounds == before.bounds + [after.found.size]
  require batch.are_packed(
    after.found[before.found.size..],
    expanded(tree, separation, batches[at]),
  )

  claim has_turns(tree, separation, batches, after, worker, worker_count)

  prove every turn in 0..before.bounds.size - 1 {
    has_turn(tree, separation, after, turn, batches[worker + turn * worker_count])
  } by {
    prove has_turn(tree, separation, before, turn, batches[worker + turn * worker_count])
    prove after.found[after.bounds[turn]..after.bounds[turn + 1]]
      == before.found[before.bounds[turn]..before.bounds[turn + 1]]
  }
}

proof fn turns_are_batches<d>(
  tree: SplitTree<d>,
  separation: F64,
  batches: [List<NodePair>],
  outputs: [Output],
) {
  spec count = outputs.size

  require count > 0 or batches.size == 0
  require every worker, output in outputs {
    has_turns(tree, separation, batches, output, worker, count)
      and worker + (output.bounds.size - 1) * count >= batches.size
  }

  claim every at in 0..batches.size {
    has_turn(tree, separation, outputs[at % count], at / count, batches[at])
  } by {
    prove at % count + at / count * count == at
    prove at / count < outputs[at % count].bounds.size - 1
  }
}

spec fn joined_up_to(lists: [List<NodePair>], count: Int) -> [NodePair] {
  if 0 < count <= lists.size { joined_up_to(lists, count - 1) + lists[count - 1] } else { [] }
}

proof fn joined_only_grows(lists: [List<NodePair>], count: Int, more: Int) {
  require 0 <= count <= more <= lists.size
  claim joined_up_to(lists, count).size <= joined_up_to(lists, more).size

  if count < more { joined_only_grows(lists, count, more - 1) }
}

proof fn batches_add_up<d>(
  tree: SplitTree<d>,
  separation: F64,
  seeds: [NodePair],
  batches: [List<NodePair>],
) {
  spec wanted = batches.map(own => expanded(tree, separation, own))

  require batches.flat_map(own => own) == seeds,
    expanded(tree, separation, seeds) == all_pairs(tree, separation)

  claim joined_up_to(wanted, wanted.size) == all_pairs(tree, separation),
    all_pairs(tree, separation).size <= 1 << 62

  first_batches_add_up(tree, separation, batches, batches.size)
  all_pairs_are_final(tree, separation)
}

proof fn first_batches_add_up<d>(
  tree: SplitTree<d>,
  separation: F64,
  batches: [List<NodePair>],
  count: Int,
) {
  require 0 <= count <= batches.size
  claim joined_up_to(batches.map(own => expanded(tree, separation, own)), count)
    == expanded(tree, separation, batches[..count].flat_map(own => own))

  if count > 0 {
    first_batches_add_up(tree, separation, batches, count - 1)
    earlier = batches[..count - 1].flat_map(own => own)
    prove batches[..count].flat_map(own => own) == earlier + batches[count - 1]
    flat_map_join(earlier, batches[count - 1], pair => pairs_for(tree, separation, pair))
  }
}
