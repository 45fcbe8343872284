// Why a batch finds what a depth-first search from each added pair would.

part of batch

// What a batch is pairing up, which its code only sees as shapes.
pub spec data PairingInput<d> { tree: SplitTree<d>, separation: F64 }

pub spec fn PairingInput.leads<d>(self, pair: Candidate) -> [NodePair] {
  pairing.pairs_for(@tree, @separation, unpacked(pair))
}

spec fn PairingInput.leads_of<d>(self, candidates: [Candidate]) -> [List<NodePair>] {
  claim result.size == candidates.size
  claim every at in 0..candidates.size { result[at] == @leads(candidates[at]) }

  candidates.map(pair => @leads(pair))
}

// The candidate is two nodes that share no slot, and names the one that a search would split.
pub spec fn PairingInput.has<d>(self, pair: Candidate) -> Bool {
  opaque

  NodePair { left, right } = unpacked(pair)
  left != right
    and pairing.is_open(@tree, unpacked(pair))
    and wider_of(pair)
      == if @tree.nodes[left].width >= @tree.nodes[right].width { left } else { right }
}

pub spec fn PairingInput.is_shown_by<d>(self, shapes: [Shape<d>], first_halves: [NodeId]) -> Bool {
  opaque

  1.0 <= @separation
    and @separation.is_finite()
    and shapes.size == @tree.nodes.size
    and first_halves.size == shapes.size
    and every id, node in @tree.nodes {
      identical(shapes[id].bounds, node.bounds)
        and identical(shapes[id].size[0], node.width)
        and pairing.is_limit(node, @separation, shapes[id].size[1])
        and first_halves[id] == node.first_half
    }
}

// The candidates make a forest whose roots lead to the wanted pairs.
spec fn PairingInput.is_at<d>(
  self,
  candidates: [Candidate],
  queue: [Place],
  added: Int,
  done: Int,
  wanted: [NodePair],
) -> Bool {
  opaque

  (every pair in candidates { @has(pair) })
    and is_forest(@leads_of(candidates), queue, added, done)
    and joined(@leads_of(candidates), added) == wanted
    and wanted.size <= most_pairs
}

spec fn Batch.is_at<d>(self, input: PairingInput<d>, done: Int, wanted: [NodePair]) -> Bool {
  0 <= done <= @queued
    and @queued <= @queue.size
    and @added + 2 * done <= @candidates.size
    and input.is_at(@candidates[..@added + 2 * done], @queue[..@queued], @added, done, wanted)
}

// The pairs that the added ones lead to.
pub spec fn Batch.leads_to<d>(self, input: PairingInput<d>) -> [NodePair] {
  if @added > @candidates.size { return [] }
  joined(input.leads_of(@candidates[..@added]), @added)
}

// No step has been taken yet.
pub spec fn Batch.is_ready<d>(self, input: PairingInput<d>) -> Bool {
  @is_at(input, 0, @leads_to(input))
}

spec fn is_planned(first_halves: [NodeId], pair: Candidate, step: [NodeId; 2]) -> Bool {
  wider_of(pair) < first_halves.size
    and step[0] == first_halves[wider_of(pair)]
    and step[1] == narrower_of(pair)
}

proof fn final_leads_to_itself<d>(input: PairingInput<d>, pair: Candidate) {
  require input.has(pair)
  claim input.leads(pair).size >= 1
  claim pairing.is_final(input.tree, input.separation, unpacked(pair))
    == (input.leads(pair).size == 1)
  claim if input.leads(pair).size == 1 { input.leads(pair)[0] == unpacked(pair) }

  pairing.two_nodes_lead_to(input.tree, input.separation, unpacked(pair))
}

proof fn one_more_added<d>(
  input: PairingInput<d>,
  candidates: [Candidate],
  queue: [Place],
  pair: Candidate,
) {
  spec added = candidates.size
  spec wanted = joined(input.leads_of(candidates), added)
  spec is_final = pairing.is_final(input.tree, input.separation, unpacked(pair))

  require input.is_at(candidates, queue, added, 0, wanted), input.has(pair)
  require (wanted + input.leads(pair)).size <= most_pairs

  claim queue.size <= added < most_pairs
  claim joined(input.leads_of(candidates + [pair]), added + 1) == wanted + input.leads(pair)
  claim added < most_pairs
    and input.is_at(
      candidates + [pair],
      if is_final { queue } else { queue + [Place(added)] },
      added + 1,
      0,
      wanted + input.leads(pair),
    )

  final_leads_to_itself(input, pair)
  steps_add_up(input.leads_of(candidates), queue, added, 0)
  queue_is_short(queue, added)
}

proof fn queue_is_short(queue: [Place], end: Int) {
  require is_rising(queue), 0 <= end, every place in queue { place < end }
  decreases queue.size
  claim queue.size <= end

  if queue.last() is some(last) { queue_is_short(queue[..queue.size - 1], last) }
}

// These are the places from `start` on that lead to more than one pair, in order.
spec fn are_queued(leads: [List<NodePair>], start: Int, places: [Place]) -> Bool {
  is_rising(places)
    and (every place in places {
      start <= place < start + leads.size and leads[place - start].size > 1
    })
    and every at in 0..leads.size {
      leads[at].size == 1 or any place in places { place == start + at }
    }
}

proof fn queued_can_be_split<d>(
  input: PairingInput<d>,
  shapes: [Shape<d>],
  first_halves: [NodeId],
  candidates: [Candidate],
  queue: [Place],
  added: Int,
  done: Int,
  wanted: [NodePair],
) {
  require input.is_at(candidates, queue, added, done, wanted),
    input.is_shown_by(shapes, first_halves)
  claim added + queue.size <= most_pairs, queue.size <= candidates.size
  claim first_halves.size == shapes.size <= 1 << 32
  claim every place in queue {
    place < candidates.size
      and input.is_made(candidates[place], true)
      and can_be_split(first_halves, candidates[place])
  }

  steps_add_up(input.leads_of(candidates), queue, added, done)
  queue_is_short(queue, candidates.size)
}

spec fn can_be_split(first_halves: [NodeId], pair: Candidate) -> Bool {
  wider_of(pair) < first_halves.size
    and narrower_of(pair) < first_halves.size
    and first_halves[wider_of(pair)] + 1 < first_halves.size
}

// A lane that's given the two nodes of this pair, in either order, makes its candidate.
proof fn lane_is_right<d>(
  input: PairingInput<d>,
  shapes: [Shape<d>],
  first_halves: [NodeId],
  plan: [[NodeId; 2]],
  lane: Int,
  made: Candidate,
  is_close: Bool,
  pair: NodePair,
) {
  require input.is_shown_by(shapes, first_halves), is_taken(shapes, plan, lane, made, is_close)
  require pairing.is_open(input.tree, pair), pair.left < pair.right, 0 <= lane < 2 * plan.size
  require min(half_in(plan, lane), other_in(plan, lane)) == pair.left
  require max(half_in(plan, lane), other_in(plan, lane)) == pair.right
  claim unpacked(made) == pair, input.has(made), is_close == (input.leads(made).size > 1)

  final_leads_to_itself(input, made)
  pairing.limits_decide(
    input.tree,
    input.separation,
    pair,
    shapes[pair.left].size[1],
    shapes[pair.right].size[1],
  )
}

// The two candidates share out what `pair` leads to.
spec fn PairingInput.is_split<d>(
  self,
  pair: Candidate,
  first: Candidate,
  second: Candidate,
) -> Bool {
  @leads(pair) == @leads(first) + @leads(second)
}

spec fn PairingInput.is_made<d>(self, pair: Candidate, is_close: Bool) -> Bool {
  @has(pair) and @leads(pair).size >= 1 and is_close == (@leads(pair).size > 1)
}

proof fn step_is_right<d>(
  input: PairingInput<d>,
  shapes: [Shape<d>],
  first_halves: [NodeId],
  pair: Candidate,
  plan: [[NodeId; 2]],
  step: Int,
  made: [Candidate],
  masks: [u8],
) {
  require input.is_shown_by(shapes, first_halves), input.has(pair), input.leads(pair).size > 1
  require 0 <= step < plan.size,
    2 * step + 1 < made.size,
    is_planned(first_halves, pair, plan[step])
  require is_taken(shapes, plan, 2 * step, made[2 * step], is_marked(masks, 2 * step))
  require is_taken(shapes, plan, 2 * step + 1, made[2 * step + 1], is_marked(masks, 2 * step + 1))
  claim input.is_split(pair, made[2 * step], made[2 * step + 1])
  claim input.is_made(made[2 * step], is_marked(masks, 2 * step))
  claim input.is_made(made[2 * step + 1], is_marked(masks, 2 * step + 1))

  pairing.two_nodes_lead_to(input.tree, input.separation, unpacked(pair))
  pairing.parts_are_in_order(input.tree, input.separation, unpacked(pair))

  parts = pairing.parts_of(input.tree, unpacked(pair))
  lane_is_right(
    input,
    shapes,
    first_halves,
    plan,
    2 * step,
    made[2 * step],
    is_marked(masks, 2 * step),
    parts[0],
  )
  lane_is_right(
    input,
    shapes,
    first_halves,
    plan,
    2 * step + 1,
    made[2 * step + 1],
    is_marked(masks, 2 * step + 1),
    parts[1],
  )
  final_leads_to_itself(input, made[2 * step])
  final_leads_to_itself(input, made[2 * step + 1])
}

spec fn PairingInput.are_split<d>(
  self,
  candidates: [Candidate],
  queue: [Place],
  done: Int,
  made: [Candidate],
) -> Bool {
  0 <= done
    and made.size % 2 == 0
    and done + made.size / 2 <= queue.size
    and every step in 0..made.size / 2 {
      queue[done + step] < candidates.size
        and @is_split(candidates[queue[done + step]], made[2 * step], made[2 * step + 1])
    }
}

proof fn steps_are_taken<d>(
  input: PairingInput<d>,
  shapes: [Shape<d>],
  first_halves: [NodeId],
  candidates: [Candidate],
  queue: [Place],
  done: Int,
  plan: [[NodeId; 2]],
  made: [Candidate],
  masks: [u8],
) {
  spec count = made.size / 2

  require input.is_shown_by(shapes, first_halves),
    made.size % 2 == 0,
    count <= plan.size,
    0 <= done,
    done + count <= queue.size
  require every place in queue {
    place < candidates.size and input.is_made(candidates[place], true)
  }

  require every step in 0..count {
    is_planned(first_halves, candidates[queue[done + step]], plan[step])
  }

  require every lane in 0..made.size {
    is_taken(shapes, plan, lane, made[lane], is_marked(masks, lane))
  }

  claim input.are_split(candidates, queue, done, made)
  claim every lane in 0..made.size { input.is_made(made[lane], is_marked(masks, lane)) } by {
    step_is_right(
      input,
      shapes,
      first_halves,
      candidates[queue[done + lane / 2]],
      plan,
      lane / 2,
      made,
      masks,
    )
  }

  prove every step in 0..count {
    input.is_split(candidates[queue[done + step]], made[2 * step], made[2 * step + 1])
  } by {
    step_is_right(
      input,
      shapes,
      first_halves,
      candidates[queue[done + step]],
      plan,
      step,
      made,
      masks,
    )
  }
}

proof fn lanes_are_queued<d>(
  input: PairingInput<d>,
  made: [Candidate],
  masks: [u8],
  start: Int,
  places: [Place],
) {
  require are_listed(masks, masks.size, start, places)
  require every lane in 0..made.size { input.is_made(made[lane], is_marked(masks, lane)) }
  require every lane in made.size..masks.size * lane_count { not is_marked(masks, lane) }
  claim are_queued(input.leads_of(made), start, places)
}

proof fn forest_grows<d>(
  input: PairingInput<d>,
  candidates: [Candidate],
  queue: [Place],
  added: Int,
  done: Int,
  wanted: [NodePair],
  made: [Candidate],
  places: [Place],
) {
  require input.is_at(candidates, queue, added, done, wanted),
    input.are_split(candidates, queue, done, made)
  require are_queued(input.leads_of(made), candidates.size, places),
    every pair in made { input.has(pair) }
  claim input.is_at(candidates + made, queue + places, added, done + made.size / 2, wanted)

  (leads, longer) = (input.leads_of(candidates), input.leads_of(candidates + made))
  prove longer == leads + input.leads_of(made)
}

proof fn all_are_split<d>(
  input: PairingInput<d>,
  candidates: [Candidate],
  queue: [Place],
  added: Int,
  done: Int,
  wanted: [NodePair],
) {
  spec leads = input.leads_of(candidates)

  require input.is_at(candidates, queue, added, done, wanted), done == queue.size

  claim is_forest(leads, queue, added, done), are_leaves(leads, candidates)
  claim joined(leads, added) == wanted, added + done == wanted.size <= most_pairs

  steps_add_up(leads, queue, added, done)
  prove every at in 0..leads.size {
    if leads[at].size == 1 { leads[at][0] == unpacked(candidates[at]) }
  } by {
    final_leads_to_itself(input, candidates[at])
  }
}
