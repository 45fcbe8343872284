// A batch's candidates make a forest, with the added ones as its roots. Here leads[place] is the
// list of well-separated pairs that a candidate leads to, and nothing else about it matters.

part of batch

// The queue has each candidate that leads to more than one pair, in order.
spec fn is_queue(leads: [List<NodePair>], queue: [Place]) -> Bool {
  is_rising(queue)
    and (every place in queue { place < leads.size and leads[place].size > 1 })
    and every at in 0..leads.size {
      leads[at].size == 1 or any place in queue { place == at }
    }
}

// Each step that's done has made two candidates, which share out the pairs of the one it split.
spec fn is_forest(leads: [List<NodePair>], queue: [Place], added: Int, done: Int) -> Bool {
  0 <= added
    and 0 <= done <= queue.size
    and leads.size == added + 2 * done
    and is_queue(leads, queue)
    and every step in 0..done {
      queue[step] < added + 2 * step
        and leads[queue[step]] == leads[added + 2 * step] + leads[added + 2 * step + 1]
    }
}

// A candidate that leads to one pair is that pair.
spec fn are_leaves(leads: [List<NodePair>], candidates: [Candidate]) -> Bool {
  leads.size == candidates.size and every at in 0..leads.size {
    if leads[at].size == 1 { leads[at][0] == unpacked(candidates[at]) }
  }
}

// The pairs that the first few candidates lead to.
spec fn joined(leads: [List<NodePair>], count: Int) -> [NodePair] {
  if 0 < count <= leads.size { joined(leads, count - 1) + leads[count - 1] } else { [] }
}

// How many steps it takes to split a candidate all the way.
spec fn steps_for(leads: [List<NodePair>], at: Int) -> Int {
  if 0 <= at < leads.size { leads[at].size - 1 } else { 0 }
}

spec fn steps_below(leads: [List<NodePair>], end: Int) -> Int {
  if end <= 0 { 0 } else { steps_below(leads, end - 1) + steps_for(leads, end - 1) }
}

spec fn steps_queued(leads: [List<NodePair>], queue: [Place], count: Int) -> Int {
  if 0 < count <= queue.size {
    steps_queued(leads, queue, count - 1) + steps_for(leads, queue[count - 1])
  } else {
    0
  }
}

// Each step adds one pair, so the pairs that the roots lead to limit the size of a batch.
proof fn steps_add_up(leads: [List<NodePair>], queue: [Place], added: Int, done: Int) {
  require is_forest(leads, queue, added, done)
  claim added + queue.size <= joined(leads, added).size
  claim if done == queue.size { added + done == joined(leads, added).size }

  only_queued_take_steps(leads, queue, leads.size, queue.size)
  done_steps_add_up(leads, queue, added, done, done)
  roots_add_up(leads, added)
  each_queued_takes_a_step(leads, queue, done, queue.size)
}

proof fn only_queued_take_steps(leads: [List<NodePair>], queue: [Place], end: Int, count: Int) {
  require is_queue(leads, queue), 0 <= end <= leads.size, 0 <= count <= queue.size
  require every step in 0..queue.size { (queue[step] < end) == (step < count) }
  decreases end
  claim steps_below(leads, end) == steps_queued(leads, queue, count)

  if end > 0 {
    is_last = count > 0 and queue[count - 1] == end - 1
    only_queued_take_steps(leads, queue, end - 1, count - Int(is_last))
  }
}

proof fn done_steps_add_up(
  leads: [List<NodePair>],
  queue: [Place],
  added: Int,
  done: Int,
  count: Int,
) {
  require is_forest(leads, queue, added, done), 0 <= count <= done
  claim steps_queued(leads, queue, count)
    == count + steps_below(leads, added + 2 * count) - steps_below(leads, added)

  if count > 0 { done_steps_add_up(leads, queue, added, done, count - 1) }
}

proof fn roots_add_up(leads: [List<NodePair>], count: Int) {
  require 0 <= count <= leads.size
  claim joined(leads, count).size == count + steps_below(leads, count)
}

proof fn each_queued_takes_a_step(leads: [List<NodePair>], queue: [Place], from: Int, to: Int) {
  require is_queue(leads, queue), 0 <= from <= to <= queue.size
  claim steps_queued(leads, queue, to) - steps_queued(leads, queue, from) >= to - from

  if from < to { each_queued_takes_a_step(leads, queue, from, to - 1) }
}

proof fn none_leads_to_more(leads: [List<NodePair>], queue: [Place], added: Int) {
  require is_forest(leads, queue, added, queue.size)
  claim every at in 0..leads.size { leads[at].size <= joined(leads, added).size } by {
    leads_to_fewer(leads, queue, added, at)
  }
}

proof fn leads_to_fewer(leads: [List<NodePair>], queue: [Place], added: Int, at: Int) {
  require is_forest(leads, queue, added, queue.size), 0 <= at < leads.size
  decreases at
  claim leads[at].size <= joined(leads, added).size

  if at < added {
    root_is_wanted(leads, at, added)
  } else {
    leads_to_fewer(leads, queue, added, queue[(at - added) / 2])
  }
}

// `part` is in `whole`, from this index on.
spec fn is_at(whole: [NodePair], part: [NodePair], start: Int) -> Bool {
  0 <= start and start + part.size <= whole.size and whole[start..start + part.size] == part
}

proof fn root_is_wanted(leads: [List<NodePair>], at: Int, added: Int) {
  require 0 <= at < added <= leads.size
  claim is_at(joined(leads, added), leads[at], joined(leads, at).size)

  if at < added - 1 { root_is_wanted(leads, at, added - 1) }
}

// The first few counts have become the indexes at which their candidates' pairs belong.
spec fn are_placed(
  leads: [List<NodePair>],
  wanted: [NodePair],
  counts: [u32],
  placed: Int,
) -> Bool {
  counts.size == leads.size and every at in 0..leads.size {
    if at < placed { is_at(wanted, leads[at], counts[at]) } else { counts[at] == leads[at].size }
  }
}

// One of the candidates in from..to will be split, and this index is among those of its pairs.
spec fn is_awaited(leads: [List<NodePair>], counts: [u32], from: Int, to: Int, index: Int) -> Bool {
  any at in from..to { awaits(leads, counts, at, index) }
}

spec fn awaits(leads: [List<NodePair>], counts: [u32], at: Int, index: Int) -> Bool {
  0 <= at < leads.size
    and at < counts.size
    and leads[at].size > 1
    and counts[at] <= index < counts[at] + leads[at].size
}

// Each index below `end` has its pair, or will be written again.
spec fn are_found(
  leads: [List<NodePair>],
  wanted: [NodePair],
  counts: [u32],
  found: [Candidate],
  from: Int,
  to: Int,
  end: Int,
) -> Bool {
  end <= found.size and found.size == wanted.size and every index in 0..end {
    unpacked(found[index]) == wanted[index] or is_awaited(leads, counts, from, to, index)
  }
}

// The first place that the steps before this one haven't passed.
spec fn unsplit_from(queue: [Place], step: Int) -> Int {
  if 0 < step <= queue.size { queue[step - 1] + 1 } else { 0 }
}

proof fn halves_are_wanted(
  leads: [List<NodePair>],
  wanted: [NodePair],
  queue: [Place],
  counts: [u32],
  added: Int,
  step: Int,
) {
  spec made = added + 2 * step

  require is_forest(leads, queue, added, queue.size),
    0 <= step < queue.size,
    are_placed(leads, wanted, counts, made)

  claim queue[step] < made, counts[made] == leads[made].size > 0, leads[made + 1].size > 0
  claim is_at(wanted, leads[made], counts[queue[step]])
  claim is_at(wanted, leads[made + 1], counts[queue[step]] + counts[made])
}

proof fn one_more_step(
  leads: [List<NodePair>],
  wanted: [NodePair],
  candidates: [Candidate],
  queue: [Place],
  old_counts: [u32],
  counts: [u32],
  old_found: [Candidate],
  found: [Candidate],
  step: Int,
) {
  spec added = leads.size - 2 * queue.size
  spec made = added + 2 * step
  spec first = counts[made]
  spec second = counts[made + 1]

  require is_forest(leads, queue, added, queue.size),
    0 <= step < queue.size,
    are_leaves(leads, candidates)
  require are_placed(leads, wanted, old_counts, made), counts.size == leads.size
  require are_found(
    leads,
    wanted,
    old_counts,
    old_found,
    unsplit_from(queue, step),
    made,
    wanted.size,
  )
  require counts == old_counts.with_item_at(made, first).with_item_at(made + 1, second)
  require first == old_counts[queue[step]], second == first + old_counts[made], second < wanted.size
  require found
    == old_found.with_item_at(first, candidates[made]).with_item_at(second, candidates[made + 1])

  claim are_placed(leads, wanted, counts, made + 2)
  claim are_found(leads, wanted, counts, found, queue[step] + 1, made + 2, wanted.size)
}
