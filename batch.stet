// Splits many pairs of nodes side by side, until they're well separated.
//
// Following one pair down at a time mispredicts a branch at almost every step. A batch goes breadth
// first instead, with no branch on a pair's fate, and then puts what it found in depth-first order.

import ./geometry { Bounds, larger }
import ./pairing { NodePair }
import ./split_tree { NodeId, SplitTree }

part proofs/batch, proofs/forest, proofs/lanes

// A step splits the wider node of a pair, which makes two more pairs. Each of those takes a lane.
const lane_count = 8
const steps_per_row = lane_count / 2

// This many rows are planned and then tested together, while they're in the nearest cache.
const most_rows = 32
const most_steps = most_rows * steps_per_row

// For each mask of lanes, the lanes that are in it, and then zeros.
const lanes_in: LaneTable = List.filled_by(1 << lane_count, mask => {
  var lanes = [u8(0); lane_count], count = 0
  for lane in 0..lane_count {
    if has_lane(u8(mask), lane) {
      lanes[count] = u8(lane)
      count += 1
    }
  }

  lanes
})

// What a batch reads of a node. Its size is its width and then its limit, which are loaded at once.
// Two nodes are too close if the square of their gap is within the larger of their limits.
pub data Shape<d> { bounds: Bounds<d>, size: [F64; 2] }

// Two nodes in one lane. The one that would be split next is in the low half.
pub type Candidate = u64

pub fn candidate(wider: NodeId, narrower: NodeId) -> Candidate {
  claim wider_of(result) == wider and narrower_of(result) == narrower

  u64(wider) | (u64(narrower) << 32)
}

pub fn wider_of(pair: Candidate) -> NodeId { NodeId(pair & 0xffff_ffff) }

pub fn narrower_of(pair: Candidate) -> NodeId { NodeId(pair >> 32) }

// Of two nodes that share no slot, the left one has the lower number.
pub inline fn unpacked(pair: Candidate) -> NodePair {
  (a, b) = (wider_of(pair), narrower_of(pair))
  NodePair { left: min(a, b), right: max(a, b) }
}

// An index into a batch's candidates.
type Place = u32

// The most pairs that one batch may lead to, which keeps its places within a Place.
pub const most_pairs = 1 << 29

// The three lists are kept from one use to the next, and never shrink.
pub type Batch {
  // The pairs that were added, and then the two that each step made.
  candidates: List<Candidate> = [],
  added: Size = 0,
  // The places of the candidates that are too close. Step n splits the nth of them.
  queue: List<Place> = [],
  queued: Size = 0,
  // Space for `put_in_order` to work in.
  counts: List<u32> = [],
}
  claim @queue.size == @candidates.size, @counts.size == @candidates.size

pub fn Batch.new() -> Batch { Batch {} }

pub fn Batch.add<d>(
  edit self,
  pair: Candidate,
  is_separated: Bool,
  input: ProofOnly<PairingInput<d>>,
) {
  proved require @is_ready(input), input.has(pair)
  proved require is_separated == pairing.is_final(input.tree, input.separation, unpacked(pair))
  proved require (@leads_to(input) + input.leads(pair)).size <= most_pairs
  claim @is_ready(input), @leads_to(input) == (old self).leads_to(input) + input.leads(pair)

  spec (candidates, queue) = (@candidates[..@added], @queue[..@queued])
  proof one_more_added(input, candidates, queue, pair)

  @make_room(@added + 1)
  @candidates[@added] = pair
  @queue[@queued] = Place(@added)
  @added += 1
  @queued += Int(not is_separated)
}

// Appends the well-separated pairs that the added ones lead to, in order, and empties the batch.
pub fn Batch.finish<d>(
  edit self,
  shapes: [Shape<d>],
  first_halves: [NodeId],
  edit found: List<Candidate>,
  input: ProofOnly<PairingInput<d>>,
) {
  spec wanted = (old self).leads_to(input)
  proved require @is_ready(input), input.is_shown_by(shapes, first_halves)
  claim @is_ready(input), @leads_to(input) == []
  claim found.size == (old found).size + wanted.size and found[..(old found).size] == old found
  claim are_packed(found[(old found).size..], wanted)

  var plan = [[NodeId(0); 2]; most_steps], masks = [u8(0); most_rows], done: Size = 0
  while done < @queued {
    // Splitting a candidate doesn't change which pairs the batch leads to.
    invariant @is_at(input, done, wanted)
    decreases most_pairs - done

    done += @advance(shapes, first_halves, done, edit plan, edit masks, input, proof_only(wanted))
  }

  (start, used) = (found.size, @added + 2 * done)
  spec leads = input.leads_of(@candidates[..used])
  proof all_are_split(input, @candidates[..used], @queue[..@queued], @added, done, wanted)
  found.grow_by(@added + done, 0)
  put_in_order(
    @candidates[..used],
    @queue[..done],
    edit @counts[..used],
    edit found[start..],
    proof_only(leads),
  )
  (@added, @queued) = (0, 0)
}

// Takes as many of the steps after `done` as one plan holds, and returns how many that was.
inline fn Batch.advance<d>(
  edit self,
  shapes: [Shape<d>],
  first_halves: [NodeId],
  done: Size,
  edit plan: [[NodeId; 2]; most_steps],
  edit masks: [u8; most_rows],
  input: ProofOnly<PairingInput<d>>,
  wanted: ProofOnly<List<NodePair>>,
) -> Size {
  proved require done < @queued,
    @is_at(input, done, wanted),
    input.is_shown_by(shapes, first_halves)
  proved require every step in plan {
    step == [0, 0] or (step[0] + 1 < shapes.size and step[1] < shapes.size)
  }

  claim 0 < result,
    done + result <= most_pairs,
    @added == old @added,
    @is_at(input, done + result, wanted)
  claim is_plan(plan, shapes.size)

  spec (candidates, queue) = (@candidates[..@added + 2 * done], @queue[..@queued])
  proof queued_can_be_split(input, shapes, first_halves, candidates, queue, @added, done, wanted)

  count = min(@queued - done, most_steps)
  rows = count.ceil_div(steps_per_row)
  start = @added + 2 * done
  end = start + rows * lane_count
  @make_room(end)

  plan_steps(first_halves, @candidates, @queue[done..done + count], edit plan[..count])

  take_steps(shapes, plan[..rows * steps_per_row], edit @candidates[start..end], edit masks[..rows])

  // The last row may end with steps that are left over from an earlier plan.
  spec all_masks = masks[..rows]
  keep_lanes(edit masks[..rows], 2 * count)
  listed = list_places(masks[..rows], start, edit @queue[@queued..])

  spec (made, places) = (@candidates[start..start + 2 * count], @queue[@queued..@queued + listed])

  proof steps_are_taken(
    input,
    shapes,
    first_halves,
    candidates,
    queue,
    done,
    plan[..rows * steps_per_row],
    made,
    all_masks,
  )
  proof lanes_are_queued(input, made, masks[..rows], start, places)
  proof forest_grows(input, candidates, queue, @added, done, wanted, made, places)
  @queued += listed
  count
}

fn Batch.make_room(edit self, size: Size) {
  if size > @candidates.size {
    @candidates.grow_to(size, 0)
    @queue.grow_to(size, 0)
    @counts.grow_to(size, 0)
  }
}

// Clears all but the first `count` lanes, which have to end in the last row.
inline fn keep_lanes(edit masks: [u8], count: Size) {
  require 0 < count, 0 <= masks.size * lane_count - count < lane_count
  claim every lane: Int {
    is_marked(masks, lane) == (lane < count and is_marked(old masks, lane))
  }

  (last, spare) = (masks.size - 1, masks.size * lane_count - count)
  masks[last] &= u8(0xff) >> spare
}

// Writes, for each step, the first half of the node that it splits and then the other node.
fn plan_steps(
  first_halves: [NodeId],
  candidates: [Candidate],
  places: [Place],
  edit plan: [[NodeId; 2]],
) {
  require plan.size == places.size
  proved require every place in places {
    place < candidates.size and wider_of(candidates[place]) < first_halves.size
  }

  claim every step, place in places { is_planned(first_halves, candidates[place], plan[step]) }

  for step, place in places {
    pair = candidates[place]
    plan[step][0] = first_halves[wider_of(pair)]
    plan[step][1] = narrower_of(pair)
  }
}

// Makes each step's two candidates, and a mask for each row of those that are too close.
simd fn take_steps<d>(
  shapes: [Shape<d>],
  plan: [[NodeId; 2]],
  edit made: [Candidate],
  edit masks: [u8],
) {
  require plan.size == masks.size * steps_per_row, made.size == masks.size * lane_count
  proved require is_plan(plan, shapes.size)
  claim every lane in 0..made.size {
    is_taken(shapes, plan, lane, made[lane], is_marked(masks, lane))
  }

  for row in 0..masks.size {
    steps = plan[row * steps_per_row..row * steps_per_row + steps_per_row]
    squares = gap_squares(shapes, steps)
    make_candidates(shapes, steps, edit made[row * lane_count..row * lane_count + lane_count])
    masks[row] = close_lanes(shapes, steps, squares)
  }
}

inline fn gap_squares<d>(shapes: [Shape<d>], steps: [[NodeId; 2]]) -> [F64; lane_count] {
  require steps.size == steps_per_row
  proved require is_plan(steps, shapes.size)
  claim every k in 0..lane_count { identical(result[k], square_in(shapes, steps, k, d)) }

  var squares = [0.0; lane_count]
  for axis in 0..d {
    invariant every k in 0..lane_count { identical(squares[k], square_in(shapes, steps, k, axis)) }

    var ahead = [0.0; lane_count], behind = [0.0; lane_count]
    for k in 0..lane_count {
      ahead[k] = shapes[Int(steps[k / 2][0]) + k % 2].bounds.low(axis)
        - shapes[steps[k / 2][1]].bounds.high(axis)
    }

    for k in 0..lane_count {
      behind[k] = shapes[steps[k / 2][1]].bounds.low(axis)
        - shapes[Int(steps[k / 2][0]) + k % 2].bounds.high(axis)
    }

    for k in 0..lane_count {
      offset = larger(larger(ahead[k], behind[k]), 0.0)
      squares[k] += offset * offset
    }
  }

  squares
}

inline fn make_candidates<d>(shapes: [Shape<d>], steps: [[NodeId; 2]], edit lanes: [Candidate]) {
  require steps.size == steps_per_row, lanes.size == lane_count
  proved require is_plan(steps, shapes.size)
  claim every k in 0..lane_count { is_candidate_in(shapes, steps, k, lanes[k]) }

  var half_widths = [0.0; lane_count], other_widths = [0.0; lane_count]
  for k in 0..lane_count {
    half_widths[k] = shapes[Int(steps[k / 2][0]) + k % 2].size[0]
  }

  for k in 0..lane_count { other_widths[k] = shapes[steps[k / 2][1]].size[0] }

  var halves = [u64(0); lane_count], others = [u64(0); lane_count]
  for k in 0..lane_count { halves[k] = u64(steps[k / 2][0]) + u64(k % 2) }
  for k in 0..lane_count { others[k] = steps[k / 2][1] }

  // Of two nodes that are as wide, the left one is split, and it has the lower number.
  for k in 0..lane_count {
    (half, other) = (halves[k], others[k])
    is_wider = if half < other {
      half_widths[k] >= other_widths[k]
    } else {
      half_widths[k] > other_widths[k]
    }

    // A guard on this shift would keep the loop out of vectors. The claim shows that it can't wrap.
    lanes[k] = if is_wider { half | (other << 32) } else { other | (half <<% 32) }
  }
}

inline fn close_lanes<d>(
  shapes: [Shape<d>],
  steps: [[NodeId; 2]],
  squares: [F64; lane_count],
) -> u8 {
  require steps.size == steps_per_row
  proved require is_plan(steps, shapes.size)
  claim every k in 0..lane_count {
    has_lane(result, k) == (squares[k] <= limit_in(shapes, steps, k))
  }

  var limits = [0.0; lane_count]
  for k in 0..lane_count {
    limits[k] =
      larger(shapes[Int(steps[k / 2][0]) + k % 2].size[1], shapes[steps[k / 2][1]].size[1])
  }

  mask_within(squares, limits)
}

inline fn mask_within(squares: [F64; lane_count], limits: [F64; lane_count]) -> u8 {
  claim every k in 0..lane_count { has_lane(result, k) == (squares[k] <= limits[k]) }

  var mask: u64 = 0
  for k in 0..lane_count {
    mask |= if squares[k] <= limits[k] { u64(1) << k } else { 0 }
  }

  u8(mask)
}

fn has_lane(mask: u8, lane: Int) -> Bool { 0 <= lane < lane_count and (mask >> lane) & 1 == 1 }

// Writes the places of the lanes that are in the masks, and returns how many there are.
simd fn list_places(masks: [u8], start: Size, edit places: [Place]) -> Size {
  require start + masks.size * lane_count < 1 << 31, masks.size * lane_count <= places.size
  claim result <= masks.size * lane_count, are_listed(masks, masks.size, start, places[..result])

  var count: Size = 0
  for row, mask in masks {
    invariant count <= row * lane_count, are_listed(masks, row, start, places[..count])

    spec listed = places[..count]
    edit next = places[count..count + lane_count]
    first = Place(start + row * lane_count)
    for k in 0..lane_count { next[k] = first + lanes_in[mask][k] }
    count += mask.count_ones()
    proof one_more_row(masks, row, start, listed, places[..count])
  }

  count
}

// Writes the candidates that weren't split, in the order that a depth-first search would find them.
simd fn put_in_order(
  candidates: [Candidate],
  queue: [Place],
  edit counts: [u32],
  edit found: [Candidate],
  leads: ProofOnly<List<List<NodePair>>>,
) {
  require counts.size == candidates.size, 2 * queue.size <= candidates.size

  spec roots = candidates.size - 2 * queue.size
  spec wanted = joined(leads, roots)
  proved require is_forest(leads, queue, roots, queue.size), are_leaves(leads, candidates)
  proved require found.size == wanted.size < 1 << 32
  claim are_packed(found, wanted)

  // Count the pairs that each candidate leads to, from the last step back.
  added = candidates.size - 2 * queue.size
  proof none_leads_to_more(leads, queue, added)
  counts.fill(1)
  for step, place in reverse queue {
    invariant every at in 0..counts.size {
      counts[at] == leads[at].size or any earlier in 0..step { queue[earlier] == at }
    }

    counts[place] = counts[added + 2 * step] + counts[added + 2 * step + 1]
  }

  // Then replace each count with where those pairs begin. A candidate that was split is written
  // too, which saves a branch, and a later step writes over it.
  var next: u32 = 0
  for place in 0..added {
    invariant next == joined(leads, place).size
    invariant are_placed(leads, wanted, counts, place),
      are_found(leads, wanted, counts, found, 0, place, next)

    proof root_is_wanted(leads, place, added)
    found[next] = candidates[place]
    next += replace(edit counts[place], next)
  }

  for step, place in queue {
    invariant are_found(
      leads,
      wanted,
      counts,
      found,
      unsplit_from(queue, step),
      added + 2 * step,
      wanted.size,
    )

    spec (old_counts, old_found) = (counts, found)
    made = added + 2 * step
    proof halves_are_wanted(leads, wanted, queue, counts, added, step)
    first = counts[place]
    second = first + counts[made]
    (counts[made], counts[made + 1]) = (first, second)
    found[first] = candidates[made]
    found[second] = candidates[made + 1]
    proof one_more_step(
      leads, wanted, candidates, queue, old_counts, counts, old_found, found, step,
    )
  }
}

// The candidates are these pairs.
pub spec fn are_packed(candidates: [Candidate], pairs: [NodePair]) -> Bool {
  candidates.size == pairs.size
    and every at in 0..pairs.size { unpacked(candidates[at]) == pairs[at] }
}
