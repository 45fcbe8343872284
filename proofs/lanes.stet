// What a batch's vector code works out in each lane.

part of batch

spec fn is_plan(plan: [[NodeId; 2]], node_count: Int) -> Bool {
  node_count <= 1 << 32 and every step in plan { step[0] + 1 < node_count and step[1] < node_count }
}

// A lane pairs one half of the node that its step splits with the other node.
spec fn half_in(plan: [[NodeId; 2]], lane: Int) -> Int {
  require 0 <= lane < 2 * plan.size

  plan[lane / 2][0] + lane % 2
}

spec fn other_in(plan: [[NodeId; 2]], lane: Int) -> Int {
  require 0 <= lane < 2 * plan.size

  plan[lane / 2][1]
}

spec fn square_in<d>(shapes: [Shape<d>], plan: [[NodeId; 2]], lane: Int, axes: Int) -> F64 {
  require 0 <= lane < 2 * plan.size, is_plan(plan, shapes.size)

  geometry.gap_square(shapes[half_in(plan, lane)].bounds, shapes[other_in(plan, lane)].bounds, axes)
}

spec fn limit_in<d>(shapes: [Shape<d>], plan: [[NodeId; 2]], lane: Int) -> F64 {
  require 0 <= lane < 2 * plan.size, is_plan(plan, shapes.size)

  larger(shapes[half_in(plan, lane)].size[1], shapes[other_in(plan, lane)].size[1])
}

spec fn is_candidate_in<d>(
  shapes: [Shape<d>],
  plan: [[NodeId; 2]],
  lane: Int,
  made: Candidate,
) -> Bool {
  require 0 <= lane < 2 * plan.size, is_plan(plan, shapes.size)

  is_candidate_of(shapes, half_in(plan, lane), other_in(plan, lane), made)
}

spec fn is_candidate_of<d>(shapes: [Shape<d>], a: Int, b: Int, made: Candidate) -> Bool {
  require 0 <= a < shapes.size, 0 <= b < shapes.size

  (a_width, b_width) = (shapes[a].size[0], shapes[b].size[0])
  is_wider = if a < b { a_width >= b_width } else { a_width > b_width }
  wider_of(made) == (if is_wider { a } else { b })
    and narrower_of(made) == (if is_wider { b } else { a })
}

// The lane made this candidate, and found it too close or not.
spec fn is_taken<d>(
  shapes: [Shape<d>],
  plan: [[NodeId; 2]],
  lane: Int,
  made: Candidate,
  is_close: Bool,
) -> Bool {
  opaque

  0 <= lane < 2 * plan.size
    and is_plan(plan, shapes.size)
    and is_candidate_in(shapes, plan, lane, made)
    and is_close == (square_in(shapes, plan, lane, d) <= limit_in(shapes, plan, lane))
}

spec fn is_marked(masks: [u8], lane: Int) -> Bool {
  0 <= lane < masks.size * lane_count and has_lane(masks[lane / lane_count], lane % lane_count)
}

spec fn is_rising(places: [Place]) -> Bool {
  every later in 0..places.size {
    every earlier in 0..later { places[earlier] < places[later] }
  }
}

// These are the places of the marked lanes in the first few rows, in order.
spec fn are_listed(masks: [u8], rows: Int, start: Int, places: [Place]) -> Bool {
  is_rising(places)
    and (every place in places {
      place < start + rows * lane_count and is_marked(masks, place - start)
    })
    and every lane in 0..rows * lane_count {
      if is_marked(masks, lane) {
        any place in places { place == start + lane }
      }
    }
}

// The build tests this, since a proof can't run the loop that fills the table.
type LaneTable = List<[u8; lane_count]> where lists_each_mask(it)

fn lists_each_mask(table: [[u8; lane_count]]) -> Bool {
  claim if result {
    table.size == 1 << lane_count and every mask, lanes in table { lists_lanes(u8(mask), lanes) }
  }

  if table.size != 1 << lane_count { return false }
  for mask, lanes in table {
    if not lists_lanes(u8(mask), lanes) { return false }
  }

  true
}

fn lists_lanes(mask: u8, lanes: [u8; lane_count]) -> Bool {
  count = mask.count_ones()
  (every k in 0..lane_count { lanes[k] < lane_count })
    and (every k in 0..count { has_lane(mask, lanes[k]) })
    and (every later in 0..count {
      every earlier in 0..later { lanes[earlier] < lanes[later] }
    })
    and every lane in 0..lane_count {
      not has_lane(mask, lane) or any k in 0..count { lanes[k] == lane }
    }
}

proof fn table_lists_lanes(mask: u8) {
  claim lanes_in.size == 1 << lane_count and lists_lanes(mask, lanes_in[mask])
}

proof fn one_more_row(masks: [u8], row: Int, start: Int, listed: [Place], places: [Place]) {
  spec mask = masks[row]

  require 0 <= row < masks.size, are_listed(masks, row, start, listed)
  require places.size == listed.size + mask.count_ones(), places[..listed.size] == listed
  require every k in 0..mask.count_ones() {
    places[listed.size + k] == start + row * lane_count + lanes_in[mask][k]
  }

  claim are_listed(masks, row + 1, start, places)

  table_lists_lanes(mask)
  prove every at in listed.size..places.size {
    places[at] == start + row * lane_count + lanes_in[mask][at - listed.size]
      and has_lane(mask, lanes_in[mask][at - listed.size])
  }

  prove every lane in row * lane_count..(row + 1) * lane_count {
    if is_marked(masks, lane) {
      any place in places { place == start + lane }
    }
  }
}
