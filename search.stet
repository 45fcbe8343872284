// The A* search for a route that's short enough. It keeps its memory from one run to the next.

import ./geometry
import ./routing { Step }

pub type Search {
  // The shortest length that the last run found to each point. `reached` lists those that aren't
  // infinite, so a small search costs little in a large network.
  lengths: List<F64>,
  reached: List<Int>,
  leads: Heap<Lead>,
}

// The start of a route. Its estimate is its length plus the straight line to the goal.
data Lead { point: Int, length: F64, estimate: F64 }

pub fn Search.new(point_count: Size) -> Search {
  Search { lengths: List.filled(point_count, F64.infinity()), reached: [], leads: Heap() }
}

// How many points the last run reached.
pub fn Search.effort(self) -> Size { @reached.size }

// Returns the length of a route that's within the limit. Returns none if there isn't one, or once
// it has reached more than `most_effort` points.
//
// Rounding can make a route shorter than the straight line, so a point may be visited again, and a
// lead is only dropped if rounding couldn't save it, even over 2^31 links.
pub fn Search.run<d>(
  edit self,
  points: [[F64; d]],
  steps: [List<Step>],
  from: Int,
  to: Int,
  limit: F64,
  most_effort: Int = Int.max_value(),
) -> F64? {
  for point in @reached { @lengths[point] = F64.infinity() }
  @reached.clear()
  @leads.clear()

  hopeless = limit * (1.0 + 1e-6) + 1e-312
  @follow(Lead { point: from, length: 0.0, estimate: 0.0 })
  while @effort() <= most_effort and @leads.pop(is_likelier) is some(lead) {
    if lead.point == to { return lead.length }
    if lead.length > @lengths[lead.point] { continue }

    for step in steps[lead.point] {
      length = lead.length + step.length
      if length > limit or length >= @lengths[step.to] { continue }

      estimate = length + geometry.distance(points[step.to], points[to])
      if estimate <= hopeless { @follow(Lead { point: step.to, length, estimate }) }
    }
  }

  none
}

fn Search.follow(edit self, lead: Lead) {
  if @lengths[lead.point] == F64.infinity() { @reached.push(lead.point) }
  @lengths[lead.point] = lead.length
  @leads.push(lead, is_likelier)
}

fn is_likelier(a: Lead, b: Lead) -> Bool { a.estimate < b.estimate }
