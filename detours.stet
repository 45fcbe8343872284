// A network that's still growing, and a search of it for a route that's short enough.

import graph { UnionFind }
import ./allpairs { Link }
import ./geometry
import ./routing { Step }

pub type Detours {
  steps: List<List<Step>>,
  joined: UnionFind,
  // How many links have joined two parts that had no route between them.
  pub readonly join_count: Int,
  // The shortest length that the present search has found to each point. It's infinite between
  // searches, and `reached` lists the others, so a small search costs little in a large network.
  lengths: List<F64>,
  reached: List<Int>,
  leads: Heap<Lead>,
}

// The start of a route. Its estimate is its length plus the straight line to the goal.
data Lead { point: Int, length: F64, estimate: F64 }

pub fn Detours.new(point_count: Size) -> Detours {
  Detours {
    steps: List.filled(point_count, List<Step>()),
    joined: UnionFind.new(),
    join_count: 0,
    lengths: List.filled(point_count, F64.infinity()),
    reached: [],
    leads: Heap(),
  }
}

pub fn Detours.add(edit self, link: Link) {
  routing.add_steps(edit @steps, link)
  if @joined.union(link.from, link.to) { @join_count += 1 }
}

// If some route between two points is within the limit, returns a length that one doesn't exceed.
pub fn Detours.find<d>(edit self, points: [[F64; d]], from: Int, to: Int, limit: F64) -> F64? {
  if @joined.find(from) != @joined.find(to) { return none }
  if limit == F64.infinity() { return limit }

  found = @search(points, from, to, limit)
  for point in @reached { @lengths[point] = F64.infinity() }
  @reached.clear()
  @leads.clear()
  found
}

// This is the A* search. Rounding can make a route shorter than the straight line, so a point may
// be visited again, and a lead is only dropped if rounding couldn't save it, even over 2^31 links.
fn Detours.search<d>(edit self, points: [[F64; d]], from: Int, to: Int, limit: F64) -> F64? {
  hopeless = limit * (1.0 + 1e-6) + 1e-312
  @follow(Lead { point: from, length: 0.0, estimate: 0.0 })
  while @leads.pop(is_likelier) is some(lead) {
    if lead.point == to { return lead.length }
    if lead.length > @lengths[lead.point] { continue }

    for at in 0..@steps[lead.point].size {
      step = @steps[lead.point][at]
      length = lead.length + step.length
      if length > limit or length >= @lengths[step.to] { continue }

      estimate = length + geometry.distance(points[step.to], points[to])
      if estimate <= hopeless { @follow(Lead { point: step.to, length, estimate }) }
    }
  }

  none
}

fn Detours.follow(edit self, lead: Lead) {
  if @lengths[lead.point] == F64.infinity() { @reached.push(lead.point) }
  @lengths[lead.point] = lead.length
  @leads.push(lead, is_likelier)
}

fn is_likelier(a: Lead, b: Lead) -> Bool { a.estimate < b.estimate }
