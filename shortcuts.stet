// A copy of a network in which a search needn't go along a road one point at a time. Textbooks call
// this a contraction hierarchy.
//
// A point is *bypassed* by giving its neighbors direct steps to each other, in place of their steps
// to it. It keeps its own steps to them. Each round bypasses points that aren't neighbors, so a
// road of n points is gone in about log n rounds. The points that remain are the *core*. Routes are
// as long as in the network, but their links are added up in another order.
//
// So a search can go from any point toward the core, but no step leads back out. To end at a
// bypassed point, it needs that point's way to the core to be *opened* in the other direction.

import ./allpairs { Link }
import ./routing { Step }
import ./search { Search }

// A point isn't bypassed if it or a neighbor has more steps than these, since that would be slow.
const most_steps = 8
const most_steps_nearby = 32

// This is enough for any road. A wide strip may only lose its two ends in each round, and then a
// point's way to the core would be as long as the strip.
const most_rounds = 64

const in_core = u32.max_value()

pub type Shortcuts {
  steps: List<List<Step>>,
  // For each point, the round in which it was bypassed, or else in_core.
  rounds: List<u32>,
}

pub fn Shortcuts.new(take steps: List<List<Step>>) -> Shortcuts {
  var due = List.filled_by(steps.size, point => point), is_waiting = List.filled(steps.size, false)
  var shortcuts = Shortcuts { rounds: List.filled(steps.size, in_core), steps }, round: u32 = 0
  while round < most_rounds and not due.is_empty() {
    // The neighbors of a point that's bypassed wait for the next round.
    var waiting = List<Int>()
    for point in due {
      if is_waiting[point] or not shortcuts.is_worth_bypassing(point) { continue }

      shortcuts.bypass(point, round)
      for step in shortcuts.steps[point] {
        if not replace(edit is_waiting[step.to], true) { waiting.push(step.to) }
      }
    }

    for point in waiting { is_waiting[point] = false }
    due = waiting
    round += 1
  }

  shortcuts
}

// The core never gains more steps than it loses, which limits its memory.
fn Shortcuts.is_worth_bypassing(self, point: Int) -> Bool {
  ways = @steps[point]
  if ways.size > most_steps { return false }
  if ways.any(way => @steps[way.to].size > most_steps_nearby) { return false }

  var gained = 0
  for at, a in ways {
    gained += ways[..at].count(b => not @steps[a.to].any(step => step.to == b.to))
  }

  gained <= ways.size
}

fn Shortcuts.bypass(edit self, point: Int, round: u32) {
  @rounds[point] = round
  ways = @steps[point]
  for a in ways {
    edit steps = @steps[a.to]
    steps.retain(step => step.to != point)
    for b in ways {
      length = a.length + b.length
      if steps.find_where(step => step.to == b.to) is some(at) {
        steps[at].length = min(steps[at].length, length)
      } else if b.to != a.to {
        steps.push(Step { to: b.to, length })
      }
    }
  }
}

// No shortcut allows for the new link, so its ends go back into the core, along with the bypassed
// points on their way to it. The core's steps go both ways, so these ways stay open for good.
pub fn Shortcuts.add(edit self, link: Link) {
  for end in [link.from, link.to] {
    way = @way_to_core(end)
    @open(way)
    for point in way { @rounds[point] = in_core }
  }

  routing.add_steps(edit @steps, link)
}

// Gives what `search.run` would for the network, apart from rounding. The way to the goal is only
// open for this search, since every later one would wander down it.
pub fn Shortcuts.find<d>(
  edit self,
  edit search: Search,
  points: [[F64; d]],
  from: Int,
  to: Int,
  limit: F64,
  most_effort: Int = Int.max_value(),
) -> F64? {
  way = @way_to_core(to)
  @open(way)
  found = search.run(points, @steps, from, to, limit, most_effort)
  @close(way)
  found
}

// Returns the bypassed points that can be reached from this one, with it first and the rest in the
// order of their rounds.
fn Shortcuts.way_to_core(self, start: Int) -> List<Int> {
  // A point's neighbors all have steps to each other, so the earliest of them leads to the rest.
  var way = List<Int>(), point = start
  while @rounds[point] != in_core {
    way.push(point)
    point = (@steps[point].min_by(step => @rounds[step.to]) else break).to
  }

  way
}

// For each step that leaves one of these points, adds the step back. It begins at the core's end,
// so that a point's steps are read before any are added to them.
fn Shortcuts.open(edit self, way: [Int]) {
  for to in reverse way {
    for at in 0..@steps[to].size {
      step = @steps[to][at]
      @steps[step.to].push(Step { to, length: step.length })
    }
  }
}

// Undoes `open`, if no step has been added since. It takes the points in the opposite order, so
// each step that it has to remove is the last in its list.
fn Shortcuts.close(edit self, way: [Int]) {
  for to in way {
    for at in 0..@steps[to].size { @steps[@steps[to][at].to].pop() }
  }
}
