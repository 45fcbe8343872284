// Chooses the new links of a lean network, which textbooks call the greedy spanner.
//
// There are too many pairs to rank them all. So each position waits in a queue with just its next
// partner, and skips those that its known routes rule out. That leaves a few searches for each.

import graph { UnionFind }
import ./allpairs { Link }
import ./bars { Bars }
import ./detours { Detours }
import ./geometry { least_float }
import ./partners { Partners }
import ./positions { Positions }
import ./split_tree { SplitTree }

// The pair joins the positions of `point` and `partner`. It's those two, unless they're barred.
data Turn { pair: Link, point: Int, partner: Int }

// A turn is out of date unless its point still awaits that partner.
type Queue { stretch: F64, turns: Heap<Turn>, awaited: List<Int?> }

// The first-ranked barred pair that the finished network would give no route within the stretch.
pub data NoDetour { from: Int, to: Int }

// The ends of each new link, and each barred pair that's left with no route within the stretch.
// They're in no particular order.
pub data Choice { links: List<(Int, Int)>, stranded: List<(Int, Int)> }

// Only a draft may strand a pair, and then only one whose points are at different positions.
pub fn choose_links<d>(
  tree: SplitTree<d>,
  stretch: F64,
  existing: [Link],
  bars: Bars,
  is_draft: Bool,
) -> Choice {
  claim if succeeds { bars.allow(result.links) }

  at_repeats = link_repeats(tree, existing, bars)

  // Points at one position now have the same routes, and a pair of positions is first ranked as
  // their first points. So from here on, those stand for the others.
  positions = Positions.new(tree)
  var detours = Detours.new(tree.points.size)
  for link in existing {
    (from, to) = (positions.of(link.from), positions.of(link.to))
    if from != to { detours.add(Link.between(tree.points, from, to)) }
  }

  Choice { links, stranded } = link_positions(positions, stretch, bars, is_draft, edit detours)
  Choice { links: at_repeats + links, stranded }
}

fn link_positions<d>(
  positions: Positions<d>,
  stretch: F64,
  bars: Bars,
  is_draft: Bool,
  edit detours: Detours,
) -> Choice {
  claim if succeeds { bars.allow(result.links) }

  var partners = Partners.new(positions), chosen = List<(Int, Int)>()
  var queue = Queue {
    stretch,
    turns: Heap(),
    awaited: List.filled(positions.tree.points.size, none),
  }

  for point in positions.all {
    queue.move_on(positions, edit partners, edit detours, point, point)
  }

  var last_searched: Link? = none, passed_over = List<Link>()
  while queue.turns.pop(is_earlier) is some(Turn { pair, point, partner }) {
    // Once the limit overflows, any route is good enough, for this pair and all that follow.
    limit = limit_for(pair.distance, stretch)
    is_unlimited = limit == F64.infinity()
    if is_unlimited and detours.join_count == positions.all.size - 1 { break }

    // A stand-in's turn is an extra one, and its point has already moved on.
    firsts = Link { from: min(point, partner), to: max(point, partner), distance: pair.distance }
    is_stand_in = pair != firsts
    if not is_stand_in and queue.awaited[point] != partner { continue }

    // Both of its ends may have asked for a pair, and routes have been found since they did.
    if last_searched != pair and not partners.rules_out(positions, point, partner) {
      last_searched = pair
      var route = detours.find(positions.tree.points, firsts.from, firsts.to, limit)
      if route is none and not bars.has(pair.from, pair.to) {
        detours.add(firsts)
        chosen.push((pair.from, pair.to))
        route = pair.distance
      }

      if route is some(length) {
        cost = if is_unlimited { 0.0 } else { length / stretch }
        partners.note_route(positions, firsts, cost, detours.link_count)
      } else if stand_in(positions, bars, point, partner) is some(turn) {
        queue.turns.push(turn, is_earlier)
      } else {
        passed_over.push(pair)
        partners.note_passed_over(positions, pair)
        queue.move_on(positions, edit partners, edit detours, partner, point)
      }
    }

    if not is_stand_in {
      queue.move_on(positions, edit partners, edit detours, point, partner)
    }
  }

  var stranded = List<(Int, Int)>()
  for Link { from, to, distance } in passed_over {
    if detours.find(positions.tree.points, from, to, limit_for(distance, stretch)) is not none {
      continue
    }

    if not is_draft { fail NoDetour { from, to } }

    // It had no stand-in, so every pair with a point at each of these positions is barred.
    for a in positions.members(from) {
      for b in positions.members(to) { stranded.push((a, b)) }
    }
  }

  Choice { links: chosen, stranded }
}

// Gives a position its first turn after the one with `last`, in place of any that it had.
fn Queue.move_on<d>(
  edit self,
  positions: Positions<d>,
  edit partners: Partners,
  edit detours: Detours,
  point: Int,
  last: Int,
) {
  @awaited[point] = partners.next(positions, point, last)
  while @awaited[point] is some(partner) {
    // A pair that has its route already needn't wait, and that route may spare other points a turn.
    pair = Link.between(positions.tree.points, point, partner)
    limit = limit_for(pair.distance, @stretch)
    length = detours.glance(positions.tree.points, pair.from, pair.to, limit) else {
      @turns.push(Turn { pair, point, partner }, is_earlier)
      return
    }

    partners.note_route(positions, pair, length / @stretch, detours.link_count)
    @awaited[point] = partners.next(positions, point, partner)
  }
}

// Other points at a barred pair's positions may be linked instead. They wait for their own turn,
// since a pair that's equally far apart may be ranked before them.
fn stand_in<d>(positions: Positions<d>, bars: Bars, point: Int, partner: Int) -> Turn? {
  (from, to) = try bars.first_allowed(positions.members(point), positions.members(partner))
  Turn { pair: Link.between(positions.tree.points, from, to), point, partner }
}

fn is_earlier(a: Turn, b: Turn) -> Bool { a.pair.ranks_before(b.pair) }

// Joins the points at each position. Only links of length 0 can spare a link there, or be a detour.
fn link_repeats<d>(tree: SplitTree<d>, existing: [Link], bars: Bars) -> List<(Int, Int)> {
  claim if succeeds { bars.allow(result) }

  var joined = UnionFind.new(), chosen = List<(Int, Int)>()
  for link in existing {
    if link.distance == 0.0 { _ = joined.union(link.from, link.to) }
  }

  var cut_off = List<(Int, Int)>()
  for leaf in tree.repeats() {
    members = tree.members(leaf).sorted()
    chosen.extend(link_members(members, bars, edit joined))
    if members.first_where(other => joined.find(other) != joined.find(members[0])) is some(other) {
      cut_off.push((members[0], other))
    }
  }

  if cut_off.min() is some((from, to)) { fail NoDetour { from, to } }
  chosen
}

// Goes through the pairs at one position in ranked order. Without bars, the first point is linked
// to all of the others, and nothing is left for them to try.
fn link_members(members: [Int], bars: Bars, edit joined: UnionFind) -> List<(Int, Int)> {
  claim bars.allow(result)

  var chosen = List<(Int, Int)>(), apart = List<Int>()
  for at, from in members {
    // A point that's joined to the one before it need only try those which that one couldn't reach.
    if at == 0 or joined.find(from) != joined.find(members[at - 1]) {
      apart = copy members[at + 1..]
    }

    for to in apart {
      if not bars.has(from, to) and joined.union(from, to) { chosen.push((from, to)) }
    }

    apart.retain(to => joined.find(to) != joined.find(from))
  }

  chosen
}

// Returns the length of the longest route that's good enough. Floats near zero are so far apart
// that rounding up to the next one could allow a route that's a third too long.
fn limit_for(distance: F64, stretch: F64) -> F64 {
  limit = stretch * distance
  if limit < 1e-307 and limit.ldexp(1074) > stretch * distance.ldexp(1074) {
    limit - least_float
  } else {
    limit
  }
}
