// Chooses the new links of a lean network, which textbooks call the greedy spanner.
//
// There are too many pairs to rank them all. So each position waits in a queue with just its next
// partner, and skips those that its known routes rule out. That leaves a few searches for each.

import graph { UnionFind }
import ./allpairs { Link }
import ./detours { Detours }
import ./geometry { least_float }
import ./partners { Partners }
import ./split_tree { SplitTree }

data Turn { pair: Link, point: Int, partner: Int }

// Returns the ends of each new link, in no particular order.
pub fn choose_links<d>(tree: SplitTree<d>, stretch: F64, existing: [Link]) -> List<(Int, Int)> {
  firsts = firsts_at_positions(tree)
  var chosen = link_repeats(firsts, existing)

  // Points at one position now have the same routes, and a pair of positions is first ranked as
  // their first points. So from here on, those stand for the others.
  var detours = Detours.new(firsts.size)
  for link in existing {
    (from, to) = (firsts[link.from], firsts[link.to])
    if from != to { detours.add(link_for(tree.points, from, to)) }
  }

  positions = List.filled_by(firsts.size, index => index).filter(index => firsts[index] == index)
  chosen + link_positions(tree, stretch, positions, edit detours)
}

fn link_positions<d>(
  tree: SplitTree<d>,
  stretch: F64,
  positions: [Int],
  edit detours: Detours,
) -> List<(Int, Int)> {
  var partners = Partners.new(tree), turns = Heap<Turn>(), chosen = List<(Int, Int)>()
  for point in positions {
    if turn_after(tree, partners, point, point) is some(turn) { turns.push(turn, is_earlier) }
  }

  var last_searched: Link? = none
  while turns.pop(is_earlier) is some(Turn { pair, point, partner }) {
    // Once the limit overflows, any route is good enough, for this pair and all that follow.
    limit = limit_for(pair.distance, stretch)
    is_unlimited = limit == F64.infinity()
    if is_unlimited and detours.join_count == positions.size - 1 { break }

    // Both of its ends may have asked for a pair, and routes have been found since they did.
    if last_searched != pair and not partners.rules_out(tree, point, partner) {
      last_searched = pair
      length = detours.find(tree.points, pair.from, pair.to, limit) else {
        detours.add(pair)
        chosen.push((pair.from, pair.to))
        pair.distance
      }

      partners.note_route(tree, pair, if is_unlimited { 0.0 } else { length / stretch })
    }

    if turn_after(tree, partners, point, partner) is some(turn) { turns.push(turn, is_earlier) }
  }

  chosen
}

fn turn_after<d>(tree: SplitTree<d>, partners: Partners, point: Int, last: Int) -> Turn? {
  partner = try partners.next(tree, point, last)
  Turn { pair: link_for(tree.points, point, partner), point, partner }
}

fn is_earlier(a: Turn, b: Turn) -> Bool { ranks_before(a.pair, b.pair) }

pub fn link_for<d>(points: [[F64; d]], a: Int, b: Int) -> Link {
  (from, to) = (min(a, b), max(a, b))
  Link { from, to, distance: geometry.distance(points[from], points[to]) }
}

pub fn ranks_before(a: Link, b: Link) -> Bool {
  if a.distance != b.distance { return a.distance < b.distance }
  if a.from != b.from { a.from < b.from } else { a.to < b.to }
}

// Returns, for each point, the lowest index of any at its position.
fn firsts_at_positions<d>(tree: SplitTree<d>) -> List<Int> {
  var firsts = List.filled_by(tree.points.size, index => index)
  for leaf in tree.repeats() {
    first = tree.members(leaf).min() else panic("a leaf has no points")
    for index in tree.members(leaf) { firsts[index] = first }
  }

  firsts
}

// Links each position's first point to the others there. Only links of length 0 can spare one.
fn link_repeats(firsts: [Int], existing: [Link]) -> List<(Int, Int)> {
  var joined = UnionFind.new(), chosen = List<(Int, Int)>()
  for link in existing {
    if link.distance == 0.0 { _ = joined.union(link.from, link.to) }
  }

  for index, first in firsts {
    if joined.union(first, index) { chosen.push((first, index)) }
  }

  chosen
}

// Returns the length of the longest route that's good enough. Floats near zero are so far apart
// that rounding up to the next one could allow a route that's a third too long.
fn limit_for(distance: F64, stretch: F64) -> F64 {
  limit = stretch * distance
  if limit < 1e-307 and limit.ldexp(1074) > stretch * distance.ldexp(1074) {
    limit - least_float
  } else {
    limit
  }
}
