// Chooses the new links of a lean network, which textbooks call the greedy spanner.

import graph { UnionFind }
import ./allpairs { Link }
import ./detours { Detours }
import ./geometry { least_float }
import ./split_tree { SplitTree }

// Returns the ends of each new link, in no particular order.
pub fn choose_links<d>(tree: SplitTree<d>, stretch: F64, existing: [Link]) -> List<(Int, Int)> {
  firsts = firsts_at_positions(tree)
  var chosen = link_repeats(firsts, existing)

  // Points at one position now have the same routes, and a pair of positions is first ranked as
  // their first points. So from here on, those stand for the others.
  var detours = Detours.new(firsts.size)
  for link in existing {
    (from, to) = (firsts[link.from], firsts[link.to])
    if from != to { detours.add(link_for(tree.points, from, to)) }
  }

  var pairs = List<Link>()
  for to in 0..firsts.size {
    for from in 0..to {
      if firsts[from] == from and firsts[to] == to { pairs.push(link_for(tree.points, from, to)) }
    }
  }

  pairs.sort_with(ranks_before)
  for pair in pairs {
    if detours.find(tree.points, pair.from, pair.to, limit_for(pair.distance, stretch)) is none {
      detours.add(pair)
      chosen.push((pair.from, pair.to))
    }
  }

  chosen
}

pub fn link_for<d>(points: [[F64; d]], a: Int, b: Int) -> Link {
  (from, to) = (min(a, b), max(a, b))
  Link { from, to, distance: geometry.distance(points[from], points[to]) }
}

pub fn ranks_before(a: Link, b: Link) -> Bool {
  if a.distance != b.distance { return a.distance < b.distance }
  if a.from != b.from { a.from < b.from } else { a.to < b.to }
}

// Returns, for each point, the lowest index of any at its position.
fn firsts_at_positions<d>(tree: SplitTree<d>) -> List<Int> {
  var firsts = List.filled_by(tree.points.size, index => index)
  for leaf in tree.repeats() {
    first = tree.members(leaf).min() else panic("a leaf has no points")
    for index in tree.members(leaf) { firsts[index] = first }
  }

  firsts
}

// Links each position's first point to the others there. Only links of length 0 can spare one.
fn link_repeats(firsts: [Int], existing: [Link]) -> List<(Int, Int)> {
  var joined = UnionFind.new(), chosen = List<(Int, Int)>()
  for link in existing {
    if link.distance == 0.0 { _ = joined.union(link.from, link.to) }
  }

  for index, first in firsts {
    if joined.union(first, index) { chosen.push((first, index)) }
  }

  chosen
}

// Returns the length of the longest route that's good enough. Floats near zero are so far apart
// that rounding up to the next one could allow a route that's a third too long.
fn limit_for(distance: F64, stretch: F64) -> F64 {
  limit = stretch * distance
  if limit < 1e-310 and limit.ldexp(1074) > stretch * distance.ldexp(1074) {
    limit - least_float
  } else {
    limit
  }
}
