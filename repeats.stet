// Joins the points at each position, for a lean network. Their pairs are ranked before all others,
// and only links of length 0 can spare a link there, or be a detour.

import graph { UnionFind }
import ./allpairs { Link }
import ./bars { Bars }
import ./split_tree { SplitTree }

// Returns the ends of the new links. It fails if the bars leave two such points with no route.
pub fn link_repeats<d>(tree: SplitTree<d>, existing: [Link], bars: Bars) -> List<(Int, Int)> {
  claim if succeeds { bars.allow(result) }

  var joined = UnionFind.new(), chosen = List<(Int, Int)>()
  for link in existing {
    if link.distance == 0.0 { _ = joined.union(link.from, link.to) }
  }

  var cut_off = List<(Int, Int)>()
  for leaf in tree.repeats() {
    members = tree.members(leaf).sorted()
    chosen.extend(link_members(members, bars, edit joined))
    if members.first_where(other => joined.find(other) != joined.find(members[0])) is some(other) {
      cut_off.push((members[0], other))
    }
  }

  if cut_off.min() is some(pair) { fail bars.refusal_for(pair) }
  chosen
}

// Goes through the pairs at one position in ranked order. Without bars, the first point is linked
// to all of the others, and nothing is left for them to try.
fn link_members(members: [Int], bars: Bars, edit joined: UnionFind) -> List<(Int, Int)> {
  claim bars.allow(result)

  var chosen = List<(Int, Int)>(), apart = List<Int>()
  for at, from in members {
    // A point that's joined to the one before it need only try those which that one couldn't reach.
    if at == 0 or joined.find(from) != joined.find(members[at - 1]) {
      apart = copy members[at + 1..]
    }

    for to in apart {
      if not bars.has(from, to) and joined.union(from, to) { chosen.push((from, to)) }
    }

    apart.retain(to => joined.find(to) != joined.find(from))
  }

  chosen
}
