// The pairs of positions that were *passed over*: each needed a link at its turn, and couldn't have
// one.

import ./allpairs { Link }
import ./positions { Positions }
import ./split_tree { Node }

pub type PassedOver {
  // In the order of their turns.
  pub readonly pairs: List<Link>,
  // For each end of a pair, where the other ends of its pairs are in the tree's order. These slots
  // are sorted.
  slots: Map<Int, List<u32>>,
}

pub fn PassedOver.new() -> PassedOver { PassedOver { pairs: [], slots: Map() } }

pub fn PassedOver.add<d>(edit self, positions: Positions<d>, pair: Link) {
  @pairs.push(pair)
  for (from, to) in [(pair.from, pair.to), (pair.to, pair.from)] {
    slot = positions.leaf(to).start
    edit slots = @slots.get_or_insert(from, [])
    slots.insert(slots.partition_point(other => other < slot), slot)
  }
}

pub fn PassedOver.has_end(self, position: Int) -> Bool { @slots.has(position) }

// Whether it has a position's pair with any in a node.
pub fn PassedOver.has_pair<d>(self, position: Int, node: Node<d>) -> Bool {
  slots = @slots.get(position) else return false
  slots.get(slots.partition_point(slot => slot < node.start)) is some(slot) and slot < node.end
}
