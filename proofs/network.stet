// Why the links that `network` makes are those that the routes need.

part of allpairs

// This promises the least stretch above 1 that an F64 has.
const ample_separation = 1e20

spec fn is_hub<d>(tree: SplitTree<d>, node: Node<d>, hub: Hub<d>) -> Bool {
  any slot in node.start..node.end {
    slot < tree.order.size
      and hub.index == tree.order[slot]
      and identical(hub.point, tree.point(slot))
  }
}

spec fn has_ends_in_order(link: Link, a: Int, b: Int) -> Bool {
  link.from == min(a, b) and link.to == max(a, b)
}

spec fn is_link_for<d>(hubs: [Hub<d>], pair: NodePair, link: Link) -> Bool {
  pair.left < hubs.size
    and pair.right < hubs.size
    and has_ends_in_order(link, hubs[pair.left].index, hubs[pair.right].index)
    and identical(link.distance, distance(hubs[pair.left].point, hubs[pair.right].point))
}

spec fn has_link(links: [Link], a: Int, b: Int) -> Bool {
  any link in links { has_ends(link, a, b) }
}

// A link joins the leaf's first point to each of its others.
spec fn is_linked<d>(tree: SplitTree<d>, links: [Link], leaf: NodeId) -> Bool {
  leaf < tree.nodes.size and every slot in tree.nodes[leaf].start + 1..tree.nodes[leaf].end {
    slot < tree.order.size and has_link(links, tree.order[tree.nodes[leaf].start], tree.order[slot])
  }
}

spec fn is_network<d>(cover: Cover<d>, links: [Link]) -> Bool {
  opaque

  cover.pairs.size <= links.size
    and (every link in links { is_link(cover.tree.points, link) })
    and (every at in 0..cover.pairs.size {
      represents(cover.pair(at), links[at].from, links[at].to)
    })
    and every leaf in cover.repeats { is_linked(cover.tree, links, leaf) }
}

spec fn copies_in<d>(tree: SplitTree<d>, leaves: [NodeId]) -> Int {
  leaves.sum(leaf => if leaf < tree.nodes.size {
    max(tree.nodes[leaf].end - tree.nodes[leaf].start - 1, 0)
  } else {
    0
  })
}

proof fn one_more_leaf<d>(cover: Cover<d>, at: Int) {
  spec (tree, leaves) = (cover.tree, cover.repeats)

  require 0 <= at < leaves.size

  claim split_tree.is_repeat(tree, leaves[at])
  claim copies_in(tree, leaves[..at + 1])
    == copies_in(tree, leaves[..at]) + tree.nodes[leaves[at]].point_count() - 1
  claim copies_in(tree, leaves[..at + 1]) <= copies_in(tree, leaves) <= 1 << 61

  few_are_repeated(cover)
  fewer_copies_than_pairs(tree, leaves)
}

proof fn fewer_copies_than_pairs<d>(tree: SplitTree<d>, leaves: [NodeId]) {
  claim copies_in(tree, leaves) <= repeated_in(tree, leaves)

  if leaves.last() is some(leaf) { fewer_copies_than_pairs(tree, leaves[..leaves.size - 1]) }
}

proof fn copy_is_a_link<d>(cover: Cover<d>, leaf: NodeId, at: Int) {
  spec node = cover.tree.nodes[leaf]

  require split_tree.is_repeat(cover.tree, leaf),
    0 < at < node.end - node.start,
    node.end <= cover.tree.order.size

  spec (a, b) = (cover.tree.order[node.start], cover.tree.order[node.start + at])
  claim 0 <= a < cover.tree.points.size, 0 <= b < cover.tree.points.size
  claim is_link(cover.tree.points, cover.link(a, b)) and cover.link(a, b).distance == 0.0

  geometry.distance_at_one_position(
    node.bounds,
    cover.tree.point(node.start),
    cover.tree.point(node.start + at),
  )
}

proof fn stay_linked<d>(tree: SplitTree<d>, first: [Link], second: [Link], leaves: [NodeId]) {
  require every leaf in leaves {
    is_linked(tree, first, leaf) or is_linked(tree, second, leaf)
  }

  claim every leaf in leaves { is_linked(tree, first + second, leaf) }
}

proof fn hubs_link_clusters<d>(cover: Cover<d>, hubs: [Hub<d>], links: [Link]) {
  spec tree = cover.tree

  require hubs.size == tree.nodes.size, every id, hub in hubs { is_hub(tree, tree.nodes[id], hub) }
  require links.size == cover.pairs.size,
    every at, pair in cover.pairs { is_link_for(hubs, pair, links[at]) }

  claim every at, link in links {
    is_link(tree.points, link) and represents(cover.pair(at), link.from, link.to)
  } by {
    pair = cover.pairs[at]
    hubs_link_a_pair(cover, at, hubs[pair.left], hubs[pair.right], link)
  }
}

proof fn hubs_link_a_pair<d>(cover: Cover<d>, at: Int, a: Hub<d>, b: Hub<d>, link: Link) {
  spec (tree, pair) = (cover.tree, cover.pairs[at])

  require 0 <= at < cover.pairs.size,
    is_hub(tree, tree.nodes[pair.left], a),
    is_hub(tree, tree.nodes[pair.right], b)
  require has_ends_in_order(link, a.index, b.index),
    identical(link.distance, distance(a.point, b.point))

  claim is_link(tree.points, link) and represents(cover.pair(at), link.from, link.to)

  (i, j) = (slot_of(tree, a.index), slot_of(tree, b.index))
  slots_make_a_link(cover, i, j)
}

proof fn links_make_a_network<d>(cover: Cover<d>, links: [Link]) {
  spec (across, others) = (links[..cover.pairs.size], links[cover.pairs.size..])

  require cover.pairs.size <= links.size
  require every at, link in across {
    is_link(cover.tree.points, link) and represents(cover.pair(at), link.from, link.to)
  }

  require every link in others { is_link(cover.tree.points, link) }
  require every leaf in cover.repeats { is_linked(cover.tree, others, leaf) }

  claim is_network(cover, links)
}

proof fn margin_is_above(square: F64) {
  require square.sqrt() > 0.0, square.sqrt().is_finite()
  claim square <= 1.000001 * square
}

proof fn formula_is_in_range(stretch: F64) {
  require stretch > 1.0
  claim 2.0 <= 2.0 + 4.0 / (stretch - 1.0) <= ample_separation

  prove stretch - 1.0 >= F64.epsilon()
}

proof fn ample_is_enough(separation: F64, stretch: F64) {
  require 2.0 <= separation <= ample_separation,
    stretch > 1.0,
    separation <= 2.0 or stretch_at(separation) > stretch
  claim separation < next_up(separation) <= ample_separation
  claim separation.bits() < next_up(separation).bits() <= ample_separation.bits()

  prove stretch_at(ample_separation) == next_up(1.0) <= stretch
}
