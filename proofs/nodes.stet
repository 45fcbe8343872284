// What follows about a finished tree's nodes.

part of split_tree

pub proof fn node_is_valid<d>(tree: SplitTree<d>, id: Int) {
  require 0 <= id < tree.nodes.size

  spec node = tree.nodes[id]
  claim is_sound(tree.points, tree.order, node),
    is_finished(tree.nodes, id),
    is_numbered(tree.nodes, id)
}

// The same for a node's numbers alone, which is all that most proofs need.
pub proof fn node_is_numbered<d>(tree: SplitTree<d>, id: Int) {
  require 0 <= id < tree.nodes.size

  spec node = tree.nodes[id]
  claim node.start < node.end <= tree.order.size, 2 * node.start <= id < 2 * node.end
  claim if not node.is_leaf() {
    node.first_half + 1 < tree.nodes.size
      and tree.nodes[node.first_half].start == node.start
      and node.start < tree.nodes[node.first_half].end < node.end
      and tree.nodes[node.first_half].end == tree.nodes[node.first_half + 1].start
      and tree.nodes[node.first_half + 1].end == node.end
      and node.first_half + 1 == 2 * tree.nodes[node.first_half].end
  }
}

pub proof fn only_a_leaf_has_no_width<d>(tree: SplitTree<d>, id: Int) {
  require 0 <= id < tree.nodes.size

  spec node = tree.nodes[id]
  claim node.bounds.is_valid(), 0.0 <= node.width, node.is_leaf() == (node.width == 0.0)

  (first, last) = (tree.point(node.start), tree.point(node.end - 1))
  geometry.width_is_a_length(node.bounds, first)
  if not node.is_leaf() {
    halves_differ(tree, id, node.start, node.end - 1)
    geometry.boxes_bound_distance(node.bounds, node.bounds, first, last)
    geometry.distance_is_positive(first, last)
  }
}

pub proof fn box_is_moderate<d>(tree: SplitTree<d>, id: Int) {
  require 0 <= id < tree.nodes.size, every point in tree.points { geometry.is_moderate(point) }
  claim tree.nodes[id].bounds.is_moderate()

  node_is_valid(tree, id)
  prove is_snug(tree.points, tree.order, tree.nodes[id])
}

pub proof fn halves_differ<d>(tree: SplitTree<d>, id: Int, i: Int, j: Int) {
  require 0 <= id < tree.nodes.size, not tree.nodes[id].is_leaf()

  spec node = tree.nodes[id]

  require node.start <= i, 2 * i < node.first_half < 2 * j, j < node.end

  claim tree.point(i) != tree.point(j)

  node_is_valid(tree, id)
  node_is_valid(tree, node.first_half)
  node_is_valid(tree, node.first_half + 1)
}

pub proof fn leaf_is_one_position<d>(tree: SplitTree<d>, id: NodeId, i: Int, j: Int) {
  require tree.has_slot(id, i), tree.has_slot(id, j), tree.nodes[id].is_leaf()
  claim tree.point(i) == tree.point(j)

  node_is_valid(tree, id)
}

// Returns the leaf below this node that has two slots at one position.
spec fn leaf_with<d>(tree: SplitTree<d>, id: NodeId, i: Int, j: Int) -> NodeId {
  require i < j, tree.has_slot(id, i), tree.has_slot(id, j), tree.point(i) == tree.point(j)
  decreases tree.nodes[id].end - tree.nodes[id].start
  claim tree.has_slot(result, i) and tree.has_slot(result, j) and tree.nodes[result].is_leaf()

  node = tree.nodes[id]
  if node.is_leaf() { return id }

  proof node_is_numbered(tree, id)
  proof if 2 * i < node.first_half < 2 * j { halves_differ(tree, id, i, j) }
  leaf_with(
    tree,
    if 2 * j < node.first_half { node.first_half } else { NodeId(node.first_half + 1) },
    i,
    j,
  )
}

spec fn is_first_copy<d>(tree: SplitTree<d>, id: Int) -> Bool {
  0 <= id < tree.nodes.size
    and id == 2 * tree.nodes[id].start + 1
    and id < 2 * tree.nodes[id].end - 1
}

// These are the first copies of the leaves that begin before the slot `end`.
spec fn are_first_copies<d>(tree: SplitTree<d>, leaves: [NodeId], end: Int) -> Bool {
  every id: NodeId {
    leaves.count(leaf => leaf == id) == Int(id < 2 * end and is_first_copy(tree, id))
  }
}

proof fn first_copies_are_repeats<d>(tree: SplitTree<d>, leaves: [NodeId]) {
  require are_first_copies(tree, leaves, tree.nodes.size / 2)
  claim are_repeats(tree, leaves)

  prove every id in leaves { is_first_copy(tree, id) and is_repeat(tree, id) }

  prove every j in 0..tree.order.size {
    every i in 0..j {
      leaves.count(id => tree.has_slot(id, i) and tree.has_slot(id, j))
        == Int(tree.point(i) == tree.point(j))
    }
  } by {
    if tree.point(i) == tree.point(j) {
      leaf = leaf_with(tree, 0, i, j)
      first = NodeId(2 * tree.nodes[leaf].start + 1)
      prove identical(tree.nodes[first], tree.nodes[leaf])
      prove every id in leaves {
        (tree.has_slot(id, i) and tree.has_slot(id, j)) == (id == first)
      } by {
        node_is_valid(tree, id)
      }
    } else {
      prove every id in leaves { not (tree.has_slot(id, i) and tree.has_slot(id, j)) } by {
        leaf_is_one_position(tree, id, i, j)
      }
    }
  }
}
