part of split_tree

// What's true while the tree is built. The first `done` nodes are finished, and the rest are
// waiting.
spec fn is_growing<d>(points: [[F64; d]], order: [Int], nodes: [Node<d>], done: Int) -> Bool {
  0 <= done <= nodes.size
    and has_root(nodes, order.size)
    and (every id in 0..nodes.size { is_sound(points, order, nodes[id]) })
    and (every id in 0..done { is_finished(nodes, id) })
    and (every id in done..nodes.size { nodes[id].halves is none })
    and is_nested(nodes, done)
}

// A waiting node only overlaps finished ones, and lies wholly inside those. So shuffling its slots
// moves no point out of any node.
spec fn is_nested<d>(nodes: [Node<d>], done: Int) -> Bool {
  every waiting in max(done, 0)..nodes.size {
    every other in 0..nodes.size {
      other == waiting
        or nodes[other].end <= nodes[waiting].start
        or nodes[waiting].end <= nodes[other].start
        or (other < done
          and nodes[other].start <= nodes[waiting].start
          and nodes[waiting].end <= nodes[other].end)
    }
  }
}

spec fn is_shuffled_within(before: [Int], after: [Int], start: Int, end: Int) -> Bool {
  after.size == before.size
    and 0 <= start <= end <= before.size
    and (every slot in 0..after.size { start <= slot < end or after[slot] == before[slot] })
    and every slot in start..end {
      any source in start..end { after[slot] == before[source] }
    }
}

// Each face of the box touches one of the points.
spec fn is_tight<d>(
  points: [[F64; d]],
  order: [Int],
  start: Int,
  end: Int,
  bounds: Bounds<d>,
) -> Bool {
  every axis in 0..d {
    (any slot in start..end {
      identical(point_at(points, order, slot)[axis], bounds.low[axis])
    })
      and any slot in start..end {
        identical(point_at(points, order, slot)[axis], bounds.high[axis])
      }
  }
}

proof fn split_keeps_growing<d>(
  points: [[F64; d]],
  old_order: [Int],
  order: [Int],
  old_nodes: [Node<d>],
  nodes: [Node<d>],
  at: Int,
) {
  spec size = old_nodes.size

  require at < size, nodes.size == size + 2, is_growing(points, old_order, old_nodes, at)
  require is_shuffled_within(old_order, order, old_nodes[at].start, old_nodes[at].end)
  require every id in 0..size { id == at or identical(nodes[id], old_nodes[id]) }
  require identical(nodes[at], Node { ..old_nodes[at], halves: nodes[at].halves })
  require nodes[at].halves is some((left, right)) and left == size and right == size + 1
  require are_halves(nodes[at], nodes[size], nodes[size + 1])
  require is_sound(points, order, nodes[size]), nodes[size].halves is none
  require is_sound(points, order, nodes[size + 1]), nodes[size + 1].halves is none

  claim is_growing(points, order, nodes, at + 1)

  prove every id in 0..size { is_sound(points, order, old_nodes[id]) } by {
    shuffle_keeps_sound(
      points,
      old_order,
      order,
      old_nodes[id],
      old_nodes[at].start,
      old_nodes[at].end,
    )
  }
}

proof fn shuffle_keeps_sound<d>(
  points: [[F64; d]],
  before: [Int],
  after: [Int],
  node: Node<d>,
  start: Int,
  end: Int,
) {
  require is_sound(points, before, node), is_shuffled_within(before, after, start, end)
  require node.end <= start or end <= node.start or (node.start <= start and end <= node.end)
  claim is_sound(points, after, node)
}
