part of allpairs

// One core makes this many links at a time.
const links_per_job = 1 << 17

const roots_at_once = 64

// Two-way links between the points. The shortest route between any two points is at most `stretch`
// times as long as the straight line between them.
pub data Network { links: List<Link>, stretch: F64 }

// The point that a cluster's links end at.
data Hub<d> { point: [F64; d], index: Int }

// Returns a network with one link for each cluster pair, and one of length 0 for each repeat of a
// position. Its stretch is (separation + 2) / (separation - 2), so the separation has to be above
// 2. To start from a stretch, use `separation_for_stretch`.
pub fn Cover.network<d>(self) -> Network fails Problem {
  if @separation <= 2.0 { fail :separation_too_small_for_network(@separation) }

  // With the points in the tree's order, each cluster's are side by side.
  placed = parallel.map(@tree.order, index => @tree.points[index])
  hubs = parallel.map(@tree.nodes, node => {
    slot = node.start + find_hub(placed[node.start..node.end], node)
    Hub { point: placed[slot], index: @tree.order[slot] }
  })

  repeat_count = @repeats.sum(leaf => @tree.nodes[leaf].point_count() - 1)
  var links = List.filled(@pairs.size + repeat_count, Link { from: 0, to: 0, distance: 0.0 })
  links[..@pairs.size].parallel_chunks(links_per_job, (start, edit chunk) => {
    link_pairs(hubs, @pairs[start..start + chunk.size], edit chunk)
  })

  // A leaf's hub is its first point.
  var next = @pairs.size
  for leaf in @repeats {
    for index in @tree.members(leaf)[1..] {
      links[next] = @link(hubs[leaf].index, index)
      next += 1
    }
  }

  Network { links, stretch: stretch_at(@separation) }
}

// Returns a separation whose network promises this stretch or a smaller one. A stretch of 1.5
// allows routes that are half again as long as the straight line.
pub fn separation_for_stretch(stretch: F64) -> F64 fails Problem {
  if not (stretch > 1.0) { fail :bad_stretch(stretch) }

  // Rounding may leave the formula's answer a float or two short.
  var separation = 2.0 + 4.0 / (stretch - 1.0)
  while separation <= 2.0 or stretch_at(separation) > stretch { separation = next_up(separation) }
  separation
}

// Returns which of a cluster's points is its hub. Any of them would keep the promise, but the one
// nearest its center makes for shorter detours. If several are as near, it's the first.
fn find_hub<d>(points: [[F64; d]], node: Node<d>) -> Size {
  if node.is_leaf() { return 0 }

  center = node.bounds.center()
  var least = F64.infinity()
  for point in points {
    least = geometry.smaller(geometry.plain_square(point, center), least)
  }

  // Squares that differ a little can have the same root, so only those near the least need theirs.
  hub = if geometry.is_plain(least.sqrt()) {
    points.find_where(point => {
      geometry.plain_square(point, center) <= 1.000001 * least
        and distance(point, center) == least.sqrt()
    })
  } else {
    points.find_min_by(point => distance(point, center))
  }

  hub else panic("a cluster has no hub")
}

fn link_between<d>(a: Hub<d>, b: Hub<d>) -> Link {
  Link {
    from: min(a.index, b.index),
    to: max(a.index, b.index),
    distance: distance(a.point, b.point),
  }
}

// Gives each pair the link that `link_between` would, but takes the roots in vector lanes.
simd fn link_pairs<d>(hubs: [Hub<d>], pairs: [NodePair], edit links: [Link]) {
  require links.size == pairs.size

  var lengths = [0.0; roots_at_once], done: Size = 0
  while done + roots_at_once <= pairs.size {
    own_pairs = pairs[done..done + roots_at_once]
    edit own_links = links[done..done + roots_at_once]
    for k, pair in own_pairs {
      (a, b) = (hubs[pair.left], hubs[pair.right])
      lengths[k] = geometry.plain_square(a.point, b.point)
      own_links[k].from = min(a.index, b.index)
      own_links[k].to = max(a.index, b.index)
    }

    var plain_count = 0
    for k in 0..roots_at_once { lengths[k] = lengths[k].sqrt() }
    for k in 0..roots_at_once { plain_count += Int(geometry.is_plain(lengths[k])) }
    if plain_count < roots_at_once { break }

    for k in 0..roots_at_once { own_links[k].distance = lengths[k] }
    done += roots_at_once
  }

  for at in done..pairs.size {
    links[at] = link_between(hubs[pairs[at].left], hubs[pairs[at].right])
  }
}

// Take two points at distance D, and the pair that represents them, whose clusters are less than
// D / s wide. A route can go from one point to its hub, over the link, and on to the other point.
// The link is at most D + 2D / s long. Each end spans less than D / s, so by induction on distance,
// its route is at most t * D / s long. The total is at most t * D when t = 1 + 4 / (s - 2).
fn stretch_at(separation: F64) -> F64 {
  detour = 4.0 / (separation - 2.0)
  stretch = 1.0 + detour

  // Rounding down would promise too much.
  if stretch - 1.0 < detour { next_up(stretch) } else { stretch }
}

fn next_up(x: F64) -> F64 { x.nextafter(F64.infinity()) }
