part of allpairs

// Two-way links between the points. The shortest route between any two points is at most `stretch`
// times as long as the straight line between them.
pub data Network { links: List<Link>, stretch: F64 }

// Returns a network with one link for each cluster pair, and one of length 0 for each repeat of a
// position. Its stretch is (separation + 2) / (separation - 2), so the separation has to be above
// 2. To start from a stretch, use `separation_for_stretch`.
pub fn Cover.network<d>(self) -> Network fails Problem {
  if @separation <= 2.0 { fail :separation_too_small_for_network(@separation) }

  hubs = List.filled_by(@tree.nodes.size, id => @hub(NodeId(id)))
  var links = @pairs.map(pair => @link(hubs[pair.left], hubs[pair.right]))
  for leaf in @repeats {
    for index in @tree.members(leaf) {
      if index != hubs[leaf] { links.push(@link(hubs[leaf], index)) }
    }
  }

  Network { links, stretch: stretch_at(@separation) }
}

// Returns a separation whose network promises this stretch or a smaller one. A stretch of 1.5
// allows routes that are half again as long as the straight line.
pub fn separation_for_stretch(stretch: F64) -> F64 fails Problem {
  if not (stretch > 1.0) { fail :bad_stretch(stretch) }

  // Rounding may leave the formula's answer a float or two short.
  var separation = 2.0 + 4.0 / (stretch - 1.0)
  while separation <= 2.0 or stretch_at(separation) > stretch { separation = next_up(separation) }
  separation
}

// Returns the point that a cluster's links end at. Any of its points would keep the promise, but
// the one nearest its center makes for shorter detours.
fn Cover.hub<d>(self, id: NodeId) -> Int {
  center = @tree.nodes[id].bounds.center()
  @tree.members(id).min_by(index => distance(@tree.points[index], center))
    else panic("a cluster has no points")
}

// Take two points at distance D, and the pair that represents them, whose clusters are less than
// D / s wide. A route can go from one point to its hub, over the link, and on to the other point.
// The link is at most D + 2D / s long. Each end spans less than D / s, so by induction on distance,
// its route is at most t * D / s long. The total is at most t * D when t = 1 + 4 / (s - 2).
fn stretch_at(separation: F64) -> F64 {
  detour = 4.0 / (separation - 2.0)
  stretch = 1.0 + detour

  // Rounding down would promise too much.
  if stretch - 1.0 < detour { next_up(stretch) } else { stretch }
}

fn next_up(x: F64) -> F64 { x.nextafter(F64.infinity()) }
