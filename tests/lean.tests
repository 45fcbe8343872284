// The lean network's links, in cases that were worked out by hand.

import allpairs { Cover, Link }
import ./by_hand { box, line_with_repeats, listed }

test "a route that's exactly at the limit is good enough, at any separation" {
  network = box(each(1.0, 6.0)).lean_network(2.5, [])
  expect network.stretch == 2.5 and network.existing_links.is_empty()
  expect listed(network.new_links) == "0-1 (3), 2-3 (3), 0-3 (4)"
}

test "a smaller stretch takes more links" {
  expect listed(box().lean_network(2.0, []).new_links) == "0-1 (3), 2-3 (3), 0-3 (4), 1-2 (4)"
  expect listed(box().lean_network(1.25, []).new_links)
    == "0-1 (3), 2-3 (3), 0-3 (4), 1-2 (4), 0-2 (5), 1-3 (5)"
}

test "an existing link counts once, and can spare shorter ones" {
  network = box().lean_network(2.0, [(2, 0), (0, 2)])
  expect listed(network.existing_links) == "0-2 (5)"
  expect listed(network.new_links) == "0-1 (3), 2-3 (3), 1-3 (5)"
}

test "points at one position are pairs like any others" {
  expect listed(line_with_repeats().lean_network(2.0, []).new_links)
    == "0-2 (0), 0-4 (0), 0-3 (4), 0-1 (5)"

  network = line_with_repeats().lean_network(2.0, [(4, 3)])
  expect listed(network.existing_links) == "3-4 (4)"
  expect listed(network.new_links) == "0-2 (0), 0-4 (0), 0-1 (5)"

  expect listed(line_with_repeats().lean_network(2.0, [(4, 2)]).new_links)
    == "0-2 (0), 0-3 (4), 0-1 (5)"
}

test "a grid only gets diagonals below a stretch of root 2" {
  grid = Cover<2>.new(List.filled_by(900, at => [F64(at % 30), F64(at / 30)]), 1.0)
  sides = grid.lean_network(1.5, []).new_links
  expect sides.size == 1740 and sides.all(link => link.distance == 1.0)

  links = grid.lean_network(1.4, []).new_links
  expect links.size == 3422 and links[..1740] == sides
  expect links[1740..].all(link => link.distance == 2.0.sqrt())

  for stretch in [1.4, 1.5] {
    network = grid.lean_network(stretch, links.map(link => (link.from, link.to)))
    expect network.existing_links == links and network.new_links.is_empty()
  }
}

test "0.0 and -0.0 are one position" {
  expect listed(Cover<1>.new([[1.0], [-0.0], [0.0]], 6.0).lean_network(2.0, []).new_links)
    == "1-2 (0), 0-1 (1)"
}

test "no points, or one, get no links" {
  network = Cover<1>.new(List.filled(each(0, 1), [7.0]), 6.0).lean_network(2.0, [])
  expect network.existing_links.is_empty() and network.new_links.is_empty()
}

test "points whose distance overflows are still linked" {
  expect listed(Cover<1>.new([[-1e308], [1e308]], 6.0).lean_network(2.0, []).new_links)
    == "0-1 (Infinity)"
}

test "a limit near zero isn't rounded up" {
  // The existing links give 0 and 1 a route of 3 units, where the limit is 2.75.
  cover = Cover<1>.new([[0.0], [5e-324], [1e-323]], 6.0)
  expect cover.lean_network(2.75, [(0, 2), (1, 2)]).new_links
    == [Link { from: 0, to: 1, distance: 5e-324 }]
  expect cover.lean_network(3.0, [(0, 2), (1, 2)]).new_links.is_empty()
}

test "a stretch that isn't finite and above 1 is refused, before any link" {
  stretch = each(1.0, 0.5, -2.0, F64.infinity(), F64.nan())
  for existing in [List<(Int, Int)>(), [(2, 2)]] {
    _ = box().lean_network(stretch, existing) catch problem {
      expect problem is :bad_stretch(given) and given.bits() == stretch.bits()
      continue
    }

    panic("the stretch was accepted")
  }
}

test "the first link that doesn't join two points is refused" {
  expect box().lean_network(2.0, [(0, 4)]) fails :bad_link(0, 4)
  expect box().lean_network(2.0, [(4, 0)]) fails :bad_link(4, 0)
  expect box().lean_network(2.0, [(-1, 0)]) fails :bad_link(-1, 0)
  expect box().lean_network(2.0, [(2, 2)]) fails :bad_link(2, 2)
  expect box().lean_network(2.0, [(0, 1), (2, 2), (0, 4)]) fails :bad_link(2, 2)
}
