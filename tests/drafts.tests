// Drafts, in cases that were worked out by hand.

import allpairs { Cover, Link, ShortestRoute }
import ./by_hand { box, line_with_repeats, listed }

test "a draft shows the plan that was refused" {
  expect box().lean_network_with_bars(2.0, [], [(3, 0)]) fails :no_detour(3, 0)

  draft = box().lean_draft(2.0, [], [(3, 0)])
  expect listed(draft.new_links) == "0-1 (3), 2-3 (3), 1-2 (4)"
  expect draft.stranded_pairs == [(3, 0)]
}

test "it lists each stranded pair once, in ranked order, as it was first written" {
  draft = box().lean_draft(1.5, [], [(2, 1), (3, 0), (0, 3)])
  expect listed(draft.new_links) == "0-1 (3), 2-3 (3), 0-2 (5), 1-3 (5)"
  expect draft.stranded_pairs == [(3, 0), (2, 1)]
}

test "it lists the pairs of every point at a position" {
  draft = Cover<1>.new([[0.0], [0.0], [4.0], [9.0]], 1.0).lean_draft(2.0, [], [(2, 1), (0, 2)])
  expect listed(draft.new_links) == "0-1 (0), 2-3 (5), 0-3 (9)"
  expect draft.stranded_pairs == [(0, 2), (2, 1)]
}

test "it may leave points with no route at all" {
  draft = Cover<1>.new([[0.0], [3.0]], 1.0).lean_draft(each(2.0, F64.max_value()), [], [(1, 0)])
  expect draft.new_links.is_empty() and draft.stranded_pairs == [(1, 0)]
}

test "it doesn't list a pair whose detour is existing links, or is ranked after it" {
  draft = box().lean_draft(2.0, [(2, 0)], [(3, 0)])
  expect listed(draft.new_links) == "0-1 (3), 2-3 (3), 1-3 (5)" and draft.stranded_pairs.is_empty()

  draft_of_two = box().lean_draft(2.0, [], [(3, 0), (1, 2)])
  expect listed(draft_of_two.new_links) == "0-1 (3), 2-3 (3), 0-2 (5), 1-3 (5)"
  expect draft_of_two.stranded_pairs.is_empty()
}

test "there's no draft if points at one position have no route of length 0" {
  expect line_with_repeats().lean_draft(2.0, [], [(4, 2), (4, 0)]) fails :no_detour(4, 0)
}

test "a draft refuses the same wrong input as a lean network" {
  expect box().lean_draft(2.0, [], [(3, 0), (2, 2), (0, 4)]) fails :bad_pair(2, 2)
  expect box().lean_draft(2.0, [(1, 1)], [(2, 2)]) fails :bad_link(1, 1)
  expect box().lean_draft(1.0, [(1, 1)], [(2, 2)]) fails :bad_stretch(_)
}

test "it doesn't list a barred pair that has an existing link" {
  pairs = [(3, 0), (2, 1)]
  draft = box().lean_draft(1.5, pairs, pairs)
  expect listed(draft.new_links) == "0-1 (3), 2-3 (3)" and draft.stranded_pairs.is_empty()
  expect box().lean_network_with_bars(1.5, pairs, pairs).new_links == draft.new_links
}

test "with no bars, it has the lean network's links and lists no pair" {
  draft = box().lean_draft(2.5, [], [])
  expect listed(draft.new_links) == "0-1 (3), 2-3 (3), 0-3 (4)" and draft.stranded_pairs.is_empty()
}

test "it's empty for no points, or one" {
  draft = Cover<1>.new(List.filled(each(0, 1), [7.0]), 1.0).lean_draft(2.5, [], [])
  expect draft.new_links.is_empty() and draft.stranded_pairs.is_empty()
}

fn two_villages() -> Cover<1> { Cover<1>.new([[0.0], [1.0], [10.0], [12.0]], 1.0) }

test "it lists every pair across a gap that can't be crossed, and the first is the refusal's" {
  barred = [(3, 0), (0, 2), (1, 3), (2, 1)]
  draft = two_villages().lean_draft(2.0, [], barred)
  expect listed(draft.new_links) == "0-1 (1), 2-3 (2)"
  expect draft.stranded_pairs == [(2, 1), (0, 2), (1, 3), (3, 0)]
  expect two_villages().lean_network_with_bars(2.0, [], barred) fails :no_detour(2, 1)
}

test "it only lists the pairs for which the last-ranked crossing is too far round" {
  barred = [(0, 2), (1, 3), (2, 1)]
  network = two_villages().lean_network_with_bars(2.0, [], barred)
  expect listed(network.new_links) == "0-1 (1), 2-3 (2), 0-3 (12)"
  expect network.route(1, 2) == ShortestRoute { points: [1, 0, 3, 2], length: 15.0 }

  draft = two_villages().lean_draft(1.5, [], barred)
  expect draft.new_links == network.new_links and draft.stranded_pairs == [(2, 1)]
}

test "a cut-off repeat is refused, though another pair is stranded too" {
  (cover, barred) = (Cover<1>.new([[0.0], [0.0], [4.0], [9.0]], 1.0), [(2, 3), (1, 0)])
  expect cover.lean_draft(2.0, [], barred) fails :no_detour(1, 0)
  expect cover.lean_network_with_bars(2.0, [], barred) fails :no_detour(1, 0)
}

test "bars and drafts work in five dimensions" {
  points: List<[F64; 5]> = [
    [0.0, 0.0, 0.0, 0.0, 0.0],
    [1.0, 2.0, 2.0, 0.0, 0.0],
    [1.0, 2.0, 2.0, 0.0, 4.0],
    [0.0, 0.0, 0.0, 0.0, 4.0],
  ]

  cover = Cover.new(points, 1.0)
  network = cover.lean_network_with_bars(2.5, [], [(3, 0)])
  expect listed(network.new_links) == "0-1 (3), 2-3 (3), 1-2 (4)"
  expect network.route(0, 3) == ShortestRoute { points: [0, 1, 2, 3], length: 10.0 }

  expect cover.lean_network_with_bars(2.0, [], [(3, 0)]) fails :no_detour(3, 0)
  draft = cover.lean_draft(2.0, [], [(3, 0)])
  expect draft.new_links == network.new_links and draft.stranded_pairs == [(3, 0)]
}

test "any route will do for a barred pair whose limit overflows" {
  cover = Cover<1>.new([[-1e308], [1e308], [0.0]], 1.0)
  network = cover.lean_network_with_bars(2.0, [], [(2, 0)])
  expect network.new_links
    == [Link { from: 1, to: 2, distance: 1e308 }, Link { from: 0, to: 1, distance: F64.infinity() }]
  expect network.route(0, 2) == ShortestRoute { points: [0, 1, 2], length: F64.infinity() }

  draft = cover.lean_draft(2.0, [], [(2, 0)])
  expect draft.new_links == network.new_links and draft.stranded_pairs.is_empty()
}
