// Drafts, in cases that were worked out by hand.

import allpairs { Cover }
import ./lean { box, line_with_repeats, listed }

test "a draft shows the plan that was refused" {
  expect box().lean_network_with_bars(2.0, [], [(3, 0)]) fails :no_detour(3, 0)

  draft = box().lean_draft(2.0, [], [(3, 0)])
  expect listed(draft.new_links) == "0-1 (3), 2-3 (3), 1-2 (4)"
  expect draft.stranded_pairs == [(3, 0)]
}

test "it lists each stranded pair once, in ranked order, as it was first written" {
  draft = box().lean_draft(1.5, [], [(2, 1), (3, 0), (0, 3)])
  expect listed(draft.new_links) == "0-1 (3), 2-3 (3), 0-2 (5), 1-3 (5)"
  expect draft.stranded_pairs == [(3, 0), (2, 1)]
}

test "it lists the pairs of every point at a position" {
  draft = Cover<1>.new([[0.0], [0.0], [4.0], [9.0]], 1.0).lean_draft(2.0, [], [(2, 1), (0, 2)])
  expect listed(draft.new_links) == "0-1 (0), 2-3 (5), 0-3 (9)"
  expect draft.stranded_pairs == [(0, 2), (2, 1)]
}

test "it may leave points with no route at all" {
  draft = Cover<1>.new([[0.0], [3.0]], 1.0).lean_draft(each(2.0, F64.max_value()), [], [(1, 0)])
  expect draft.new_links.is_empty() and draft.stranded_pairs == [(1, 0)]
}

test "it doesn't list a pair whose detour is existing links, or is ranked after it" {
  draft = box().lean_draft(2.0, [(2, 0)], [(3, 0)])
  expect listed(draft.new_links) == "0-1 (3), 2-3 (3), 1-3 (5)" and draft.stranded_pairs.is_empty()

  draft_of_two = box().lean_draft(2.0, [], [(3, 0), (1, 2)])
  expect listed(draft_of_two.new_links) == "0-1 (3), 2-3 (3), 0-2 (5), 1-3 (5)"
  expect draft_of_two.stranded_pairs.is_empty()
}

test "there's no draft if points at one position have no route of length 0" {
  expect line_with_repeats().lean_draft(2.0, [], [(4, 2), (4, 0)]) fails :no_detour(4, 0)
}

test "a draft refuses the same wrong input as a lean network" {
  expect box().lean_draft(2.0, [], [(3, 0), (2, 2), (0, 4)]) fails :bad_pair(2, 2)
  expect box().lean_draft(2.0, [(1, 1)], [(2, 2)]) fails :bad_link(1, 1)
  expect box().lean_draft(1.0, [(1, 1)], [(2, 2)]) fails :bad_stretch(_)
}
