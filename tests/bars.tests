// Barred pairs, in cases that were worked out by hand.

import allpairs { Cover, Link, ShortestRoute }
import ./by_hand { box, line_with_repeats, listed }

test "a barred pair is passed over, however it's listed" {
  for barred in [List<(Int, Int)>.filled(1, (3, 0)), [(3, 0), (0, 3)]] {
    network = box().lean_network_with_bars(2.5, [], barred)
    expect listed(network.new_links) == "0-1 (3), 2-3 (3), 1-2 (4)"
    expect network.route(1, 3) == ShortestRoute { points: [1, 2, 3], length: 7.0 }
  }
}

test "a pair gets a link when its way round was barred" {
  network = box().lean_network_with_bars(3.0, [], [(0, 3), (1, 2)])
  expect listed(network.new_links) == "0-1 (3), 2-3 (3), 0-2 (5)"
  expect network.route(1, 3) == ShortestRoute { points: [1, 0, 2, 3], length: 11.0 }
}

test "barring pairs that need no link changes nothing" {
  for barred in [List<(Int, Int)>(), [(0, 2), (1, 3)]] {
    expect listed(box().lean_network_with_bars(2.0, [], barred).new_links)
      == "0-1 (3), 2-3 (3), 0-3 (4), 1-2 (4)"
  }
}

test "an existing link stays, and is used, though its pair is barred" {
  network = box().lean_network_with_bars(2.0, [(2, 0)], [(0, 2)])
  expect listed(network.existing_links) == "0-2 (5)"
  expect listed(network.new_links) == "0-1 (3), 2-3 (3), 1-3 (5)"
  expect network.route(0, 2) == ShortestRoute { points: [0, 2], length: 5.0 }
}

test "a bar isn't on other points at the same positions" {
  network = line_with_repeats().lean_network_with_bars(2.0, [], [(0, 4), (3, 0)])
  expect listed(network.new_links) == "0-2 (0), 2-4 (0), 2-3 (4), 0-1 (5)"
  expect network.route(1, 3) == ShortestRoute { points: [1, 0, 2, 3], length: 9.0 }
}

test "those other points wait for their own turn" {
  // Point 4 repeats 0. The pair 3-4 is ranked after 1-2, which then spares it.
  cover = Cover<2>.new(box().points() + [[0.0, 0.0]], 1.0)
  expect listed(cover.lean_network_with_bars(2.5, [], [(0, 3)]).new_links)
    == "0-4 (0), 0-1 (3), 2-3 (3), 1-2 (4)"
  expect listed(cover.lean_network_with_bars(2.0, [], [(0, 3)]).new_links)
    == "0-4 (0), 0-1 (3), 2-3 (3), 1-2 (4), 3-4 (4)"
}

test "one bar moves a link in every row of a grid" {
  grid = Cover<2>.new(List.filled_by(900, at => [F64(at % 30), F64(at / 30)]), 1.0)
  before = grid.lean_network(3.0, []).new_links
  after = grid.lean_network_with_bars(3.0, [], [(0, 1)]).new_links
  expect before.size == 1305 and after.size == 1305
  expect before.all(link => link.distance == 1.0)
  expect before.filter(link => not after.has(link)) == List.filled_by(15, at => side(60 * at))
  expect after.filter(link => not before.has(link)) == List.filled_by(15, at => side(60 * at + 30))
}

fn side(from: Int) -> Link { Link { from, to: from + 1, distance: 1.0 } }

test "the first barred pair that isn't two points is refused, after the stretch and the links" {
  (a, b) = each((0, 4), (4, 0), (-1, 0), (2, 2))
  expect box().lean_network_with_bars(2.0, [], [(a, b)]) fails :bad_pair(x, y) and (x, y) == (a, b)

  barred = [(0, 2), (2, 2), (0, 4)]
  expect box().lean_network_with_bars(2.0, [], barred) fails :bad_pair(2, 2)
  expect box().lean_network_with_bars(2.0, [(1, 1)], barred) fails :bad_link(1, 1)
  expect box().lean_network_with_bars(1.0, [(1, 1)], barred) fails :bad_stretch(_)
}

test "bars are refused if they leave a pair with too long a way round" {
  // The route from 0 to 1 would be 11, and its limit is 6.
  expect box().lean_network_with_bars(2.0, [], [(1, 0)]) fails :no_detour(1, 0)
  expect box().lean_network_with_bars(2.0, [], [(1, 0), (2, 2)]) fails :bad_pair(2, 2)
}

test "so are bars that cut a point off, at any stretch" {
  stretch = each(2.0, F64.max_value())
  expect box()
    .lean_network_with_bars(stretch, [], [(0, 2), (0, 3), (1, 0), (0, 1)]) fails :no_detour(1, 0)
  expect Cover<1>.new([[-1e308], [1e308]], 1.0)
    .lean_network_with_bars(stretch, [], [(0, 1)]) fails :no_detour(0, 1)
}

test "points at one position need a detour of length 0" {
  barred = [(1, 0), (1, 2), (1, 3), (1, 4), (4, 2), (4, 0)]
  expect line_with_repeats().lean_network_with_bars(1000.0, [], barred) fails :no_detour(4, 0)
  expect listed(line_with_repeats().lean_network_with_bars(2.0, [(2, 4)], barred[4..]).new_links)
    == "0-2 (0), 0-3 (4), 0-1 (5)"
}

// This only compiles while `lean_network` fails with just these cases.
fn outcome_of(stretch: F64) -> Str {
  _ = box().lean_network(stretch, []) catch problem {
    return match problem {
      :bad_stretch(_) | :bad_link(_, _) => "refused"
      :bad_separation(_) | :not_finite(_) | :too_many_points | :nan_radius => "another call's"
      :separation_too_small_for_network(_) | :no_such_point(_) => "another call's"
    }
  }

  "planned"
}

test "a program that knows nothing of bars still handles every failure" {
  expect outcome_of(2.0) == "planned" and outcome_of(1.0) == "refused"
}
