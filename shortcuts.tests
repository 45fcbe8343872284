import random

// Whole lengths add up the same in any order. Links may repeat, and may leave the points in parts.
test "routes are as long as in the network, as links are added, and a search leaves no trace" (
  seed: u16,
  first_count: u8,
) {
  var rng = random.new(seed)
  points = List.filled(2 + rng.below(60), [0.0; 1])
  var steps = List.filled(points.size, List<Step>()), search = Search.new(points.size)
  for _ in 0..first_count {
    routing.add_steps(edit steps, some_link(points.size, edit rng))
  }

  var shortcuts = Shortcuts.new(steps)
  for _ in 0..6 {
    for _ in 0..10 {
      (from, to, limit) = (rng.below(points.size), rng.below(points.size), F64(rng.below(200)))
      expected = search.run(points, steps, from, to, limit)
      before = shortcuts.steps
      expect shortcuts.find(edit search, points, from, to, limit) == expected
      expect shortcuts.steps == before
    }

    link = some_link(points.size, edit rng)
    routing.add_steps(edit steps, link)
    shortcuts.add(link)
  }
}

test "a search along a road reaches few of its points" {
  points = List<[F64; 1]>.filled_by(4000, at => [F64(at)])
  var steps = List.filled(points.size, List<Step>()), search = Search.new(points.size)
  for to in 1..points.size {
    routing.add_steps(edit steps, Link { from: to - 1, to, distance: 1.0 })
  }

  var shortcuts = Shortcuts.new(steps)
  expect shortcuts.find(edit search, points, 3900, 100, 5000.0) == 3800.0
  expect search.effort() < 50
}

// Most join points that are near each other in the list, as a road's do.
fn some_link(point_count: Size, edit rng: random.Rng) -> Link {
  from = rng.below(point_count - 1)
  room = point_count - 1 - from
  to = from + 1 + rng.below(if rng.below(8) == 0 { room } else { min(room, 3) })
  Link { from, to, distance: F64(1 + rng.below(9)) }
}
