import random

fn is_hidden<d>(from: [F64; d], to: [F64; d], cost: F64, bounds: Bounds<d>) -> Bool {
  here = Bounds.around(from)
  view = View.new(from, bounds, geometry.gap(here, bounds), geometry.reach(here, bounds))
  Shadow.of(from, to, cost) is some(shadow) and shadow.hides(view)
}

fn hidden_by_a_link(sides: [[F64; 2]; 2]) -> Bool {
  is_hidden([0.0, 0.0], [1.0, 0.0], 0.5, Bounds { sides })
}

test "at stretch 2, a link hides almost 60 degrees on each side" {
  expect hidden_by_a_link([[100.0, 100.0], [170.0, 170.0]])
  expect not hidden_by_a_link([[100.0, 100.0], [174.0, 174.0]])
  expect hidden_by_a_link([[10.0, 30.0], [-10.0, 10.0]])
  expect not hidden_by_a_link([[10.0, 30.0], [-10.0, 18.0]])
}

test "a link hides its own end, but nothing on the edge of its shadow" {
  expect hidden_by_a_link([[1.0, 1.0], [0.0, 0.0]])
  expect not hidden_by_a_link([[0.75, 0.75], [0.0, 0.0]])
  expect not hidden_by_a_link([[0.0, 0.0], [0.0, 0.0]])
}

test "a point isn't hidden if it's so far away that both ends of the link tie for it" {
  expect not hidden_by_a_link([[1e17, 1e17], [0.0, 0.0]])
}

test "every corner of a hidden box, and a point inside, meets the condition" (seed: u16) {
  var rng = random.new(seed)
  for scale in [1e-320, 1e-303, 1e-150, 1.0, 1e150, 1e308, F64.max_value()] {
    for _ in 0..20 {
      check_a_box<1>(scale, edit rng)
      check_a_box<2>(scale, edit rng)
      check_a_box<3>(scale, edit rng)
    }
  }
}

fn check_a_box<d>(scale: F64, edit rng: random.Rng) {
  from = some_point<d>(scale, edit rng)
  to = between(from, some_point<d>(scale, edit rng), rng.float().powi(3))
  cost = rng.float() * geometry.distance(from, to)
  inside = some_point<d>(scale, edit rng)
  var bounds = Bounds.around(inside)
  for _ in 0..2 {
    bounds.include(between(inside, some_point<d>(scale, edit rng), rng.float()))
  }

  if not is_hidden(from, to, cost, bounds) { return }

  expect cost + geometry.distance(to, inside) < geometry.distance(from, inside)
  for ends in 0..1 << d {
    var corner = [0.0; d]
    for axis in 0..d { corner[axis] = bounds.sides[axis][(ends >> axis) & 1] }
    expect cost + geometry.distance(to, corner) < geometry.distance(from, corner)
  }
}

fn some_point<d>(scale: F64, edit rng: random.Rng) -> [F64; d] {
  var point = [0.0; d]
  for edit coordinate in point { coordinate = scale * (2.0 * rng.float() - 1.0) }
  point
}

fn between<d>(a: [F64; d], b: [F64; d], share: F64) -> [F64; d] {
  var point = [0.0; d]
  for axis in 0..d { point[axis] = a[axis] * (1.0 - share) + b[axis] * share }
  point
}
