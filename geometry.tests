import ./tests/samples { Finite }

expect enlarge == F64(1).ldexp(600) and shrink == F64(1).ldexp(-600)

expect distance([1.0, 2.0], [4.0, 6.0]) == 5.0
expect distance([0.0], [-0.0]) == 0.0
expect distance([F64.max_value()], [-F64.max_value()]) == F64.infinity()

test "a 3-4-5 triangle is exact at every scale that an F64 has" {
  for exponent in -1074..=1021 {
    unit = F64(1).ldexp(exponent)
    expect distance([3.0 * unit, 0.0], [0.0, 4.0 * unit]) == 5.0 * unit
  }
}

test "boxes are measured between their nearest and their farthest corners" {
  var a = Bounds.around([0.0, 4.0])
  a.include([3.0, 0.0])
  b = Bounds { sides: [[6.0, 8.0], [8.0, 15.0]] }

  expect a == Bounds { sides: [[0.0, 3.0], [0.0, 4.0]] }
  expect a.width() == 5.0
  expect gap(a, b) == 5.0 and gap(b, a) == 5.0 and gap(a, a) == 0.0
  expect reach(a, b) == 17.0 and reach(b, a) == 17.0
}

fn plane_point(pair: (Finite, Finite)) -> [F64; 2] { [pair.0, pair.1] }

test "a distance agrees with hypot" (x: Finite, y: Finite) {
  found = distance([0.0, 0.0], [x, y])
  expected = F64(x).hypot(y)
  expect expected.nextafter(0.0).nextafter(0.0) <= found
  expect found <= expected.nextafter(F64.infinity()).nextafter(F64.infinity())
}

// The claims and the other tests all go by `distance`, so they'd share its mistakes.
test "every axis counts toward a distance, at every scale" {
  for exponent in -1074..=1018 {
    unit = F64(1).ldexp(exponent)
    from = [unit, -unit, 0.0, 7.0 * unit, -2.0 * unit]
    to = [2.0 * unit, -3.0 * unit, 3.0 * unit, 2.0 * unit, 3.0 * unit]
    expect distance(from, to) == 8.0 * unit  // 1 + 4 + 9 + 25 + 25 is 64.
  }
}

test "two boxes bound the distances between their points" (corners: [(Finite, Finite); 4]) {
  [p, q, r, s] = corners.map(plane_point) else panic("a corner is missing")
  var a = Bounds.around(p), b = Bounds.around(r)
  a.include(q)
  b.include(s)

  expect distance(p, q) <= a.width()
  for from in [p, q] {
    for to in [r, s] { expect gap(a, b) <= distance(from, to) <= reach(a, b) }
  }
}
