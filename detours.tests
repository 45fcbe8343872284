import random

test "shortcuts don't change the answer for a route that's right at its limit" {
  var rng = random.new(each(0..4)), points: List<[F64; 2]> = [[0.0, 0.0]], totals: List<F64> = [0.0]
  var detours = Detours.new(600)
  for to in 1..600 {
    points.push([F64(to), rng.float()])
    distance = allpairs.distance(points[to - 1], points[to])
    detours.add(Link { from: to - 1, to, distance })
    totals.push(totals[to - 1] + distance)
  }

  for to in 300..600 {
    expect detours.find(points, 0, to, 2.0 * totals[to]) is not none
    too_short = F64.from_bits(totals[to].bits() - 1)
    expect detours.glance(points, 0, to, too_short) is none
    expect detours.find(points, 0, to, too_short) is none
    expect detours.find(points, 0, to, totals[to]) == totals[to]
  }

  expect detours.shortcuts is not none
}
