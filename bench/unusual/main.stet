// Times tiny and unusual inputs, which tuning for the surveys could make slower. The answers go to
// standard output and the times to standard error.

import allpairs { Cover }
import ../shapes

fn main() {
  spread = shapes.even<2>(20_000)
  for count in [3, 10, 30, 100, 300, 1000] {
    measure("{count} points", spread[..count], 6.0, rounds: 30_000 / count)
  }

  measure<1>("a line", List.filled_by(300_000, at => [F64(at)]), 6.0)
  measure<2>("100 positions", List.filled_by(300_000, at => spread[at % 100]), 6.0)
  measure<2>("every exponent", List.filled_by(2098, at => [F64(1).ldexp(at - 1074), 0.0]), 6.0)
  measure<2>("a deep tree", List.filled_by(20_000, at => scaled(spread[at], at % 800 - 400)), 6.0)
  measure<2>("subnormal", spread.map(point => scaled(point, -1030)), 6.0)
  measure<2>("one tiny distance", spread + [[0.0, 0.0], [1e-200, 0.0]], 6.0)
  measure("every pair apart", spread[..2000], 1e9)
  measure("4 dimensions", shapes.even<4>(4000), 3.0)
}

fn scaled(point: [F64; 2], exponent: Int) -> [F64; 2] {
  [point[0].ldexp(exponent), point[1].ldexp(exponent)]
}

// Makes a cover and asks it each question once.
fn measure<d>(name: Str, points: [[F64; d]], separation: F64, rounds: Int = 1) {
  var total = 0.0
  start = Clock.monotonic()
  for _ in 0..rounds {
    cover = Cover<d>.new(copy points, separation)
    span = cover.diameter() else panic("there are too few points")
    for at in 0..cover.pair_count() { total += cover.pair(at).min_distance / span.at_most }
    total += cover.network().links.sum(link => link.distance / span.at_most)
    total += (cover.closest_pair()?.distance else F64.nan()) / span.at_most
    total += F64(cover.count_within(span.at_most / 10.0).at_most)
  }

  Log.line("{name}: {(F64((Clock.monotonic() - start).micros()) / F64(rounds)).to_fixed(1)} us")
  Console.print("{name}: {total}")
}
