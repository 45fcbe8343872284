// Prints how many cores it has, and then a digest of every answer for several inputs. test/cores.sh
// compares those. Each input is large enough to be shared out, and most are full of ties, which
// would show if they went to whichever core finished first.

import cores
import random
import ../surveys/loads
import ./digest { digest_of, lean_digest_of }

fn main() {
  Console.print("{cores.count()} cores")

  var rng = random.new(1)
  grid = List<[F64; 2]>.filled_by(40_000, at => [F64(at % 200), F64(at / 200)])
  lattice = List<[F64; 3]>.filled_by(8000, at => [F64(at % 20), F64(at / 20 % 20), F64(at / 400)])

  show("towns", loads.towns(50_000), 6.0)
  show("scan", loads.scan(20_000), 3.0)
  show("a grid", grid, 4.0)
  show("a lattice", lattice, 3.0)
  show<1>("a line", List.filled_by(100_000, at => [F64(at)]), 6.0)
  show<2>("many repeats", List.filled_by(300_000, _ => grid[rng.below(10_000)]), 4.0)
  show<2>("a subnormal grid", grid[..10_000].map(([x, y]) => [x.ldexp(-1070), y.ldexp(-1070)]), 4.0)
  show<2>("a deep tree", grid.map(([x, y]) => [x.ldexp(Int(y) - 100), y.ldexp(Int(y) - 100)]), 4.0)

  repeats = List<[F64; 2]>.filled_by(30_000, _ => grid[rng.below(5000)])
  Console.print("a lean grid: {lean_digest_of<2>(copy grid[..10_000], [(0, 9999)])}")
  Console.print("lean repeats: {lean_digest_of(repeats, [(7, 3), (20_000, 5)])}")
}

fn show<d>(name: Str, points: [[F64; d]], separation: F64) {
  Console.print("{name}: {digest_of<d>(copy points, separation)}")
}
