// Times each call on points that are spread evenly through a square or a cube.

import allpairs { Cover }
import ./shapes

fn timed<E>(name: Str, work: fn() -> Text fails E) fails E {
  start = Clock.monotonic()
  answer = work()
  Console.print("  {name}: {answer}, in {(Clock.monotonic() - start).ms()} ms")
}

fn measure<d>(point_count: Size, separation: F64) {
  points = shapes.even<d>(point_count)
  start = Clock.monotonic()
  cover = Cover.new(points, separation)
  Console.print("{point_count.with_commas()} points in {d} dimensions, at separation {separation}")
  Console.print(
    "  new: {cover.pair_count().with_commas()} pairs, in {(Clock.monotonic() - start).ms()} ms"
  )

  timed("closest_pair", () => "{cover.closest_pair()?.distance else F64.nan()}")
  timed("diameter", () => "at most {cover.diameter()?.at_most else F64.nan()}")
  timed("count_within", () => "{cover.count_within(0.1)}")
  timed("network", () => "{cover.network().links.size.with_commas()} links")
}

fn main() {
  measure<2>(10_000, 6.0)
  measure<2>(100_000, 6.0)
  measure<2>(1_000_000, 3.0)
  measure<3>(10_000, 3.0)
  measure<3>(100_000, 3.0)
}
