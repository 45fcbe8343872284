// Runs three surveys that use every call. The answers go to standard output and the times to
// standard error, so that `stet profile OLD NEW` can check that two builds agree.

import allpairs { Cover }
import ./loads

const radius_count = 20

fn main() {
  survey("towns", loads.towns(200_000), 6.0)
  survey("scan", loads.scan(100_000), 4.0)
  survey("cube", loads.cube(20_000), 6.0)
}

fn survey<d>(name: Str, take points: List<[F64; d]>, separation: F64) {
  var watch = Stopwatch { last: Clock.monotonic() }
  cover = Cover.new(points, separation)
  Console.print("{name}: {cover.pair_count()} cluster pairs")
  watch.lap("new")

  read_pairs(cover)
  watch.lap("pairs")

  network = cover.network()
  watch.lap("network")
  Console.print("  {network.links.size} links, {network.links.sum(link => link.distance)} long")
  watch.lap("lengths")

  closest = cover.closest_pair() else panic("a survey has too few points")
  span = cover.diameter() else panic("a survey has too few points")
  Console.print("  {closest}\n  {span}")
  watch.lap("extremes")

  for step in 0..radius_count {
    radius = span.at_most / 1000.0 * F64(500).pow(F64(step) / F64(radius_count - 1))
    Console.print("  within {radius}: {cover.count_within(radius)}")
  }

  watch.lap("counts")
  Log.line("{name}, in ms:{watch.laps}")
}

fn read_pairs<d>(cover: Cover<d>) {
  var represented = 0, least = 0.0, greatest = 0.0
  for at in 0..cover.pair_count() {
    pair = cover.pair(at)
    represented += pair.left.size * pair.right.size
    least += pair.min_distance
    greatest += pair.max_distance
  }

  Console.print(
    "  {represented} pairs of points, with bounds that add up to {least} and {greatest}"
  )
}

type Stopwatch { last: MonotonicTime, laps: Text = "" }

fn Stopwatch.lap(edit self, name: Str) {
  now = Clock.monotonic()
  @laps.add(" {name} {(now - @last).ms()}")
  @last = now
}
