// Surveys 20,000 houses, which stand in 40 villages, without looking at their 200 million pairs.

import allpairs { Cover }
import random

// Returns each house's position in kilometers.
fn houses() -> List<[F64; 2]> {
  var rng = random.new(1), positions = List<[F64; 2]>()
  for _ in 0..40 {
    (x, y) = (100.0 * rng.float(), 100.0 * rng.float())
    for _ in 0..500 {
      positions.push([x + 0.5 * rng.normal(), y + 0.5 * rng.normal()])
    }
  }

  positions
}

fn main() {
  // No route may be more than twice as long as the straight line.
  cover = Cover.new(houses(), allpairs.separation_for_stretch(2.0))
  house_count = cover.points().size
  Console.print("Pairs of houses: {(house_count * (house_count - 1) / 2).with_commas()}")
  Console.print("Cluster pairs: {cover.pair_count().with_commas()}")

  network = cover.network()
  Console.print("Network: {network.links.size.with_commas()} links, stretch {network.stretch}")

  if cover.closest_pair() is some(link) {
    meters = (1000.0 * link.distance).to_fixed(2)
    Console.print("Closest: houses {link.from} and {link.to}, {meters} m apart")
  }

  if cover.diameter() is some(span) {
    Console.print("Diameter: {span.far_pair.distance.to_fixed(1)} to {span.at_most.to_fixed(1)} km")
  }

  nearby = cover.count_within(5.0)
  Console.print("Within 5 km: {nearby.at_least.with_commas()} to {nearby.at_most.with_commas()}")
}
