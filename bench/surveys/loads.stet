// The points of the three surveys. Each function gives the same points on every call, and
// test/surveys.stet has recorded answers for them.

import math { tau }
import random

const town_count = 200

// Returns positions on a map that's 1,000 km across. The kth town has 1/k of the first one's
// houses, and one position in 500 repeats an earlier one.
pub fn towns(point_count: Size) -> List<[F64; 2]> {
  var rng = random.new(1), points = List<[F64; 2]>()
  shares = List.filled_by(town_count, rank => 1.0 / F64(rank + 1))
  centers = List<[F64; 2]>.filled_by(town_count, _ => [1000.0 * rng.float(), 1000.0 * rng.float()])

  var total = 0.0, running_totals = List<F64>()
  for share in shares {
    total += share
    running_totals.push(total)
  }

  for at in 0..point_count {
    if at % 500 == 499 {
      points.push(points[rng.below(at)])
    } else {
      drawn = total * rng.float()
      town = running_totals.partition_point(reached => reached < drawn)
      ([x, y], spread) = (centers[town], 12.0 * shares[town].sqrt())
      points.push([x + spread * rng.normal(), y + spread * rng.normal()])
    }
  }

  points
}

// Returns points on the surface of a bumpy, oblong stone, with a little of a scanner's noise.
pub fn scan(point_count: Size) -> List<[F64; 3]> {
  var rng = random.new(2)
  List<[F64; 3]>.filled_by(point_count, _ => {
    (z, angle) = (2.0 * rng.float() - 1.0, tau * rng.float())
    ring = (1.0 - z * z).sqrt()
    (x, y) = (ring * angle.cos(), ring * angle.sin())
    radius = 1.0 + 0.4 * x * y * z + 0.1 * (5.0 * z).sin() + 0.0005 * rng.normal()
    [1.5 * radius * x, radius * y, 0.8 * radius * z]
  })
}

pub fn cube(point_count: Size) -> List<[F64; 3]> {
  var rng = random.new(3)
  List<[F64; 3]>.filled_by(point_count, _ => [rng.float(), rng.float(), rng.float()])
}
