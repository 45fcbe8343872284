// Points and existing links of several shapes. Each function gives the same ones on every call.

import allpairs { Link, distance }
import math { tau }
import random

pub fn even<d>(point_count: Size) -> List<[F64; d]> {
  var rng = random.new(1), points = List.filled(point_count, [0.0; d])
  for edit point in points {
    for edit coordinate in point { coordinate = rng.float() }
  }

  points
}

// Returns square towns of one size, whose centers are spread evenly through a unit square.
pub fn square_towns(point_count: Size, town_count: Size, side: F64) -> List<[F64; 2]> {
  var rng = random.new(2)
  centers = even<2>(town_count)
  List<[F64; 2]>.filled_by(point_count, _ => {
    [x, y] = centers[rng.below(town_count)]
    [x + side * rng.float(), y + side * rng.float()]
  })
}

pub fn grid(columns: Size, rows: Size) -> List<[F64; 2]> {
  List<[F64; 2]>.filled_by(columns * rows, at => [F64(at % columns), F64(at / columns)])
}

// Returns points that take turns at these positions.
pub fn repeats(point_count: Size, positions: [[F64; 2]]) -> List<[F64; 2]> {
  List<[F64; 2]>.filled_by(point_count, at => positions[at % positions.size])
}

pub fn ring(point_count: Size) -> List<[F64; 2]> {
  var rng = random.new(3)
  List<[F64; 2]>.filled_by(point_count, _ => {
    angle = tau * rng.float()
    [angle.cos(), angle.sin()]
  })
}

pub fn regular_ring(point_count: Size) -> List<[F64; 2]> {
  List<[F64; 2]>.filled_by(point_count, at => {
    angle = tau * F64(at) / F64(point_count)
    [angle.cos(), angle.sin()]
  })
}

// Returns two parallel roads, one after the other, that are as far apart as they're long.
pub fn roads(point_count: Size) -> List<[F64; 2]> {
  half = point_count / 2
  List<[F64; 2]>.filled_by(point_count, at => [F64(at % half), F64(at / half * half)])
}

// Returns two roads that meet at very nearly 60 degrees, and whose points take turns.
pub fn fork(point_count: Size) -> List<[F64; 2]> {
  List<[F64; 2]>.filled_by(point_count, at => {
    if at % 2 == 0 { [F64(at), 0.0] } else { [0.5 * F64(at), 0.866 * F64(at)] }
  })
}

// Returns points around the sides of a square.
pub fn outline(point_count: Size) -> List<[F64; 2]> {
  side = F64(point_count / 4)
  List<[F64; 2]>.filled_by(point_count, at => {
    along = F64(at / 4)
    [[along, 0.0], [side, along], [side - along, side], [0.0, side - along]][at % 4]
  })
}

// Returns a ring that has half of the points, and passes through a town that has the rest.
pub fn ring_with_town(point_count: Size) -> List<[F64; 2]> {
  regular_ring(point_count / 2) + even<2>(point_count / 2).map(([x, y]) => [1.0 + 0.1 * x, 0.1 * y])
}

pub fn sphere(point_count: Size) -> List<[F64; 3]> {
  even<2>(point_count).map(([height, turn]) => {
    z = 2.0 * height - 1.0
    radius = (1.0 - z * z).sqrt()
    [radius * (tau * turn).cos(), radius * (tau * turn).sin(), z]
  })
}

// Returns points on a path that closes in on the origin, through 43 powers of ten.
pub fn spiral(point_count: Size) -> List<[F64; 2]> {
  List<[F64; 2]>.filled_by(point_count, at => {
    progress = F64(at) / F64(point_count)
    (angle, radius) = (0.1 * F64(at), (-100.0 * progress).exp())
    [radius * angle.cos(), radius * angle.sin()]
  })
}

// Returns links between points that are drawn at random, so that most are long.
pub fn random_links(point_count: Size, link_count: Size) -> List<(Int, Int)> {
  var rng = random.new(4)
  List.filled_by(link_count, _ => {
    from = rng.below(point_count)
    (from, (from + 1 + rng.below(point_count - 1)) % point_count)
  })
}

pub fn scaled(points: [[F64; 2]], factor: F64) -> List<[F64; 2]> {
  points.map(([x, y]) => [x * factor, y * factor])
}

// Returns the ends of the pairs that meet a condition, out of all that the points make.
pub fn pairs_where<d>(points: [[F64; d]], is_wanted: fn(Link) -> Bool) -> List<(Int, Int)> {
  var pairs = List<(Int, Int)>()
  for from in 0..points.size {
    for to in from + 1..points.size {
      pair = Link { from, to, distance: distance(points[from], points[to]) }
      if is_wanted(pair) { pairs.push((from, to)) }
    }
  }

  pairs
}
