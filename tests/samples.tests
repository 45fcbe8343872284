// The points, separations, stretches and links that the tests draw.

import random

pub type Finite = F64 where it.is_finite()

pub type Layout =
  | uniform
  | lattice  // Many ties and repeats.
  | clumps   // Tight groups, at several scales.
  | line
  | crowding  // Each point is about twice as near the origin as the last, so the tree is deep.
  | neighboring_floats
  | subnormal
  | enormous  // Differences and distances overflow.
  | any_scale

// A recipe for some points, which a test can take as a generated parameter.
pub data Sample { layout: Layout, count: Count, seed: u16 }

pub table Spacing | separation: F64 {
  least           | 1.0
  loose           | 2.0
  just_above_two  | 2.000001
  modest          | 3.0
  usual           | 6.0
  tight           | 25.5
  greatest        | 1.7976931348623157e308
}

pub table Stretch | factor: F64 {
  least           | 1.0000000000000002
  slight          | 1.01
  modest          | 1.25
  root_two        | 1.4142135623730951
  usual           | 2.0
  ample           | 3.0
  vast            | 1000.0
  greatest        | 1.7976931348623157e308
}

// Few enough to check every pair and every route.
pub type Count = Int where 0 <= it <= 40

pub fn Sample.points<d>(self) -> List<[F64; d]> { scatter<d>(@layout, @count, @seed) }

pub fn scatter<d>(layout: Layout, count: Size, seed: Int) -> List<[F64; d]> {
  var rng = random.new(seed)
  var points = List.filled(count, [0.0; d])
  for index in 0..count {
    for axis in 0..d {
      points[index][axis] = coordinate(layout, index, axis, edit rng)
    }
  }

  points
}

fn coordinate(layout: Layout, index: Int, axis: Int, edit rng: random.Rng) -> F64 {
  signed = 2.0 * rng.float() - 1.0
  match layout {
    :uniform => signed
    :lattice => F64(rng.below(3)).copysign(signed)
    :clumps => F64(rng.below(2)) + F64(rng.below(2)) / 30.0 + signed / 900.0
    :line => F64(index * (axis + 1)) / 10.0
    :crowding => signed.ldexp(-index)
    :neighboring_floats => 1.0 + F64(rng.below(12)) * F64.epsilon()
    :subnormal => F64(rng.between(-20, 20)).ldexp(-1074)
    :enormous => signed * F64.max_value()
    :any_scale => signed.ldexp(rng.between(-1074, 1023))
  }
}

// Returns at most this many links, which may repeat.
pub fn some_links(point_count: Size, link_count: Size, seed: Int) -> List<(Int, Int)> {
  if point_count < 2 { return [] }

  var rng = random.new(seed)
  List
    .filled_by(link_count, _ => (rng.below(point_count), rng.below(point_count)))
    .filter(((a, b)) => a != b)
}
