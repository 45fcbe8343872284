part of geometry

// Two boxes bound the distance between any of their points, whatever the rounding.
pub proof fn boxes_bound_distance<d>(a: Bounds<d>, b: Bounds<d>, p: [F64; d], q: [F64; d]) {
  require a.holds(p), b.holds(q)
  claim 0.0 <= gap(a, b) <= distance(p, q) <= reach(a, b)

  prove every axis in 0..d {
    0.0 <= least_offsets(a, b)[axis] <= offsets_between(p, q)[axis] <= greatest_offsets(a, b)[axis]
  } by {
    offsets_are_in_order(a.low(axis), p[axis], a.high(axis), b.low(axis), q[axis], b.high(axis))
  }

  length_grows(least_offsets(a, b), offsets_between(p, q))
  length_grows(offsets_between(p, q), greatest_offsets(a, b))
}

// The gap between two single positions is their distance.
pub proof fn gap_of_positions<d>(a: Bounds<d>, b: Bounds<d>, p: [F64; d], q: [F64; d]) {
  require a.holds(p), b.holds(q), a.is_one_position(), b.is_one_position()
  claim distance(p, q) <= gap(a, b)

  prove every axis in 0..d {
    0.0 <= offsets_between(p, q)[axis] <= least_offsets(a, b)[axis]
  } by {
    offsets_of_positions(a.low(axis), p[axis], a.high(axis), b.low(axis), q[axis], b.high(axis))
  }

  length_grows(offsets_between(p, q), least_offsets(a, b))
}

pub proof fn distance_at_one_position<d>(bounds: Bounds<d>, p: [F64; d], q: [F64; d]) {
  require bounds.holds(p), bounds.holds(q), bounds.is_one_position()
  claim distance(p, q) == 0.0

  prove every axis in 0..d { offsets_between(p, q)[axis] == 0.0 }

  length_of_zeros(offsets_between(p, q))
}

pub proof fn width_is_a_length<d>(bounds: Bounds<d>, point: [F64; d]) {
  require bounds.holds(point)
  claim 0.0 <= bounds.width()
  claim if bounds.is_one_position() { bounds.width() == 0.0 } by {
    prove every axis in 0..d { greatest_offsets(bounds, bounds)[axis] == 0.0 }

    length_of_zeros(greatest_offsets(bounds, bounds))
  }

  boxes_bound_distance(bounds, bounds, point, point)
}

// Two different positions are never so close that their distance is rounded to 0.
pub proof fn distance_is_positive<d>(p: [F64; d], q: [F64; d]) {
  require is_finite(p), is_finite(q), p != q
  claim distance(p, q) > 0.0

  offsets = offsets_between(p, q)
  prove every axis in 0..d {
    0.0 <= offsets[axis] and (p[axis] == q[axis] or least_float <= offsets[axis])
  } by {
    offsets_are_in_order(p[axis], p[axis], p[axis], q[axis], q[axis], q[axis])
  }

  prove every axis in 0..d {
    if least_float <= offsets[axis] { length(offsets) > 0.0 }
  } by {
    length_is_positive(offsets, axis)
  }
}

proof fn length_is_positive<d>(offsets: [F64; d], axis: Int) {
  require 0 <= axis < d, least_float <= offsets[axis], every offset in offsets { 0.0 <= offset }
  claim length(offsets) > 0.0

  (least, scaled) = (least_float * enlarge, offsets[axis] * enlarge)
  square_grows(least, scaled)
  sum_has_its_terms(offsets, enlarge, axis, d)
  root_grows(least * least, sum_of_squares(offsets, enlarge, d))
  product_grows((least * least).sqrt(), scaled_length(offsets, enlarge), shrink)
  scaled_length_grows(offsets, offsets, 1.0)
  scaled_length_grows(offsets, offsets, shrink)
}

proof fn sum_has_its_terms(offsets: [F64], scale: F64, axis: Int, count: Int) {
  require 0 <= axis < count <= offsets.size, 0.0 < scale, scale.is_finite()
  require every offset in offsets { 0.0 <= offset }
  claim (offsets[axis] * scale) * (offsets[axis] * scale) <= sum_of_squares(offsets, scale, count)

  sum_grows(offsets, offsets, scale, count - 1)
  last = offsets[count - 1] * scale
  square_grows(last, last)
  addition_grows(0.0, sum_of_squares(offsets, scale, count - 1), last * last, last * last)
  addition_grows(
    sum_of_squares(offsets, scale, count - 1),
    sum_of_squares(offsets, scale, count - 1),
    0.0,
    last * last,
  )
  unfold sum_of_squares(offsets, scale, count)
  if axis < count - 1 { sum_has_its_terms(offsets, scale, axis, count - 1) }
}

pub proof fn distance_is_symmetric<d>(p: [F64; d], q: [F64; d]) {
  require is_finite(p), is_finite(q)
  claim 0.0 <= distance(p, q), distance(p, q) == distance(q, p)

  prove every axis in 0..d {
    0.0 <= offsets_between(p, q)[axis]
      and offsets_between(p, q)[axis] == offsets_between(q, p)[axis]
  } by {
    offsets_are_in_order(p[axis], p[axis], p[axis], q[axis], q[axis], q[axis])
  }

  length_grows(offsets_between(p, q), offsets_between(q, p))
  length_grows(offsets_between(q, p), offsets_between(p, q))
}

// A gap can be compared with a plain length by its square, even if the gap isn't plain itself.
pub proof fn gap_by_square<d>(a: Bounds<d>, b: Bounds<d>, needed: F64) {
  require a.is_valid(), b.is_valid(), is_plain(needed), is_plain(2.0 * needed)

  spec square = gap_square(a, b, d)
  claim 0.0 <= square, identical(square, gap_square(b, a, d))
  claim (gap(a, b) > needed) == (square.sqrt() > needed)

  gap_square_is_a_sum(a, b, d)
  scaled_length_grows(least_offsets(a, b), least_offsets(a, b), enlarge)
  scaled_length_grows(least_offsets(a, b), least_offsets(a, b), shrink)
  product_grows(
    scaled_length(least_offsets(a, b), enlarge),
    scaled_length(least_offsets(a, b), enlarge),
    shrink,
  )
  sum_grows(least_offsets(a, b), least_offsets(a, b), 1.0, d)
}

// Roots that are plain are the gap and the reach themselves.
pub proof fn plain_roots<d>(a: Bounds<d>, b: Bounds<d>, least: F64, greatest: F64) {
  require a.is_valid(), b.is_valid()

  spec gap_root = gap_square(a, b, d).sqrt()
  spec reach_root = reach_square(a, b, d).sqrt()
  claim 0.0 <= gap_root <= reach_root
  claim if is_plain(least) and is_plain(greatest) and least <= gap_root and reach_root <= greatest {
    identical(gap_root, gap(a, b)) and identical(reach_root, reach(a, b))
  }

  gap_square_is_a_sum(a, b, d)
  reach_square_is_a_sum(a, b, d)
  least_offsets_are_less(a, b)
  scaled_length_grows(least_offsets(a, b), greatest_offsets(a, b), 1.0)
}

pub proof fn gap_is_within_reach<d>(a: Bounds<d>, b: Bounds<d>) {
  require a.is_valid(), b.is_valid()
  claim 0.0 <= gap(a, b) <= reach(a, b)

  least_offsets_are_less(a, b)
  length_grows(least_offsets(a, b), greatest_offsets(a, b))
}

proof fn least_offsets_are_less<d>(a: Bounds<d>, b: Bounds<d>) {
  require a.is_valid(), b.is_valid()
  claim every axis in 0..d {
    0.0 <= least_offsets(a, b)[axis] <= greatest_offsets(a, b)[axis]
  } by {
    offsets_are_in_order(
      a.low(axis),
      a.low(axis),
      a.high(axis),
      b.low(axis),
      b.low(axis),
      b.high(axis),
    )
  }
}

proof fn square_is_a_number<d>(p: [F64; d], q: [F64; d]) {
  require is_finite(p), is_finite(q)
  claim 0.0 <= sum_of_squares(offsets_between(p, q), 1.0, d)

  prove every axis in 0..d { 0.0 <= offsets_between(p, q)[axis] } by {
    offsets_are_in_order(p[axis], p[axis], p[axis], q[axis], q[axis], q[axis])
  }

  sum_grows(offsets_between(p, q), offsets_between(p, q), 1.0, d)
}

proof fn one_more_square(offsets: [F64], axis: Int, offset: F64) {
  require 0 <= axis < offsets.size, identical(offsets[axis], offset)
  claim identical(
    sum_of_squares(offsets, 1.0, axis + 1),
    sum_of_squares(offsets, 1.0, axis) + offset * offset,
  )

  prove identical(offsets[axis] * 1.0, offset)
}

proof fn reach_square_is_a_sum<d>(a: Bounds<d>, b: Bounds<d>, axes: Int) {
  require 0 <= axes <= d
  claim identical(reach_square(a, b, axes), sum_of_squares(greatest_offsets(a, b), 1.0, axes))

  if axes > 0 {
    reach_square_is_a_sum(a, b, axes - 1)
    axis = axes - 1
    one_more_square(
      greatest_offsets(a, b),
      axis,
      greatest_offset(a.low(axis), a.high(axis), b.low(axis), b.high(axis)),
    )
  }
}

proof fn gap_square_is_a_sum<d>(a: Bounds<d>, b: Bounds<d>, axes: Int) {
  require a.is_valid(), b.is_valid(), 0 <= axes <= d
  claim identical(gap_square(a, b, axes), sum_of_squares(least_offsets(a, b), 1.0, axes))
  claim identical(gap_square(a, b, axes), gap_square(b, a, axes))

  if axes > 0 {
    gap_square_is_a_sum(a, b, axes - 1)
    axis = axes - 1
    offset = least_offset(a.low(axis), a.high(axis), b.low(axis), b.high(axis))
    prove identical(least_offsets(a, b)[axis] * 1.0, offset)
    prove identical(
      least_offset(a.low(axis), a.high(axis), b.low(axis), b.high(axis)),
      least_offset(b.low(axis), b.high(axis), a.low(axis), a.high(axis)),
    )
  }
}

proof fn offsets_of_positions(a_low: F64, p: F64, a_high: F64, b_low: F64, q: F64, b_high: F64) {
  require a_low.is_finite(), a_high.is_finite(), b_low.is_finite(), b_high.is_finite()
  require a_low <= p <= a_high, b_low <= q <= b_high, a_low == a_high, b_low == b_high
  claim 0.0 <= greatest_offset(p, p, q, q) <= least_offset(a_low, a_high, b_low, b_high)

  offsets_are_in_order(a_low, p, a_high, b_low, q, b_high)
  difference_grows(p, a_low, q, b_high)
}

proof fn offsets_are_in_order(a_low: F64, p: F64, a_high: F64, b_low: F64, q: F64, b_high: F64) {
  require a_low.is_finite(), a_high.is_finite(), b_low.is_finite(), b_high.is_finite()
  require a_low <= p <= a_high, b_low <= q <= b_high
  claim 0.0 <= least_offset(a_low, a_high, b_low, b_high) <= greatest_offset(p, p, q, q)
  claim greatest_offset(p, p, q, q) <= greatest_offset(a_low, a_high, b_low, b_high)

  // Either point may be the greater, and each case needs a bound below and a bound above.
  proof {
    difference_grows(a_low, p, b_high, q)
    difference_grows(b_low, q, a_high, p)
    difference_grows(p, a_high, q, b_low)
    difference_grows(q, b_high, p, a_low)
  }
}

proof fn length_grows<d>(shorter: [F64; d], longer: [F64; d]) {
  require every axis in 0..d { 0.0 <= shorter[axis] <= longer[axis] }
  claim 0.0 <= length(shorter) <= length(longer)

  scaled_length_grows(shorter, longer, 1.0)
  scaled_length_grows(shorter, longer, enlarge)
  scaled_length_grows(shorter, longer, shrink)
  product_grows(scaled_length(shorter, enlarge), scaled_length(longer, enlarge), shrink)
}

proof fn length_of_zeros<d>(offsets: [F64; d]) {
  require every axis in 0..d { offsets[axis] == 0.0 }
  claim length(offsets) == 0.0

  sum_of_zeros(offsets, enlarge, d)
  root_of_zero(sum_of_squares(offsets, 1.0, d))
  prove scaled_length(offsets, enlarge) * shrink == 0.0
}

proof fn scaled_length_grows<d>(shorter: [F64; d], longer: [F64; d], scale: F64) {
  require 0.0 < scale, scale.is_finite()
  require every axis in 0..d { 0.0 <= shorter[axis] <= longer[axis] }
  claim 0.0 <= scaled_length(shorter, scale) <= scaled_length(longer, scale)

  sum_grows(shorter, longer, scale, d)
  root_grows(sum_of_squares(shorter, scale, d), sum_of_squares(longer, scale, d))
}

spec fn sum_of_squares(offsets: [F64], scale: F64, count: Int) -> F64 {
  opaque
  if not (0 < count <= offsets.size) { return 0.0 }
  scaled = offsets[count - 1] * scale
  sum_of_squares(offsets, scale, count - 1) + scaled * scaled
}

proof fn sum_grows(shorter: [F64], longer: [F64], scale: F64, count: Int) {
  require 0 <= count <= shorter.size, shorter.size == longer.size, 0.0 < scale, scale.is_finite()
  require every axis in 0..count { 0.0 <= shorter[axis] <= longer[axis] }
  claim 0.0 <= sum_of_squares(shorter, scale, count) <= sum_of_squares(longer, scale, count)

  if count > 0 {
    sum_grows(shorter, longer, scale, count - 1)
    (a, b) = (shorter[count - 1] * scale, longer[count - 1] * scale)
    square_grows(a, b)
    addition_grows(
      sum_of_squares(shorter, scale, count - 1),
      sum_of_squares(longer, scale, count - 1),
      a * a,
      b * b,
    )
  }
}

proof fn sum_of_zeros(offsets: [F64], scale: F64, count: Int) {
  require 0 <= count <= offsets.size, scale.is_finite()
  require every offset in offsets { offset == 0.0 }
  claim sum_of_squares(offsets, scale, count) == 0.0

  if count > 0 { sum_of_zeros(offsets, scale, count - 1) }
}

// Rounding keeps each operation's results in order. These change one operand at a time.

proof fn difference_grows(from: F64, larger_from: F64, taken: F64, smaller_taken: F64) {
  require from.is_finite(), larger_from.is_finite(), taken.is_finite(), smaller_taken.is_finite()
  require from <= larger_from, smaller_taken <= taken
  claim from - taken <= larger_from - smaller_taken

  prove from - taken <= larger_from - taken <= larger_from - smaller_taken
}

pub proof fn product_grows(a: F64, b: F64, scale: F64) {
  require 0.0 <= a <= b, 0.0 < scale, scale.is_finite()
  claim 0.0 <= a * scale <= b * scale
}

pub proof fn square_grows(a: F64, b: F64) {
  require 0.0 <= a <= b
  claim 0.0 <= a * a <= b * b

  if b.is_finite() { prove a * a <= a * b <= b * b }
}

proof fn root_of_zero(square: F64) {
  require square == 0.0
  claim square.sqrt() == 0.0
}

pub proof fn root_grows(a: F64, b: F64) {
  require 0.0 <= a <= b
  claim 0.0 <= a.sqrt() <= b.sqrt()
}

pub proof fn addition_grows(a: F64, larger_a: F64, b: F64, larger_b: F64) {
  require 0.0 <= a <= larger_a, 0.0 <= b <= larger_b
  claim 0.0 <= a + b <= larger_a + larger_b

  prove a + b <= larger_a + b <= larger_a + larger_b
}
