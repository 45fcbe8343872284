// The triangle inequality, with rounding. The proof scales each list of offsets to a length of 1,
// so that every error is a small absolute one. It then follows from the square being convex.

part of geometry

// Errors add up over the axes, and the margins below leave room for this many.
pub const most_axes = 16

// Two boxes reach no farther than their gap and their widths.
pub proof fn reach_is_limited<d>(a: Bounds<d>, b: Bounds<d>) {
  require d <= most_axes, a.is_moderate(), b.is_moderate()
  claim 0.0 <= gap(a, b) <= 1e22,
    0.0 <= a.width() <= 1e22,
    0.0 <= b.width() <= 1e22,
    0.0 <= reach(a, b) <= 1e22
  claim reach(a, b) <= (gap(a, b) + (a.width() + b.width())) * (1.0 + 2e-10) + 5e-26

  (least, greatest) = (least_offsets(a, b), greatest_offsets(a, b))
  (a_sides, b_sides) = (greatest_offsets(a, a), greatest_offsets(b, b))
  sides = range_list(0, d).map(axis => a_sides[axis] + b_sides[axis])
  prove every axis in 0..d {
    is_sum(a_sides[axis], b_sides[axis], sides[axis])
      and is_sum(least[axis], sides[axis], greatest[axis])
  } by {
    offsets_add_up(a.low(axis), a.high(axis), b.low(axis), b.high(axis))
  }

  norms_add_up(a_sides, b_sides, sides)
  norms_add_up(least, sides, greatest)
  length_is_a_norm(least)
  length_is_a_norm(greatest)
  length_is_a_norm(a_sides)
  length_is_a_norm(b_sides)
  two_triangles(
    gap(a, b),
    a.width(),
    b.width(),
    reach(a, b),
    norm(least),
    norm(a_sides),
    norm(b_sides),
    norm(sides),
    norm(greatest),
  )
}

spec fn norm(offsets: [F64]) -> F64 { sum_of_squares(offsets, 1.0, offsets.size).sqrt() }

spec fn is_offset(x: F64) -> Bool { 0.0 <= x <= 1e21 }

// z is no more than x + y, apart from rounding.
spec fn is_sum(x: F64, y: F64, z: F64) -> Bool {
  is_offset(x) and is_offset(y) and is_offset(z) and z <= (x + y) * (1.0 + 1e-14) + 1e-60
}

proof fn offsets_add_up(a_low: F64, a_high: F64, b_low: F64, b_high: F64) {
  spec (a_side, b_side) =
    (greatest_offset(a_low, a_high, a_low, a_high), greatest_offset(b_low, b_high, b_low, b_high))
  spec least = least_offset(a_low, a_high, b_low, b_high)

  require -1e20 <= a_low <= a_high <= 1e20, -1e20 <= b_low <= b_high <= 1e20

  claim is_sum(a_side, b_side, a_side + b_side)
  claim is_sum(least, a_side + b_side, greatest_offset(a_low, a_high, b_low, b_high))

  offsets_are_in_order(a_low, a_low, a_high, b_low, b_low, b_high)
  one_way_adds_up(a_low, a_high, b_low, b_high, least, a_side + b_side)
  one_way_adds_up(b_low, b_high, a_low, a_high, least, a_side + b_side)
}

proof fn one_way_adds_up(a_low: F64, a_high: F64, b_low: F64, b_high: F64, least: F64, sides: F64) {
  require -1e20 <= a_low <= a_high <= 1e20, -1e20 <= b_low <= b_high <= 1e20
  require is_offset(least), a_low - b_high <= least, sides == (a_high - a_low) + (b_high - b_low)
  claim a_high - b_low <= (least + sides) * (1.0 + 1e-14) + 1e-60

  gap = larger(a_low - b_high, 0.0)
  prove a_high - b_low <= (gap + ((a_high - a_low) + (b_high - b_low))) * (1.0 + 1e-14) + 1e-60
  prove gap + ((a_high - a_low) + (b_high - b_low)) <= least + sides
}

proof fn length_is_a_norm<d>(offsets: [F64; d]) {
  require d <= most_axes, every offset in offsets { is_offset(offset) }
  claim is_near(length(offsets), norm(offsets))

  norm_is_in_range(offsets)
  scaled_length_grows(offsets, offsets, enlarge)
  product_grows(scaled_length(offsets, enlarge), scaled_length(offsets, enlarge), shrink)
}

// Only a tiny length differs from its norm.
spec fn is_near(length: F64, norm: F64) -> Bool {
  0.0 <= length <= 1e22
    and 0.0 <= norm <= 1e22
    and (length == norm or (length <= 1e-135 and norm <= 1e-135))
}

spec fn is_triangle(x: F64, y: F64, z: F64) -> Bool {
  0.0 <= z <= 1e22 and z <= (x + y) * (1.0 + 5e-11) + 1e-26
}

proof fn two_triangles(
  gap: F64,
  a_width: F64,
  b_width: F64,
  reach: F64,
  least: F64,
  a_sides: F64,
  b_sides: F64,
  sides: F64,
  greatest: F64,
) {
  require is_near(gap, least),
    is_near(a_width, a_sides),
    is_near(b_width, b_sides),
    is_near(reach, greatest)
  require is_triangle(a_sides, b_sides, sides), is_triangle(least, sides, greatest)
  claim reach <= (gap + (a_width + b_width)) * (1.0 + 2e-10) + 5e-26
}

proof fn norm_is_in_range(offsets: [F64]) {
  require offsets.size <= most_axes, every offset in offsets { is_offset(offset) }
  claim 0.0 <= sum_of_squares(offsets, 1.0, offsets.size) <= 1e44, 0.0 <= norm(offsets) <= 1e22

  sum_is_in_range(offsets, offsets.size)
}

proof fn sum_is_in_range(offsets: [F64], count: Int) {
  require 0 <= count <= offsets.size <= most_axes, every offset in offsets { is_offset(offset) }
  claim 0.0 <= sum_of_squares(offsets, 1.0, count) <= F64(count) * 2e42

  if count > 0 {
    sum_is_in_range(offsets, count - 1)
    one_more_in_range(
      sum_of_squares(offsets, 1.0, count - 1),
      offsets[count - 1] * 1.0,
      F64(count - 1),
      2e42,
    )
  }
}

proof fn one_more_axis(count: Int) {
  require 0 < count <= most_axes
  claim 0.0 <= F64(count - 1) <= 15.0, identical(F64(count - 1) + 1.0, F64(count))
}

proof fn one_more_in_range(sum: F64, x: F64, count: F64, most: F64) {
  require 0.0 <= count <= 15.0, 1.5e42 <= most <= 3e42, 0.0 <= sum <= count * most, is_offset(x)
  claim 0.0 <= sum + x * x <= (count + 1.0) * most
}

proof fn norms_add_up(xs: [F64], ys: [F64], zs: [F64]) {
  require xs.size == ys.size, ys.size == zs.size, zs.size <= most_axes
  require every axis in 0..zs.size { is_sum(xs[axis], ys[axis], zs[axis]) }
  claim is_triangle(norm(xs), norm(ys), norm(zs))

  // These are the sizes to scale by. A little is added so that none is 0.
  (a, b, count) = (norm(xs) + 1e-27, norm(ys) + 1e-27, zs.size)
  t = a + b
  scaled_to_one(xs)
  scaled_to_one(ys)
  norm_is_in_range(zs)
  shares_make_one(a, b)
  prove every axis in 0..count {
    is_part_of(zs[axis], t) and is_convex(xs[axis], ys[axis], zs[axis], a, b)
  } by {
    axis_is_convex(xs[axis], ys[axis], zs[axis], a, b)
  }

  scaled_sum(zs, t, count)
  sum_is_convex(xs, ys, zs, a, b, count)
  mean_is_one(
    sum_of_squares(zs, 1.0 / t, count),
    sum_of_squares(xs, 1.0 / a, count),
    sum_of_squares(ys, 1.0 / b, count),
    a * (1.0 / t),
    b * (1.0 / t),
    F64(count),
  )
  scaled_back(sum_of_squares(zs, 1.0 / t, count), sum_of_squares(zs, 1.0, count), t, F64(count))
  padding_is_small(norm(xs), norm(ys), norm(zs))
}

spec fn is_size(size: F64) -> Bool { 1e-27 <= size <= 1e23 }

spec fn is_part_of(x: F64, size: F64) -> Bool { is_size(size) and is_offset(x) and x <= 2.0 * size }

// `scaled` is a sum of this many squares, divided by the square of the size.
spec fn is_scaled(scaled: F64, sum: F64, size: F64, count: F64) -> Bool {
  0.0 <= scaled <= count * 5.0
    and 0.0 <= sum <= 1e44
    and (scaled * (size * size) - sum).abs() <= count * 2e-13 * (size * size)
}

proof fn scaled_to_one(xs: [F64]) {
  spec size = norm(xs) + 1e-27

  require xs.size <= most_axes, every x in xs { is_offset(x) }

  claim 0.0 <= norm(xs) <= 1e22, 1e-27 <= size <= 2e22
  claim every x in xs { x <= 1.5 * size }
  claim 0.0 <= sum_of_squares(xs, 1.0 / size, xs.size) <= 1.0 + 4e-12

  norm_is_in_range(xs)
  sum = sum_of_squares(xs, 1.0, xs.size)
  root_is_a_size(sum)
  prove every axis in 0..xs.size { xs[axis] <= 1.5 * size and is_part_of(xs[axis], size) } by {
    sum_has_its_terms(xs, 1.0, axis, xs.size)
    term_is_a_part(xs[axis], sum, size)
  }

  scaled_sum(xs, size, xs.size)
  scaled_is_one(sum_of_squares(xs, 1.0 / size, xs.size), sum, size, F64(xs.size))
}

proof fn root_is_a_size(sum: F64) {
  spec size = sum.sqrt() + 1e-27

  require 0.0 <= sum <= 1e44

  claim 1e-27 <= size <= 2e22, sum <= size * size * (1.0 + 1e-14)
}

proof fn term_is_a_part(x: F64, sum: F64, size: F64) {
  require is_offset(x),
    is_size(size),
    0.0 <= sum <= 1e44,
    x * x <= sum <= size * size * (1.0 + 1e-14)
  claim x <= 1.5 * size, x <= 2.0 * size

  if x > 1.5 * size {
    square_grows(1.5 * size, x)
    prove size * size * (1.0 + 1e-14) < (1.5 * size) * (1.5 * size)
  }
}

proof fn scaled_is_one(scaled: F64, sum: F64, size: F64, count: F64) {
  require is_size(size),
    0.0 <= count <= 16.0,
    is_scaled(scaled, sum, size, count),
    sum <= size * size * (1.0 + 1e-14)
  claim scaled <= 1.0 + 4e-12

  error_is_small(scaled, sum, size * size, count * 2e-13)
}

proof fn scaled_back(scaled: F64, sum: F64, size: F64, count: F64) {
  require is_size(size),
    0.0 <= count <= 16.0,
    is_scaled(scaled, sum, size, count),
    scaled <= 1.0 + 4e-11
  claim sum.sqrt() <= size * (1.0 + 4e-11)

  error_is_small(scaled, sum, size * size, count * 2e-13)
}

proof fn error_is_small(scaled: F64, sum: F64, area: F64, error: F64) {
  require 1e-55 <= area <= 1e47, 0.0 <= scaled <= 100.0, 0.0 <= sum <= 1e44, 0.0 <= error <= 3.3e-12
  require (scaled * area - sum).abs() <= error * area
  claim if sum <= area * (1.0 + 1e-14) { scaled * area <= (1.0 + 3.6e-12) * area }
  claim if scaled <= 1.0 + 4e-11 { sum <= area * (1.0 + 5e-11) }

  each_is_below(scaled * area, sum, 3.3e-12 * area, area)
}

proof fn each_is_below(x: F64, y: F64, error: F64, area: F64) {
  require 1e-55 <= area <= 1e47, 0.0 <= x <= 1e50, 0.0 <= y <= 1e50, 0.0 <= error <= area
  require (x - y).abs() <= error, x <= 101.0 * area
  claim y <= x + error + 1e-13 * area, x <= y + error + 1e-13 * area
}

proof fn cancel(a: F64, b: F64, factor: F64) {
  require 0.0 <= a <= 100.0, 1.0 <= b <= 2.0, 1e-55 <= factor <= 1e47, a * factor <= b * factor
  claim a <= b + 1.5e-15
}

proof fn padding_is_small(x: F64, y: F64, z: F64) {
  require 0.0 <= x <= 1e22,
    0.0 <= y <= 1e22,
    0.0 <= z <= 1e22,
    z <= ((x + 1e-27) + (y + 1e-27)) * (1.0 + 4e-11)
  claim is_triangle(x, y, z)
}

// `unit` is x divided by the size.
spec fn is_unit(unit: F64, x: F64, size: F64) -> Bool {
  0.0 <= unit <= 2.001 and (unit * size - x).abs() <= 2e-15 * size
}

proof fn scaled_part(x: F64, size: F64) {
  require is_size(size), 0.0 <= x <= 2.0 * size, x <= 2e23
  claim is_unit(x * (1.0 / size), x, size)
}

proof fn scaled_sum(xs: [F64], size: F64, count: Int) {
  require 0 <= count <= xs.size <= most_axes, is_size(size), every x in xs { is_part_of(x, size) }
  claim is_scaled(
    sum_of_squares(xs, 1.0 / size, count),
    sum_of_squares(xs, 1.0, count),
    size,
    F64(count),
  )

  unfold sum_of_squares(xs, 1.0, count)
  unfold sum_of_squares(xs, 1.0 / size, count)
  if count > 0 {
    x = xs[count - 1]
    scaled_sum(xs, size, count - 1)
    sum_is_in_range(xs, count - 1)
    one_more_axis(count)
    scaled_part(x, size)
    one_more_scaled(
      sum_of_squares(xs, 1.0 / size, count - 1),
      sum_of_squares(xs, 1.0, count - 1),
      x * (1.0 / size),
      x,
      size,
      F64(count - 1),
    )
  } else {
    nothing_is_scaled(size)
  }
}

proof fn nothing_is_scaled(size: F64) {
  require is_size(size)
  claim is_scaled(0.0, 0.0, size, 0.0)
}

proof fn one_more_scaled(scaled: F64, sum: F64, unit: F64, x: F64, size: F64, count: F64) {
  require is_part_of(x, size), is_unit(unit, x, size), 0.0 <= count <= 15.0
  require is_scaled(scaled, sum, size, count), sum <= count * 2e42
  claim is_scaled(scaled + unit * unit, sum + x * x, size, count + 1.0)

  square_is_scaled(unit, x, size)
  errors_add_up(scaled, sum, unit * unit, x * x, size * size, count)
}

proof fn square_is_scaled(unit: F64, x: F64, size: F64) {
  require is_part_of(x, size), is_unit(unit, x, size)
  claim ((unit * unit) * (size * size) - x * x).abs() <= 2e-14 * (size * size)
  claim 0.0 <= unit * unit <= 4.1, 0.0 <= x * x <= 1e44, 1e-55 <= size * size <= 1e47
}

proof fn errors_add_up(scaled: F64, sum: F64, term: F64, square: F64, area: F64, count: F64) {
  require 1e-55 <= area <= 1e47,
    0.0 <= scaled <= 80.0,
    0.0 <= term <= 4.1,
    0.0 <= sum <= 1e44,
    0.0 <= square <= 1e44,
    0.0 <= count <= 15.0
  require (scaled * area - sum).abs() <= count * 2e-13 * area,
    (term * area - square).abs() <= 2e-14 * area
  claim ((scaled + term) * area - (sum + square)).abs() <= (count + 1.0) * 2e-13 * area

  (error, more) = (count * 2e-13, (count + 1.0) * 2e-13)
  errors_stay_small(scaled, sum, term, square, area, error)
}

proof fn errors_stay_small(scaled: F64, sum: F64, term: F64, square: F64, area: F64, error: F64) {
  require 1e-55 <= area <= 1e47,
    0.0 <= scaled <= 80.0,
    0.0 <= term <= 4.1,
    0.0 <= sum <= 1e44,
    0.0 <= square <= 1e44,
    0.0 <= error <= 3.3e-12
  require (scaled * area - sum).abs() <= error * area, (term * area - square).abs() <= 2e-14 * area
  claim ((scaled + term) * area - (sum + square)).abs() <= (error + 1.9e-13) * area

  prove sum <= 81.0 * area, square <= 5.0 * area

  (first, second, allowed) = (scaled * area, term * area, error * area)
  prove 0.0 <= first <= 81.0 * area, 0.0 <= second <= 5.0 * area, 0.0 <= allowed <= 1e-11 * area
  prove ((scaled + term) * area - (first + second)).abs() <= 6e-14 * area
  prove allowed + 1.8e-13 * area <= (error + 1.9e-13) * area
  differences_add_up((scaled + term) * area, first, second, sum, square, allowed, area)
}

proof fn differences_add_up(
  both: F64,
  first: F64,
  second: F64,
  sum: F64,
  square: F64,
  allowed: F64,
  area: F64,
) {
  require 1e-55 <= area <= 1e47,
    0.0 <= both <= 1e50,
    0.0 <= first <= 81.0 * area,
    0.0 <= second <= 5.0 * area
  require 0.0 <= sum <= 81.0 * area, 0.0 <= square <= 5.0 * area, 0.0 <= allowed <= 1e-11 * area
  require (first - sum).abs() <= allowed,
    (second - square).abs() <= 2e-14 * area,
    (both - (first + second)).abs() <= 6e-14 * area
  claim (both - (sum + square)).abs() <= allowed + 1.8e-13 * area

  prove both <= 87.0 * area,
    0.0 <= first + second <= 87.0 * area,
    0.0 <= sum + square <= 87.0 * area
  prove ((first + second) - (sum + square)).abs() <= allowed + 8e-14 * area by {
    cases first >= sum, second >= square
  }

  near_twice(both, first + second, sum + square, 6e-14 * area, allowed + 8e-14 * area)
  prove (6e-14 * area + (allowed + 8e-14 * area)) * 1.001 + 1e-71 <= allowed + 1.8e-13 * area
}

proof fn near_twice(x: F64, y: F64, z: F64, first: F64, second: F64) {
  require 0.0 <= x <= 1e50,
    0.0 <= y <= 1e50,
    0.0 <= z <= 1e50,
    0.0 <= first <= 1e50,
    0.0 <= second <= 1e50
  require (x - y).abs() <= first, (y - z).abs() <= second
  claim (x - z).abs() <= (first + second) * 1.001 + 1e-71

  (a, b) = ((x - y).abs(), (y - z).abs())
  prove x - z <= (a + b) * 1.001 + 1e-71 by { cases x >= y, y >= z }
  prove -(x - z) <= (a + b) * 1.001 + 1e-71
  addition_grows((a + b) * 1.001, (first + second) * 1.001, 1e-71, 1e-71)
}

spec fn are_shares(p: F64, q: F64) -> Bool {
  0.0 <= p <= 1.001 and 0.0 <= q <= 1.001 and p + q <= 1.0 + 1e-14
}

proof fn shares_make_one(a: F64, b: F64) {
  spec t = a + b

  require 1e-27 <= a <= 2e22, 1e-27 <= b <= 2e22

  claim is_size(t), a <= t, b <= t, is_unit(a * (1.0 / t), a, t), is_unit(b * (1.0 / t), b, t)
  claim are_shares(a * (1.0 / t), b * (1.0 / t))

  units_make_one(a * (1.0 / t), b * (1.0 / t), a, b)
}

proof fn units_make_one(p: F64, q: F64, a: F64, b: F64) {
  require 1e-27 <= a <= 2e22, 1e-27 <= b <= 2e22, is_unit(p, a, a + b), is_unit(q, b, a + b)
  claim are_shares(p, q)

  prove (p + q) * (a + b) <= (1.0 + 8e-15) * (a + b)

  cancel(p + q, 1.0 + 8e-15, a + b)
  prove p + q <= 1.0 + 1e-14
}

// Once they're scaled, the square of z is at most a mean of those of x and y.
spec fn is_convex(x: F64, y: F64, z: F64, a: F64, b: F64) -> Bool {
  (u, v, w) = (x * (1.0 / a), y * (1.0 / b), z * (1.0 / (a + b)))
  is_below_mean(w * w, u * u, v * v, a * (1.0 / (a + b)), b * (1.0 / (a + b)), 4.1, 1e-12)
}

spec fn is_below_mean(w: F64, u: F64, v: F64, p: F64, q: F64, most: F64, error: F64) -> Bool {
  0.0 <= w <= most and 0.0 <= u <= most and 0.0 <= v <= most and w <= p * u + q * v + error
}

proof fn axis_is_convex(x: F64, y: F64, z: F64, a: F64, b: F64) {
  require 1e-27 <= a <= 2e22, 1e-27 <= b <= 2e22, is_sum(x, y, z), x <= 1.5 * a, y <= 1.5 * b
  claim is_part_of(z, a + b), is_convex(x, y, z, a, b)

  t = a + b
  (u, v, w, p, q) = (x * (1.0 / a), y * (1.0 / b), z * (1.0 / t), a * (1.0 / t), b * (1.0 / t))
  sum_is_a_part(x, y, z, a, b)
  shares_make_one(a, b)
  scaled_part(x, a)
  scaled_twice(u, p, x, a, t)
  scaled_twice(v, q, y, b, t)
  scaled_sum_is_less(w, p * u, q * v, x, y, z, t)
  square_is_convex(w, u, v, p, q)
}

proof fn sum_is_a_part(x: F64, y: F64, z: F64, a: F64, b: F64) {
  require 1e-27 <= a <= 2e22, 1e-27 <= b <= 2e22, is_sum(x, y, z), x <= 1.5 * a, y <= 1.5 * b
  claim x <= 2.0 * a, y <= 2.0 * b, z <= 2.0 * (a + b), z <= x + y + 3e-14 * (a + b)
}

proof fn scaled_twice(u: F64, p: F64, x: F64, a: F64, t: F64) {
  require is_offset(x), is_size(a), is_size(t), a <= t, is_unit(u, x, a), is_unit(p, a, t)
  claim 0.0 <= p * u <= 5.0, x <= (p * u) * t + 1e-14 * t
}

proof fn scaled_sum_is_less(w: F64, u: F64, v: F64, x: F64, y: F64, z: F64, t: F64) {
  require is_offset(x),
    is_offset(y),
    is_offset(z),
    is_size(t),
    is_unit(w, z, t),
    0.0 <= u <= 5.0,
    0.0 <= v <= 5.0
  require x <= u * t + 1e-14 * t, y <= v * t + 1e-14 * t, z <= x + y + 3e-14 * t
  claim w <= u + v + 1e-13
}

proof fn square_is_convex(w: F64, u: F64, v: F64, p: F64, q: F64) {
  require 0.0 <= w <= 2.001,
    0.0 <= u <= 2.001,
    0.0 <= v <= 2.001,
    are_shares(p, q),
    w <= p * u + q * v + 1e-13
  claim is_below_mean(w * w, u * u, v * v, p, q, 4.1, 1e-12)

  prove 2.0 * (u * v) <= u * u + v * v + 1e-14
  prove (p * q) * (2.0 * (u * v)) <= (p * q) * (u * u + v * v) + 2e-14
}

proof fn sum_is_convex(xs: [F64], ys: [F64], zs: [F64], a: F64, b: F64, count: Int) {
  spec t = a + b
  spec (p, q) = (a * (1.0 / t), b * (1.0 / t))

  require xs.size == ys.size,
    ys.size == zs.size,
    0 <= count <= zs.size <= most_axes,
    are_shares(p, q)
  require every axis in 0..zs.size { is_convex(xs[axis], ys[axis], zs[axis], a, b) }

  claim is_below_mean(
    sum_of_squares(zs, 1.0 / t, count),
    sum_of_squares(xs, 1.0 / a, count),
    sum_of_squares(ys, 1.0 / b, count),
    p,
    q,
    F64(count) * 5.0,
    F64(count) * 2e-12,
  )

  if count > 0 {
    at = count - 1
    (u, v, w) = (xs[at] * (1.0 / a), ys[at] * (1.0 / b), zs[at] * (1.0 / t))
    sum_is_convex(xs, ys, zs, a, b, at)
    means_add_up(
      sum_of_squares(zs, 1.0 / t, at),
      sum_of_squares(xs, 1.0 / a, at),
      sum_of_squares(ys, 1.0 / b, at),
      w * w,
      u * u,
      v * v,
      p,
      q,
      F64(at),
    )
  }
}

proof fn means_add_up(
  ws: F64,
  us: F64,
  vs: F64,
  w: F64,
  u: F64,
  v: F64,
  p: F64,
  q: F64,
  count: F64,
) {
  require are_shares(p, q), 0.0 <= count <= 15.0
  require is_below_mean(ws, us, vs, p, q, count * 5.0, count * 2e-12),
    is_below_mean(w, u, v, p, q, 4.1, 1e-12)
  claim is_below_mean(ws + w, us + u, vs + v, p, q, (count + 1.0) * 5.0, (count + 1.0) * 2e-12)
}

proof fn mean_is_one(w: F64, u: F64, v: F64, p: F64, q: F64, count: F64) {
  require are_shares(p, q),
    0.0 <= count <= 16.0,
    is_below_mean(w, u, v, p, q, count * 5.0, count * 2e-12)
  require u <= 1.0 + 4e-12, v <= 1.0 + 4e-12
  claim w <= 1.0 + 4e-11
}
