// Distances between points, and between the boxes that hold them.
//
// Every measure here is the `length` of one offset for each axis, and a larger offset never gives a
// shorter length, even after rounding. So two boxes bound the distances between their points
// exactly, and nothing that compares those needs a tolerance.

part proofs/geometry, proofs/triangle

// Outside these lengths, squaring an offset could underflow or overflow.
const shortest_plain_length = 1e-135
const longest_plain_length = 1e135

// The distance between neighboring floats near zero.
pub const least_float = 5e-324

// These are 2^600 and 2^-600, since scaling by a power of two loses no digits.
const enlarge = 4.149515568880993e180
const shrink = 2.409919865102884e-181

// A box whose sides are parallel to the axes. It includes its faces.
// Vector code loads both ends of a side at once, so they're stored together.
pub data Bounds<d> { sides: [[F64; 2]; d] }

pub fn Bounds.around<d>(point: [F64; d]) -> Bounds<d> {
  claim every axis in 0..d {
    identical(result.low(axis), point[axis]) and identical(result.high(axis), point[axis])
  }

  var sides = [[0.0; 2]; d]
  for axis in 0..d { sides[axis] = [point[axis], point[axis]] }
  Bounds { sides }
}

pub inline fn Bounds.low<d>(self, axis: Int) -> F64 { @sides[axis][0] }

pub inline fn Bounds.high<d>(self, axis: Int) -> F64 { @sides[axis][1] }

pub fn Bounds.include<d>(edit self, point: [F64; d]) {
  claim every axis in 0..d {
    identical(@low(axis), if point[axis] < old @low(axis) { point[axis] } else { old @low(axis) })
      and identical(
        @high(axis),
        if point[axis] > old @high(axis) { point[axis] } else { old @high(axis) },
      )
  }

  for axis in 0..d {
    @sides[axis] = [smaller(point[axis], @low(axis)), larger(point[axis], @high(axis))]
  }
}

// Returns the length of the box's diagonal. No two points in it are farther apart.
pub fn Bounds.width<d>(self) -> F64 { reach(self, self) }

pub fn Bounds.center<d>(self) -> [F64; d] { per_axis<d>(axis => midpoint(@low(axis), @high(axis))) }

// Returns the axis along which the box is longest, or none if the box is a single position.
pub fn Bounds.longest_axis<d>(self) -> Size? {
  claim if result is some(axis) { axis < d and @low(axis) < @high(axis) }
  claim if result is none and @is_valid() { @is_one_position() }

  var longest: Size? = none, longest_side = 0.0
  for axis in 0..d {
    invariant if longest is none { longest_side == 0.0 }
    invariant if longest is none and @is_valid() {
      every done in 0..axis { @low(done) == @high(done) }
    }

    side = @high(axis) - @low(axis)
    if side > longest_side { (longest, longest_side) = (axis, side) }
  }

  longest
}

pub fn distance<d>(a: [F64; d], b: [F64; d]) -> F64 { length(offsets_between(a, b)) }

// Returns the least distance that a point in one box can be from a point in the other.
pub fn gap<d>(a: Bounds<d>, b: Bounds<d>) -> F64 { length(least_offsets(a, b)) }

// Returns the greatest distance that a point in one box can be from a point in the other.
pub fn reach<d>(a: Bounds<d>, b: Bounds<d>) -> F64 { length(greatest_offsets(a, b)) }

fn offsets_between<d>(a: [F64; d], b: [F64; d]) -> [F64; d] {
  per_axis<d>(axis => greatest_offset(a[axis], a[axis], b[axis], b[axis]))
}

fn least_offsets<d>(a: Bounds<d>, b: Bounds<d>) -> [F64; d] {
  per_axis<d>(axis => least_offset(a.low(axis), a.high(axis), b.low(axis), b.high(axis)))
}

fn greatest_offsets<d>(a: Bounds<d>, b: Bounds<d>) -> [F64; d] {
  per_axis<d>(axis => greatest_offset(a.low(axis), a.high(axis), b.low(axis), b.high(axis)))
}

// Returns how near each other the numbers of two intervals come.
fn least_offset(a_low: F64, a_high: F64, b_low: F64, b_high: F64) -> F64 {
  larger(larger(a_low - b_high, b_low - a_high), 0.0)
}

// Returns how far from each other the numbers of two intervals get.
fn greatest_offset(a_low: F64, a_high: F64, b_low: F64, b_high: F64) -> F64 {
  larger(a_high - b_low, b_high - a_low)
}

// Whether a length is simply the root of its offsets' squares, added up in the order of the axes.
// Vector code works lengths out that way, and then asks this of what it found.
pub fn is_plain(length: F64) -> Bool { shortest_plain_length <= length <= longest_plain_length }

// Returns the square whose root is the distance between two points, if that root is plain.
pub inline fn plain_square<d>(a: [F64; d], b: [F64; d]) -> F64 {
  claim 0.0 <= result or not is_finite(a) or not is_finite(b)
  claim if is_plain(result.sqrt()) { identical(result.sqrt(), distance(a, b)) }

  var sum = 0.0
  for axis in 0..d {
    invariant identical(sum, sum_of_squares(offsets_between(a, b), 1.0, axis))

    offset = larger(a[axis] - b[axis], b[axis] - a[axis])
    proof one_more_square(offsets_between(a, b), axis, offset)
    sum += offset * offset
  }

  proof if is_finite(a) and is_finite(b) { square_is_a_number(a, b) }
  sum
}

fn length<d>(offsets: [F64; d]) -> F64 {
  plain = scaled_length(offsets, 1.0)

  // The `min` and `max` keep rounding from putting two lengths out of order across a threshold.
  if plain < shortest_plain_length {
    min(scaled_length(offsets, enlarge) * shrink, shortest_plain_length)
  } else if plain > longest_plain_length {
    max(scaled_length(offsets, shrink) * enlarge, longest_plain_length)
  } else {
    plain
  }
}

fn scaled_length<d>(offsets: [F64; d], scale: F64) -> F64 {
  claim identical(result, sum_of_squares(offsets, scale, d).sqrt())

  var sum = 0.0
  for offset in offsets {
    scaled = offset * scale
    sum += scaled * scaled
  }

  sum.sqrt()
}

fn per_axis<d>(value_on: fn(Size) -> F64) -> [F64; d] {
  claim every axis in 0..d { identical(result[axis], value_on(axis)) }

  var values = [0.0; d]
  for axis in 0..d { values[axis] = value_on(axis) }
  values
}

// Each end is halved first, since their sum could overflow.
pub fn midpoint(low: F64, high: F64) -> F64 { low * 0.5 + high * 0.5 }

// This is one instruction, where `max` also has to look for a NaN and for the sign of a zero.
pub fn larger(a: F64, b: F64) -> F64 {
  if a > b { a } else { b }
}

pub fn smaller(a: F64, b: F64) -> F64 {
  if a < b { a } else { b }
}

pub spec fn is_finite(point: [F64]) -> Bool {
  every coordinate in point { coordinate.is_finite() }
}

pub spec fn Bounds.is_valid<d>(self) -> Bool {
  every axis in 0..d {
    @low(axis).is_finite() and @high(axis).is_finite() and @low(axis) <= @high(axis)
  }
}

pub spec fn Bounds.holds<d>(self, point: [F64; d]) -> Bool {
  @is_valid() and every axis in 0..d { @low(axis) <= point[axis] <= @high(axis) }
}

pub spec fn Bounds.is_one_position<d>(self) -> Bool {
  every axis in 0..d { @low(axis) == @high(axis) }
}

// On some axis, this box ends before the other begins.
pub spec fn Bounds.is_before<d>(self, other: Bounds<d>) -> Bool {
  any axis in 0..d { @high(axis) < other.low(axis) }
}

// The squares of two boxes' least offsets on the first few axes, added up in order.
pub spec fn gap_square<d>(a: Bounds<d>, b: Bounds<d>, axes: Int) -> F64 {
  if not (0 < axes <= d) { return 0.0 }
  offset = least_offset(a.low(axes - 1), a.high(axes - 1), b.low(axes - 1), b.high(axes - 1))
  gap_square(a, b, axes - 1) + offset * offset
}

// The same for their greatest offsets.
pub spec fn reach_square<d>(a: Bounds<d>, b: Bounds<d>, axes: Int) -> F64 {
  if not (0 < axes <= d) { return 0.0 }
  offset = greatest_offset(a.low(axes - 1), a.high(axes - 1), b.low(axes - 1), b.high(axes - 1))
  reach_square(a, b, axes - 1) + offset * offset
}

// The prover only follows rounding errors below 1e60, and the triangle inequality needs squares.
pub spec fn is_moderate(point: [F64]) -> Bool {
  every coordinate in point { -1e20 <= coordinate <= 1e20 }
}

pub spec fn Bounds.is_moderate<d>(self) -> Bool {
  every axis in 0..d { -1e20 <= @low(axis) <= @high(axis) <= 1e20 }
}
