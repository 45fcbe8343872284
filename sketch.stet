// A run of pairs in a quarter of the space, which is nearly always enough to count it exactly.
// Counting is limited by how fast memory can be read, so this makes it about three times as fast.

import ./geometry
import ./measures { Extent, Lengths, Summary, run_size }
import ./pairing { NodePair }
import ./split_tree { Span }

// A sketch is three rows: the level of each pair's gap on the run's scale, the level of its reach,
// and its weight. If it wasn't drawn, it's all zeros. It isn't one record, since a new list of
// zeros only comes free if its items are small.
pub type Row = [u16; run_size]
pub const row_count = 3
pub const gap_row = 0
pub const reach_row = 1
const weight_row = 2

// Maps the lengths from a run's least gap to its greatest reach onto u16s, and keeps their order.
data Scale { least: F64, levels_per_unit: F64 }

inline fn Scale.of(run: Summary) -> Scale {
  Scale { least: run.least_gap, levels_per_unit: 65535.0 / (run.greatest_reach - run.least_gap) }
}

inline fn Scale.level(self, length: F64) -> u16 {
  u16(((length - @least) * @levels_per_unit).to_int_clamped(0, 65535))
}

// Fills in a blank sketch, unless one of the weights is too large for it.
pub simd fn draw(edit rows: [Row], run: Summary, lengths: Lengths, weights: [Int; run_size]) {
  require rows.size == row_count
  proved require every weight in weights { weight > 0 }
  claim rows == old rows or every k in 0..run_size {
    has_pair(rows, run, k, lengths.gaps[k], lengths.reaches[k], weights[k])
  }

  var all_bits = 0
  for k, weight in weights {
    invariant 0 <= all_bits, every done in 0..k { weights[done] <= all_bits }

    all_bits |= weight
  }

  if all_bits > u16.max_value() { return }

  scale = Scale.of(run)
  for k in 0..run_size { rows[gap_row][k] = scale.level(lengths.gaps[k]) }
  for k in 0..run_size { rows[reach_row][k] = scale.level(lengths.reaches[k]) }
  for k in 0..run_size { rows[weight_row][k] = u16(weights[k]) }
}

// Returns the weights of the pairs whose reach and whose gap are within a radius that's on the
// run's scale. Returns none if the sketch is blank, or a bound is on the same level as the radius.
pub inline fn weights_within(rows: [Row], run: Summary, radius: F64) -> (Int, Int)? {
  require rows.size == row_count
  claim if result is some((by_reach, by_gap)) {
    can_tell(rows, run, radius)
      and by_reach == weight_below(rows, reach_row, run, radius, run_size)
      and by_gap == weight_below(rows, gap_row, run, radius, run_size)
  }

  (gaps, reaches, weights) = (rows[gap_row][..], rows[reach_row][..], rows[weight_row][..])
  if weights[0] == 0 { return none }

  level = Scale.of(run).level(radius)
  var by_reach: u32 = 0, by_gap: u32 = 0, ties: u16 = 0
  for k in 0..run_size {
    by_reach += if reaches[k] < level { u32(weights[k]) } else { 0 }
  }

  for k in 0..run_size {
    by_gap += if gaps[k] < level { u32(weights[k]) } else { 0 }
  }

  for k in 0..run_size {
    invariant ties != 0 or every done in 0..k { gaps[done] != level and reaches[done] != level }

    ties |= u16((gaps[k] == level) | (reaches[k] == level))
  }

  if ties == 0 { (by_reach, by_gap) } else { none }
}

pub spec fn are_blank(rows: [Row]) -> Bool {
  every row in rows { row[0] == 0 }
}

// The sketch is blank, or else it has each of a whole run's pairs.
pub spec fn is_sketch(
  rows: [Row],
  run: Summary,
  spans: [Span],
  pairs: [NodePair],
  extents: [Extent],
) -> Bool {
  rows.size == row_count
    and (rows[weight_row][0] == 0
      or (pairs.size == run_size and extents.size == run_size and every k in 0..run_size {
        has_pair(rows, run, k, extents[k].gap, extents[k].reach, pairing.weight(spans, pairs[k]))
      }))
}

pub spec fn has_pair(rows: [Row], run: Summary, k: Int, gap: F64, reach: F64, weight: Int) -> Bool {
  require rows.size == row_count, 0 <= k < run_size

  rows[gap_row][k] == Scale.of(run).level(gap)
    and rows[reach_row][k] == Scale.of(run).level(reach)
    and rows[weight_row][k] == weight
}

// The sketch isn't blank, and none of its bounds is on the radius's level.
pub spec fn can_tell(rows: [Row], run: Summary, radius: F64) -> Bool {
  level = Scale.of(run).level(radius)
  rows.size == row_count
    and rows[weight_row][0] != 0
    and every k in 0..run_size { rows[gap_row][k] != level and rows[reach_row][k] != level }
}

// The weight of those among the first few pairs whose level in this row is below the radius's.
pub spec fn weight_below(rows: [Row], row: Int, run: Summary, radius: F64, count: Int) -> Int {
  if not (rows.size == row_count and 0 <= row < row_count and 0 < count <= run_size) { return 0 }
  weight_below(rows, row, run, radius, count - 1)
    + if rows[row][count - 1] < Scale.of(run).level(radius) {
      Int(rows[weight_row][count - 1])
    } else {
      0
    }
}

// Two lengths on different levels are in the order of their levels.
pub proof fn levels_decide(run: Summary, length: F64, radius: F64) {
  spec scale = Scale.of(run)

  require 0.0 <= run.least_gap <= length, run.least_gap <= radius < run.greatest_reach

  claim if scale.level(length) != scale.level(radius) {
    (scale.level(length) < scale.level(radius)) == (length <= radius)
  }

  levels_rise(scale, geometry.smaller(radius, length), geometry.larger(length, radius))
}

proof fn levels_rise(scale: Scale, shorter: F64, longer: F64) {
  require 0.0 <= scale.least <= shorter <= longer,
    scale.least.is_finite(),
    0.0 <= scale.levels_per_unit
  claim scale.level(shorter) <= scale.level(longer)

  (a, b, factor) = (shorter - scale.least, longer - scale.least, scale.levels_per_unit)
  if factor != 0.0 and factor.is_finite() { geometry.product_grows(a, b, factor) }
}
