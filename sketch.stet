// A run of pairs in a quarter of the space, which is nearly always enough to count it exactly.
// Counting is limited by how fast memory can be read, so this makes it about three times as fast.

import ./measures { Lengths, Summary, run_size }

// Each bound is replaced by its level on the run's scale. A run with no sketch is all zeros.
pub data Sketch {
  gap_levels: [u16; run_size] = [0; run_size],
  reach_levels: [u16; run_size] = [0; run_size],
  weights: [u16; run_size] = [0; run_size],
}

// Maps the lengths from a run's least gap to its greatest reach onto u16s, and keeps their order.
data Scale { least: F64, levels_per_unit: F64 }

inline fn Scale.of(run: Summary) -> Scale {
  Scale { least: run.least_gap, levels_per_unit: 65535.0 / (run.greatest_reach - run.least_gap) }
}

inline fn Scale.level(self, length: F64) -> u16 {
  u16(((length - @least) * @levels_per_unit).to_int_clamped(0, 65535))
}

// Fills in a blank sketch, unless one of the weights is too large for it.
pub simd fn Sketch.draw(edit self, run: Summary, lengths: Lengths, weights: [Int; run_size]) {
  var all_bits = 0
  for weight in weights { all_bits |= weight }
  if all_bits > u16.max_value() { return }

  scale = Scale.of(run)
  for k in 0..run_size { @gap_levels[k] = scale.level(lengths.gaps[k]) }
  for k in 0..run_size { @reach_levels[k] = scale.level(lengths.reaches[k]) }
  for k in 0..run_size { @weights[k] = u16(weights[k]) }
}

// Returns the weights of the pairs whose reach and whose gap are within the radius, which has to be
// on the run's scale. Returns none if the sketch can't tell.
pub inline fn Sketch.weights_within(self, run: Summary, radius: F64) -> (Int, Int)? {
  if @weights[0] == 0 { return none }

  level = Scale.of(run).level(radius)
  var by_reach: u32 = 0, by_gap: u32 = 0, ties: u16 = 0
  for k in 0..run_size {
    by_reach += if @reach_levels[k] < level { u32(@weights[k]) } else { 0 }
  }

  for k in 0..run_size {
    by_gap += if @gap_levels[k] < level { u32(@weights[k]) } else { 0 }
  }

  for k in 0..run_size {
    ties |= u16((@gap_levels[k] == level) | (@reach_levels[k] == level))
  }

  if ties == 0 { (by_reach, by_gap) } else { none }
}
