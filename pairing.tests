import ./tests/samples { Layout, Sample, Spacing }

// Small weights give even a few points many batches and workers.
test "batches find the same pairs as a plain descent" (
  sample: Sample,
  spacing: Spacing,
  light: u8,
) {
  check_batches(sample.points<1>(), spacing.separation, Int(light) + 1)
  check_batches(sample.points<2>(), spacing.separation, Int(light) + 1)
  check_batches(sample.points<3>(), spacing.separation, Int(light) + 1)
}

test "so do batches that take many plans" {
  check_batches(samples.scatter<3>(each(Layout.uniform, :clumps, :line), 400, 1), 3.0, batch_weight)
}

test "a gap that ties with the clearance is too close, and the next float isn't" (fraction: u32) {
  width = 1.0 + F64(fraction).ldexp(-32)
  gap = clearance<1>(width, 3.0)
  for (beyond, pair_count) in [(gap, 3), (gap.nextafter(F64.infinity()), 2)] {
    expect pair_in_batches(SplitTree<1>.new([[-width], [0.0], [beyond]]), 3.0, 9).size == pair_count
  }
}

test "a limit is the last square whose root is within the clearance" (digits: u64, exponent: i8) {
  width = F64.from_bits(F64(1).bits() + (digits >> 12)).ldexp(3 * Int(exponent))
  root = SplitTree<1>.new([[0.0], [width]]).nodes[0]
  (limit, needed) = (limit_of(root, 6.0), clearance<1>(width, 6.0))
  expect limit.sqrt() <= needed < limit.nextafter(F64.infinity()).sqrt()
}

test "batches aren't used if a clearance is too small or too large to square" {
  expect can_batch(SplitTree<1>.new([[0.0], [1e-100], [1e100]]), 6.0)
  expect not can_batch(SplitTree<1>.new([[0.0], [1e-200], [1.0]]), 6.0)
  expect not can_batch(SplitTree<1>.new([[0.0], [1.0], [1e200]]), 6.0)
  expect not can_batch(SplitTree<1>.new([[0.0], [1.0]]), 1e200)
}

fn check_batches<d>(points: [[F64; d]], separation: F64, light: Int) {
  tree = SplitTree<d>.new(points)
  if points.is_empty() or not can_batch(tree, separation) { return }
  expect pair_in_batches(tree, separation, light) == descend(tree, separation, 0)
}
