import ./builders { cap_on, processes, purchased, tightened_for }

// Tightening saves 0.0024 mm² of variance.
fn rough_parts(extras: [dimension.Price]) -> List<Dimension> {
  extras.map(extra => tightened_for(extra, loose_sigma: 0.05))
}

test "variance is worth what the last tightening that a gap needs pays for it" {
  dimensions = rough_parts([1, 24, 90]) + [purchased(0, 0.01)]
  worth = VarianceWorth.estimate(dimensions, [cap_on([0, 1, 2, 3], 0.065)])
  expect 0.98 < worth.by_gap[0] / (2400.0 / 2.4e9) < 1.02
}

test "variance is worth next to nothing in a gap with room to spare" {
  dimensions = rough_parts([1, 2])
  caps = [cap_on([0], 0.01), cap_on([0, 1], 1)]
  worth = VarianceWorth.estimate(dimensions, caps)
  expect 0.0 < worth.by_gap[1] < worth.by_gap[0] / 1e9
  expect processes(worth.plan(dimensions, caps)) == "1 0"
}

test "a dimension pays for its variance in each gap that it's in" {
  dimensions = rough_parts([36, 36, 36])
  caps = [cap_on([0, 1], 1), cap_on([1, 2], 1)]
  expect processes(VarianceWorth { by_gap: [1e-6, 1e-6] }.plan(dimensions, caps)) == "0 1 0"
}
