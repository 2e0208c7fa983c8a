import ./examples { cap_on, made, processes, purchased }

// Tightening saves 0.0024 mm² of variance.
fn tightened_for(cost: dimension.Price) -> Dimension { made([(0, 0.05), (cost, 0.01)]) }

test "a gap's price is that of the last tightening that it needs" {
  dimensions = [tightened_for(1), tightened_for(24), tightened_for(90), purchased(0, 0.01)]
  prices = Prices.estimate(dimensions, [cap_on([0, 1, 2, 3], 0.065)])
  expect 0.98 < prices.by_gap[0] / (2400.0 / 2.4e9) < 1.02
}

test "a gap with room to spare puts next to no price on variance" {
  dimensions = [tightened_for(1), tightened_for(2)]
  caps = [cap_on([0], 0.01), cap_on([0, 1], 1)]
  prices = Prices.estimate(dimensions, caps)
  expect 0.0 < prices.by_gap[1] < prices.by_gap[0] / 1e9
  expect processes(prices.plan(dimensions, caps)) == "1 0"
}

test "a dimension pays the price of each gap that it's in" {
  dimensions = List.filled(3, tightened_for(36))
  caps = [cap_on([0, 1], 1), cap_on([1, 2], 1)]
  expect processes(Prices { by_gap: [1e-6, 1e-6] }.plan(dimensions, caps)) == "0 1 0"
}
