import ./builders { gauge_block, made, processes, purchased }
import ./lengths { variance_of }

// The cheapest plan within a sigma of 0.05, when all that's known is the tightest one.
fn settled(dimensions: [Dimension], limit: Size) -> Text {
  budget = variance_of(0.05)
  known = Plan.tightest(dimensions)
  if known.variance > budget { return "out of reach" }
  processes(cheapest(dimensions, budget, known, limit) else return "gave up")
}

test "the cheapest plan may use the whole budget" {
  dimensions = [made([(1, 0.04), (9, 0.01)]), made([(1, 0.04), (3, 0.03)]), gauge_block(5)]
  expect settled(dimensions, 100) == "0 1 -"
}

test "a plan that's already cheapest is confirmed" {
  expect settled([made([(1, 0.06), (9, 0.01)])], 100) == "1"
  expect settled([purchased(0, 0.01)], 100) == "-"
}

test "it gives up, and doesn't guess, at its limit" {
  dimensions = [made([(1, 0.04), (9, 0.01)]), made([(1, 0.04), (3, 0.03)])]
  expect settled(dimensions, 5) == "gave up"
  expect settled(dimensions, 6) == "0 1"
}

test "3^40 combinations are settled without listing them" {
  dimensions = List.filled(40, made([(1, 0.01), (2, 0.005), (5, 0.001)]))
  plan = settled(dimensions, 100_000)
  expect plan.count("0") == 20 and plan.count("1") == 20
}
