import ./builders { made, margins, processes, purchased }
import ./lengths { Extent, variance_of }

fn tightened(dimensions: [Dimension], sigma: Extent) -> Text {
  processes(tighten(dimensions, margins(0.1, 0.1), variance_of(sigma)))
}

test "nothing is tightened if the loosest plan will do" {
  expect tightened([made([(1, 0.03), (2, 0.01)]), purchased(0, 0.04)], 0.05) == "0 -"
}

test "the best value is tightened first, and not the widest spread or the lowest price" {
  widest = made([(1, 0.05), (21, 0.01)])
  best_value = made([(1, 0.04), (3, 0.01)])
  lowest_price = made([(1, 0.02), (2, 0.019)])
  expect tightened([widest, best_value, lowest_price], 0.06) == "0 1 0"
}

test "a dimension can skip a process that's poor value" {
  expect tightened([made([(1, 0.05), (4, 0.045), (5, 0.01)])], 0.046) == "2"
}

// The second process removes more variance for the money, but the yield is nearly flat out there.
test "value is measured in yield, and not in variance" {
  expect tightened([made([(0, 1), (1, 0.5), (2, 0.02)])], 0.5) == "2"
}

test "tightening goes on until the budget is met" {
  part = made([(1, 0.05), (2, 0.02), (9, 0.005)])
  expect tightened([part, part, purchased(0, 0.001)], 0.01) == "2 2 -"
}

fn swapped(dimensions: [Dimension], sigma: Extent) -> Text {
  budget = variance_of(sigma)
  start = Plan.tightest(dimensions)
  if start.variance > budget { return "out of reach" }
  processes(swap_for_cheaper(dimensions, start, budget))
}

test "a tightening that isn't needed is undone, up to the very edge of the budget" {
  dimensions = [made([(1, 0.03), (5, 0.01)]), purchased(0, 0.04)]
  expect swapped(dimensions, 0.05) == "0 -"
  expect swapped(dimensions, 0.049999) == "1 -"
}

test "an expensive tightening is traded for a cheaper one elsewhere" {
  dimensions = [made([(1, 0.04), (9, 0.01)]), made([(1, 0.04), (3, 0.03)])]
  start = Plan([dimensions[0].callouts[1], dimensions[1].callouts[0]])
  expect processes(swap_for_cheaper(dimensions, start, variance_of(0.05))) == "0 1"
}

test "a dimension can't make up for its own loosening" {
  dimensions = [made([(1, 0.04), (5, 0.03), (6, 0.001)])]
  expect swapped(dimensions, 0.03) == "1"
}
