import ./builders { cap_on, made, processes, tightened_for }

// With variance worth so little, the search starts from the loosest plan.
fn tightened(dimensions: [Dimension], caps: [Cap]) -> Text {
  processes(tighten(dimensions, caps, VarianceWorth { by_gap: List.filled(caps.size, 1e-12) }))
}

test "one shared dimension is tightened in place of two others, if it's better value" {
  caps = [cap_on([0, 1], 0.05), cap_on([1, 2], 0.05)]
  expect tightened([tightened_for(2), tightened_for(3), tightened_for(2)], caps) == "0 1 0"
  expect tightened([tightened_for(2), tightened_for(5), tightened_for(2)], caps) == "1 0 1"
}

test "nothing is tightened for a gap that's already within its cap" {
  caps = [cap_on([0], 0.04), cap_on([1], 0.039999)]
  expect tightened([tightened_for(1), tightened_for(9)], caps) == "0 1"
}

fn swapped(dimensions: [Dimension], caps: [Cap], choices: [Int]) -> Text {
  start = Plan(List.filled_by(dimensions.size, at => dimensions[at].callouts[choices[at]]))
  processes(swap_for_cheaper(dimensions, caps, start))
}

test "a tightening is undone only if none of its gaps needs it" {
  dimensions = [tightened_for(1), tightened_for(1)]
  expect swapped(dimensions, [cap_on([0], 0.04), cap_on([0, 1], 1)], [1, 1]) == "0 0"
  expect swapped(dimensions, [cap_on([0], 0.039999), cap_on([0, 1], 1)], [1, 1]) == "1 0"
}

test "a tightening is traded only for one that makes up for it in every gap" {
  dimensions = [tightened_for(9), tightened_for(1), tightened_for(3)]
  caps = [cap_on([0, 1, 2], 0.06), cap_on([0, 2], 0.05)]
  expect swapped(dimensions, caps, [1, 0, 0]) == "0 0 1"
}

test "a dimension can't make up for its own loosening" {
  expect swapped([made([(1, 0.04), (5, 0.03), (6, 0.001)])], [cap_on([0], 0.03)], [1]) == "1"
}
