import ./builders { cap_on, gap_of, made, processes, purchased }
import ./lengths { variance_of }

fn with_ties() -> List<Dimension> {
  [made([(1, 0.05), (1, 0.04), (9, 0.01), (8, 0.01)]), purchased(2, 0.03)]
}

test "the loosest and tightest plans waste nothing on a tie" {
  expect processes(Plan.loosest(with_ties())) == "1 -"
  expect processes(Plan.tightest(with_ties())) == "3 -"
}

test "the totals follow a change" {
  dimensions = with_ties()
  var plan = Plan.loosest(dimensions)
  expect plan.cost == 3 and plan.variance == variance_of(0.05)

  plan.change(0, dimensions[0].callouts[2])
  expect plan.cost == 11 and plan.variance == variance_of(0.01) + variance_of(0.03)
}

test "a gap's variance comes from its own dimensions, and may use its whole cap" {
  plan = Plan.loosest([purchased(0, 0.03), purchased(0, 0.1), purchased(0, 0.04)])
  expect plan.variance_in(gap_of([0, 2])) == variance_of(0.05)
  expect plan.is_within([cap_on([0, 2], 0.05), cap_on([1], 0.1)])
  expect not plan.is_within([cap_on([0, 2], 0.05), cap_on([1], 0.099999)])
}
