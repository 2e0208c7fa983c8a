import ./builders { made }
import ./lengths { variance_of }

fn two_dimensions(most: Variance) -> Frontier {
  Frontier.start()
    .extended(made([(1, 0.04), (9, 0.003), (10, 0.004)]).callouts, 1, most)
    .extended(made([(1, 0.03), (2, 0.004)]).callouts, 3, most)
}

test "the least charge rises as the room shrinks, and the whole room may be used" {
  frontier = two_dimensions(variance_of(1))
  expect frontier.least_charge(variance_of(0.05)) == 100 + 3 * 100
  expect frontier.least_charge(variance_of(0.05) - 1) == 100 + 3 * 200
  expect frontier.least_charge(variance_of(0.04)) == 900 + 3 * 100
  expect frontier.least_charge(variance_of(0.005)) == 900 + 3 * 200
  expect frontier.least_charge(variance_of(0.005) - 1) is none
}

test "a partial plan is dropped if another beats it, or it's over the cap" {
  expect two_dimensions(variance_of(0.05)).size() == 4
  expect two_dimensions(variance_of(0.05) - 1).size() == 3
}
