import ./builders { margins }
import ./lengths { Extent, Offset, variance_of }

fn yield_of(lower: Offset, upper: Offset, sigma: Extent) -> FinePercent {
  bell_curve_yield(margins(lower, upper), variance_of(sigma))
}

test "the yields match the tables of the normal distribution, to ten places" {
  expect yield_of(0.1, 0.1, 0.1) == 68.2689492137
  expect yield_of(0.2, 0.2, 0.1) == 95.4499736103
  expect yield_of(0.3, 0.3, 0.1) == 99.7300203936
  expect yield_of(0.6, 0.6, 0.1) == 99.9999998026
  expect yield_of(0.1, 1000, 0.1) == 84.1344746068
  expect yield_of(1000, -0.2, 0.1) == 2.2750131948
}

test "a gap that doesn't vary fits if it's within the limits, or on one" {
  expect yield_of(each(0, 0.1), each(0, 0.1), 0) == 100
  expect yield_of(-0.000001, 1, 0) == 0 and yield_of(1, -0.000001, 0) == 0
}

test "only the yield that's rounded down agrees" {
  (limits, variance) = (margins(0.2, 0.2), variance_of(0.1))
  expect agrees_with(95.44997, limits, variance)
  expect not agrees_with(each(0, 95.44996, 95.44998, 100), limits, variance)
}

// The two tests below try `spread_never_helps`.
fn expect_no_help(limits: Margins, less: Variance, more: Variance) {
  expect bell_curve_yield(limits, more) <= max(bell_curve_yield(limits, less), 50) + rounding
}

test "more spread never helps, for any margins" (limits: Margins, one: Variance, other: Variance) {
  expect_no_help(limits, min(one, other), max(one, other))
}

// Generated variances seldom land where the yield is changing, so this walks through all of them.
test "more spread never helps, from no variance to far more than the clearance" {
  limits = margins(each(-1, -0.000001, 0, 0.000001, 0.3, 1_000_000), each(0.000002, 1.1, 1_000_000))
  var variance: Variance = 0
  while variance < variance_of(1_000_000) * 1000 {
    next = variance + 1 + variance / 50
    expect_no_help(limits, variance, variance + 1)
    expect_no_help(limits, variance, next)
    variance = next
  }
}
