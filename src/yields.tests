import ./builders { margins }
import ./lengths { Extent, variance_of }

fn figures(limits: Margins, sigma: Extent) -> (Percent, Percent) {
  yields = at(limits, variance_of(sigma))
  (yields.normal, yields.floor)
}

test "the yields match the textbook's at one, two and three sigmas" {
  expect figures(margins(0.1, 0.1), 0.1) == (68.26894, 0)
  expect figures(margins(0.2, 0.2), 0.1) == (95.44997, 75)
  expect figures(margins(0.3, 0.3), 0.1) == (99.73002, 88.88888)
}

test "an off-center gap gets its floor from the nearer limit" {
  expect figures(margins(0.2, 0.3), 0.1) == (97.58999, 75)
  expect figures(margins(0.3, 0.2), 0.1) == (97.58999, 75)
}

test "a gap that's outside the clearance on average has no floor and no budget" {
  expect figures(margins(-0.2, 5), 0.1) == (2.27501, 0)
  expect variance_budget(margins(-0.2, 5), 51) is none
}

test "parts that don't vary always fit, or never do" {
  expect figures(margins(0.1, 0.1), 0) == (100, 100)
  expect figures(margins(-0.1, 0.3), 0) == (0, 0)
  expect variance_budget(margins(0, 0.3), 51) == Budget { meets: 0, may_meet: 0 }
}

test "the budget for 95% is 1.96 sigmas each way" {
  budget = variance_budget(margins(1.959964, 1.959964), 95) else panic("the gap is centered")
  expect lengths.sigma_of(budget.meets).to_fixed(6) == "1.000000"
}

test "the budget is the last variance that meets the target" (
  lower: Extent,
  upper: Extent,
  target: Target,
) {
  limits = margins(lower, upper)
  budget = variance_budget(limits, target) else panic("the gap is within the clearance")
  expect at(limits, budget.meets).normal >= target and at(limits, budget.meets + 1).normal < target

  // Nothing is too close to call unless it's within a billionth of a point, as the report says.
  expect reference.bell_curve_yield(limits, budget.may_meet).units >= 100_000 * target.units - 10
}

test "the floor allows one misfit in k² if the nearer limit is k sigmas away" {
  k = each(2, 4, 5, 10, 100)
  expect figures(margins(lengths.Length(k), 1000), 1).1.units == whole - whole / (k * k)
}

test "a yield below the floor is refused" {
  BellCurve.chances_between.answer_next(:ok([0.7499]))
  expect figures(margins(0.2, 0.2), 0.1) fails YieldError.below_floor
}

// The right answer is 0.9544997361, and the floor is 0.75.
test "a yield that's too high or too low is refused, even in its last printed place" {
  BellCurve.chances_between.answer_next(:ok([each(1.0, 0.95449981, 0.95449969, 0.76)]))
  expect figures(margins(0.2, 0.2), 0.1) fails YieldError.off_the_curve
}

test "each yield of several is checked against its own variance" {
  BellCurve.chances_between.answer_next(:ok([0.9544997361, 0.9544997361]))
  expect at_each(margins(0.2, 0.2), [
    variance_of(0.1),
    variance_of(0.11),
  ]) fails YieldError.off_the_curve
}

test "Python's real yields are never refused" (
  lower: lengths.Offset,
  upper: lengths.Offset,
  sigma: Extent,
) {
  // A clearance has a width, so its margins add up to more than 0.
  if lower.units + upper.units > 0 { expect figures(margins(lower, upper), sigma) succeeds }
}

test "an answer that isn't one probability for each question is refused" {
  answers: List<List<F64>> = [[], [0.9, 0.9], [1.01], [-0.01], [F64.infinity() * 0.0]]
  BellCurve.chances_between.answer_next(:ok(answers[each(0..answers.size)]))
  expect figures(margins(0.1, 0.1), 0.1) fails YieldError.not_a_probability
}

test "no yield is made up when Python doesn't answer" {
  BellCurve.chances_between.answer_next(each(:timed_out, :malformed))
  expect figures(margins(0.2, 0.2), 0.1) fails YieldError.no_answer
}

test at_once {
  [98.7445]                      => 98.7445
  [99.77985, 99.89138, 99.91301] => 99.58424
  [100, 100]                     => 100
  [50, 50.00001]                 => 0.00001
  [60, 60, 60]                   => 0
  [0, 100]                       => 0
}
