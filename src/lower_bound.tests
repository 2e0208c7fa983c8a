import ./builders { cap_on, tightened_for }
import ./lengths { variance_of }

// Two gaps that share their middle dimension, and each need one of their two to be tightened.
fn chain() -> (List<Dimension>, List<Cap>) {
  (own, middle) = (tightened_for(2, loose_cost: 1), tightened_for(3, loose_cost: 1))
  ([own, middle, own], [cap_on([0, 1], 0.05), cap_on([1, 2], 0.05)])
}

fn bound_at(by_gap: [F64], edit allowance: Size) -> LowerBound? {
  (dimensions, caps) = chain()
  LowerBound.build(dimensions, caps, VarianceWorth { by_gap: copy by_gap }, edit allowance)
}

fn least(by_gap: [F64], count: Size, rooms: [Variance]) -> Money? {
  (dimensions, caps) = chain()
  var allowance: Size = 100
  bound = bound_at(by_gap, edit allowance) else panic("the allowance is ample")
  bound.least_cost(dimensions, caps, count, rooms)
}

test "a good estimate gives the cheapest plan's cost, and a poor one gives less" {
  rooms = [variance_of(0.05), variance_of(0.05)]
  expect least([1.0, 1.0], 3, rooms) == 6
  expect least([1.0, 2.0], 3, rooms) == 6
  expect least([1.0, 1e-40], 3, rooms) == 5
}

test "the bound is for the first few dimensions, in the room that's left" {
  expect least([1.0, 1.0], 0, [0, 0]) == 0
  expect least([1.0, 1.0], 1, [variance_of(0.04), 0]) == 1
  expect least([1.0, 1.0], 1, [variance_of(0.04) - 1, 0]) == 3
  expect least([1.0, 1.0], 2, [variance_of(0.05), variance_of(0.01) - 1]) is none
}

test "the partial plans of every gap come out of one allowance" {
  var enough: Size = 12, too_few: Size = 11
  expect bound_at([1.0, 1.0], edit enough) is not none and enough == 0
  expect bound_at([1.0, 1.0], edit too_few) is none
}
