import random
import ./builders { cap_on, gap_of, gauge_block, made, processes, tightened_for }
import ./lengths { Length }

// Searches when all that's known is the tightest plan.
fn settled(dimensions: [Dimension], caps: [Cap], limit: Size) -> Found {
  var allowance = limit
  known = Plan.tightest(dimensions)
  if not known.is_within(caps) { panic("a test's caps can be met") }
  cheapest(dimensions, caps, VarianceWorth.estimate(dimensions, caps), known, edit allowance)
}

// Each pair of the first three is a gap, which needs one of its two to be tightened.
fn triangle(limit: Size) -> Found {
  dimensions = [
    tightened_for(3, loose_cost: 1),
    tightened_for(4, loose_cost: 1),
    tightened_for(2, loose_cost: 1),
    gauge_block(5),
  ]
  caps = [cap_on([0, 1], 0.05), cap_on([1, 2], 0.05), cap_on([0, 2, 3], 0.05)]
  settled(dimensions, caps, limit)
}

test "it finds the cheapest plan, though the gaps would each choose another" {
  found = triangle(100)
  expect found.is_cheapest and processes(found.plan) == "1 0 1 -"
}

test "at its limit, it returns the best plan so far, and doesn't call it cheapest" {
  found = triangle(each(0..40))
  expect found.plan.cost == 13 or not found.is_cheapest
  expect not triangle(20).is_cheapest and triangle(39).is_cheapest
}

test "3^40 combinations in two gaps are settled without listing them" {
  dimensions = List.filled(40, made([(1, 0.01), (2, 0.005), (5, 0.001)]))
  caps = [cap_on(List.filled_by(40, at => at), 0.05), cap_on([0, 1, 2, 3], 0.01)]
  found = settled(dimensions, caps, 100_000)
  expect found.is_cheapest
    and found.plan.cost == 60
    and processes(found.plan).starts_with("1 1 1 1")
}

// The least cost of any combination that starts with `picked` and is within the caps.
fn least_cost(dimensions: [Dimension], caps: [Cap], picked: List<Callout>) -> Int? {
  if dimensions.get(picked.size) is some(next) {
    return next.callouts
      .filter_map(callout => least_cost(dimensions, caps, picked + [callout]))
      .min()
  }

  fits =
    caps.all(cap => cap.gap.effects.keys().sum(at => picked[at].sigma.units.pow(2)) <= cap.most)
  if fits { picked.sum(callout => callout.cost.units) } else { none }
}

// The numbers are tiny, so that ties are common, and so are plans that are a cent or a square
// millionth from the best. What variance is worth is random, since that mustn't change the answer.
test "small assemblies agree with trying every combination" {
  set_time_limit(120s)
  var rng = random.new(1), improved = 0
  for _ in 0..1000 {
    dimensions = List.filled_by(1 + rng.below(7), _ => {
      made(List.filled_by(1 + rng.below(4), _ => {
        price: dimension.Price = Money.units(rng.below(9))
        sigma: lengths.Extent = Length.units(1 + rng.below(5))
        (price, sigma)
      }))
    })

    known = Plan(dimensions.map(part => part.callouts[rng.below(part.callouts.size)]))
    caps = List.filled_by(1 + rng.below(4), _ => {
      gap = gap_of(List.filled_by(1 + rng.below(6), _ => rng.below(dimensions.size)))
      Cap { gap, most: known.variance_in(gap) + rng.below(3) }
    })

    var allowance: Size = 100_000
    worth = VarianceWorth { by_gap: caps.map(_ => 0.01 + rng.float()) }
    if not known.is_within(caps) { panic("the caps were made to fit") }
    found = cheapest(dimensions, caps, worth, known, edit allowance)
    expect found.is_cheapest and least_cost(dimensions, caps, []) == found.plan.cost.units
    if found.plan.cost < known.cost { improved += 1 }
  }

  expect improved > 500
}
