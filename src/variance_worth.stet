// Estimates what variance is worth in each gap, such that buying each dimension at its least cost,
// variance included, about uses up the caps. These are the caps' Lagrange multipliers. They only
// steer the searches, so a poor estimate can make one slower or its plan dearer, but never wrong.
import ./dimension { Callout, Dimension }
import ./plan { Cap, Plan, is_choice_for }

// In cents for each unit of a Variance, one for each cap. All are above 0.
pub data VarianceWorth { by_gap: List<F64> }

// The first steps are large enough to cross the whole range of values, and the last are about 1%.
const rounds = 2000
const first_step = 4.0
const step_decay = 0.997

// These are far outside any ratio of cost to variance, and keep an estimate from reaching 0 or
// infinity.
const lowest_worth = 1e-40
const highest_worth = 1e20

// The tightest plan has to be within the caps.
pub fn VarianceWorth.estimate(dimensions: [Dimension], caps: [Cap]) -> VarianceWorth {
  // Variance is measured from the tightest plan's, since nothing can remove that.
  tightest = Plan.tightest(dimensions)
  slack = caps.map(cap => F64(cap.most - tightest.variance_in(cap.gap)))
  gaps_by_dimension = List.filled_by(dimensions.size, at => gaps_with(caps, at))

  var worth = VarianceWorth { by_gap: List.filled(caps.size, 1e-6) }, step = first_step
  for _ in 0..rounds {
    var used = List.filled(caps.size, 0.0)
    for at, gaps in gaps_by_dimension {
      callout = dimensions[at].callouts[best_buy(dimensions[at].callouts, worth.total(gaps))]
      extra = F64(callout.variance() - tightest.callouts[at].variance())
      for g in gaps { used[g] += extra }
    }

    for g, edit own in worth.by_gap {
      if used[g] == slack[g] { continue }
      overuse = (used[g] - slack[g]) / (used[g] + slack[g])
      own = (own * (step * overuse).exp()).clamp(lowest_worth, highest_worth)
    }

    step *= step_decay
  }

  worth
}

// The positions of the caps whose gaps have this dimension.
pub fn gaps_with(caps: [Cap], at: Int) -> List<Size> {
  var found = List<Size>()
  for g, cap in caps {
    if cap.gap.effects.has(at) { found.push(g) }
  }

  found
}

// What variance is worth in a dimension that's in these gaps.
pub fn VarianceWorth.total(self, gaps: [Size]) -> F64 { gaps.sum(g => @by_gap[g]) }

fn best_buy(callouts: [Callout], worth: F64) -> Size {
  claim result < callouts.size

  callouts.find_min_by(callout => {
    sigma = F64(callout.sigma.units)
    (F64(callout.cost.units) + worth * sigma * sigma, sigma)
  }) else panic("a dimension has a callout")
}

// Each dimension at its least cost, variance included. That's usually near the caps, on either
// side.
pub fn VarianceWorth.plan(self, dimensions: [Dimension], caps: [Cap]) -> Plan {
  claim is_choice_for(dimensions, result.callouts)

  Plan(List.filled_by(dimensions.size, at => {
    callouts = dimensions[at].callouts
    callouts[best_buy(callouts, @total(gaps_with(caps, at)))]
  }))
}
