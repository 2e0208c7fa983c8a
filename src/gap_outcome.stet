// What both planners settle about each gap: whether its target is in reach, and what a plan yields.
import ./dimension { Callout, Dimension }
import ./lengths { Step, Variance }
import ./plan { Plan, gap_variance, is_choice_for, is_tightest, tightest_is_best }
import ./stack { Gap, Percent }
import ./yields { Budget, YieldError, Yields, is_bell_curve_yield }

pub data GapOutcome {
  variance: Variance,
  yields: Yields,
  // For parts made only to the tolerances shown, or none if there's no plan.
  drawn_yield: Percent?,
  standing: Standing,
}

// The culprit is the position of the dimension that varies most in the gap, with all at their best.
pub type Standing = met | out_of_reach(culprit: Size) | too_close_to_call(culprit: Size)

// Even at its best, this dimension of the gap varies as much as any other in it does at its best.
pub spec fn is_most_responsible(dimensions: [Dimension], gap: Gap, culprit: Size) -> Bool {
  culprit < dimensions.size
    and gap.effects.has(culprit)
    and every best in dimensions[culprit].callouts {
      every at, other in dimensions {
        if gap.effects.has(at) {
          any callout in other.callouts { callout.sigma <= best.sigma }
        }
      }
    }
}

pub spec fn is_justified(
  dimensions: [Dimension],
  gap: Gap,
  budget: Budget?,
  standing: Standing,
) -> Bool {
  match standing {
    :met => budget is not none
    :too_close_to_call(culprit) => is_out_of_reach(dimensions, gap, budget?.meets)
      and is_most_responsible(dimensions, gap, culprit)
    :out_of_reach(culprit) => is_out_of_reach(dimensions, gap, budget?.may_meet)
      and is_most_responsible(dimensions, gap, culprit)
  }
}

pub spec fn is_out_of_reach(dimensions: [Dimension], gap: Gap, budget: Variance?) -> Bool {
  most = budget else return true
  every rival: List<Callout> {
    if is_choice_for(dimensions, rival) { gap_variance(gap, rival) > most }
  }
}

// The tightest plan is the best for every gap at once, so it alone settles what can be reached.
pub fn standing_of(dimensions: [Dimension], gap: Gap, budget: Budget?, tightest: Plan) -> Standing {
  proved require is_choice_for(dimensions, tightest.callouts)
    and is_tightest(dimensions, tightest.callouts)
  claim is_justified(dimensions, gap, budget, result)
  claim if result is :too_close_to_call(_) {
    budget is some(most) and gap_variance(gap, tightest.callouts) <= most.may_meet
  }

  proof tightest_is_best(dimensions, tightest.callouts, gap)
  variance = tightest.variance_in(gap)
  if budget is some(most) and variance <= most.meets { return :met }

  culprit = most_variable_in(gap, tightest.callouts)
  if budget is some(most) and variance <= most.may_meet { return :too_close_to_call(culprit) }
  :out_of_reach(culprit)
}

// The position of the gap's dimension that varies most, or of the first if there's a tie.
fn most_variable_in(gap: Gap, callouts: [Callout]) -> Size {
  claim result < callouts.size and gap.effects.has(result)
  claim every at, callout in callouts {
    if gap.effects.has(at) { callout.sigma <= callouts[result].sigma }
  }

  var leader: Size? = none
  for at, callout in callouts {
    invariant every seen in 0..at {
      if gap.effects.has(seen) {
        leader is some(other) and callouts[seen].sigma <= callouts[other].sigma
      }
    }

    varies_more = if leader is some(other) { callout.sigma > callouts[other].sigma } else { true }
    if varies_more and gap.effects.has(at) { leader = at }
  }

  leader else panic("a gap has a dimension")
}

// The searches went by the budgets alone, so ask about the plan itself before promising anything.
pub fn confirmed(
  dimensions: [Dimension],
  gap: Gap,
  drawing_step: Step?,
  plan: Plan,
  standing: Standing,
  has_plan: Bool,
) -> GapOutcome {
  claim if succeeds {
    result.standing == standing
      and result.variance == gap_variance(gap, plan.callouts)
      and result.yields.are_for(gap.margins(dimensions), result.variance)
      and (result.yields.normal >= gap.target) == (standing is :met)
      and (result.drawn_yield is not none) == has_plan
  }

  claim if succeeds and result.drawn_yield is some(drawn) {
    is_bell_curve_yield(drawn, gap.margins(dimensions), plan.drawn_variance_in(gap, drawing_step))
  }

  (margins, variance) = (gap.margins(dimensions), plan.variance_in(gap))
  figures = yields.at(margins, variance)
  if (figures.normal >= gap.target) != (standing is :met) { fail YieldError.inconsistent }

  drawn_yield: Percent? = if has_plan {
    yields.at(margins, plan.drawn_variance_in(gap, drawing_step)).normal
  } else {
    none
  }

  GapOutcome { variance, yields: figures, drawn_yield, standing }
}
