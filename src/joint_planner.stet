// Takes an assembly to one plan for all its gaps, and says what's known about that plan.
import ./dimension { Callout, Dimension, is_permitted }
import ./gap_outcome {
  GapOutcome, Standing, confirmed, is_justified, is_most_responsible, standing_of,
}
import ./joint_exhaustive
import ./joint_search
import ./lengths { Variance }
import ./plan { Cap, Plan, gap_variance, is_choice_for }
import ./variance_worth { VarianceWorth }
import ./reference { clearly_misses, may_meet, spread_never_helps }
import ./stack { Assembly, Gap, Margins, Target }
import ./verdict { Verdict }
import ./yields { Budget, is_bell_curve_yield }

pub data Outcome { plan: Plan, verdict: Verdict, gaps: List<GapOutcome> }

// With these callouts, the gap's true yield could be on or above its target.
spec fn may_meet_in(gap: Gap, margins: Margins, callouts: [Callout]) -> Bool {
  any variance: Variance {
    variance == gap_variance(gap, callouts) and may_meet(margins, variance, gap.target)
  }
}

// `proof_limit` is how many partial plans may be weighed in proving one cheapest, in all.
pub fn plan_for(assembly: Assembly, proof_limit: Size) -> Outcome {
  // Each dimension gets one process. Every machine can hold its tolerance, and every purchased part
  // is left as it is.
  claim if succeeds {
    result.plan.callouts.size == assembly.dimensions.size
      and every i, dimension in assembly.dimensions {
        is_permitted(dimension.source, result.plan.callouts[i])
      }
  }

  // Nothing is machined to ±0, and only a part that's sold at ±0 adds nothing to a variance.
  claim if succeeds {
    every i, dimension in assembly.dimensions {
      callout = result.plan.callouts[i]
      match dimension.source {
        :made(_) => callout.plus > 0 and callout.minus > 0 and callout.sigma > 0
        :purchased(part) => callout.sigma > 0 or (part.plus == 0 and part.minus == 0)
      }
    }
  }

  // Each gap's yields are those of its own dimensions, in that one plan.
  claim if succeeds {
    result.gaps.size == assembly.gaps.size and every g, gap in assembly.gaps {
      own = result.gaps[g]
      own.variance == gap_variance(gap, result.plan.callouts)
        and own.yields.are_for(gap.margins(assembly.dimensions), own.variance)
        and (own.yields.normal >= gap.target) == (own.standing is :met)
    }
  }

  // Every gap of a plan, and no other, has a yield for the tolerances that are shown.
  claim if succeeds {
    every g, gap in assembly.gaps {
      own = result.gaps[g]
      (own.drawn_yield is none) == (result.verdict is :out_of_reach | :too_close_to_call)
        and if own.drawn_yield is some(drawn) {
          variance = result.plan.drawn_variance_in(gap, assembly.drawing_step)
          is_bell_curve_yield(drawn, gap.margins(assembly.dimensions), variance)
        }
    }
  }

  // It's only called a plan if every gap meets its own target.
  claim if succeeds and result.verdict is :cheapest | :not_proved_cheapest | :close_rival {
    every g, gap in assembly.gaps {
      result.gaps[g].standing is :met
        and not clearly_misses(
          gap.margins(assembly.dimensions),
          result.gaps[g].variance,
          gap.target,
        )
    }
  }

  claim if succeeds {
    (result.verdict is :out_of_reach) == result.gaps.any(own => own.standing is :out_of_reach(_))
  }

  claim if succeeds and result.verdict is :too_close_to_call {
    any own in result.gaps { own.standing is :too_close_to_call(_) }
  }

  claim if succeeds {
    every g, gap in assembly.gaps {
      if result.gaps[g].standing is :out_of_reach(culprit) | :too_close_to_call(culprit) {
        is_most_responsible(assembly.dimensions, gap, culprit)
      }
    }
  }

  // These two go by the targets themselves, so they hold only if the budgets are right.
  claim if succeeds and result.verdict is :cheapest {
    every rival: Plan {
      if is_choice_for(assembly.dimensions, rival.callouts)
          and (every gap in assembly.gaps {
            margins = gap.margins(assembly.dimensions)
            spread_never_helps(margins) and may_meet_in(gap, margins, rival.callouts)
          }) {
        result.plan.cost <= rival.cost
      }
    }
  }

  claim if succeeds {
    every g, gap in assembly.gaps {
      margins = gap.margins(assembly.dimensions)
      if result.gaps[g].standing is :out_of_reach(_) and spread_never_helps(margins) {
        every rival: Plan {
          if is_choice_for(assembly.dimensions, rival.callouts) {
            not may_meet_in(gap, margins, rival.callouts)
          }
        }
      }
    }
  }

  (dimensions, gaps) = (assembly.dimensions, assembly.gaps)
  budgets = budgets_for(dimensions, gaps)
  standings = standings_of(dimensions, gaps, budgets)
  (plan, verdict) = if standings.any(standing => standing is :out_of_reach(_)) {
    (Plan.tightest(dimensions), Verdict.out_of_reach)
  } else if standings.any(standing => standing is :too_close_to_call(_)) {
    (Plan.tightest(dimensions), Verdict.too_close_to_call)
  } else {
    search(dimensions, gaps, budgets, proof_limit)
  }

  var outcomes = List<GapOutcome>()
  for g, gap in gaps {
    invariant outcomes.size == g and every at, own in outcomes { own.standing == standings[at] }

    outcomes.push(
      confirmed(dimensions, gap, assembly.drawing_step, plan, standings[g], verdict.has_plan)
    )
  }

  Outcome { plan, verdict, gaps: outcomes }
}

fn budgets_for(dimensions: [Dimension], gaps: [Gap]) -> List<Budget?> {
  claim if succeeds {
    result.size == gaps.size and every g, gap in gaps {
      leaves_out_none(result[g], gap.margins(dimensions), gap.target)
    }
  }

  var budgets = List<Budget?>()
  for gap in gaps {
    budgets.push(yields.variance_budget(gap.margins(dimensions), gap.target))
  }

  budgets
}

spec fn leaves_out_none(budget: Budget?, margins: Margins, target: Target) -> Bool {
  if spread_never_helps(margins) {
    every variance: Variance {
      if may_meet(margins, variance, target) { budget is some(most) and variance <= most.may_meet }
    }
  }
}

fn standings_of(dimensions: [Dimension], gaps: [Gap], budgets: [Budget?]) -> List<Standing> {
  claim result.size == gaps.size
    and every g, gap in gaps { is_justified(dimensions, gap, budgets[g], result[g]) }

  tightest = Plan.tightest(dimensions)
  List.filled_by(gaps.size, g => standing_of(dimensions, gaps[g], budgets[g], tightest))
}

spec fn may_be_within(gaps: [Gap], budgets: [Budget?], callouts: [Callout]) -> Bool {
  budgets.size == gaps.size and every g, gap in gaps {
    budgets[g] is some(most) and gap_variance(gap, callouts) <= most.may_meet
  }
}

// The tightest plan has to be within every budget.
fn search(
  dimensions: [Dimension],
  gaps: [Gap],
  budgets: [Budget?],
  proof_limit: Size,
) -> (Plan, Verdict) {
  proved require budgets.size == gaps.size and every budget in budgets { budget is not none }
  claim is_choice_for(dimensions, result.0.callouts)
  claim result.1 is :cheapest | :not_proved_cheapest | :close_rival
  claim if result.1 is :cheapest {
    every rival: List<Callout> {
      if is_choice_for(dimensions, rival) and may_be_within(gaps, budgets, rival) {
        plan.total_cost(rival) >= result.0.cost.units
      }
    }
  }

  // A plan is said to have a close rival only if a cheaper one is within the doubtful budgets.
  claim if result.1 is :close_rival {
    any rival: Plan {
      is_choice_for(dimensions, rival.callouts)
        and rival.cost < result.0.cost
        and may_be_within(gaps, budgets, rival.callouts)
    }
  }

  var certain = List<Cap>(), possible = List<Cap>()
  for g, gap in gaps {
    budget = budgets[g] else panic("a gap that's met has a budget")
    certain.push(Cap { gap, most: budget.meets })
    possible.push(Cap { gap, most: budget.may_meet })
  }

  worth = VarianceWorth.estimate(dimensions, certain)
  tightened = joint_search.tighten(dimensions, certain, worth)
  swapped = joint_search.swap_for_cheaper(dimensions, certain, tightened)

  var allowance = proof_limit
  best = joint_exhaustive.cheapest(dimensions, possible, worth, swapped, edit allowance)
  if best.plan.is_within(certain) {
    return (best.plan, if best.is_cheapest { :cheapest } else { :not_proved_cheapest })
  }

  // That plan is too close to call, which doesn't matter if a certain one costs the same.
  runner_up = joint_exhaustive.cheapest(dimensions, certain, worth, swapped, edit allowance)
  if best.is_cheapest and runner_up.plan.cost <= best.plan.cost {
    return (runner_up.plan, :cheapest)
  }

  (
    runner_up.plan,
    if best.is_cheapest and runner_up.is_cheapest { :close_rival } else { :not_proved_cheapest },
  )
}
