// Takes a stack to its plan, and says what's known about that plan.
import ./dimension { Money, is_permitted }
import ./exhaustive { is_least_cost }
import ./gap_outcome { confirmed, is_most_responsible, is_out_of_reach, standing_of }
import ./plan { Plan, is_choice_for, whole_gap_has_total }
import ./reference { clearly_misses, may_meet, spread_never_helps }
import ./search
import ./stack { Percent, Stack }
import ./verdict { Verdict }
import ./yields { Budget, Yields, is_bell_curve_yield }

pub data Outcome {
  plan: Plan,
  yields: Yields,
  // For parts made only to the tolerances shown, or none if there's no plan.
  drawn_yield: Percent?,
  budget: Budget?,  // This is none if no variance meets the target.
  finding: Finding,
}

// The verdict on a stack, with what its report says in support.
pub type Finding =
  | cheapest(Progress)
  | not_proved_cheapest(Progress)
  | close_rival
  | out_of_reach(culprit: Size)  // This dimension varies most in the tightest plan.
  | too_close_to_call(culprit: Size)

pub table Finding.verdict(self) -> Verdict {
  :cheapest(_)            => :cheapest
  :not_proved_cheapest(_) => :not_proved_cheapest
  :close_rival            => :close_rival
  :out_of_reach(_)        => :out_of_reach
  :too_close_to_call(_)   => :too_close_to_call
}

// What the plan cost after each stage of the quick search.
pub data Progress { tightened: Money, swapped: Money }

// `proof_limit` is how many partial plans may be weighed in proving one cheapest.
pub fn plan_for(stack: Stack, proof_limit: Size) -> Outcome {
  // Every machine can hold its tolerance, and every purchased part is left as it is.
  claim if succeeds {
    result.plan.callouts.size == stack.dimensions.size and every i, dimension in stack.dimensions {
      is_permitted(dimension.source, result.plan.callouts[i])
    }
  }

  // Nothing is machined to ±0, and only a part that's sold at ±0 adds nothing to the variance.
  claim if succeeds {
    every i, dimension in stack.dimensions {
      callout = result.plan.callouts[i]
      match dimension.source {
        :made(_) => callout.plus > 0 and callout.minus > 0 and callout.sigma > 0
        :purchased(part) => callout.sigma > 0 or (part.plus == 0 and part.minus == 0)
      }
    }
  }

  claim if succeeds {
    result.yields.are_for(stack.margins(), result.plan.variance)
      and (result.yields.normal < stack.gap.target)
        == (result.finding is :out_of_reach(_) | :too_close_to_call(_))
  }

  // Every plan, and nothing else, has a yield for the tolerances that are shown.
  claim if succeeds {
    (result.drawn_yield is none) == (result.finding is :out_of_reach(_) | :too_close_to_call(_))
  }

  claim if succeeds and result.drawn_yield is some(drawn) {
    variance = result.plan.drawn_variance_in(stack.gap, stack.drawing_step)
    is_bell_curve_yield(drawn, stack.margins(), variance)
  }

  claim if succeeds {
    is_justified(stack, result.budget, result.plan, result.finding)
  }

  // These two go by the target itself, so they hold only if the budget is right.
  claim if succeeds and result.finding is :cheapest(_) | :not_proved_cheapest(_) | :close_rival {
    not clearly_misses(stack.margins(), result.plan.variance, stack.gap.target)
  }

  claim if succeeds and spread_never_helps(stack.margins()) {
    every rival: Plan {
      if is_choice_for(stack.dimensions, rival.callouts)
          and may_meet(stack.margins(), rival.variance, stack.gap.target) {
        match result.finding {
          :cheapest(_) => result.plan.cost <= rival.cost
          :not_proved_cheapest(_) | :close_rival | :too_close_to_call(_) => true
          :out_of_reach(_) => false
        }
      }
    }
  }

  (dimensions, gap) = (stack.dimensions, stack.gap)
  budget = yields.variance_budget(stack.margins(), gap.target)
  tightest = Plan.tightest(dimensions)
  standing = standing_of(dimensions, gap, budget, tightest)
  (plan, finding) = match standing {
    :met => best_plan(stack, budget else panic("a gap that's met has a budget"), proof_limit)
    :out_of_reach(culprit) => (tightest, Finding.out_of_reach(culprit))
    :too_close_to_call(culprit) => (tightest, Finding.too_close_to_call(culprit))
  }

  proof whole_gap_has_total(gap, plan.callouts)
  own = confirmed(dimensions, gap, stack.drawing_step, plan, standing, finding.verdict().has_plan)
  Outcome { plan, yields: own.yields, drawn_yield: own.drawn_yield, budget, finding }
}

spec fn is_justified(stack: Stack, budget: Budget?, plan: Plan, finding: Finding) -> Bool {
  (dimensions, gap) = (stack.dimensions, stack.gap)
  match finding {
    :cheapest(_) => budget is some(most)
      and plan.variance <= most.meets
      and is_least_cost(dimensions, most.may_meet, plan.cost)
    :not_proved_cheapest(_) => budget is some(most) and plan.variance <= most.meets
    :close_rival => budget is some(most)
      and plan.variance <= most.meets
      and is_least_cost(dimensions, most.meets, plan.cost)
    :too_close_to_call(culprit) => budget is some(most)
      and plan.variance <= most.may_meet
      and is_out_of_reach(dimensions, gap, most.meets)
      and is_most_responsible(dimensions, gap, culprit)
    :out_of_reach(culprit) => is_out_of_reach(dimensions, gap, budget?.may_meet)
      and is_most_responsible(dimensions, gap, culprit)
  }
}

// The tightest plan has to be within the budget.
fn best_plan(stack: Stack, budget: Budget, proof_limit: Size) -> (Plan, Finding) {
  claim if succeeds {
    is_choice_for(stack.dimensions, result.0.callouts)
      and result.1 is :cheapest(_) | :not_proved_cheapest(_) | :close_rival
      and is_justified(stack, budget, result.0, result.1)
  }

  dimensions = stack.dimensions
  tightened = search.tighten(dimensions, stack.margins(), budget.meets)
  swapped = search.swap_for_cheaper(dimensions, tightened, budget.meets)
  progress = Progress { tightened: tightened.cost, swapped: swapped.cost }
  cheapest = exhaustive.cheapest(dimensions, budget.may_meet, swapped, proof_limit)
    else return (swapped, :not_proved_cheapest(progress))
  if cheapest.variance <= budget.meets { return (cheapest, :cheapest(progress)) }

  runner_up = exhaustive.cheapest(dimensions, budget.meets, swapped, proof_limit)
    else panic("a smaller budget leaves no more plans to weigh")
  (runner_up, :close_rival)
}
