// The quick search for an inexpensive plan. What it finds is within budget, but needn't be
// cheapest.
import ./dimension { Dimension, Money }
import ./lengths { Variance }
import ./plan { Plan, is_choice_for }
import ./stack { Margins }
import ./yields

// Giving the dimension `at` its callout number `to`, and how much that adds to the plan's totals.
data Move { at: Size, to: Size, cost: Money, variance: i128 }

fn moves_from(dimensions: [Dimension], plan: Plan) -> List<Move> {
  var moves = List<Move>()
  for at, dimension in dimensions {
    current = plan.callouts[at]
    for to, callout in dimension.callouts {
      cost = Money(callout.cost) - current.cost
      moves.push(Move { at, to, cost, variance: i128(callout.variance()) - current.variance() })
    }
  }

  moves
}

fn apply(dimensions: [Dimension], edit plan: Plan, move: Move) {
  claim if is_choice_for(dimensions, (old plan).callouts) {
    is_choice_for(dimensions, plan.callouts)
  }

  plan.change(move.at, dimensions[move.at].callouts[move.to])
}

// Starts from the loosest plan, and keeps making whichever tightening buys the most yield for the
// money. The tightest plan has to be within the budget.
pub fn tighten(dimensions: [Dimension], margins: Margins, budget: Variance) -> Plan {
  claim if succeeds {
    is_choice_for(dimensions, result.callouts) and result.variance <= budget
  }

  var plan = Plan.loosest(dimensions)
  while plan.variance > budget {
    invariant is_choice_for(dimensions, plan.callouts)

    apply(dimensions, edit plan, best_tightening(dimensions, plan, margins))
  }

  plan
}

fn best_tightening(dimensions: [Dimension], plan: Plan, margins: Margins) -> Move {
  moves = moves_from(dimensions, plan).filter(move => move.variance < 0)
  before = yields.at(margins, plan.variance)
  after = yields.at_each(margins, moves.map(move => plan.variance + move.variance))
  values = List.filled_by(moves.size, i => value_of(moves[i], after[i].chance - before.chance))
  moves[values.find_max_by(value => value) else panic("the tightest plan is within the budget")]
}

// Yield gained for the money. Where gains are too small for a float to tell apart, the variance
// that's removed for the money decides.
fn value_of(move: Move, gain: F64) -> (F64, F64) {
  if move.cost <= 0 { return (F64.infinity(), F64(-move.variance)) }
  (gain / F64(move.cost), F64(-move.variance) / F64(move.cost))
}
