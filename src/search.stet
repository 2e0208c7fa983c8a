// The quick search for an inexpensive plan. What it finds is within budget, but needn't be
// cheapest.
import ./dimension { Dimension, Money }
import ./lengths { Variance }
import ./plan { Plan, is_choice_for }
import ./stack { Margins }
import ./yields

// Giving the dimension `at` its callout number `to`, and how much that adds to the plan's totals.
pub data Move { at: Size, to: Size, cost: Money, variance: i128 }

pub spec fn is_accurate(dimensions: [Dimension], plan: Plan, move: Move) -> Bool {
  if move.at >= min(dimensions.size, plan.callouts.size) { return false }
  current = plan.callouts[move.at]
  next = dimensions[move.at].callouts.get(move.to) else return false
  move.cost.units == next.cost.units - current.cost.units
    and move.variance
      == next.sigma.units * next.sigma.units - current.sigma.units * current.sigma.units
}

pub fn moves_from(dimensions: [Dimension], plan: Plan) -> List<Move> {
  claim every move in result { is_accurate(dimensions, plan, move) }

  var moves = List<Move>()
  for at, dimension in dimensions {
    current = plan.callouts[at]
    for to, callout in dimension.callouts {
      cost = Money(callout.cost) - current.cost
      moves.push(Move { at, to, cost, variance: i128(callout.variance()) - current.variance() })
    }
  }

  moves
}

pub fn apply(dimensions: [Dimension], edit plan: Plan, move: Move) {
  claim if is_choice_for(dimensions, (old plan).callouts) {
    is_choice_for(dimensions, plan.callouts)
  }

  claim if is_accurate(dimensions, old plan, move) {
    plan.cost.units == (old plan).cost.units + move.cost.units
      and plan.variance == (old plan).variance + move.variance
  }

  plan.change(move.at, dimensions[move.at].callouts[move.to])
}

// Starts from the loosest plan, and keeps making whichever tightening buys the most yield for the
// money. The tightest plan has to be within the budget.
pub fn tighten(dimensions: [Dimension], margins: Margins, budget: Variance) -> Plan {
  claim if succeeds {
    is_choice_for(dimensions, result.callouts) and result.variance <= budget
  }

  var plan = Plan.loosest(dimensions)
  while plan.variance > budget {
    apply(dimensions, edit plan, best_tightening(dimensions, plan, margins))
  }

  plan
}

fn best_tightening(dimensions: [Dimension], plan: Plan, margins: Margins) -> Move {
  moves = moves_from(dimensions, plan).filter(move => move.variance < 0)
  before = yields.at(margins, plan.variance)
  after = yields.at_each(margins, moves.map(move => plan.variance + move.variance))
  values = List.filled_by(moves.size, i => value_of(moves[i], after[i].chance - before.chance))
  moves[values.find_max_by(value => value) else panic("the tightest plan is within the budget")]
}

// Yield gained for the money. Where gains are too small for a float to tell apart, the variance
// that's removed for the money decides.
fn value_of(move: Move, gain: F64) -> (F64, F64) {
  if move.cost <= 0 { return (F64.infinity(), F64(-move.variance)) }
  (gain / F64(move.cost), F64(-move.variance) / F64(move.cost))
}

// Keeps making the swap that saves the most, until none that's within the budget saves anything.
pub fn swap_for_cheaper(dimensions: [Dimension], start: Plan, budget: Variance) -> Plan {
  proved require is_choice_for(dimensions, start.callouts) and start.variance <= budget
  claim is_choice_for(dimensions, result.callouts) and result.variance <= budget
  claim result.cost <= start.cost

  var plan = start
  while best_swap(dimensions, plan, budget) is some(swap) {
    invariant is_choice_for(dimensions, plan.callouts)
    invariant plan.variance <= budget and plan.cost <= start.cost

    apply(dimensions, edit plan, swap.saving)
    if swap.offset is some(offset) { apply(dimensions, edit plan, offset) }
  }

  plan
}

// A cheaper process for one dimension, and perhaps a tighter one elsewhere to make up for it.
pub data Swap { saving: Move, offset: Move? }

spec fn is_saving(dimensions: [Dimension], plan: Plan, budget: Variance, swap: Swap) -> Bool {
  saving = swap.saving
  is_accurate(dimensions, plan, saving) and match swap.offset {
    none => saving.cost < 0 and plan.variance + saving.variance <= budget
    some(offset) => is_accurate(dimensions, plan, offset)
      and offset.at != saving.at
      and saving.cost.units + offset.cost.units < 0
      and plan.variance + saving.variance + offset.variance <= budget
  }
}

fn best_swap(dimensions: [Dimension], plan: Plan, budget: Variance) -> Swap? {
  claim if result is some(swap) { is_saving(dimensions, plan, budget, swap) }

  moves = moves_from(dimensions, plan)
  tightenings = moves.filter(move => move.variance < 0)
  var best: Swap? = none, best_cost: Money = 0
  for saving in moves {
    invariant best_cost <= 0

    if saving.cost >= 0 { continue }

    room = budget - plan.variance - saving.variance
    if room >= 0 and saving.cost < best_cost {
      best = Swap { saving, offset: none }
      best_cost = saving.cost
    }

    for offset in tightenings {
      invariant if best is some(swap) { is_saving(dimensions, plan, budget, swap) }

      cost = saving.cost + offset.cost
      if cost < best_cost and offset.at != saving.at and offset.variance <= room {
        best = Swap { saving, offset }
        best_cost = cost
      }
    }
  }

  best
}
