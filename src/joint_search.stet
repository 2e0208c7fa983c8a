// The quick search for an inexpensive plan for several gaps. What it finds is within every cap, but
// needn't be cheapest.
import ./dimension { Dimension, Money }
import ./plan { Cap, Plan, is_choice_for, is_within_caps }
import ./variance_worth { VarianceWorth }
import ./search { Move, Swap, apply, moves_from }

// How much more variance each gap could take. That's negative for one that's over its cap.
fn rooms_in(caps: [Cap], plan: Plan) -> List<i128> {
  caps.map(cap => i128(cap.most) - plan.variance_in(cap.gap))
}

// Starts from the best buys, variance included, and keeps making whichever tightening removes the
// most excess for the money. The tightest plan has to be within the caps.
pub fn tighten(dimensions: [Dimension], caps: [Cap], worth: VarianceWorth) -> Plan {
  claim is_choice_for(dimensions, result.callouts) and is_within_caps(caps, result.callouts)

  var plan = worth.plan(dimensions, caps)
  while not plan.is_within(caps) {
    rooms = rooms_in(caps, plan)
    tightenings = moves_from(dimensions, plan).filter(move => move.variance < 0)
    best = tightenings.max_by(move => value_of(move, caps, rooms, worth))
      else panic("the tightest plan is within the caps")
    apply(dimensions, edit plan, best)
  }

  plan
}

// What the excess variance that a tightening removes is worth, for each cent that it costs.
fn value_of(move: Move, caps: [Cap], rooms: [i128], worth: VarianceWorth) -> F64 {
  var removed = 0.0
  for g, room in rooms {
    if room < 0 and caps[g].gap.effects.has(move.at) {
      removed += worth.by_gap[g] * F64(min(-room, -move.variance))
    }
  }

  if move.cost <= 0 { F64.infinity() } else { removed / F64(move.cost.units) }
}

// Keeps making the swap that saves the most, until none that's within the caps saves anything.
pub fn swap_for_cheaper(dimensions: [Dimension], caps: [Cap], start: Plan) -> Plan {
  proved require is_choice_for(dimensions, start.callouts)
  claim is_choice_for(dimensions, result.callouts) and is_within_caps(caps, result.callouts)

  var plan = start
  while best_swap(dimensions, caps, plan) is some(swap) {
    apply(dimensions, edit plan, swap.saving)
    if swap.offset is some(offset) { apply(dimensions, edit plan, offset) }
  }

  if not plan.is_within(caps) { panic("a swap keeps every gap within its cap") }
  plan
}

fn best_swap(dimensions: [Dimension], caps: [Cap], plan: Plan) -> Swap? {
  rooms = rooms_in(caps, plan)
  moves = moves_from(dimensions, plan)
  tightenings = moves.filter(move => move.variance < 0).sorted_by(move => move.cost.units)
  var best: Swap? = none, best_cost: Money = 0
  for saving in moves {
    if saving.cost >= 0 { continue }

    overfull = variance_worth.gaps_with(caps, saving.at).filter(g => saving.variance > rooms[g])
    if overfull.is_empty() and saving.cost < best_cost {
      best = Swap { saving, offset: none }
      best_cost = saving.cost
    }

    for offset in tightenings {
      if saving.cost + offset.cost >= best_cost { break }

      makes_up = offset.at != saving.at and overfull.all(g => {
        saving.variance + offset.variance <= rooms[g] and caps[g].gap.effects.has(offset.at)
      })

      if makes_up {
        best = Swap { saving, offset }
        best_cost = saving.cost + offset.cost
      }
    }
  }

  best
}
