// The search that can prove a plan for several gaps cheapest. It settles the dimensions from last
// to first, depth first, and drops a partial plan once its lower bound is no less than the best
// cost.
import ./dimension { Callout, Dimension, Money }
import ./lengths { Variance }
import ./lower_bound { LowerBound, fits_rooms }
import ./plan {
  Cap, Plan, gap_variance, gap_variance_step, is_choice_for, is_within_caps, total_cost,
}
import ./variance_worth { VarianceWorth }

// A plan for all but the first `left` dimensions. The latest has its callout number `choice`.
data Partial {
  left: Size,
  choice: Size,
  cost: Money,
  least: Money,           // No way of finishing it costs less than this in all.
  rooms: List<Variance>,  // What's left of each cap.
}

// This partial plan, finished as the rival is, would be at least as good as the rival.
spec fn Partial.covers(self, caps: [Cap], rival: [Callout]) -> Bool {
  @left <= rival.size
    and @cost.units + total_cost(rival[..@left]) <= total_cost(rival)
    and @least.units <= total_cost(rival)
    and fits_rooms(caps, @rooms, rival[..@left])
}

// The rival is a plan that's within the caps and costs less than this.
spec fn beats(dimensions: [Dimension], caps: [Cap], cost: Money, rival: [Callout]) -> Bool {
  is_choice_for(dimensions, rival)
    and is_within_caps(caps, rival)
    and total_cost(rival) < cost.units
}

// Every plan that beats this cost is still to be reached.
spec fn covers_rivals(
  waiting: [Partial],
  dimensions: [Dimension],
  caps: [Cap],
  cost: Money,
) -> Bool {
  every rival: List<Callout> {
    if beats(dimensions, caps, cost, rival) {
      any partial in waiting { partial.covers(caps, rival) }
    }
  }
}

// No combination of callouts is within every cap and costs less than this.
pub spec fn is_least_cost(dimensions: [Dimension], caps: [Cap], cost: Money) -> Bool {
  every rival: List<Callout> {
    if is_choice_for(dimensions, rival) and is_within_caps(caps, rival) {
      total_cost(rival) >= cost.units
    }
  }
}

pub data Found { plan: Plan, is_cheapest: Bool }

// Looks for the cheapest plan within the caps, which is `known` unless another costs less. Each
// partial plan that's weighed comes out of `allowance`. If that runs out, it returns the best so
// far.
pub fn cheapest(
  dimensions: [Dimension],
  caps: [Cap],
  worth: VarianceWorth,
  known: Plan,
  edit allowance: Size,
) -> Found {
  proved require is_choice_for(dimensions, known.callouts) and is_within_caps(caps, known.callouts)
  claim is_choice_for(dimensions, result.plan.callouts)
    and is_within_caps(caps, result.plan.callouts)
  claim if result.is_cheapest { is_least_cost(dimensions, caps, result.plan.cost) }

  bound = LowerBound.build(dimensions, caps, worth, edit allowance)
    else return Found { plan: known, is_cheapest: false }
  start = Partial {
    left: dimensions.size,
    choice: 0,
    cost: 0,
    least: 0,
    rooms: caps.map(cap => cap.most),
  }

  var waiting: List<Partial> = [start], best = known

  // The choices of the partial plan in hand. Going depth first, only its latest can be out of date.
  var choices = List.filled(dimensions.size, 0)
  while waiting.pop() is some(partial) {
    // This is why the search is exhaustive: it only drops what can't beat the best plan.
    invariant covers_rivals(waiting, dimensions, caps, best.cost)
    invariant is_choice_for(dimensions, best.callouts) and is_within_caps(caps, best.callouts)

    if partial.least >= best.cost { continue }
    if partial.left < dimensions.size { choices[partial.left] = partial.choice }
    if partial.left == 0 {
      best = Plan(List.filled_by(dimensions.size, at => dimensions[at].callouts[choices[at]]))
      if best.cost != partial.least or not best.is_within(caps) {
        panic("a finished plan has the totals that the search found")
      }

      continue
    }

    allowance = Size.of(allowance - dimensions[partial.left - 1].callouts.size)
      else return Found { plan: best, is_cheapest: false }
    waiting.append(extensions(partial, dimensions, caps, bound, best.cost))
  }

  Found { plan: best, is_cheapest: true }
}

// The partial plan with each callout of the next dimension, apart from those that can't be finished
// for less than `to_beat`. The most promising comes last, to be taken first.
fn extensions(
  partial: Partial,
  dimensions: [Dimension],
  caps: [Cap],
  bound: LowerBound,
  to_beat: Money,
) -> List<Partial> {
  proved require bound.is_for(dimensions, caps)
  claim every rival: List<Callout> {
    if beats(dimensions, caps, to_beat, rival) and partial.covers(caps, rival) {
      any next in result { next.covers(caps, rival) }
    }
  }

  at = partial.left - 1
  var found = List<Partial>()
  for choice in 0..dimensions[at].callouts.size {
    invariant every rival: List<Callout> {
      if beats(dimensions, caps, to_beat, rival)
          and partial.covers(caps, rival)
          and dimensions[at].callouts[..choice].has(rival[at]) {
        any next in found { next.covers(caps, rival) }
      }
    }

    next = extension(partial, choice, dimensions, caps, bound) else continue
    if next.least < to_beat { found.push(next) }
  }

  found.sort_by(next => -next.least.units)
  found
}

// Returns none if there's no way to finish the plan within the caps after this choice.
fn extension(
  partial: Partial,
  choice: Size,
  dimensions: [Dimension],
  caps: [Cap],
  bound: LowerBound,
) -> Partial? {
  proved require bound.is_for(dimensions, caps)
  claim every rival: List<Callout> {
    if is_choice_for(dimensions, rival)
        and is_within_caps(caps, rival)
        and partial.covers(caps, rival)
        and rival[partial.left - 1] == dimensions[partial.left - 1].callouts[choice] {
      result is some(next) and next.covers(caps, rival)
    }
  }

  at = partial.left - 1
  callout = dimensions[at].callouts[choice]
  rooms = try rooms_after(partial.rooms, caps, at, callout)
  cost = partial.cost + callout.cost
  least = cost + try bound.least_cost(dimensions, caps, at, rooms)
  Partial { left: at, choice, cost, least, rooms }
}

// Returns none if one of the dimension's gaps has no room for this callout.
fn rooms_after(rooms: [Variance], caps: [Cap], at: Size, callout: Callout) -> List<Variance>? {
  claim every rival: List<Callout> {
    if at < rival.size and rival[at] == callout and fits_rooms(caps, rooms, rival[..at + 1]) {
      result is some(left) and fits_rooms(caps, left, rival[..at])
    }
  }

  var after = List<Variance>()
  for g, cap in caps {
    invariant after.size == g and every rival: List<Callout> {
      if at < rival.size and rival[at] == callout and fits_rooms(caps, rooms, rival[..at + 1]) {
        every h, room in after { gap_variance(caps[h].gap, rival[..at]) <= room }
      }
    }

    taken = if cap.gap.effects.has(at) { callout.variance() } else { 0 }
    prove every rival: List<Callout> {
      if at < rival.size and rival[at] == callout and fits_rooms(caps, rooms, rival[..at + 1]) {
        0 <= gap_variance(cap.gap, rival[..at]) <= rooms[g] - taken
      }
    } by {
      gap_variance_step(cap.gap, rival, at)
    }

    after.push(try Variance.of(rooms[g] - taken))
  }

  after
}
