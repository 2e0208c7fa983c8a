// The search that can prove a plan cheapest. It takes the dimensions in turn, and keeps just the
// partial plans that no other beats on both cost and variance, so it accounts for every combination
// without listing them.
//
// frontier.stet thins its partial plans in the same way, but its points need a wider total and no
// way back to a plan. Sharing a type of point cost this search a fifth more time and memory.
import ./dimension { Callout, Dimension, Money }
import ./lengths { Variance }
import ./plan { Plan, is_choice_for, total_cost, total_variance }

// The totals of a plan for the first few dimensions. It's the point number `parent` of the frontier
// before, with callout number `choice` for the latest dimension.
data TracedPoint { cost: Money, variance: Variance, parent: Size, choice: Size }

// A partial plan is worth extending only while it's under this cost and within this variance.
data Bounds { cost: Money, variance: Variance }

spec fn is_within(bounds: Bounds, cost: Int, variance: Int) -> Bool {
  cost < bounds.cost.units and variance <= bounds.variance
}

// Some point is at least as good as these totals, on both counts.
spec fn covers(points: [TracedPoint], cost: Int, variance: Int) -> Bool {
  any point in points { point.cost.units <= cost and point.variance <= variance }
}

// The frontier for the first `done` dimensions hasn't lost any whole plan that's within the bounds.
spec fn covers_rivals(
  frontier: [TracedPoint],
  dimensions: [Dimension],
  done: Int,
  bounds: Bounds,
) -> Bool {
  0 <= done <= dimensions.size and every rival: List<Callout> {
    if is_choice_for(dimensions, rival)
        and is_within(bounds, total_cost(rival), total_variance(rival)) {
      covers(frontier, total_cost(rival[..done]), total_variance(rival[..done]))
    }
  }
}

// No combination of callouts is within the budget and costs less than this.
pub spec fn is_least_cost(dimensions: [Dimension], budget: Variance, cost: Money) -> Bool {
  every rival: List<Callout> {
    if is_choice_for(dimensions, rival) and total_variance(rival) <= budget {
      total_cost(rival) >= cost.units
    }
  }
}

// Returns the cheapest plan within the budget, which is `known` unless another costs less. Returns
// none if settling that would mean weighing more than `limit` partial plans.
pub fn cheapest(dimensions: [Dimension], budget: Variance, known: Plan, limit: Size) -> Plan? {
  proved require is_choice_for(dimensions, known.callouts) and known.variance <= budget
  claim if result is some(plan) {
    is_choice_for(dimensions, plan.callouts)
      and plan.variance <= budget
      and is_least_cost(dimensions, budget, plan.cost)
  }

  bounds = Bounds { cost: known.cost, variance: budget }
  var frontier: List<TracedPoint> = [TracedPoint { cost: 0, variance: 0, parent: 0, choice: 0 }]
  var earlier = List<List<TracedPoint>>(), allowance = limit
  for at, dimension in dimensions {
    // This is why the search is exhaustive: whatever it has dropped, it has kept something as good.
    invariant covers_rivals(frontier, dimensions, at, bounds)
    invariant every point in frontier { point.cost <= bounds.cost }

    allowance = try Size.of(allowance - frontier.size * dimension.callouts.size)
    next = undominated(extensions(frontier, dimension.callouts, bounds))
    proof step_keeps_rivals(frontier, next, dimensions, at, bounds)
    earlier.push(replace(edit frontier, next))
  }

  best = frontier.min_by(point => point.cost.units) else return known
  plan = trace_back(dimensions, earlier, best)
  if plan.cost != best.cost or plan.variance > budget { panic("a point has its plan's totals") }
  plan
}

// Each point with each callout added, apart from those that go out of bounds.
fn extensions(frontier: [TracedPoint], callouts: [Callout], bounds: Bounds) -> List<TracedPoint> {
  claim every point in frontier { covers_extensions(result, point, callouts, bounds) }

  var points = List<TracedPoint>()
  for parent, point in frontier {
    // Every point so far has been tried with every callout.
    invariant every before in frontier[..parent] {
      covers_extensions(points, before, callouts, bounds)
    }

    for choice, callout in callouts {
      cost = point.cost + callout.cost
      variance = point.variance + callout.variance()
      if cost < bounds.cost and variance <= bounds.variance {
        points.push(TracedPoint { cost, variance, parent, choice })
      }
    }
  }

  points
}

// The point with any one callout added is either covered or out of bounds, by cost or by variance.
spec fn covers_extensions(
  points: [TracedPoint],
  point: TracedPoint,
  callouts: [Callout],
  bounds: Bounds,
) -> Bool {
  every callout in callouts {
    cost = point.cost.units + callout.cost.units
    variance = point.variance + callout.sigma.units * callout.sigma.units
    if is_within(bounds, cost, variance) { covers(points, cost, variance) }
  }
}

// Drops each point that another is at least as good as.
fn undominated(take points: List<TracedPoint>) -> List<TracedPoint> {
  claim every point in old points { covers(result, point.cost.units, point.variance) }

  points.sort_by(point => (point.cost.units, point.variance))
  var kept = List<TracedPoint>()
  for at, point in points {
    invariant every seen in points[..at] { covers(kept, seen.cost.units, seen.variance) }

    is_beaten =
      kept.last() is some(last) and last.cost <= point.cost and last.variance <= point.variance
    if not is_beaten { kept.push(point) }
  }

  kept
}

// Follows a point's parents back through the earlier frontiers, to find the plan that it stands
// for.
fn trace_back(dimensions: [Dimension], earlier: [List<TracedPoint>], end: TracedPoint) -> Plan {
  claim is_choice_for(dimensions, result.callouts)

  var choices = List.filled(dimensions.size, 0), point = end
  for at in reverse 0..dimensions.size {
    choices[at] = point.choice
    point = earlier[at][point.parent]
  }

  Plan(List.filled_by(dimensions.size, at => dimensions[at].callouts[choices[at]]))
}

proof fn step_keeps_rivals(
  frontier: [TracedPoint],
  next: [TracedPoint],
  dimensions: [Dimension],
  at: Int,
  bounds: Bounds,
) {
  require 0 <= at < dimensions.size and covers_rivals(frontier, dimensions, at, bounds)
  require every point in frontier {
    covers_extensions(next, point, dimensions[at].callouts, bounds)
  }

  claim covers_rivals(next, dimensions, at + 1, bounds)
}
