// For one gap on its own: the least that its first few dimensions can be charged, for each variance
// that they might be allowed. lower_bound.stet looks those up. It never needs the plan behind one,
// as exhaustive.stet does, whose header says why the two don't share their points.
import ./dimension { Callout }
import ./lengths { Variance }

// The totals of a partial plan. A charge is in billionths of a cent, so it needs an i128.
data ChargedPoint { charge: i128, variance: Variance }

pub type Frontier { points: List<ChargedPoint> }
  claim is_staircase(@points)

// Each point is charged at least as much as those before it, and varies less.
spec fn is_staircase(points: [ChargedPoint]) -> Bool {
  every later in 0..points.size {
    every earlier in 0..later {
      points[earlier].charge <= points[later].charge
        and points[earlier].variance > points[later].variance
    }
  }
}

spec fn has_as_good(points: [ChargedPoint], charge: Int, variance: Int) -> Bool {
  any point in points { point.charge <= charge and point.variance <= variance }
}

// Some partial plan that was kept is at least as good as these totals, on both counts.
pub spec fn Frontier.covers(self, charge: Int, variance: Int) -> Bool {
  has_as_good(@points, charge, variance)
}

// The frontier for no dimensions.
pub fn Frontier.start() -> Frontier {
  claim result.covers(0, 0)

  Frontier { points: [ChargedPoint { charge: 0, variance: 0 }] }
}

pub fn Frontier.size(self) -> Size { @points.size }

// Returns none if no partial plan is within this variance.
pub fn Frontier.least_charge(self, room: Variance) -> i128? {
  claim every point in @points {
    if point.variance <= room { result is some(least) and least <= point.charge }
  }

  @points.get(@points.partition_point(point => point.variance > room))?.charge
}

// Adds a dimension that's charged `rate` for each cent of its cost. Partial plans whose variance is
// above `most` are dropped.
pub fn Frontier.extended(self, callouts: [Callout], rate: Size, most: Variance) -> Frontier {
  claim result.extends(self, callouts, rate, most)

  var points = List<ChargedPoint>()
  for parent, point in @points {
    invariant every before in @points[..parent] {
      covers_charges(points, before, callouts, rate, most)
    }

    for callout in callouts {
      charge = point.charge + i128(rate) * callout.cost.units
      variance = point.variance + callout.variance()
      if variance <= most { points.push(ChargedPoint { charge, variance }) }
    }
  }

  Frontier { points: staircase_of(points) }
}

pub spec fn Frontier.extends(
  self,
  before: Frontier,
  callouts: [Callout],
  rate: Int,
  most: Int,
) -> Bool {
  every point in before.points { covers_charges(@points, point, callouts, rate, most) }
}

// The point with any one callout added is either covered or above `most`. No charge is too high.
spec fn covers_charges(
  points: [ChargedPoint],
  point: ChargedPoint,
  callouts: [Callout],
  rate: Int,
  most: Int,
) -> Bool {
  every callout in callouts {
    variance = point.variance + callout.sigma.units * callout.sigma.units
    if variance <= most {
      has_as_good(points, point.charge + rate * callout.cost.units, variance)
    }
  }
}

// Drops each point that another is at least as good as, and leaves the rest in the order that
// `least_charge` needs for its binary search.
fn staircase_of(take points: List<ChargedPoint>) -> List<ChargedPoint> {
  claim is_staircase(result)
  claim every point in old points { has_as_good(result, point.charge, point.variance) }

  points.sort_by(point => (point.charge, point.variance))
  var kept = List<ChargedPoint>()
  for at, point in points {
    // Whatever has been dropped, something as good has been kept.
    invariant every seen in points[..at] { has_as_good(kept, seen.charge, seen.variance) }
    invariant every later in at..points.size {
      every earlier in kept { earlier.charge <= points[later].charge }
    }

    is_beaten = kept.last() is some(last) and last.variance <= point.variance
    if not is_beaten { kept.push(point) }
  }

  kept
}
