// For one gap on its own: the least that its first few dimensions can be charged, for each variance
// that they might be allowed.
import ./dimension { Callout }
import ./lengths { Variance }

// The totals of a partial plan.
data Point { charge: i128, variance: Variance }

pub type Frontier { points: List<Point> }
  claim is_staircase(@points)

// Each point is charged at least as much as those before it, and varies less.
spec fn is_staircase(points: [Point]) -> Bool {
  every later in 0..points.size {
    every earlier in 0..later {
      points[earlier].charge <= points[later].charge
        and points[earlier].variance > points[later].variance
    }
  }
}

spec fn has_as_good(points: [Point], charge: Int, variance: Int) -> Bool {
  any point in points { point.charge <= charge and point.variance <= variance }
}

// Some partial plan that was kept is at least as good as these totals, on both counts.
pub spec fn Frontier.covers(self, charge: Int, variance: Int) -> Bool {
  has_as_good(@points, charge, variance)
}

// The frontier for no dimensions.
pub fn Frontier.start() -> Frontier {
  claim result.covers(0, 0)

  Frontier { points: [Point { charge: 0, variance: 0 }] }
}

pub fn Frontier.size(self) -> Size { @points.size }

// Returns none if no partial plan is within this variance.
pub fn Frontier.least_charge(self, room: Variance) -> i128? {
  claim every point in @points {
    if point.variance <= room { result is some(least) and least <= point.charge }
  }

  @points.get(@points.partition_point(point => point.variance > room))?.charge
}

// Adds a dimension that's charged `rate` for each cent of its cost. Partial plans whose variance is
// above `most` are dropped.
pub fn Frontier.extended(self, callouts: [Callout], rate: Size, most: Variance) -> Frontier {
  claim result.extends(self, callouts, rate, most)

  var points = List<Point>()
  for parent, point in @points {
    invariant every before in @points[..parent] {
      covers_each(points, before, callouts, rate, most)
    }

    for callout in callouts {
      charge = point.charge + i128(rate) * callout.cost.units
      variance = point.variance + callout.variance()
      if variance <= most { points.push(Point { charge, variance }) }
    }
  }

  Frontier { points: undominated(points) }
}

pub spec fn Frontier.extends(
  self,
  before: Frontier,
  callouts: [Callout],
  rate: Int,
  most: Int,
) -> Bool {
  every point in before.points { covers_each(@points, point, callouts, rate, most) }
}

spec fn covers_each(
  points: [Point],
  point: Point,
  callouts: [Callout],
  rate: Int,
  most: Int,
) -> Bool {
  every callout in callouts {
    variance = point.variance + callout.sigma.units * callout.sigma.units
    if variance <= most {
      has_as_good(points, point.charge + rate * callout.cost.units, variance)
    }
  }
}

fn undominated(take points: List<Point>) -> List<Point> {
  claim is_staircase(result)
  claim every point in old points { has_as_good(result, point.charge, point.variance) }

  points.sort_by(point => (point.charge, point.variance))
  var kept = List<Point>()
  for at, point in points {
    // Whatever has been dropped, something as good has been kept.
    invariant every seen in points[..at] { has_as_good(kept, seen.charge, seen.variance) }
    invariant every later in at..points.size {
      every earlier in kept { earlier.charge <= points[later].charge }
    }

    is_beaten = kept.last() is some(last) and last.variance <= point.variance
    if not is_beaten { kept.push(point) }
  }

  kept
}
