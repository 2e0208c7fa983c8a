// A choice of callout for every dimension, with the totals that follow from it.
import ./dimension { Callout, Dimension, Money }
import ./lengths { Step, Variance }
import ./stack { Gap }

pub type Plan {
  pub readonly callouts: List<Callout>,
  pub readonly cost: Money,
  pub readonly variance: Variance,
}
  claim @cost.units == total_cost(@callouts)
  claim @variance == total_variance(@callouts)

pub spec fn total_cost(callouts: [Callout]) -> Int { callouts.sum(callout => callout.cost.units) }

pub spec fn total_variance(callouts: [Callout]) -> Int {
  callouts.sum(callout => callout.sigma.units * callout.sigma.units)
}

// What the dimensions that are in this gap add up to.
pub spec fn gap_variance(gap: Gap, callouts: [Callout]) -> Int {
  range_list(0, callouts.size).sum(at => {
    if gap.effects.has(at) { callouts[at].sigma.units * callouts[at].sigma.units } else { 0 }
  })
}

// A gap that has every dimension has all the variance.
pub proof fn whole_gap_has_total(gap: Gap, callouts: [Callout]) {
  require every at in 0..callouts.size { gap.effects.has(at) }
  claim gap_variance(gap, callouts) == total_variance(callouts)
}

pub proof fn gap_variance_step(gap: Gap, callouts: [Callout], at: Int) {
  require 0 <= at < callouts.size
  claim gap_variance(gap, callouts[..at + 1])
    == gap_variance(gap, callouts[..at])
      + if gap.effects.has(at) { callouts[at].sigma.units * callouts[at].sigma.units } else { 0 }
}

pub proof fn gap_variance_grows(gap: Gap, callouts: [Callout], done: Int) {
  require 0 <= done <= callouts.size
  claim 0 <= gap_variance(gap, callouts[..done]) <= gap_variance(gap, callouts)
}

// The most variance that a gap may have.
pub data Cap { gap: Gap, most: Variance }

pub spec fn is_within_caps(caps: [Cap], callouts: [Callout]) -> Bool {
  every cap in caps { gap_variance(cap.gap, callouts) <= cap.most }
}

// Each dimension gets one of its own callouts.
pub spec fn is_choice_for(dimensions: [Dimension], callouts: [Callout]) -> Bool {
  callouts.size == dimensions.size
    and every i, dimension in dimensions { dimension.callouts.has(callouts[i]) }
}

pub fn Plan.new(take callouts: List<Callout>) -> Plan {
  claim result.callouts == old callouts

  cost: Money = callouts.sum(callout => Money(callout.cost))
  variance: Variance = callouts.sum(callout => callout.variance())
  Plan { callouts, cost, variance }
}

pub fn Plan.variance_in(self, gap: Gap) -> Variance {
  claim result == gap_variance(gap, @callouts)

  var total: Variance = 0
  for at, callout in @callouts {
    if gap.effects.has(at) { total += callout.variance() }
  }

  total
}

// The gap's variance if its parts are machined only to the tolerances that are shown.
pub fn Plan.drawn_variance_in(self, gap: Gap, drawing_step: Step?) -> Variance {
  claim result == range_list(0, @callouts.size).sum(at => {
    sigma = if gap.effects.has(at) { @callouts[at].drawn_sigma(drawing_step).units } else { 0 }
    sigma * sigma
  })

  var total: Variance = 0
  for at, callout in @callouts {
    if gap.effects.has(at) {
      total += lengths.variance_of(callout.drawn_sigma(drawing_step))
    }
  }

  total
}

pub fn Plan.is_within(self, caps: [Cap]) -> Bool {
  claim result == is_within_caps(caps, @callouts)

  caps.all(cap => @variance_in(cap.gap) <= cap.most)
}

pub fn Plan.change(edit self, at: Size, take callout: Callout) {
  require at < @callouts.size
  claim @callouts == (old @callouts).with_item_at(at, old callout)

  @cost += callout.cost - @callouts[at].cost
  @variance += callout.variance() - @callouts[at].variance()
  @callouts[at] = callout
}

// Every dimension at its cheapest, and of two processes at one price, the tighter.
pub fn Plan.loosest(dimensions: [Dimension]) -> Plan {
  claim is_choice_for(dimensions, result.callouts)

  Plan(dimensions.map(dimension => {
    dimension.callouts.min_by(callout => (callout.cost.units, callout.sigma.units))
      else panic("a dimension has a callout")
  }))
}

// Every dimension at its least spread, and of two such processes, the cheaper.
pub fn Plan.tightest(dimensions: [Dimension]) -> Plan {
  claim is_choice_for(dimensions, result.callouts)
  claim every i, dimension in dimensions {
    every callout in dimension.callouts { result.callouts[i].sigma <= callout.sigma }
  }

  claim every rival: List<Callout> {
    if is_choice_for(dimensions, rival) { total_variance(rival) >= result.variance }
  }

  Plan(dimensions.map(dimension => {
    dimension.callouts.min_by(callout => (callout.sigma.units, callout.cost.units))
      else panic("a dimension has a callout")
  }))
}

pub spec fn is_tightest(dimensions: [Dimension], callouts: [Callout]) -> Bool {
  callouts.size == dimensions.size and every i, dimension in dimensions {
    every callout in dimension.callouts { callouts[i].sigma <= callout.sigma }
  }
}

// Less spread in every dimension is less in any gap.
pub proof fn tightest_is_best(dimensions: [Dimension], tightest: [Callout], gap: Gap) {
  require is_tightest(dimensions, tightest)
  claim every rival: List<Callout> {
    if is_choice_for(dimensions, rival) { gap_variance(gap, rival) >= gap_variance(gap, tightest) }
  }
}
