// The least that a plan for several gaps could cost. Each dimension's cost is shared out among its
// gaps, and each gap then picks the processes that suit it alone. A real plan has to suit them all
// at once, so it can't cost less than their charges add up to, however the costs were shared.
import ./dimension { Callout, Dimension, Money }
import ./frontier { Frontier }
import ./lengths { Variance }
import ./plan {
  Cap, gap_variance, gap_variance_grows, gap_variance_step, is_choice_for, is_within_caps,
  total_cost,
}
import ./variance_worth { VarianceWorth }

const whole = 1_000_000_000  // Shares are in billionths, so charges are in billionths of a cent.

// Each gap's share of one dimension's cost.
type Shares = List<Size>

pub type LowerBound {
  shares: List<Shares>,
  frontiers: List<List<Frozen<Frontier>>>,  // By gap, and then by how many dimensions are covered.
}

// What gap number `g` is charged for these callouts.
spec fn charge(shares: [Shares], g: Int, callouts: [Callout]) -> Int {
  range_list(0, callouts.size).sum(at => share_of(shares, at, g) * callouts[at].cost.units)
}

spec fn share_of(shares: [Shares], at: Int, g: Int) -> Int {
  if 0 <= at < shares.size and 0 <= g < shares[at].size { shares[at][g] } else { 0 }
}

// The frontier for the first `done` dimensions hasn't lost any plan that's within this gap's cap.
spec fn covers_rivals(
  frontier: Frontier,
  dimensions: [Dimension],
  done: Int,
  cap: Cap,
  shares: [Shares],
  g: Int,
) -> Bool {
  0 <= done <= dimensions.size and every rival: List<Callout> {
    if is_choice_for(dimensions, rival) and gap_variance(cap.gap, rival[..done]) <= cap.most {
      frontier.covers(charge(shares, g, rival[..done]), gap_variance(cap.gap, rival[..done]))
    }
  }
}

// No cost is charged more than once.
spec fn are_fair(shares: [Shares], gaps: Int) -> Bool {
  every split in shares { split.size == gaps and split.sum() <= whole }
}

pub spec fn LowerBound.is_for(self, dimensions: [Dimension], caps: [Cap]) -> Bool {
  @shares.size == dimensions.size
    and are_fair(@shares, caps.size)
    and @frontiers.size == caps.size
    and every g, frontiers in @frontiers {
      frontiers.size == dimensions.size + 1 and every done, frontier in frontiers {
        covers_rivals(frontier.value, dimensions, done, caps[g], @shares, g)
      }
    }
}

// Each partial plan that's weighed comes out of `allowance`. Returns none if that's too small.
pub fn LowerBound.build(
  dimensions: [Dimension],
  caps: [Cap],
  worth: VarianceWorth,
  edit allowance: Size,
) -> LowerBound? {
  claim if result is some(bound) { bound.is_for(dimensions, caps) }
  claim allowance <= old allowance

  shares = List.filled_by(dimensions.size, at => shares_for(caps, at, worth))
  var frontiers = List<List<Frozen<Frontier>>>()
  for g, cap in caps {
    frontiers.push(try frontiers_for(dimensions, cap, shares, g, edit allowance))
  }

  LowerBound { shares, frontiers }
}

// A gap pays in proportion to what variance is worth in it, which makes the bound at least as high
// as the cost of the best plan that could blend processes.
fn shares_for(caps: [Cap], at: Int, worth: VarianceWorth) -> Shares {
  claim result.size == caps.size and result.sum() <= whole

  total = worth.total(variance_worth.gaps_with(caps, at))
  var shares = List<Size>(), left: Size = whole
  for g, cap in caps {
    fraction = if cap.gap.effects.has(at) { worth.by_gap[g] / total } else { 0.0 }
    share = (fraction * F64(whole)).to_int_clamped(0, left)
    shares.push(share)
    left -= share
  }

  shares
}

fn frontiers_for(
  dimensions: [Dimension],
  cap: Cap,
  shares: [Shares],
  g: Int,
  edit allowance: Size,
) -> List<Frozen<Frontier>>? {
  claim if result is some(frontiers) {
    frontiers.size == dimensions.size + 1 and every done, frontier in frontiers {
      covers_rivals(frontier.value, dimensions, done, cap, shares, g)
    }
  }

  claim allowance <= old allowance

  var latest = Frozen.of(Frontier.start())
  var frontiers: List<Frozen<Frontier>> = [latest]
  for at, dimension in dimensions {
    invariant frontiers.size == at + 1 and every done, frontier in frontiers {
      covers_rivals(frontier.value, dimensions, done, cap, shares, g)
    }

    spec before = latest.value
    if cap.gap.effects.has(at) {
      allowance = try Size.of(allowance - latest.size() * dimension.callouts.size)
      latest = Frozen.of(latest.extended(dimension.callouts, shares[at][g], cap.most))
    }

    proof step_keeps_rivals(before, latest.value, dimensions, at, cap, shares, g)
    frontiers.push(latest)
  }

  frontiers
}

// Each gap's variance from these callouts is within its room.
pub spec fn fits_rooms(caps: [Cap], rooms: [Variance], callouts: [Callout]) -> Bool {
  rooms.size == caps.size and every g, cap in caps { gap_variance(cap.gap, callouts) <= rooms[g] }
}

// The plan is within the caps, and its first `count` dimensions are within the rooms.
pub spec fn is_rival(
  dimensions: [Dimension],
  caps: [Cap],
  count: Int,
  rooms: [Variance],
  rival: [Callout],
) -> Bool {
  is_choice_for(dimensions, rival)
    and is_within_caps(caps, rival)
    and 0 <= count <= rival.size
    and fits_rooms(caps, rooms, rival[..count])
}

// The least that the first `count` dimensions could cost, if each gap has this much room for their
// variance. Returns none if they can't fit.
pub fn LowerBound.least_cost(
  self,
  dimensions: [Dimension],
  caps: [Cap],
  count: Size,
  rooms: [Variance],
) -> Money? {
  proved require @is_for(dimensions, caps)
  claim every rival: List<Callout> {
    if is_rival(dimensions, caps, count, rooms, rival) {
      result is some(least) and least.units <= total_cost(rival[..count])
    }
  }

  var total: i128 = 0
  for g, room in rooms {
    invariant every rival: List<Callout> {
      if is_rival(dimensions, caps, count, rooms, rival) {
        total <= charges(@shares, g, rival[..count])
      }
    }

    prove every rival: List<Callout> {
      if is_rival(dimensions, caps, count, rooms, rival) {
        @frontiers[g][count].covers(charge(@shares, g, rival[..count]), room)
      }
    } by {
      gap_variance_grows(caps[g].gap, rival, count)
    }

    total += try @frontiers[g][count].least_charge(room)
  }

  prove every rival: List<Callout> {
    if is_rival(dimensions, caps, count, rooms, rival) {
      total <= whole * total_cost(rival[..count])
    }
  } by {
    charges_are_within_cost(@shares, caps.size, rival[..count])
  }

  Money.units(Int((total + whole - 1) / whole))
}

// What the first few gaps are charged for these callouts, between them.
spec fn charges(shares: [Shares], gaps: Int, callouts: [Callout]) -> Int {
  range_list(0, gaps).sum(g => charge(shares, g, callouts))
}

proof fn charge_step(shares: [Shares], g: Int, callouts: [Callout], at: Int) {
  require 0 <= at < callouts.size
  claim charge(shares, g, callouts[..at + 1])
    == charge(shares, g, callouts[..at]) + share_of(shares, at, g) * callouts[at].cost.units
}

proof fn charges_step(shares: [Shares], gaps: Int, callouts: [Callout], at: Int) {
  require 0 <= at < callouts.size and at < shares.size and 0 <= gaps <= shares[at].size
  claim charges(shares, gaps, callouts[..at + 1])
    == charges(shares, gaps, callouts[..at]) + shares[at][..gaps].sum() * callouts[at].cost.units

  if gaps > 0 {
    charges_step(shares, gaps - 1, callouts, at)
    charge_step(shares, gaps - 1, callouts, at)
  }
}

proof fn charges_are_within_cost(shares: [Shares], gaps: Int, callouts: [Callout]) {
  require are_fair(shares, gaps) and callouts.size <= shares.size
  claim charges(shares, gaps, callouts) <= whole * total_cost(callouts)

  if callouts.size > 0 {
    charges_are_within_cost(shares, gaps, callouts[..callouts.size - 1])
    charges_step(shares, gaps, callouts, callouts.size - 1)
  }
}

proof fn step_keeps_rivals(
  before: Frontier,
  after: Frontier,
  dimensions: [Dimension],
  at: Int,
  cap: Cap,
  shares: [Shares],
  g: Int,
) {
  require 0 <= at < dimensions.size and covers_rivals(before, dimensions, at, cap, shares, g)
  require if cap.gap.effects.has(at) {
    after.extends(before, dimensions[at].callouts, share_of(shares, at, g), cap.most)
  } else {
    identical(after, before)
  }

  claim covers_rivals(after, dimensions, at + 1, cap, shares, g)

  prove every rival: List<Callout> {
    if is_choice_for(dimensions, rival) and gap_variance(cap.gap, rival[..at + 1]) <= cap.most {
      after.covers(charge(shares, g, rival[..at + 1]), gap_variance(cap.gap, rival[..at + 1]))
    }
  } by {
    charge_step(shares, g, rival, at)
  }
}
