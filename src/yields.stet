// The share of assemblies that fit, with and without assuming a bell curve. Nothing is proved about
// Python, so this is the only module that calls it, and each of its answers is checked here.
import tasks
import ./bell_curve { BellCurve }
import ./lengths { Variance }
import ./reference { clearly_misses, may_meet, spread_never_helps, surplus }
import ./stack { Margins, Percent, Target }

const whole = 10_000_000  // 100% in a Percent's units.

// Both percentages are rounded down, so that neither promises too much.
pub type Yields {
  pub readonly normal: Percent,
  pub readonly floor: Percent,
  pub readonly chance: F64,  // `normal` from 0 to 1, unrounded, for weighing small gains.
}
  claim 0 <= @floor <= @normal <= 100

pub table YieldError | message: LogLine {
  no_answer          | "Python didn't answer"
  not_a_probability  | "Python didn't give a probability for each question"
  below_floor        | "Python gave a yield below Chebyshev's floor, which is impossible"
  off_the_curve      | "Python gave a yield that isn't the bell curve's"
  inconsistent       | "Python's yields contradict each other"
}

// Chebyshev's inequality: at most variance / margin² of all gaps are as far as `margin` from their
// mean. Margins are in half-millionths, so a variance is multiplied by 4 to match their square.
pub spec fn is_chebyshev_floor(floor: Percent, margins: Margins, variance: Int) -> Bool {
  margin = min(margins.lower, margins.upper)
  if variance == 0 and margin >= 0 { return floor == 100 }  // A gap that's on a limit fits.

  square = margin * margin
  if margin <= 0 or 4 * variance >= square { return floor == 0 }

  floor.units * square <= (square - 4 * variance) * 10_000_000 < (floor.units + 1) * square
}

// The floor never promises too much. Take any batch of assemblies, with each gap given as its
// distance above the average. If the batch varies no more than the plan says, at least the floor's
// share fits.
pub proof fn floor_holds_for_any_batch(
  floor: Percent,
  margins: Margins,
  variance: Variance,
  gaps: [Int],
) {
  require is_chebyshev_floor(floor, margins, variance)
  require gaps.sum(gap => gap * gap) <= 4 * variance * gaps.size
  claim gaps.count(gap => -margins.lower <= gap <= margins.upper) * 10_000_000
    >= floor.units * gaps.size

  if margins.lower >= 0 and margins.upper >= 0 { misfits_add_spread(margins, gaps) }
}

// Each gap that doesn't fit adds at least the nearer margin's square to the sum of squares. If
// that's 0, it still adds 1.
proof fn misfits_add_spread(margins: Margins, gaps: [Int]) {
  require margins.lower >= 0 and margins.upper >= 0

  spec margin = max(min(margins.lower, margins.upper), 1)
  claim (gaps.size - gaps.count(gap => -margins.lower <= gap <= margins.upper)) * (margin * margin)
    <= gaps.sum(gap => gap * gap)

  if gaps.size > 0 { misfits_add_spread(margins, gaps[..gaps.size - 1]) }
}

fn chebyshev_floor(margins: Margins, variance: Variance) -> Percent {
  claim is_chebyshev_floor(result, margins, variance)
  claim result >= 0

  margin = margins.nearest()
  if variance == 0 and margin >= 0 { return 100 }
  if margin <= 0 { return 0 }

  square = margin * margin
  if 4 * variance >= square { return 0 }

  Percent.units(Int((square - 4 * variance) * whole / square))
}

// `normal` is the reference's yield rounded down, give or take two in its tenth place.
pub spec fn is_bell_curve_yield(normal: Percent, margins: Margins, variance: Variance) -> Bool {
  -2 <= reference.bell_curve_yield(margins, variance).units - 100_000 * normal.units <= 100_002
}

// Both figures are the right ones for these margins and this variance.
pub spec fn Yields.are_for(self, margins: Margins, variance: Variance) -> Bool {
  is_chebyshev_floor(@floor, margins, variance) and is_bell_curve_yield(@normal, margins, variance)
}

fn checked(chance: F64, margins: Margins, variance: Variance) -> Yields {
  claim if succeeds { result.are_for(margins, variance) }

  // A gap that doesn't vary has only one distribution, so none of its yield rests on a bell curve.
  claim if succeeds and variance == 0 { result.floor == result.normal }

  if not (0.0 <= chance <= 1.0) { fail YieldError.not_a_probability }
  units = (chance * F64(whole)).to_int(0, whole) else panic("a probability is at most 100%")
  normal = Percent.units(units)
  floor = chebyshev_floor(margins, variance)
  if normal < floor { fail YieldError.below_floor }
  if not reference.agrees_with(normal, margins, variance) { fail YieldError.off_the_curve }

  Yields { normal, floor, chance }
}

// If Python raises an exception or its process is lost, the call panics. Isolating it keeps that
// from ending the program.
fn ask_python(low: F64, high: F64, sigmas: [F64]) -> List<F64> {
  answer = tasks.isolated(
    () => BellCurve.chances_between(low, high, sigmas)
  ) catch tasks.StopReport(_) {
    fail YieldError.no_answer
  }

  :ok(chances) = answer else fail YieldError.no_answer
  chances
}

// The yields for each of several variances of the gap, in one call to Python.
pub fn at_each(margins: Margins, variances: [Variance]) -> List<Yields> {
  claim if succeeds {
    result.size == variances.size
      and every i, variance in variances { result[i].are_for(margins, variance) }
  }

  (low, high) = (-stack.in_units(margins.lower), stack.in_units(margins.upper))
  chances = ask_python(low, high, variances.map(lengths.sigma_of))
  if chances.size != variances.size { fail YieldError.not_a_probability }

  var all = List<Yields>()
  for i, variance in variances { all.push(checked(chances[i], margins, variance)) }
  all
}

pub fn at(margins: Margins, variance: Variance) -> Yields {
  claim if succeeds { result.are_for(margins, variance) }

  at_each(margins, [variance])[0]
}

// The share of assemblies that fit in every gap, if no assembly misses in two. Any overlap between
// the gaps' misfits can only raise that.
pub fn at_once(by_gap: [Percent]) -> Percent {
  claim is_worst_case(result, by_gap)

  max(100 - by_gap.sum(yield => 100 - yield), 0)
}

pub spec fn is_worst_case(overall: Percent, by_gap: [Percent]) -> Bool {
  overall.units == max(10_000_000 - by_gap.sum(yield => 10_000_000 - yield.units), 0)
}

// The yield for all gaps at once never promises too much. Take any batch of assemblies, each given
// as the gaps that it misses in. If each gap's yield holds, at least that share misses in none.
pub proof fn at_once_holds_for_any_batch(overall: Percent, by_gap: [Percent], batch: [Set<Int>]) {
  require is_worst_case(overall, by_gap)
  require every g, yield in by_gap {
    batch.count(misses => not misses.has(g)) * 10_000_000 >= yield.units * batch.size
  }

  claim batch.count(misses => fits_first(by_gap.size, misses)) * 10_000_000
    >= overall.units * batch.size

  misfits_add_up(by_gap, batch)
}

spec fn fits_first(gaps: Int, misses: Set<Int>) -> Bool {
  every g in 0..gaps { not misses.has(g) }
}

proof fn misfits_add_up(by_gap: [Percent], batch: [Set<Int>]) {
  require every g, yield in by_gap {
    batch.count(misses => not misses.has(g)) * 10_000_000 >= yield.units * batch.size
  }

  claim (batch.size - batch.count(misses => fits_first(by_gap.size, misses))) * 10_000_000
    <= by_gap.sum(yield => 10_000_000 - yield.units) * batch.size

  if by_gap.size > 0 { misfits_add_up(by_gap[..by_gap.size - 1], batch) }
}

// Yield falls as variance grows. So a plan meets the target if its variance is within `meets`, and
// misses it if that's beyond `may_meet`. Any that's between them is too close to call.
pub data Budget { meets: Variance, may_meet: Variance } where meets <= may_meet

// Returns none if even perfect parts would miss the target.
pub fn variance_budget(margins: Margins, target: Target) -> Budget? {
  // The budget isn't too small: it leaves out no variance that may meet the target.
  claim if succeeds and spread_never_helps(margins) {
    every variance: Variance {
      if may_meet(margins, variance, target) {
        result is some(budget) and variance <= budget.may_meet
      }
    }
  }

  // Nor is it too large.
  claim if succeeds and result is some(budget) { not clearly_misses(margins, budget.meets, target) }

  if at(margins, 0).normal < target { return none }

  // With a sigma of twice the clearance's width, the yield is under 20%, which misses any target.
  width = margins.lower + margins.upper
  var meets: Variance = 0, misses: Variance = width * width + 1
  if at(margins, misses).normal >= target { panic("the search for a budget starts from a miss") }

  while misses - meets > 1 {
    // The target stays between the two, give or take rounding.
    invariant surplus(margins, meets, target) >= -2 and surplus(margins, misses, target) <= 2

    middle = meets + (misses - meets) / 2
    if at(margins, middle).normal >= target { meets = middle } else { misses = middle }
  }

  Budget { meets, may_meet: reference.end_of_doubt(margins, target, meets) }
}
