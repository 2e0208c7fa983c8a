// A second opinion on the bell curve, to check Python's yields against. It goes from the exact
// margins and variance to std's error function, and shares no step with the way Python is asked.
import ./lengths { Variance }
import ./stack { Margins, Percent, Target }

// A percentage with five more places than those in a report.
pub type FinePercent = Decimal(10)

// The share of gaps that are within both margins, if they follow a bell curve. It's rounded down.
pub fn bell_curve_yield(margins: Margins, variance: Variance) -> FinePercent {
  claim never panics

  if variance == 0 {
    return if margins.lower >= 0 and margins.upper >= 0 { 100 } else { 0 }
  }

  // erf takes a distance over √2 sigmas, and margins are in half-millionths: 8 is 2 × 2².
  scale = (8.0 * F64(variance)).sqrt()
  chance = ((F64(margins.lower) / scale).erf() + (F64(margins.upper) / scale).erf()) / 2.0
  FinePercent.units((chance * 1e12).to_int_clamped(0, 1_000_000_000_000))
}

// How far two right answers can be apart, given that each is worked out in floats and then rounded.
const rounding: FinePercent = 0.000_000_000_2

// Whether `normal` is the bell curve's yield, rounded down.
pub fn agrees_with(normal: Percent, margins: Margins, variance: Variance) -> Bool {
  fine = FinePercent.from_decimal(normal, :down) else return false
  -rounding <= bell_curve_yield(margins, variance) - fine <= 0.00001 + rounding
}

// How far the yield is above the target, in a FinePercent's units.
pub spec fn surplus(margins: Margins, variance: Variance, target: Target) -> Int {
  bell_curve_yield(margins, variance).units - 100_000 * target.units
}

// The yield is short of the target by a billionth of a percentage point or more.
pub spec fn clearly_misses(margins: Margins, variance: Variance, target: Target) -> Bool {
  surplus(margins, variance, target) <= -10
}

// The true yield could be on or above the target, given the reference's own rounding.
pub spec fn may_meet(margins: Margins, variance: Variance, target: Target) -> Bool {
  surplus(margins, variance, target) >= -2
}

// Floats can't settle a yield that's very near its target. Given the last variance that meets the
// target by Python's yields, this finds one beyond which no rounding could be hiding another.
pub fn end_of_doubt(margins: Margins, target: Target, meets: Variance) -> Variance {
  claim result >= meets
  claim if spread_never_helps(margins) {
    every variance: Variance {
      if may_meet(margins, variance, target) { variance <= result }
    }
  }

  goal = FinePercent.from_decimal(target, :down) else panic("a target is below 100")
  var step: Variance = 1
  while bell_curve_yield(margins, meets + step) >= goal - rounding * 2 { step *= 2 }
  meets + step - 1
}

// More spread never raises a yield that ends up above one half, apart from rounding. That's true of
// every bell curve, but the prover can't follow erf. So it's a condition of the claims that need
// it, and reference.tests tries it.
pub spec fn spread_never_helps(margins: Margins) -> Bool {
  every less: Variance {
    every more: Variance {
      if less <= more {
        bell_curve_yield(margins, more).units
          <= max(bell_curve_yield(margins, less).units, 500_000_000_000) + 2
      }
    }
  }
}
