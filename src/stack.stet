// A stack of parts, and the clearance that it has to end up with.
import ./dimension { Dimension }
import ./lengths { Offset }

pub type Percent = Decimal(5)

// Above one half, less spread never moves a stack away from its target, which the search relies on.
pub type Target = Percent where 50 < it < 100, "must be a percentage above 50 and below 100"

// The limits on the gap, both included. A negative gap is an interference.
pub data Clearance { min: Offset, max: Offset } where min < max, "min must be below max"

pub type Dimensions = List<Dimension> where it.size > 0

pub data Stack {
  name: Text,
  unit: Text,
  clearance: Clearance,
  target: Target,
  dimensions: Dimensions,
}

// How far the average gap is above the clearance's lower limit and below its upper one, in
// half-millionths of the unit. One of them is negative if the average is outside the clearance.
pub data Margins { lower: i128, upper: i128 }

pub fn Margins.nearest(self) -> i128 { min(@lower, @upper) }

// Converts a margin, or any other length in half-millionths, to the stack's unit.
pub fn in_units(half_millionths: i128) -> F64 { F64(half_millionths) / 2e6 }

// Twice the average gap. No choice of process changes it, since each is centered on its nominal.
pub fn Stack.twice_mean(self) -> i128 { @dimensions.sum(dimension => i128(dimension.twice_mean())) }

pub fn Stack.margins(self) -> Margins {
  twice_mean = @twice_mean()
  Margins {
    lower: twice_mean - 2 * @clearance.min.units,
    upper: 2 * @clearance.max.units - twice_mean,
  }
}
