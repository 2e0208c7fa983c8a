// A stack of parts, and the clearance that it has to end up with.
import ./dimension { Dimension }
import ./lengths { Offset }

pub type Percent = Decimal(5)

// Above one half, less spread never moves a stack away from its target, which the search relies on.
pub type Target = Percent where 50 < it < 100, "must be a percentage above 50 and below 100"

// The limits on the gap, both included. A negative gap is an interference.
pub data Clearance { min: Offset, max: Offset } where min < max, "min must be below max"

pub type Dimensions = List<Dimension> where it.size > 0

pub data Stack {
  name: Text,
  unit: Text,
  clearance: Clearance,
  target: Target,
  dimensions: Dimensions,
}

// How far the average gap is above the clearance's lower limit and below its upper one, in
// half-millionths of the unit. One of them is negative if the average is outside the clearance.
pub data Margins { lower: i128, upper: i128 }

pub fn Margins.nearest(self) -> i128 { min(@lower, @upper) }

// Converts a margin, or any other length in half-millionths, to the stack's unit.
pub fn in_units(half_millionths: i128) -> F64 { F64(half_millionths) / 2e6 }

// The gap is widest when all that opens it is at its largest, and all that closes it at its
// smallest.
pub spec fn Stack.widest_gap(self) -> Int {
  @dimensions.sum(part => if part.effect is :opens { part.largest() } else { -part.smallest() })
}

pub spec fn Stack.narrowest_gap(self) -> Int {
  @dimensions.sum(part => if part.effect is :opens { part.smallest() } else { -part.largest() })
}

// Twice the average gap. No choice of process changes it, since each is centered on its nominal.
pub fn Stack.twice_mean(self) -> i128 {
  claim result == @widest_gap() + @narrowest_gap()

  @dimensions.sum(dimension => i128(dimension.twice_mean()))
}

pub fn Stack.margins(self) -> Margins {
  // Each margin is the average of the room that's left by the widest gap and by the narrowest.
  claim result.lower
    == (@widest_gap() - @clearance.min.units) + (@narrowest_gap() - @clearance.min.units)
  claim result.upper
    == (@clearance.max.units - @widest_gap()) + (@clearance.max.units - @narrowest_gap())

  twice_mean = @twice_mean()
  Margins {
    lower: twice_mean - 2 * @clearance.min.units,
    upper: 2 * @clearance.max.units - twice_mean,
  }
}
