// A stack of parts, and the clearance that it has to end up with.
import ./dimension { Dimension }
import ./lengths { Offset, Step }

pub type Percent = Decimal(5)

// Above one half, less spread never moves a stack away from its target, which the search relies on.
pub type Target = Percent where 50 < it < 100, "must be a percentage above 50 and below 100"

// The limits on the gap, both included. A negative gap is an interference.
pub data Clearance { min: Offset, max: Offset } where min < max, "min must be below max"

pub type Dimensions = List<Dimension> where it.size > 0

// Whether a larger dimension makes a gap wider or narrower.
pub type Effect = opens | closes

// The dimensions that are in a gap, each by its position in the list of all dimensions.
pub type Effects = Map<Int, Effect>

pub data Gap { name: Text, clearance: Clearance, target: Target, effects: Effects }

// Dimensions that are all in one gap, which has the stack's name.
pub data Stack { unit: Text, dimensions: Dimensions, gap: Gap, drawing_step: Step? = none }
  where every at in 0..dimensions.size { gap.effects.has(at) }

pub type Gaps = List<Gap> where it.size > 0

// Dimensions that may each be in several gaps.
pub data Assembly {
  name: Text,
  unit: Text,
  dimensions: Dimensions,
  gaps: Gaps,
  drawing_step: Step? = none,
}

// How far the average gap is above the clearance's lower limit and below its upper one, in
// half-millionths of the unit. One of them is negative if the average is outside the clearance.
pub data Margins { lower: i128, upper: i128 }

pub fn Margins.nearest(self) -> i128 { min(@lower, @upper) }

// Converts a margin, or any other length in half-millionths, to the stack's unit.
pub fn in_units(half_millionths: i128) -> F64 { F64(half_millionths) / 2e6 }

// The gap is widest when all that opens it is at its largest, and all that closes it at its
// smallest.
pub spec fn Gap.widest(self, dimensions: [Dimension]) -> Int {
  range_list(0, dimensions.size).sum(at => match @effects.get(at) {
    some(:opens) => dimensions[at].largest()
    some(:closes) => -dimensions[at].smallest()
    none => 0
  })
}

pub spec fn Gap.narrowest(self, dimensions: [Dimension]) -> Int {
  range_list(0, dimensions.size).sum(at => match @effects.get(at) {
    some(:opens) => dimensions[at].smallest()
    some(:closes) => -dimensions[at].largest()
    none => 0
  })
}

// Twice the average gap. No choice of process changes it, since each is centered on its nominal.
pub fn Gap.twice_mean(self, dimensions: [Dimension]) -> i128 {
  claim result == @widest(dimensions) + @narrowest(dimensions)

  var total: i128 = 0
  for at, dimension in dimensions {
    match @effects.get(at) {
      some(:opens) => total += dimension.twice_mean()
      some(:closes) => total -= dimension.twice_mean()
      none => {}
    }
  }

  total
}

pub fn Gap.margins(self, dimensions: [Dimension]) -> Margins {
  // Each margin is the average of the room that's left by the widest gap and by the narrowest.
  claim result.lower
    == (@widest(dimensions) - @clearance.min.units)
      + (@narrowest(dimensions) - @clearance.min.units)
  claim result.upper
    == (@clearance.max.units - @widest(dimensions))
      + (@clearance.max.units - @narrowest(dimensions))

  twice_mean = @twice_mean(dimensions)
  Margins {
    lower: twice_mean - 2 * @clearance.min.units,
    upper: 2 * @clearance.max.units - twice_mean,
  }
}

pub fn Stack.margins(self) -> Margins { @gap.margins(@dimensions) }
