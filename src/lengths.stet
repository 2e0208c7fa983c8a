// Lengths and their squares, kept exact so that rounding can't decide whether a plan fits.

// A length in the stack's own unit, such as millimeters or inches.
pub type Length = Decimal(6)

// These ranges are far beyond any machine shop's. They keep the squares below within an i128.
pub type Offset = Length where -1_000_000 <= it <= 1_000_000
pub type Extent = Length where 0 <= it <= 1_000_000

// What the tolerances on a drawing are multiples of.
pub type Step = Length where 0.000001 <= it <= 1_000_000

// The square of a standard deviation, in square millionths of the unit. The variances of
// independent parts add up, whatever their distributions are.
pub type Variance = i128 where it >= 0

pub fn variance_of(sigma: Length) -> Variance {
  claim result == sigma.units * sigma.units

  i128(sigma.units) * sigma.units
}

// The standard deviation for a variance, in the stack's unit.
pub fn sigma_of(variance: Variance) -> F64 { F64(variance).sqrt() / 1e6 }

pub fn short(length: Length) -> Text {
  claim result == length.text().without_trailing_zeros()  // No digit is rounded away.

  length.text().without_trailing_zeros()
}

expect variance_of(0.002) == 4_000_000
expect sigma_of(variance_of(0.003) + variance_of(0.004)) == 0.005
