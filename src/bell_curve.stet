// Asks Python's statistics.NormalDist for normal probabilities. bell_curve.py answers the port.

pub port BellCurve {
  // For each standard deviation, the chance that a normal variable with a mean of 0 is between
  // `low` and `high`, both included.
  chances_between(low: F64, high: F64, sigmas: [F64]) readonly within 1m -> List<F64>
}
