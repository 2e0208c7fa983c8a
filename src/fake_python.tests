// A stand-in for Python, which can go wrong in each way that the program has to catch.
import ./bell_curve { BellCurve }

// Questions are counted from 0.
pub type Fault =
  | sound
  | skewed(error: F64)  // It adds this to each chance.
  | skewed_at(sigma: F64, error_there: F64, error_elsewhere: F64)
  | low_on(question: Int)
  | silent_on(question: Int)
  | crashes_on(question: Int)

// It counts questions by the test's record of calls. With a counter of its own it would have to be
// a shared type, and a crash while that's being edited would end the whole test.
pub type FakePython { fault: Fault, earlier_calls: Size }

pub fn FakePython.new(fault: Fault) -> FakePython {
  FakePython { fault, earlier_calls: BellCurve.chances_between.calls.size }
}

pub FakePython is BellCurve {
  fn chances_between(self, low: F64, high: F64, sigmas: [F64]) -> BellCurve.chances_between {
    // This call is listed too.
    question = BellCurve.chances_between.calls.size - 1 - @earlier_calls

    // A call panics like this if Python raises an exception, or its process is killed.
    if @fault == :crashes_on(question) { panic("the library's process ended") }
    if @fault == :silent_on(question) { return :malformed }

    :ok(sigmas.map(sigma => {
      chance = if sigma == 0.0 { 1.0 } else { area_up_to(high / sigma) - area_up_to(low / sigma) }
      (chance + @fault.error(question, sigma)).clamp(0.0, 1.0)
    }))
  }
}

// A skew leaves a sigma of 0 alone, since the floor would catch it there.
fn Fault.error(self, question: Int, sigma: F64) -> F64 {
  match self {
    :skewed(error) if sigma > 0.0 => error
    :skewed_at(there, error, _) if sigma == there => error
    :skewed_at(_, _, error) if sigma > 0.0 => error
    :low_on(faulty) if question == faulty => -0.001
    else => 0.0
  }
}

// The normal distribution's area from 0 to z, by its Taylor series.
pub fn area_up_to(z: F64) -> F64 {
  if z.abs() > 8.0 {
    return if z > 0.0 { 0.5 } else { -0.5 }
  }

  var term = z, total = z
  for n in 1..200 {
    term *= z * z / F64(2 * n + 1)
    total += term
  }

  total * (-z * z / 2.0).exp() / 6.283185307179586.sqrt()
}
