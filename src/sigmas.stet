// Which sigmas a file may give, and what's said of one that can't be true.
import ./dimension { Purchase }
import ./lengths { Length, short }
import ./refusal { InvalidFile, invalid }

const least_sigma: Length = 0.000001
const most_sigma: Length = 1_000_000

// What a sigma is given for.
pub type Owner = process | part(Purchase)

// One that the decoder stopped at, such as 1e30, is only known as it's written.
pub type Sigma = decoded(Length) | written(Text)

// Returns none if the sigma may be true. `name` is that of its process or dimension.
pub fn objection(name: Str, owner: Owner, sigma: Sigma) -> InvalidFile? {
  if not is_impossible(owner, sigma) { return none }

  shown: Text = match sigma {
    :decoded(length) => short(length)
    :written(digits) => digits
  }

  problem = "can't have a sigma of {shown}"
  match owner {
    :process => invalid(:process, name, "{problem}: {process_advice(sigma)}")
    :part(part) =>
      invalid(:dimension, name, "{problem} in a band of {short(part.band())}: {part_advice(part)}")
  }
}

// The least and the most that the sigma can be. In a band of 0.000001, the least is above the most,
// since no possible sigma can be written in six places.
fn Owner.limits(self) -> (Length, Length) {
  match self {
    :process => (least_sigma, most_sigma)
    :part(part) => (min(part.band(), least_sigma), Length.units(part.band().units / 2))
  }
}

fn is_impossible(owner: Owner, sigma: Sigma) -> Bool {
  (least, most) = owner.limits()
  match sigma {
    :decoded(length) => not (least <= length <= most)
    :written(digits) => is_beyond_any_limits(digits)
  }
}

// The decoder's own complaint serves for any other text, such as 0.0300001 or "fine".
fn is_beyond_any_limits(digits: Str) -> Bool {
  number = digits.parse_float() catch e { return e is :too_large }
  number < 0.0 or number > F64(most_sigma)
}

fn process_advice(sigma: Sigma) -> Text {
  (least, most) = Owner.process.limits()
  advice = "it must be at least {short(least)}"

  // A sigma of 0 only has to be raised a little, so the upper limit would be no help. A negative
  // one may still be too large once its sign is dropped.
  if sigma == :decoded(0) { advice } else { "{advice} and at most {short(most)}" }
}

fn part_advice(part: Purchase) -> Text {
  (least, most) = Owner.part(part).limits()
  if least > most { return "no sigma of six places fits, but it may be left out" }
  if least == most { return "it must be {short(least)}, or may be left out" }
  "it must be {short(least)} to {short(most)}, or may be left out"
}
