// One dimension of a stack, and the tolerances that may be called for on it.
import ./lengths { Extent, Length, Step, Variance }

pub type Money = Decimal(2)
pub type Price = Money where 0 <= it <= 1_000_000_000

// A way of machining. `tightest` is the smallest ± tolerance that the shop accepts for it.
pub data Process { name: Text, sigma: Extent, tightest: Extent = 0 }

// What it costs to make one particular dimension by a process.
pub data Offer { process: Process, cost: Price }
pub type Offers = List<Offer> where it.size > 0

// A part as its supplier sells it. With no `sigma`, the tolerance is taken to span six of them.
pub data Purchase { plus: Extent, minus: Extent, sigma: Length? = none, cost: Price = 0 }

pub fn Purchase.band(self) -> Length { Length(@plus) + @minus }

pub type Source = made(Offers) | purchased(Purchase)

// What a plan says about one dimension. A purchased part has no process.
pub data Callout { process: Text?, plus: Length, minus: Length, sigma: Extent, cost: Price }

pub fn Callout.variance(self) -> Variance { lengths.variance_of(@sigma) }

// The callout as it goes on a drawing. A machined tolerance is already the tightest that its
// process holds, so it goes up to a multiple of the step, even if the one below is nearer.
pub fn Callout.as_drawn(self, drawing_step: Step?) -> Callout {
  claim result == Callout { ..self, plus: result.plus, minus: result.minus }
  claim if drawing_step is some(step) and @process is not none {
    is_rounded_up(result.plus, @plus, step) and is_rounded_up(result.minus, @minus, step)
  } else {
    result == self
  }

  step = drawing_step else return self
  if @process is none { return self }

  Callout {
    ..self,
    plus: Length.units(@plus.units.round_up(step.units)),
    minus: Length.units(@minus.units.round_up(step.units)),
  }
}

// The sigma from a shop that works only to the drawing, and takes a machined tolerance as three.
pub fn Callout.drawn_sigma(self, drawing_step: Step?) -> Length {
  claim match @process {
    some(_) => 0 <= 3 * result.units - @as_drawn(drawing_step).plus.units < 3
    none => result == @sigma
  }

  if @process is none { return @sigma }
  Length.units(@as_drawn(drawing_step).plus.units.ceil_div(3))
}

spec fn is_rounded_up(rounded: Length, exact: Length, step: Step) -> Bool {
  rounded.units % step.units == 0 and exact.units <= rounded.units < exact.units + step.units
}

pub type Dimension {
  pub readonly name: Text,
  pub readonly nominal: Extent,
  pub readonly source: Source,
  pub readonly callouts: List<Callout>,  // Every plan picks one of these.
}
  claim @callouts.size > 0
  claim has_possible_sigmas(@source)
  claim every callout in @callouts { is_permitted(@source, callout) }

  // No process is left out, so the cheapest of these callouts is the cheapest that the shop has.
  claim if @source is :made(offers) {
    @callouts.size == offers.size and every i, offer in offers { is_held(offer, @callouts[i]) }
  }

// Every machine varies, and so does every part that's sold with a tolerance. Parts that stay within
// their band vary most when half are at each end, and then their sigma is half of it.
pub spec fn has_possible_sigmas(source: Source) -> Bool {
  match source {
    :made(offers) => every offer in offers { offer.process.sigma > 0 }
    :purchased(part) => if part.sigma is some(sigma) {
      band = part.plus.units + part.minus.units
      0 <= 2 * sigma.units <= band and (sigma > 0 or band == 0)
    }
  }
}

// The callout is for this offer, at its price, and the machine can hold the tolerance. That's the
// same each way, as the average gap assumes, and no wider than it has to be.
pub spec fn is_held(offer: Offer, callout: Callout) -> Bool {
  callout.process == offer.process.name
    and callout.cost == offer.cost
    and callout.sigma == offer.process.sigma
    and min(callout.plus, callout.minus) >= offer.process.tightest
    and min(callout.plus, callout.minus).units >= 3 * offer.process.sigma.units
    and callout.plus == callout.minus
    and (callout.plus == offer.process.tightest or callout.plus.units == 3 * callout.sigma.units)
}

// The callout is the part just as its supplier sells it.
pub spec fn is_unaltered(part: Purchase, callout: Callout) -> Bool {
  callout.process is none
    and callout.plus == part.plus
    and callout.minus == part.minus
    and callout.cost == part.cost
    and match part.sigma {
      some(sigma) => callout.sigma == sigma
      none => 0 <= 6 * callout.sigma.units - (part.plus.units + part.minus.units) < 6
    }
}

pub spec fn is_permitted(source: Source, callout: Callout) -> Bool {
  match source {
    :made(offers) => any offer in offers { is_held(offer, callout) }
    :purchased(part) => is_unaltered(part, callout)
  }
}

// Whatever the step, the drawing alters no purchased part, and calls for nothing that a machine
// can't hold, for no ±0 and for no part of a step.
pub proof fn drawing_is_safe(dimension: Dimension, callout: Callout, drawing_step: Step?) {
  require is_permitted(dimension.source, callout)
  claim match dimension.source {
    :purchased(part) => is_unaltered(part, callout.as_drawn(drawing_step))
    :made(offers) => any offer in offers {
      drawn = callout.as_drawn(drawing_step)
      drawn.process == offer.process.name
        and drawn.plus == drawn.minus
        and drawn.plus > 0
        and drawn.plus >= offer.process.tightest
        and drawn.plus.units >= 3 * offer.process.sigma.units
        and if drawing_step is some(step) { drawn.plus.units % step.units == 0 }
    }
  }
}

pub fn Dimension.new(take name: Text, nominal: Extent, take source: Source) -> Dimension {
  proved require has_possible_sigmas(source)
  claim result.name == old name and result.nominal == nominal
  claim result.source == old source

  callouts: List<Callout> = match source {
    :made(offers) => offers.map(offer => offer.callout())
    :purchased(part) => [part.callout()]
  }

  Dimension { name, nominal, source, callouts }
}

fn Offer.callout(self) -> Callout {
  claim is_held(self, result)

  tolerance = max(Length(@process.sigma) * 3, @process.tightest)
  Callout {
    process: @process.name,
    plus: tolerance,
    minus: tolerance,
    sigma: @process.sigma,
    cost: @cost,
  }
}

fn Purchase.callout(self) -> Callout {
  proved require has_possible_sigmas(:purchased(self))
  claim is_unaltered(self, result)

  sigma = @sigma else Length.units((@plus.units + @minus.units).ceil_div(6))
  Callout { process: none, plus: @plus, minus: @minus, sigma, cost: @cost }
}

// The ends of the range that the dimension's sizes are centered on, in millionths of the unit. A
// process is centered on the nominal, whatever its tolerance is.
pub spec fn Dimension.largest(self) -> Int {
  @nominal.units + if @source is :purchased(part) { part.plus.units } else { 0 }
}

pub spec fn Dimension.smallest(self) -> Int {
  @nominal.units - if @source is :purchased(part) { part.minus.units } else { 0 }
}

// Twice this dimension's average size, in millionths of the unit. A purchased part is taken to
// average the middle of its tolerance, which the doubling keeps whole.
pub fn Dimension.twice_mean(self) -> Int {
  bias = match @source {
    :made(_) => 0
    :purchased(part) => part.plus.units - part.minus.units
  }

  2 * @nominal.units + bias
}
