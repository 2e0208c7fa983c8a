// Short ways for tests to build dimensions and gaps, and to read a plan.
import ./dimension { Dimension, Offer, Offers, Price, Process, Purchase }
import ./lengths { Extent, Offset }
import ./plan { Cap, Plan }
import ./stack { Clearance, Gap, Margins, Target }

// A dimension with a process for each cost and sigma. They're named "0", "1" and so on.
pub fn made(processes: [(Price, Extent)]) -> Dimension {
  var offers = List<Offer>()
  for i, (cost, sigma) in processes {
    offers.push(Offer { process: Process { name: "{i}", sigma }, cost })
  }

  Dimension("made", 0, :made(Offers.of(offers) else panic("a test lists a process")))
}

// A dimension whose process "1" has a sigma of 0.01, and costs `extra` more than its process "0".
pub fn tightened_for(extra: Price, loose_cost: Price = 0, loose_sigma: Extent = 0.04) -> Dimension {
  made([(loose_cost, loose_sigma), (loose_cost + extra, 0.01)])
}

pub fn purchased(cost: Price, sigma: Extent) -> Dimension {
  Dimension("bought", 0, :purchased(Purchase { plus: 0.1, minus: 0.1, sigma, cost }))
}

// The only kind of dimension that doesn't vary.
pub fn gauge_block(cost: Price) -> Dimension {
  Dimension("block", 0, :purchased(Purchase { plus: 0, minus: 0, sigma: 0, cost }))
}

// A gap that's opened by the dimensions at these positions.
pub fn gap_of(
  members: [Int],
  clearance: Clearance = Clearance { min: -1, max: 1 },
  target: Target = 99.73,
) -> Gap {
  Gap { name: "test", clearance, target, effects: Map.of(members, at => (at, stack.Effect.opens)) }
}

// The average gap is this far from each limit.
pub fn margins(lower: Offset, upper: Offset) -> Margins {
  Margins { lower: 2 * lower.units, upper: 2 * upper.units }
}

// Holds the dimensions at these positions to this sigma between them.
pub fn cap_on(members: [Int], sigma: Extent) -> Cap {
  Cap { gap: gap_of(members), most: lengths.variance_of(sigma) }
}

// If the first dimension gets a sigma of `edge_sigma`, the gap's yield is 99.9999000000000004%, as
// worked out to 70 digits. That meets its target, but in floats it falls just short.
pub fn knife_edge(menu: [(Price, Extent)]) -> (List<Dimension>, Gap) {
  sigmas: List<Extent> = [0.000121, 0.000015, 0.000002, 0.000001]
  dimensions = [made(menu)] + sigmas.map(sigma => purchased(0, sigma))
  (dimensions, gap_of([0, 1, 2, 3, 4], Clearance { min: -0.0906, max: 0.0906 }, 99.9999))
}

pub const edge_sigma: Extent = 0.018521

// The plan's processes, with a dash for each purchased part, as in "1 - 0".
pub fn processes(plan: Plan) -> Text {
  plan.callouts.map(callout => callout.process else "-").join(" ")
}
