// Short ways for tests to write a stack.
import ./dimension { Dimension, Offer, Offers, Price, Process, Purchase }
import ./lengths { Extent }
import ./plan { Cap, Plan }
import ./stack { Clearance, Gap, Target }

// A dimension with a process for each cost and sigma. They're named "0", "1" and so on.
pub fn made(processes: [(Price, Extent)]) -> Dimension {
  var offers = List<Offer>()
  for i, (cost, sigma) in processes {
    offers.push(Offer { process: Process { name: "{i}", sigma }, cost })
  }

  Dimension("made", 0, :made(Offers.of(offers) else panic("a test lists a process")))
}

pub fn purchased(cost: Price, sigma: Extent) -> Dimension {
  Dimension("bought", 0, :purchased(Purchase { plus: 0.1, minus: 0.1, sigma, cost }))
}

// The only kind of dimension that doesn't vary.
pub fn gauge_block(cost: Price) -> Dimension {
  Dimension("block", 0, :purchased(Purchase { plus: 0, minus: 0, sigma: 0, cost }))
}

// A gap that's opened by the dimensions at these positions.
pub fn gap_of(
  members: [Int],
  clearance: Clearance = Clearance { min: -1, max: 1 },
  target: Target = 99.73,
) -> Gap {
  Gap { name: "test", clearance, target, effects: Map.of(members, at => (at, stack.Effect.opens)) }
}

// Holds the dimensions at these positions to this sigma between them.
pub fn cap_on(members: [Int], sigma: Extent) -> Cap {
  Cap { gap: gap_of(members), most: lengths.variance_of(sigma) }
}

// The plan's processes, with a dash for each purchased part, as in "1 - 0".
pub fn processes(plan: Plan) -> Text {
  plan.callouts.map(callout => callout.process else "-").join(" ")
}
