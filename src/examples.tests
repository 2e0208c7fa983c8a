// Short ways for tests to write a stack.
import ./dimension { Dimension, Offer, Offers, Price, Process, Purchase }
import ./lengths { Extent }
import ./plan { Plan }

// A dimension with a process for each cost and sigma. They're named "0", "1" and so on.
pub fn made(processes: [(Price, Extent)]) -> Dimension {
  var offers = List<Offer>()
  for i, (cost, sigma) in processes {
    offers.push(Offer { process: Process { name: "{i}", sigma }, cost })
  }

  Dimension("made", 0, :opens, :made(Offers.of(offers) else panic("a test lists a process")))
}

pub fn purchased(cost: Price, sigma: Extent) -> Dimension {
  Dimension("bought", 0, :closes, :purchased(Purchase { plus: 0.1, minus: 0.1, sigma, cost }))
}

// The only kind of dimension that doesn't vary.
pub fn gauge_block(cost: Price) -> Dimension {
  Dimension("block", 0, :closes, :purchased(Purchase { plus: 0, minus: 0, sigma: 0, cost }))
}

// The plan's processes, with a dash for each purchased part, as in "1 - 0".
pub fn processes(plan: Plan) -> Text {
  plan.callouts.map(callout => callout.process else "-").join(" ")
}
