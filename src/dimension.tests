fn made_by(process: Process) -> Dimension {
  Dimension("shaft", 40, :made([Offer { process, cost: 2.50 }]))
}

fn bought(part: Purchase) -> Dimension { Dimension("bearing", 15, :purchased(part)) }

test "a process is called out at three sigmas" {
  expect made_by(Process { name: "turn", sigma: 0.02 }).callouts
    == [Callout { process: "turn", plus: 0.06, minus: 0.06, sigma: 0.02, cost: 2.50 }]
}

test "the shop's own limit widens a tolerance, and never narrows it" {
  expect made_by(Process { name: "turn", sigma: 0.02, tightest: 0.1 }).callouts[0].plus == 0.1
  expect made_by(Process { name: "turn", sigma: 0.02, tightest: 0.01 }).callouts[0].plus == 0.06
}

test "a purchased part has only its supplier's tolerance" {
  expect bought(Purchase { plus: 0, minus: 0.12, sigma: 0.03, cost: 4 }).callouts
    == [Callout { process: none, plus: 0, minus: 0.12, sigma: 0.03, cost: 4 }]
}

test "an unknown sigma is a sixth of the tolerance band, rounded up" {
  expect bought(Purchase { plus: 0, minus: 0.12 }).callouts[0].sigma == 0.02
  expect bought(Purchase { plus: 0.05, minus: 0.05 }).callouts[0].sigma == 0.016667
}

test "a one-sided tolerance moves the average size" {
  expect made_by(Process { name: "turn", sigma: 0.02 }).twice_mean() == 2 * 40_000_000
  expect bought(Purchase { plus: 0, minus: 0.12 }).twice_mean() == 2 * 14_940_000
}
