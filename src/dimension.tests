fn made_by(process: Process) -> Dimension {
  Dimension("shaft", 40, :made([Offer { process, cost: 2.50 }]))
}

fn bought(part: Purchase) -> Dimension { Dimension("bearing", 15, :purchased(part)) }

test "a process is called out at three sigmas" {
  expect made_by(Process { name: "turn", sigma: 0.02 }).callouts
    == [Callout { process: "turn", plus: 0.06, minus: 0.06, sigma: 0.02, cost: 2.50 }]
}

test "the shop's own limit widens a tolerance, and never narrows it" {
  expect made_by(Process { name: "turn", sigma: 0.02, tightest: 0.1 }).callouts[0].plus == 0.1
  expect made_by(Process { name: "turn", sigma: 0.02, tightest: 0.01 }).callouts[0].plus == 0.06
}

test "a purchased part has only its supplier's tolerance" {
  expect bought(Purchase { plus: 0, minus: 0.12, sigma: 0.03, cost: 4 }).callouts
    == [Callout { process: none, plus: 0, minus: 0.12, sigma: 0.03, cost: 4 }]
}

test "an unknown sigma is a sixth of the tolerance band, rounded up" {
  expect bought(Purchase { plus: 0, minus: 0.12 }).callouts[0].sigma == 0.02
  expect bought(Purchase { plus: 0.05, minus: 0.05 }).callouts[0].sigma == 0.016667
}

test "a one-sided tolerance moves the average size" {
  expect made_by(Process { name: "turn", sigma: 0.02 }).twice_mean() == 2 * 40_000_000
  expect bought(Purchase { plus: 0, minus: 0.12 }).twice_mean() == 2 * 14_940_000
}

fn drawn_at(step: Step?, sigma: Extent, tightest: Extent = 0) -> Length {
  drawn = made_by(Process { name: "turn", sigma, tightest }).callouts[0].as_drawn(step)
  expect drawn.plus == drawn.minus and drawn.sigma == sigma
  drawn.plus
}

test "a machined tolerance is drawn as a whole number of steps" {
  expect drawn_at(0.005, 0.0243) == 0.075
  expect drawn_at(0.005, 0.02) == 0.06
  expect drawn_at(0.01, 0.025) == 0.08  // It's exactly halfway.
  expect drawn_at(each(none, 0.000001), 0.0243) == 0.0729
}

test "a nearer multiple isn't drawn if the machine can't hold it" {
  expect drawn_at(0.005, 0.0204) == 0.065
  expect drawn_at(0.005, 0.001, tightest: 0.010001) == 0.015
  expect drawn_at(999_999.999999, 1_000_000) == 3_999_999.999996
}

test "no step rounds a tolerance to 0" {
  expect drawn_at(0.005, 0.0005) == 0.005
  expect drawn_at(1_000_000, 0.000001) == 1_000_000
}

test "a purchased part is drawn as it's sold" {
  sold = bought(Purchase { plus: each(0, 0.002), minus: each(0, 0.002, 0.008) }).callouts[0]
  expect sold.as_drawn(0.005) == sold
}
