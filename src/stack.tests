import ./dimension { Purchase }
import ./lengths { Extent }

// The margins, in the stack's unit, of one purchased part of size 10 in a clearance of -11 to 11.
fn margins_of(effect: Effect, plus: Extent, minus: Extent) -> (F64, F64) {
  part = Dimension("part", 10, :purchased(Purchase { plus, minus }))
  clearance = Clearance { min: -11, max: 11 }
  gap = Gap { name: "test", clearance, target: 99, effects: Map.of_pairs([(0, effect)]) }
  margins = gap.margins([part])
  (in_units(margins.lower), in_units(margins.upper))
}

test "a one-sided tolerance moves the average gap by half of it" {
  expect margins_of(:opens, 0.5, 0.5) == (21.0, 1.0)
  expect margins_of(:opens, 0.5, 0) == (21.25, 0.75)
  expect margins_of(:opens, 0, 0.5) == (20.75, 1.25)
  expect margins_of(:closes, 0.5, 0) == (0.75, 21.25)
  expect margins_of(:closes, 0, 0.5) == (1.25, 20.75)
}

test "half a millionth isn't lost" {
  expect margins_of(:opens, 0.000001, 0) == (21.0000005, 0.9999995)
}

test "a margin is negative if the average gap is past its limit" {
  expect margins_of(:opens, 3, 0) == (22.5, -0.5)
}

test "a dimension that isn't in a gap doesn't move it" {
  parts = [1, 20, 300].map(size => {
    Dimension("part", lengths.Length(size), :purchased(Purchase { plus: 0, minus: 0 }))
  })

  effects = Map.of_pairs([(2, Effect.opens), (0, Effect.closes)])
  gap = Gap { name: "test", clearance: Clearance { min: 0, max: 1 }, target: 99, effects }
  expect in_units(gap.twice_mean(parts)) == 299.0
}
