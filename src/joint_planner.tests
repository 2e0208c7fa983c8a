import ./bell_curve { BellCurve }
import ./dimension { Price }
import ./builders { edge_sigma, gap_of, knife_edge, made, processes, purchased }
import ./fake_python { FakePython }
import ./lengths { Extent, Offset }
import ./stack { Clearance, Dimensions, Gaps, Target }
import ./yields { YieldError }

const ample = 1_000_000

fn assembly_of(dimensions: [Dimension], gaps: [Gap]) -> Assembly {
  Assembly {
    name: "test",
    unit: "mm",
    dimensions: Dimensions.of(copy dimensions) else panic("a test lists a dimension"),
    gaps: Gaps.of(copy gaps) else panic("a test lists a gap"),
  }
}

// The builders' nominals are all 0, so the gap averages 0.
fn centered(members: [Int], margin: Offset, target: Target = 99.73) -> Gap {
  gap_of(members, Clearance { min: -margin, max: margin }, target)
}

fn standings(outcome: Outcome) -> List<Standing> { outcome.gaps.map(gap => gap.standing) }

// Alone, each gap would tighten its own dimension for 2. Tightening the shared one costs 3.
fn chain() -> Assembly {
  own = made([(1, 0.04), (3, 0.01)])
  assembly_of(
    [own, made([(1, 0.04), (4, 0.01)]), own],
    [centered([0, 1], 0.15), centered([1, 2], 0.15)],
  )
}

test "a shared dimension is paid for once" {
  outcome = plan_for(chain(), ample)
  expect processes(outcome.plan) == "0 1 0" and outcome.plan.cost == 6
  expect outcome.verdict == :cheapest and standings(outcome) == [:met, :met]
}

test "a plan isn't called cheapest if the proof was cut short" {
  outcome = plan_for(chain(), each(0, 11))
  expect outcome.verdict == :not_proved_cheapest and standings(outcome) == [:met, :met]
}

test "each gap has its own target" {
  part = made([(1, 0.05), (2, 0.01)])
  gaps = [centered([0], 0.1, 95), centered([1], 0.1, 96)]
  expect processes(plan_for(assembly_of([part, part], gaps), ample).plan) == "0 1"
}

test "each gap that's out of reach blames the first of its own dimensions that varies most" {
  dimensions = [
    made([(1, 0.5), (2, 0.01)]),
    purchased(1, 0.04),
    purchased(1, 0.09),
    made([(1, 0.04)]),
  ]
  gaps = [centered([3, 1, 0], 0.1), centered([0], 9), centered([1, 2], 0.1)]
  outcome = plan_for(assembly_of(dimensions, gaps), ample)
  expect outcome.verdict == :out_of_reach and processes(outcome.plan) == "1 - - 0"
  expect standings(outcome) == [:out_of_reach(1), :met, :out_of_reach(2)]
}

// The first gap is the knife edge, and `last` is at position 5.
fn edge_assembly(menu: [(Price, Extent)], last: Dimension, second: Gap) -> Assembly {
  (dimensions, first) = knife_edge(menu)
  assembly_of(dimensions + [last], [first, second])
}

// The second gap needs the first dimension or the last to be tightened, and the last costs this.
fn close_rival_at(price: Price) -> Assembly {
  last = made([(0, 0.018), (price, 0.001)])
  edge_assembly([(0, edge_sigma), (9, 0.001)], last, centered([0, 5], 0.06))
}

test "a plan isn't called cheapest if a cheaper one only just meets a target" {
  outcome = plan_for(close_rival_at(8.99), ample)
  expect outcome.plan.cost == 9 and outcome.verdict == :close_rival
}

test "a rival that's too close to call doesn't matter unless it's cheaper" {
  outcome = plan_for(close_rival_at(each(9, 9.01)), ample)
  expect processes(outcome.plan) == "1 - - - - 0" and outcome.verdict == :cheapest
}

test "one limit covers both the search that finds a close rival and the one after it" {
  limit = each(0, 23, 24, 47, 48)  // Each search weighs 24 partial plans.
  outcome = plan_for(close_rival_at(1), limit)
  expect outcome.verdict == if limit < 48 { :not_proved_cheapest } else { :close_rival }
  expect outcome.plan.cost == 9
}

test "a gap that's too close to call gives the verdict, unless another is out of reach" {
  close = plan_for(edge_assembly([(1, edge_sigma)], purchased(0, 0.1), centered([5], 1)), ample)
  expect close.verdict == :too_close_to_call and standings(close) == [:too_close_to_call(0), :met]

  both = plan_for(edge_assembly([(1, edge_sigma)], purchased(0, 0.1), centered([5], 0.1)), ample)
  expect both.verdict == :out_of_reach
  expect standings(both) == [:too_close_to_call(0), :out_of_reach(5)]
}

test "Python can go wrong at any question about any gap, and the planner only fails" {
  with BellCurve = FakePython(:sound) { _ = plan_for(chain(), ample) }
  questions = BellCurve.chances_between.calls.size
  expect questions > 80

  is_silent = each(false, true)
  for question in 0..questions {
    with BellCurve = FakePython(if is_silent { :silent_on(question) } else { :low_on(question) }) {
      expect plan_for(chain(), ample) fails YieldError(_)
    }
  }
}
