import random
import sim
import ./bell_curve { BellCurve }
import ./dimension { Dimension, Price }
import ./builders { edge_sigma, gap_of, gauge_block, knife_edge, made, processes, purchased }
import ./fake_python { FakePython, area_up_to }
import ./lengths { Extent, Length }
import ./stack { Clearance, Dimensions, Target }
import ./yields { YieldError }

const ample = 1_000_000

// The builders' nominals are all 0, so the gap averages 0.
fn stack_of(dimensions: [Dimension], clearance: Clearance, target: Target = 99.73) -> Stack {
  listed = Dimensions.of(copy dimensions) else panic("a test lists a dimension")
  gap = gap_of(List.filled_by(listed.size, at => at), clearance, target)
  Stack { unit: "mm", dimensions: listed, gap }
}

// Grinding the two small dimensions is the best value, but grinding the large one is enough alone,
// and no swap of one for one gets there.
fn trap() -> Stack {
  small = made([(0, 0.03), (2, 0.000001)])
  stack_of([small, small, small, made([(0, 0.05), (5.9, 0.000001)])], Clearance {
    min: -0.156,
    max: 0.156,
  })
}

test "the exhaustive search finds what tightening and swaps miss" {
  outcome = plan_for(trap(), ample)
  expect processes(outcome.plan) == "0 0 0 1" and outcome.plan.cost == 5.9
  expect outcome.finding == :cheapest(Progress { tightened: 6, swapped: 6 })
}

test "a plan isn't called cheapest if the proof was cut short" {
  outcome = plan_for(trap(), 3)
  expect processes(outcome.plan) == "1 1 1 0"
  expect outcome.finding == :not_proved_cheapest(Progress { tightened: 6, swapped: 6 })
}

test "the blame goes to what varies most at its best, and not at its cheapest" {
  dimensions = [made([(1, 0.5), (2, 0.01)]), purchased(1, 0.04), made([(1, 0.03)])]
  outcome = plan_for(stack_of(dimensions, Clearance { min: -0.1, max: 0.1 }), ample)
  expect outcome.finding == :out_of_reach(1) and processes(outcome.plan) == "1 - 0"
}

test "no plan can mend a gap that's outside the clearance on average, or on its edge" {
  clearance = Clearance { min: each(0, 0.01), max: 1 }
  outcome = plan_for(stack_of([made([(1, 0.5), (2, 0.000001)])], clearance, 50.00001), ample)
  expect outcome.finding == :out_of_reach(0)
}

fn edge_stack(menu: [(Price, Extent)]) -> Stack {
  (dimensions, gap) = knife_edge(menu)
  stack_of(dimensions, gap.clearance, gap.target)
}

test "a plan isn't called cheapest if a cheaper one only just meets the target" {
  outcome = plan_for(edge_stack([(1, edge_sigma), (9, 0.001)]), ample)
  expect outcome.plan.cost == 9 and outcome.finding == :close_rival
}

test "a rival that's too close to call doesn't matter unless it's cheaper" {
  outcome = plan_for(edge_stack([(each(9, 10), edge_sigma), (9, 0.001)]), ample)
  expect processes(outcome.plan) == "1 - - - -" and outcome.finding is :cheapest(_)
}

test "a limit that's enough to find a close rival is enough to find the plan" {
  limit = each(0..10)
  finding = plan_for(edge_stack([(1, edge_sigma), (9, 0.001)]), limit).finding
  expect if limit < 6 { finding is :not_proved_cheapest(_) } else { finding is :close_rival }
}

test "a target that's only just met isn't called out of reach" {
  expect plan_for(edge_stack([(1, edge_sigma)]), ample).finding == :too_close_to_call(0)
}

test "a wrong yield from Python can't put a target out of reach" {
  BellCurve.chances_between.answer_next(:ok([0.5]))  // About perfect parts, so there's no budget.
  on_the_edge = stack_of([gauge_block(1)], Clearance { min: 0, max: 1 })
  expect plan_for(on_the_edge, ample) fails YieldError.below_floor
}

// Were the low answer believed, the budget would shut out the cheap process. The dear one would
// then be called cheapest, and its own yield would raise no doubt.
test "one low yield from Python can't make a dearer plan look cheapest" {
  goal = stack_of([made([(1, 0.03), (9, 0.01)])], Clearance { min: -0.1, max: 0.1 })
  expect plan_for(goal, ample).plan.cost == 1

  // The search for the budget starts at a sigma of 0.4, and keeps halving the variance.
  on_the_way = lengths.sigma_of(lengths.variance_of(0.025))
  with BellCurve = FakePython(:skewed_at(on_the_way, -0.01, 0.0)) {
    expect plan_for(goal, ample) fails YieldError.off_the_curve
  }
}

// The one plan's yield is 99.73002%, and the floor is far below either error.
test "a Python that's always a little high or a little low gets no plan" {
  goal = stack_of([made([(1, 0.1)])], Clearance { min: -0.3, max: 0.3 }, 99.74)
  with BellCurve = FakePython(:skewed(each(0.001, 1e-9, -1e-9, -0.001))) {
    expect plan_for(goal, ample) fails YieldError.off_the_curve
  }
}

// This plan's yield is so near to 95% that an answer on either side agrees with the reference.
test "nothing is reported if Python's yields contradict each other" {
  goal =
    stack_of([made([(1, 100_000)])], Clearance { min: -195_996.398454, max: 195_996.398454 }, 95)
  error = each(5e-13, -5e-13)
  with BellCurve = FakePython(:skewed_at(100_000.0, -error, error)) {
    expect plan_for(goal, ample) fails YieldError.inconsistent
  }
}

test "Python can crash at any question of a run, and the planner only fails" {
  with BellCurve = FakePython(:sound) { _ = plan_for(trap(), ample) }
  questions = BellCurve.chances_between.calls.size
  expect questions > 40

  sim.allow_panics(questions)
  for question in 0..questions {
    with BellCurve = FakePython(:crashes_on(question)) {
      expect plan_for(trap(), ample) fails YieldError.no_answer
    }
  }
}

// The model below tries every combination. It shares nothing with the program, not even Python.

// The least cost of any combination that meets the target, given the totals so far.
fn least_cost(menus: [List<(Price, Extent)>], goal: Stack, cost: Money, variance: F64) -> Money? {
  menu = menus.first() else {
    sigma = variance.sqrt()
    fits = area_up_to(F64(goal.gap.clearance.max) / sigma)
      - area_up_to(F64(goal.gap.clearance.min) / sigma)
    return if 100.0 * fits >= F64(goal.gap.target) { cost } else { none }
  }

  menu
    .filter_map(((price, sigma)) => {
      least_cost(menus[1..], goal, cost + price, variance + F64(sigma) * F64(sigma))
    })
    .min()
}

// Few prices and spreads are used, so that ties are common. Dearer is usually tighter, but not
// always.
fn random_menu(edit rng: random.Rng) -> List<(Price, Extent)> {
  scale = 1 + rng.below(9)
  List.filled_by(1 + rng.below(4), grade => {
    price: Price = Money(grade * scale + rng.below(scale + 2))
    sigma: Extent = Length.units(1000 * scale * (4 - grade) + 1000 * rng.below(scale + 2))
    (price, sigma)
  })
}

// About three sigmas each way for one of the combinations, so that the choice of processes matters.
fn random_clearance(edit rng: random.Rng, menus: [List<(Price, Extent)>]) -> Clearance {
  var variance = 0
  for menu in menus { variance += menu[rng.below(menu.size)].1.units.pow(2) }
  sigma = variance.isqrt()
  Clearance {
    min: Length.units(-sigma * (20 + rng.below(20)) / 10),
    max: Length.units(sigma * (20 + rng.below(20)) / 10),
  }
}

test "small stacks agree with trying every combination" {
  set_time_limit(120s)
  var rng = random.new(1), out_of_reach = 0, saved_by_swaps = 0, saved_by_proof = 0
  for _ in 0..1500 {
    menus = List.filled_by(1 + rng.below(9), _ => random_menu(edit rng))
    dimensions =
      menus.map(menu => if menu is [(cost, sigma)] { purchased(cost, sigma) } else { made(menu) })
    clearance = random_clearance(edit rng, menus)
    targets: List<Target> = [60, 95, 99.73, 99.99966]
    goal = stack_of(dimensions, clearance, targets[rng.below(targets.size)])

    outcome = plan_for(goal, ample)
    match least_cost(menus, goal, 0, 0.0) {
      none => {
        expect outcome.finding is :out_of_reach(_)
        out_of_reach += 1
      }
      some(least) => {
        :cheapest(progress) = outcome.finding else panic("a small stack is settled")
        expect outcome.plan.cost == least
        if progress.swapped < progress.tightened { saved_by_swaps += 1 }
        if least < progress.swapped { saved_by_proof += 1 }
      }
    }
  }

  // The stacks have to reach every stage for the comparison to mean much.
  expect 100 < out_of_reach < 1000 and saved_by_swaps > 10 and saved_by_proof > 2
}
