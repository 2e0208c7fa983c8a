import ./stack_file

const gearbox: [u8] = embed "../samples/gearbox.json"
const valve: [u8] = embed "../samples/valve.json"

fn report_on(file: [u8], proof_limit: Size = 1000) -> Text {
  assembly = stack_file.read(file)
  report(assembly, planner.plan_for(assembly, proof_limit))
}

test "a plan shows each tolerance and process, the cost and both yields" {
  expect report_on(gearbox) == """
    Gearbox shaft end play
    Clearance 0.05 to 0.33 mm, average gap 0.19 mm, target yield 99.73%

    This plan meets the target, and is proved to be the cheapest that does.
    Tightening gave a cost of 45.90, swaps 45.90, and an exhaustive search 45.90.

    Dimension       Nominal  Tolerance  Process     Cost  Variance
    housing depth        92  ±0.075     mill       14.00     33.2%
    cover spigot          4  ±0.03      fine turn   4.60      5.3%
    front bearing        15  +0/-0.12   purchased   6.40     17.2%
    shaft shoulder       22  ±0.03      fine turn   7.60      5.3%
    gear hub             28  ±0.06      turn        4.00     21.3%
    spacer             7.93  ±0.01      grind       2.90      0.5%
    rear bearing         15  +0/-0.12   purchased   6.40     17.2%

    Total cost                      45.90
    Yield on a bell curve       99.87496%  about 1,251 in a million don't fit
    Floor for any distribution  90.39795%  at most 96,021 in a million don't fit

    9.47701 points of the yield depend on assuming a bell curve.
    Without it, the target isn't assured.

    """
}

test "a target that's out of reach is said to be, with the dimension most responsible" {
  expect report_on(valve) == """
    Valve poppet travel
    Clearance 0.01 to 0.02 in, average gap 0.014 in, target yield 99.9%

    THE TARGET IS OUT OF REACH with these processes and parts.
    Most responsible for the spread: rubber seal, with 98.0% of the variance.
    It's purchased, so only a different part can improve it.
    Changing a nominal size to widen the gap by 0.001 in would center it.
    Below is the tightest that the shop can do. It isn't a plan to work to.

    Dimension        Nominal  Tolerance  Process      Cost  Variance
    body bore depth     1.25  ±0.0006    grind       15.00      1.0%
    seat                0.25  ±0.0001    lap         11.00      0.0%
    rubber seal        0.062  ±0.006     purchased*   0.35     98.0%
    poppet             0.924  ±0.0006    grind        7.00      1.0%
    * No sigma was given. Both yields below assume a sixth of the tolerance band.

    Total cost                      33.35
    Yield on a bell curve       97.46641%  about 25,336 in a million don't fit
    Floor for any distribution  74.49437%  at most 255,057 in a million don't fit

    22.97204 points of the yield depend on assuming a bell curve.

    """
}

test "the word cheapest doesn't appear without a proof" {
  text = report_on(gearbox, proof_limit: 0)
  expect text.contains("a cheaper one may exist") and not text.contains("cheapest")
}

test "a made dimension can be the one that's responsible" {
  text = report_on(
    valve
      .replace(`"turn": 3.5, "grind": 7`, `"turn": 3.5`)
      .replace("0.006", "0.002")
      .replace("0.01,", "0.012,")
  )
  expect text.contains("spread: poppet, with 67.3% of the variance.\nIts best process, turn, is")
}

test "nominal sizes that miss the clearance are pointed out" {
  text = report_on(gearbox.replace("7.93", "7.43"))
  expect text.contains("The average gap isn't inside the clearance")
  expect text.contains("narrow the gap by 0.5 mm would center it")
}

test "a target that the floor meets doesn't depend on the bell curve" {
  expect report_on(gearbox.replace("0.05,", "-9,").replace("0.33", "9"))
    .contains("is met even without it")
}

test "no dimension is blamed for a spread that doesn't exist" {
  text = report_on(
    `{"name": "Gauge", "clearance": {"min": 0, "max": 1}, "target_yield": 90, "dimensions": [{"name": "block", "nominal": 2, "effect": "opens", "purchased": {"plus": 0, "minus": 0}}]}`
  )
  expect text.contains("OUT OF REACH") and not text.contains("responsible")
}

test "parts that don't vary owe nothing to the bell curve, even with the gap on a limit" {
  text = report_on(
    `{"name": "Gauge", "clearance": {"min": 0, "max": 1}, "target_yield": 90, "dimensions": [{"name": "block", "nominal": 1, "effect": "opens", "purchased": {"plus": 0, "minus": 0}}]}`
  )
  expect text.contains("Floor for any distribution  100.00000%")
  expect text.contains("\n0.00000 points of the yield") and text.contains("is met even without it")
}

// A shaft that's turned with a sigma of 0.01, and called out at no less than `tightest`.
fn shaft(tightest: Str, target: Str) -> Text {
  `{"name": "Shaft", "clearance": {"min": -0.3, "max": 0.3}, "target_yield": TARGET, "processes": [{"name": "turn", "sigma": 0.01, "tightest": TIGHTEST}], "dimensions": [{"name": "shaft", "nominal": 0, "effect": "opens", "costs": {"turn": 1}}]}`
    .replace("TIGHTEST", tightest)
    .replace("TARGET", target)
}

test "tolerances that just meet the target get no warning, and a third of each is rounded up" {
  expect not report_on(shaft("0.3", "99.73002")).contains("Parts machined")
  expect report_on(shaft(each("0.3", "0.299998"), "99.73003")).contains("would yield 99.73002%,")
  expect not report_on(shaft("0.299997", "99.73003")).contains("Parts machined")
}

test "a third of a tolerance can be more than any sigma in a file" {
  file = shaft("0", `60, "drawing_step": 999999.999999`)
    .replace("0.01", "1000000")
    .replace("0.3", "1000000")
  text = report_on(file)
  expect text.contains("±3999999.999996") and text.contains("would yield 54.67452%,")
}
