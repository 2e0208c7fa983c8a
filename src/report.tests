import ./golden { golden_text }
import ./stack_file

const gearbox: [u8] = embed "../samples/gearbox.json"
const valve: [u8] = embed "../samples/valve.json"

fn report_on(file: [u8], proof_limit: Size = 1000) -> Text {
  assembly = stack_file.read(file)
  report(assembly, planner.plan_for(assembly, proof_limit))
}

test "a plan shows each tolerance and process, the cost and both yields" {
  expect report_on(gearbox) == golden_text("gearbox.txt")
}

test "a target that's out of reach is said to be, with the dimension most responsible" {
  expect report_on(valve) == golden_text("valve.txt")
}

test "the word cheapest doesn't appear without a proof" {
  text = report_on(gearbox, proof_limit: 0)
  expect text.contains("a cheaper one may exist") and not text.contains("cheapest")
}

test "a made dimension can be the one that's responsible" {
  text = report_on(
    valve
      .replace(`"turn": 3.5, "grind": 7`, `"turn": 3.5`)
      .replace("0.006", "0.002")
      .replace("0.01,", "0.012,")
  )
  expect text.contains("spread: poppet, with 67.3% of the variance.\nIts best process, turn, is")
}

test "nominal sizes that miss the clearance are pointed out" {
  text = report_on(gearbox.replace("7.93", "7.43"))
  expect text.contains("The average gap isn't inside the clearance")
  expect text.contains("narrow the gap by 0.5 mm would center it")
}

test "a target that the floor meets doesn't depend on the bell curve" {
  expect report_on(gearbox.replace("0.05,", "-9,").replace("0.33", "9"))
    .contains("is met even without it")
}

test "no dimension is blamed for a spread that doesn't exist" {
  text = report_on(
    `{"name": "Gauge", "clearance": {"min": 0, "max": 1}, "target_yield": 90, "dimensions": [{"name": "block", "nominal": 2, "effect": "opens", "purchased": {"plus": 0, "minus": 0}}]}`
  )
  expect text.contains("OUT OF REACH") and not text.contains("responsible")
}

test "parts that don't vary owe nothing to the bell curve, even with the gap on a limit" {
  text = report_on(
    `{"name": "Gauge", "clearance": {"min": 0, "max": 1}, "target_yield": 90, "dimensions": [{"name": "block", "nominal": 1, "effect": "opens", "purchased": {"plus": 0, "minus": 0}}]}`
  )
  expect text.contains("Floor for any distribution  100.00000%")
  expect text.contains("\n0.00000 points of the yield") and text.contains("is met even without it")
}

// A shaft that's turned with a sigma of 0.01, and called out at no less than `tightest`.
fn shaft(tightest: Str, target: Str) -> Text {
  `{"name": "Shaft", "clearance": {"min": -0.3, "max": 0.3}, "target_yield": TARGET, "processes": [{"name": "turn", "sigma": 0.01, "tightest": TIGHTEST}], "dimensions": [{"name": "shaft", "nominal": 0, "effect": "opens", "costs": {"turn": 1}}]}`
    .replace("TIGHTEST", tightest)
    .replace("TARGET", target)
}

test "tolerances that just meet the target get no warning, and a third of each is rounded up" {
  expect not report_on(shaft("0.3", "99.73002")).contains("Parts machined")
  expect report_on(shaft(each("0.3", "0.299998"), "99.73003")).contains("would yield 99.73002%,")
  expect not report_on(shaft("0.299997", "99.73003")).contains("Parts machined")
}

test "a third of a tolerance can be more than any sigma in a file" {
  file = shaft("0", `60, "drawing_step": 999999.999999`)
    .replace("0.01", "1000000")
    .replace("0.3", "1000000")
  text = report_on(file)
  expect text.contains("±3999999.999996") and text.contains("would yield 54.67452%,")
}
