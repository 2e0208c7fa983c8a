import ./assembly_file

const gearbox: [u8] = embed "../samples/gearbox_gaps.json"

fn report_on(file: [u8], proof_limit: Size = 10_000) -> Text {
  assembly = assembly_file.read(file)
  report(assembly, joint_planner.plan_for(assembly, proof_limit))
}

test "the word cheapest doesn't appear without a proof" {
  expect report_on(gearbox).contains("is proved to be the cheapest that does.\n\nDimension")

  text = report_on(gearbox, proof_limit: 0)
  expect not text.contains("cheapest") and text.starts_with("""
    Gearbox

    This plan meets every target, but a cheaper one may exist.
    The exhaustive search stopped at its --proof-limit.

    Dimension
    """)
}

test "advice on centering lists the gap's own machined dimensions, in the order of the table" {
  text = report_on(
    gearbox
      .replace("92", "93")
      .replace(`["cover spigot", `, "[")
      .replace(`"spacer", "rear bearing"]},`, `"spacer", "rear bearing", "cover spigot"]},`)
  )
  expect text.contains("""
    THIS GAP'S TARGET IS OUT OF REACH.
    The average gap isn't inside the clearance, and no tolerance can mend that.
    Most responsible for the spread: front bearing, with 43.3% of the variance.
    Check the nominal sizes before changing any part or process.
    Changing a nominal size to narrow the gap by 1 mm would center it.
    Machined dimensions that are in no other gap: housing depth, cover spigot.

    Dimension
    """)
  expect text.count("THIS GAP") == 1
}

test "with no plan, even a gap that's in reach gets no warning about its tolerances" {
  coarse = gearbox.replace(`"gaps"`, `"drawing_step": 1, "gaps"`)
  expect report_on(coarse).count("Parts machined") == 3
  expect report_on(coarse.replace("92", "93")).count("Parts machined") == 0
}

// Turning gives the span a yield of 94.99999999994%.
const span = `{"name": "Bridge", "target_yield": 95, "processes": [{"name": "turn", "sigma": 100000}, {"name": "grind", "sigma": 1}], "dimensions": [{"name": "beam", "nominal": 0, "costs": {"turn": 1, "grind": 9}}, {"name": "block", "nominal": 1, "purchased": {"plus": 0, "minus": 0}}], "gaps": [{"name": "span", "clearance": {"min": -195996.398453, "max": 195996.398454}, "opens": ["beam"]}, {"name": "step", "clearance": {"min": 0, "max": 1}, "opens": ["block"]}]}`

test "a cheaper plan that's too close to call is said to be" {
  expect report_on(span).contains("""
    This plan meets every target, but a cheaper one may exist.
    One that costs less is within a billionth of a point of a target, which is too close to call.

    """)
}

test "a gap that's too close to call says so, with the same advice" {
  text = report_on(span.replace(`, "grind": 9`, ""))
  expect text.starts_with("""
    Bridge

    THE TARGET IS TOO CLOSE TO CALL. The best yield is within a billionth of a point of it.
    Below is the tightest that the shop can do. It isn't a plan to work to.

    """)
  expect text.contains("""
    THIS GAP'S TARGET IS TOO CLOSE TO CALL.
    Most responsible for the spread: beam, with 100.0% of the variance.
    Its best process, turn, is already in use.
    Changing a nominal size to widen the gap by 0.0000005 mm would center it.
    Machined dimensions that are in no other gap: beam.

    """)
}

test "the table for a gap that's too close to call is drawn in steps too" {
  file = span.replace(`, "grind": 9`, "").replace(`"gaps"`, `"drawing_step": 1000000, "gaps"`)
  text = report_on(file)
  expect text.contains("THE TARGET IS TOO CLOSE TO CALL") and text.contains("±1000000   turn")
}

test "no dimension is blamed in a gap that doesn't vary, even if others do" {
  text = report_on(span.replace(`, "grind": 9`, "").replace(`"max": 1}`, `"max": 0.5}`))
  expect text.starts_with("Bridge\n\nTHE TARGET IS OUT OF REACH")
  expect text.contains("THIS GAP'S TARGET IS TOO CLOSE TO CALL.") and text.contains("""
    THIS GAP'S TARGET IS OUT OF REACH.
    The average gap isn't inside the clearance, and no tolerance can mend that.
    Changing a nominal size to narrow the gap by 0.75 mm would center it.
    Machined dimensions that are in no other gap: none.

    Dimension  Effect  Variance
    block      opens          -

    """)
}
