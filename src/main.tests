// These tests run the real main on a simulated machine.
import sim
import server/scenarios { CommandResult, run_command }
import ./bell_curve { BellCurve }
import ./fake_python { FakePython }
import ./golden { golden_text }

const gearbox: [u8] = embed "../samples/gearbox.json"
const valve: [u8] = embed "../samples/valve.json"
const gearbox_gaps: [u8] = embed "../samples/gearbox_gaps.json"

fn with_tool(scene: fn()) {
  scenarios.run(
    main,
    autostart: false,
    files: [("gearbox", gearbox), ("valve", valve), ("gaps", gearbox_gaps)],
    scene,
  )
}

test "a plan exits with 0, whether or not it's proved cheapest" with scenarios {
  with_tool(() => {
    proved = run_command("gearbox")
    expect proved.exit_code == 0 and proved.stdout.contains("proved to be the cheapest")
    expect run_command("-", input: gearbox) == proved

    unproved = run_command("--proof-limit 5 gearbox")
    expect unproved.exit_code == 0 and unproved.stdout.contains("a cheaper one may exist")
  })
}

test "a target that's out of reach exits with 1" with scenarios {
  with_tool(() => {
    result = run_command("valve")
    expect result.exit_code == 1 and result.stdout.contains("OUT OF REACH")
  })
}

test "a yield that's too close to call is said to be" with scenarios {
  // Turning gives 94.99999999994%.
  file = `{"name": "Span", "clearance": {"min": -195996.398453, "max": 195996.398454}, "target_yield": 95, "processes": [{"name": "turn", "sigma": 100000}, {"name": "grind", "sigma": 1}], "dimensions": [{"name": "beam", "nominal": 0, "effect": "opens", "costs": {"turn": 1, "grind": 9}}]}`
  with_tool(() => {
    ground = run_command("-", input: file)
    expect ground.exit_code == 0 and ground.stdout.contains("may exist.\nOne that costs less is")

    turned = run_command("-", input: file.replace(`, "grind": 9`, ""))
    expect turned.exit_code == 1 and turned.stdout.contains("THE TARGET IS TOO CLOSE TO CALL")
    expect turned.stdout.contains("Most responsible for the spread: beam,")

    stdout = turned.stdout.replace("±300000", "±300006")
    expect run_command("-", input: with_step(file.replace(`, "grind": 9`, ""), "7"))
      == CommandResult { exit_code: 1, stdout }
  })
}

test "bad input exits with 2" with scenarios {
  with_tool(() => {
    expect run_command("x")
      == CommandResult { exit_code: 2, stderr: "tolplan: \"x\": no such file or folder\n" }
    expect run_command("-", input: gearbox.replace(`"saw": 0.4`, `"laser": 0.4`)) == CommandResult {
      exit_code: 2,
      stderr: "tolplan: the dimension \"spacer\" uses the unknown process \"laser\"\n",
    }

    expect run_command("--proof-limit -1 gearbox").exit_code == 2
  })
}

// The stack in README.md.
const pulley = `{"name": "Pulley end play", "unit": "mm", "clearance": {"min": 0.17, "max": 0.35}, "target_yield": 99.73, "processes": [{"name": "turn", "sigma": 0.03}, {"name": "grind", "sigma": 0.004, "tightest": 0.02}], "dimensions": [{"name": "shaft", "nominal": 15.2, "effect": "opens", "costs": {"turn": 2, "grind": 6.5}}, {"name": "bearing", "nominal": 15, "effect": "closes", "purchased": {"plus": 0, "minus": 0.12, "sigma": 0.02, "cost": 4}}]}`

fn refusal(message: Str) -> CommandResult {
  CommandResult { exit_code: 2, stderr: "tolplan: {message}\n" }
}

test "a process with a sigma of 0 is refused, even with a tightest or if it's unused"
    with scenarios {
  (name, file) = each(
    ("turn", pulley.replace("0.03", "0")),
    ("turn", pulley.replace("0.03", `0, "tightest": 0.09`)),
    ("hone", pulley.replace("0.02}]", `0.02}, {"name": "hone", "sigma": 0}]`)),
  )
  with_tool(() => {
    expect run_command("-", input: file)
      == refusal("the process \"{name}\" can't have a sigma of 0: it must be at least 0.000001")
  })
}

test "a sigma that's negative or above 1,000,000 is refused by name, with its own limits"
    with scenarios {
  file = each(gearbox, gearbox_gaps)
  sigma = each("-0.025", "-0.018", "1000000.000001", "-0.0000001", "1e30", "1e400", "-1e400")
  with_tool(() => {
    expect run_command("-", input: file.replace("0.025", sigma)) == refusal(
      "the process \"mill\" can't have a sigma of {sigma}: "
        + "it must be at least 0.000001 and at most 1000000"
    )
    expect run_command("-", input: file.replace("0.018", sigma)) == refusal(
      "the dimension \"front bearing\" can't have a sigma of {sigma} in a band of 0.12: "
        + "it must be 0.000001 to 0.06, or may be left out"
    )
  })
}

test "a purchased part's sigma is refused if it's 0, or more than half its band" with scenarios {
  (name, sigma, file) = each(
    ("bearing", "0", pulley.replace("0.02,", "0,")),
    ("bearing", "0.060001", pulley.replace("0.02,", "0.060001,")),
    ("front bearing", "0.18", gearbox.utf8_lossy().replace("0.018", "0.18")),
  )
  with_tool(() => {
    expect run_command("-", input: file) == refusal(
      "the dimension \"{name}\" can't have a sigma of {sigma} in a band of 0.12: "
        + "it must be 0.000001 to 0.06, or may be left out"
    )
  })
}

test "a sigma of exactly half the band is planned for" with scenarios {
  with_tool(() => {
    expect run_command("-", input: pulley.replace("0.02,", "0.06,"))
      == golden_report(1, "pulley_half_band")
  })
}

test "the least sigma, a gauge block and the narrowest band are planned for" with scenarios {
  with_tool(() => {
    expect run_command("-", input: golden_text("pulley_least_sigma.json"))
      == golden_report(0, "pulley_least_sigma")
  })
}

test "if no part varies and the gap misses, the report says how far to move it" with scenarios {
  with_tool(() => {
    expect run_command("-", input: golden_text("gauge.json")) == golden_report(1, "gauge")
  })
}

fn golden_report(exit_code: u8, name: Str) -> CommandResult {
  CommandResult { exit_code, stdout: golden_text("{name}.txt") }
}

test "the gearbox's three gaps get one plan, which costs 54.70" with scenarios {
  with_tool(() => {
    expect run_command("gaps") == golden_report(0, "gearbox_gaps")

    unproved = run_command("--proof-limit 5 gaps")
    expect unproved.exit_code == 0 and unproved.stdout.contains("a cheaper one may exist")
  })
}

test "a file with gaps gets its exact report, and exits with 1 if any is out of reach"
    with scenarios {
  (name, exit_code) =
    each(("indexing_head", u8(0)), ("one_gap", u8(0)), ("felt_seal", u8(1)), ("slide", u8(1)))
  with_tool(() => {
    expect run_command("-", input: golden_text("{name}.json")) == golden_report(exit_code, name)
  })
}

test "a guessed sigma assures no target without the bell curve" with scenarios {
  name = each("shim", "fixture")
  with_tool(() => {
    expect run_command("-", input: golden_text("{name}.json")) == golden_report(0, name)
  })
}

test "a mistyped nominal isn't answered by advice to replace a good part" with scenarios {
  with_tool(() => {
    expect run_command("-", input: gearbox.replace("7.93", "79.3"))
      == golden_report(1, "gearbox_mistyped")
  })
}

test "a bad file with gaps exits with 2, and names what's at fault" with scenarios {
  (before, after, message) = each(
    (`["bearing"]`, `["bearing", "shaft"]`, `the gap "end play" names the dimension "shaft" twice`),
    (`["felt seal", `, "[", `the dimension "felt seal" is in no gap`),
    ("8}", `8}, "effect": "opens"`, `the dimension "hub" can't have an effect in a file with gaps`),
    (
      `"gaps"`,
      `"clearance": {"min": 0, "max": 1}, "gaps"`,
      `the file needs "clearance" or "gaps", but not both`,
    ),
  )
  with_tool(() => {
    expect run_command("-", input: golden_text("felt_seal.json").replace(before, after))
      == refusal(message)
  })
}

test "a field that's given twice is refused with its gap's name" with scenarios {
  file = gearbox_gaps.replace(`["wall rib"]`, `["wall rib"], "closes": ["spacer"]`)
  with_tool(() => {
    expect run_command("-", input: file)
      == refusal(`the gap "gear to wall" can't be read: "gaps[1].closes": appears twice`)
  })
}

test "in a file of either kind, a repeated or unreadable field gets its dimension's first name"
    with scenarios {
  sample = each(gearbox, gearbox_gaps)
  (file, problem) = each(
    (sample.replace(`"saw": 0.4`, `"saw": 0.4, "saw": 3`), "appears twice"),
    (sample.replace("7.93", `7.93, "name": "shim"`), "appears twice"),
    (sample.replace("0.4", "3.001"), "must have at most 2 digits after the point"),
    (
      sample.replace("0.4", "3.001").replace("2.9}", `2.9}, "nominal": 8`),
      "must have at most 2 digits after the point",
    ),
  )
  with_tool(() => {
    result = run_command("-", input: file)
    expect result.exit_code == 2 and result.stdout == ""
    expect result.stderr.starts_with(`tolplan: the dimension "spacer" can't be read: `)
    expect result.stderr.ends_with(": {problem}\n")
  })
}

test "a misspelled clearance or gaps is named, with a hint" with scenarios {
  with_tool(() => {
    expect run_command("-", input: pulley.replace("clearance", "clearence"))
      == refusal("clearence isn't allowed here. Did you mean clearance?")
    expect run_command("-", input: with_step(gearbox_gaps, "0.005").replace("gaps", "gap"))
      == refusal("gap isn't allowed here. Did you mean gaps?")
  })
}

test "a file of either kind is drawn in its steps, and a null step is none" with scenarios {
  (name, exit_code) = each(
    ("gearbox_step", u8(0)),
    ("gearbox_gaps_step", u8(0)),
    ("pulley_step", u8(0)),
    ("pulley_null_step", u8(0)),
    ("valve_step", u8(1)),
  )
  with_tool(() => {
    expect run_command("-", input: golden_text("{name}.json")) == golden_report(exit_code, name)
  })
}

fn with_step(file: [u8], step: Str) -> List<u8> {
  file.replace(`"processes"`, "\"drawing_step\": {step}, \"processes\"")
}

test "a coarse step widens each machined tolerance, warns of it and changes nothing else"
    with scenarios {
  file = each(gearbox, gearbox_gaps)
  with_tool(() => {
    widened = run_command("-", input: file).stdout
      .replace("±0.075", "±0.14 ")
      .replace("±0.06", "±0.07")
      .replace("±0.03", "±0.07")
      .replace("±0.01", "±0.07")

    // Each gap's section ends with this line. The first gap is the same in both files.
    last_line = "Without it, the target isn't assured."
    var stdout = "", drawn_yields: List<Text> = ["95.22025", "97.03085", "88.63910"]
    for line in widened.lines() {
      stdout.add("{line}\n")
      if line != last_line { continue }
      stdout.add("Parts machined only to the tolerances shown would yield ")
      stdout.add("{drawn_yields.remove(0)}%, so keep to the processes named.\n")
    }

    expect run_command("-", input: with_step(file, "0.07"))
      == CommandResult { exit_code: 0, stdout }
  })
}

test "a plan warns if parts made only to its tolerances would miss a target" with scenarios {
  (name, file) = each(
    ("gearbox_coarse_step", with_step(gearbox, "0.1")),
    ("gearbox_wide_tightest", gearbox.replace("0.025", `0.025, "tightest": 0.15`)),
    ("gearbox_gaps_coarse_step", with_step(gearbox_gaps, "0.015")),
  )
  with_tool(() => {
    expect run_command("-", input: file) == golden_report(0, name)
  })
}

test "a step may be in quotes, as any other length may" with scenarios {
  file = golden_text("pulley_step.json").replace("0.01,", `"0.01",`).replace("0.018", `"0.018"`)
  with_tool(() => {
    expect run_command("-", input: file).stdout == golden_text("pulley_step.txt")
  })
}

test "a step that isn't a length above 0 is refused by name" with scenarios {
  file = each(gearbox, gearbox_gaps, pulley.bytes)
  (step, problem) = each(
    ("0", "must be 0.000001 to 1000000"),
    ("-0.005", "must be 0.000001 to 1000000"),
    ("1000000.000001", "must be 0.000001 to 1000000"),
    ("0.0050001", "must have at most 6 digits after the point"),
    (`"fine"`, "must be a number"),
    ("true", "must be a number"),
  )
  with_tool(() => {
    expect run_command("-", input: with_step(file, step)) == refusal("\"drawing_step\": {problem}")
  })
}

test "a wrong answer from Python exits with 3, and prints no plan" with scenarios {
  file = each("gearbox", "gaps")
  BellCurve.chances_between.answer_next(:ok([0.2]))
  with_tool(() => {
    expect run_command(file) == CommandResult {
      exit_code: 3,
      stderr: "tolplan: Python gave a yield below Chebyshev's floor, which is impossible\n",
    }
  })
}

test "a Python that crashes exits with 3, and prints no plan"
    with scenarios, BellCurve = FakePython(:crashes_on(0)) {
  file = each("gearbox", "gaps")
  sim.allow_panics(1)
  with_tool(() => {
    expect run_command(file)
      == CommandResult { exit_code: 3, stderr: "tolplan: Python didn't answer\n" }
  })
}

test "with no exhaustive search, the plan is the one after swaps, and isn't called cheapest"
    with scenarios {
  (command, name, expected) = each(
    ("-", "pump", "pump"),
    ("--proof-limit 0 -", "pump", "pump_unproved"),
    ("--proof-limit 0 -", "hinge", "hinge_unproved"),
  )
  with_tool(() => {
    expect run_command(command, input: golden_text("{name}.json")) == golden_report(0, expected)
  })
}

test "of two dimensions that vary most, the first is blamed" with scenarios {
  with_tool(() => {
    expect run_command("-", input: golden_text("clevis.json")) == golden_report(1, "clevis")
  })
}

test "a target or a cheaper plan that's too close to call gets its exact report" with scenarios {
  (name, exit_code) = each(("span", u8(1)), ("span_gaps", u8(0)))
  with_tool(() => {
    expect run_command("-", input: golden_text("{name}.json")) == golden_report(exit_code, name)
  })
}

test "a part's sigma of 1e30 is refused with the limits of its own band" with scenarios {
  file = golden_text("hinge.json").replace(`0.01, "cost"`, `1e30, "cost"`)
  with_tool(() => {
    expect run_command("-", input: file) == refusal(
      `the dimension "pin" can't have a sigma of 1e30 in a band of 0.1: `
        + "it must be 0.000001 to 0.05, or may be left out"
    )
  })
}

test "a name that differs only by a space at its end is refused as a repeat" with scenarios {
  file = golden_text("clevis.json").replace("right cheek", "left cheek ")
  with_tool(() => {
    expect run_command("-", input: file) == refusal(`the dimension "left cheek " is listed twice`)
  })
}
