// How the command rounds tolerances to a drawing step, and warns of ones that are too wide.
import server/scenarios { CommandResult, run_command }
import ../golden { golden_text }
import ../main { gearbox, gearbox_gaps, golden_report, pulley, refusal, with_step, with_tool }

test "a file of either kind is drawn in its steps, and a null step is none" with scenarios {
  (name, exit_code) = each(
    ("gearbox_step", u8(0)),
    ("gearbox_gaps_step", u8(0)),
    ("pulley_step", u8(0)),
    ("pulley_null_step", u8(0)),
    ("valve_step", u8(1)),
  )
  with_tool(() => {
    expect run_command("-", input: golden_text("{name}.json")) == golden_report(exit_code, name)
  })
}

test "a coarse step widens each machined tolerance, warns of it and changes nothing else"
    with scenarios {
  file = each(gearbox, gearbox_gaps)
  with_tool(() => {
    widened = run_command("-", input: file).stdout
      .replace("±0.075", "±0.14 ")
      .replace("±0.06", "±0.07")
      .replace("±0.03", "±0.07")
      .replace("±0.01", "±0.07")

    // Each gap's section ends with this line. The first gap is the same in both files.
    last_line = "Without it, the target isn't assured."
    var stdout = "", drawn_yields: List<Text> = ["95.22025", "97.03085", "88.63910"]
    for line in widened.lines() {
      stdout.add("{line}\n")
      if line != last_line { continue }
      stdout.add("Parts machined only to the tolerances shown would yield ")
      stdout.add("{drawn_yields.remove(0)}%, so keep to the processes named.\n")
    }

    expect run_command("-", input: with_step(file, "0.07"))
      == CommandResult { exit_code: 0, stdout }
  })
}

test "a plan warns if parts made only to its tolerances would miss a target" with scenarios {
  (name, file) = each(
    ("gearbox_coarse_step", with_step(gearbox, "0.1")),
    ("gearbox_wide_tightest", gearbox.replace("0.025", `0.025, "tightest": 0.15`)),
    ("gearbox_gaps_coarse_step", with_step(gearbox_gaps, "0.015")),
  )
  with_tool(() => {
    expect run_command("-", input: file) == golden_report(0, name)
  })
}

test "a step may be in quotes, as any other length may" with scenarios {
  file = golden_text("pulley_step.json").replace("0.01,", `"0.01",`).replace("0.018", `"0.018"`)
  with_tool(() => {
    expect run_command("-", input: file).stdout == golden_text("pulley_step.txt")
  })
}

test "a step that isn't a length above 0 is refused by name" with scenarios {
  file = each(gearbox, gearbox_gaps, pulley.bytes)
  (step, problem) = each(
    ("0", "must be 0.000001 to 1000000"),
    ("-0.005", "must be 0.000001 to 1000000"),
    ("1000000.000001", "must be 0.000001 to 1000000"),
    ("0.0050001", "must have at most 6 digits after the point"),
    (`"fine"`, "must be a number"),
    ("true", "must be a number"),
  )
  with_tool(() => {
    expect run_command("-", input: with_step(file, step)) == refusal("\"drawing_step\": {problem}")
  })
}
