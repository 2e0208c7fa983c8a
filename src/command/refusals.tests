// How the command refuses a bad file. sigmas.tests and drawing_steps.tests have more.
import server/scenarios { run_command }
import ../golden { golden_text }
import ../main { gearbox, gearbox_gaps, pulley, refusal, with_step, with_tool }

test "a bad file with gaps exits with 2, and names what's at fault" with scenarios {
  (before, after, message) = each(
    (`["bearing"]`, `["bearing", "shaft"]`, `the gap "end play" names the dimension "shaft" twice`),
    (`["felt seal", `, "[", `the dimension "felt seal" is in no gap`),
    ("8}", `8}, "effect": "opens"`, `the dimension "hub" can't have an effect in a file with gaps`),
    (
      `"gaps"`,
      `"clearance": {"min": 0, "max": 1}, "gaps"`,
      `the file needs "clearance" or "gaps", but not both`,
    ),
  )
  with_tool(() => {
    expect run_command("-", input: golden_text("felt_seal.json").replace(before, after))
      == refusal(message)
  })
}

test "a field that's given twice is refused with its gap's name" with scenarios {
  file = gearbox_gaps.replace(`["wall rib"]`, `["wall rib"], "closes": ["spacer"]`)
  with_tool(() => {
    expect run_command("-", input: file)
      == refusal(`the gap "gear to wall" can't be read: "gaps[1].closes": appears twice`)
  })
}

test "in a file of either kind, a repeated or unreadable field gets its dimension's first name"
    with scenarios {
  sample = each(gearbox, gearbox_gaps)
  (file, problem) = each(
    (sample.replace(`"saw": 0.4`, `"saw": 0.4, "saw": 3`), "appears twice"),
    (sample.replace("7.93", `7.93, "name": "shim"`), "appears twice"),
    (sample.replace("0.4", "3.001"), "must have at most 2 digits after the point"),
    (
      sample.replace("0.4", "3.001").replace("2.9}", `2.9}, "nominal": 8`),
      "must have at most 2 digits after the point",
    ),
  )
  with_tool(() => {
    result = run_command("-", input: file)
    expect result.exit_code == 2 and result.stdout == ""
    expect result.stderr.starts_with(`tolplan: the dimension "spacer" can't be read: `)
    expect result.stderr.ends_with(": {problem}\n")
  })
}

test "a misspelled clearance or gaps is named, with a hint" with scenarios {
  with_tool(() => {
    expect run_command("-", input: pulley.replace("clearance", "clearence"))
      == refusal("clearence isn't allowed here. Did you mean clearance?")
    expect run_command("-", input: with_step(gearbox_gaps, "0.005").replace("gaps", "gap"))
      == refusal("gap isn't allowed here. Did you mean gaps?")
  })
}

test "a name that differs only by a space at its end is refused as a repeat" with scenarios {
  file = golden_text("clevis.json").replace("right cheek", "left cheek ")
  with_tool(() => {
    expect run_command("-", input: file) == refusal(`the dimension "left cheek " is listed twice`)
  })
}
