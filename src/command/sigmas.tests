// What the command does with sigmas on each side of their limits.
import server/scenarios { run_command }
import ../golden { golden_text }
import ../main { gearbox, gearbox_gaps, golden_report, pulley, refusal, with_tool }

test "a process with a sigma of 0 is refused, even with a tightest or if it's unused"
    with scenarios {
  (name, file) = each(
    ("turn", pulley.replace("0.03", "0")),
    ("turn", pulley.replace("0.03", `0, "tightest": 0.09`)),
    ("hone", pulley.replace("0.02}]", `0.02}, {"name": "hone", "sigma": 0}]`)),
  )
  with_tool(() => {
    expect run_command("-", input: file)
      == refusal("the process \"{name}\" can't have a sigma of 0: it must be at least 0.000001")
  })
}

test "a sigma that's negative or above 1,000,000 is refused by name, with its own limits"
    with scenarios {
  file = each(gearbox, gearbox_gaps)
  sigma = each("-0.025", "-0.018", "1000000.000001", "-0.0000001", "1e30", "1e400", "-1e400")
  with_tool(() => {
    expect run_command("-", input: file.replace("0.025", sigma)) == refusal(
      "the process \"mill\" can't have a sigma of {sigma}: "
        + "it must be at least 0.000001 and at most 1000000"
    )
    expect run_command("-", input: file.replace("0.018", sigma)) == refusal(
      "the dimension \"front bearing\" can't have a sigma of {sigma} in a band of 0.12: "
        + "it must be 0.000001 to 0.06, or may be left out"
    )
  })
}

test "a purchased part's sigma is refused if it's 0, or more than half its band" with scenarios {
  (name, sigma, file) = each(
    ("bearing", "0", pulley.replace("0.02,", "0,")),
    ("bearing", "0.060001", pulley.replace("0.02,", "0.060001,")),
    ("front bearing", "0.18", gearbox.utf8_lossy().replace("0.018", "0.18")),
  )
  with_tool(() => {
    expect run_command("-", input: file) == refusal(
      "the dimension \"{name}\" can't have a sigma of {sigma} in a band of 0.12: "
        + "it must be 0.000001 to 0.06, or may be left out"
    )
  })
}

test "a part's sigma of 1e30 is refused with the limits of its own band" with scenarios {
  file = golden_text("hinge.json").replace(`0.01, "cost"`, `1e30, "cost"`)
  with_tool(() => {
    expect run_command("-", input: file) == refusal(
      `the dimension "pin" can't have a sigma of 1e30 in a band of 0.1: `
        + "it must be 0.000001 to 0.05, or may be left out"
    )
  })
}

test "a sigma of exactly half the band is planned for" with scenarios {
  with_tool(() => {
    expect run_command("-", input: pulley.replace("0.02,", "0.06,"))
      == golden_report(1, "pulley_half_band")
  })
}

test "the least sigma, a gauge block and the narrowest band are planned for" with scenarios {
  with_tool(() => {
    expect run_command("-", input: golden_text("pulley_least_sigma.json"))
      == golden_report(0, "pulley_least_sigma")
  })
}
