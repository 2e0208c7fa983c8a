// What the command prints for a good file of either kind.
import server/scenarios { CommandResult, run_command }
import ../golden { golden_text }
import ../main { gearbox, golden_report, with_step, with_tool }

test "with no exhaustive search, the plan is the one after swaps, and isn't called cheapest"
    with scenarios {
  (command, name, expected) = each(
    ("-", "pump", "pump"),
    ("--proof-limit 0 -", "pump", "pump_unproved"),
    ("--proof-limit 0 -", "hinge", "hinge_unproved"),
  )
  with_tool(() => {
    expect run_command(command, input: golden_text("{name}.json")) == golden_report(0, expected)
  })
}

test "the gearbox's three gaps get one plan, which costs 54.70" with scenarios {
  with_tool(() => {
    expect run_command("gaps") == golden_report(0, "gearbox_gaps")

    unproved = run_command("--proof-limit 5 gaps")
    expect unproved.exit_code == 0 and unproved.stdout.contains("a cheaper one may exist")
  })
}

test "a file with gaps gets its exact report, and exits with 1 if any is out of reach"
    with scenarios {
  (name, exit_code) =
    each(("indexing_head", u8(0)), ("one_gap", u8(0)), ("felt_seal", u8(1)), ("slide", u8(1)))
  with_tool(() => {
    expect run_command("-", input: golden_text("{name}.json")) == golden_report(exit_code, name)
  })
}

test "a guessed sigma assures no target without the bell curve" with scenarios {
  name = each("shim", "fixture")
  with_tool(() => {
    expect run_command("-", input: golden_text("{name}.json")) == golden_report(0, name)
  })
}

test "of two dimensions that vary most, the first is blamed" with scenarios {
  with_tool(() => {
    expect run_command("-", input: golden_text("clevis.json")) == golden_report(1, "clevis")
  })
}

test "a mistyped nominal isn't answered by advice to replace a good part" with scenarios {
  with_tool(() => {
    expect run_command("-", input: gearbox.replace("7.93", "79.3"))
      == golden_report(1, "gearbox_mistyped")
  })
}

test "if no part varies and the gap misses, the report says how far to move it" with scenarios {
  with_tool(() => {
    expect run_command("-", input: golden_text("gauge.json")) == golden_report(1, "gauge")
  })
}

test "a yield that's too close to call is said to be" with scenarios {
  // Turning gives 94.99999999994%.
  file = `{"name": "Span", "clearance": {"min": -195996.398453, "max": 195996.398454}, "target_yield": 95, "processes": [{"name": "turn", "sigma": 100000}, {"name": "grind", "sigma": 1}], "dimensions": [{"name": "beam", "nominal": 0, "effect": "opens", "costs": {"turn": 1, "grind": 9}}]}`
  with_tool(() => {
    ground = run_command("-", input: file)
    expect ground.exit_code == 0 and ground.stdout.contains("may exist.\nOne that costs less is")

    turned = run_command("-", input: file.replace(`, "grind": 9`, ""))
    expect turned.exit_code == 1 and turned.stdout.contains("THE TARGET IS TOO CLOSE TO CALL")
    expect turned.stdout.contains("Most responsible for the spread: beam,")

    stdout = turned.stdout.replace("±300000", "±300006")
    expect run_command("-", input: with_step(file.replace(`, "grind": 9`, ""), "7"))
      == CommandResult { exit_code: 1, stdout }
  })
}

test "a target or a cheaper plan that's too close to call gets its exact report" with scenarios {
  (name, exit_code) = each(("span", u8(1)), ("span_gaps", u8(0)))
  with_tool(() => {
    expect run_command("-", input: golden_text("{name}.json")) == golden_report(exit_code, name)
  })
}
