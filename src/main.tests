// These tests run the real main on a simulated machine. This file tries the command line and its
// exit codes, and has the helpers for the rest, which are in command/ by subject.
import server/scenarios { CommandResult, run_command }
import ./golden { golden_text }

pub const gearbox: [u8] = embed "../samples/gearbox.json"
const valve: [u8] = embed "../samples/valve.json"
pub const gearbox_gaps: [u8] = embed "../samples/gearbox_gaps.json"

// The stack in README.md.
pub const pulley = `{"name": "Pulley end play", "unit": "mm", "clearance": {"min": 0.17, "max": 0.35}, "target_yield": 99.73, "processes": [{"name": "turn", "sigma": 0.03}, {"name": "grind", "sigma": 0.004, "tightest": 0.02}], "dimensions": [{"name": "shaft", "nominal": 15.2, "effect": "opens", "costs": {"turn": 2, "grind": 6.5}}, {"name": "bearing", "nominal": 15, "effect": "closes", "purchased": {"plus": 0, "minus": 0.12, "sigma": 0.02, "cost": 4}}]}`

pub fn with_tool(scene: fn()) {
  scenarios.run(
    main,
    autostart: false,
    files: [("gearbox", gearbox), ("valve", valve), ("gaps", gearbox_gaps)],
    scene,
  )
}

pub fn with_step(file: [u8], step: Str) -> List<u8> {
  file.replace(`"processes"`, "\"drawing_step\": {step}, \"processes\"")
}

pub fn golden_report(exit_code: u8, name: Str) -> CommandResult {
  CommandResult { exit_code, stdout: golden_text("{name}.txt") }
}

pub fn refusal(message: Str) -> CommandResult {
  CommandResult { exit_code: 2, stderr: "tolplan: {message}\n" }
}

test "a plan exits with 0, whether or not it's proved cheapest" with scenarios {
  with_tool(() => {
    proved = run_command("gearbox")
    expect proved.exit_code == 0 and proved.stdout.contains("proved to be the cheapest")
    expect run_command("-", input: gearbox) == proved

    unproved = run_command("--proof-limit 5 gearbox")
    expect unproved.exit_code == 0 and unproved.stdout.contains("a cheaper one may exist")
  })
}

test "a target that's out of reach exits with 1" with scenarios {
  with_tool(() => {
    result = run_command("valve")
    expect result.exit_code == 1 and result.stdout.contains("OUT OF REACH")
  })
}

test "bad input exits with 2" with scenarios {
  with_tool(() => {
    expect run_command("x")
      == CommandResult { exit_code: 2, stderr: "tolplan: \"x\": no such file or folder\n" }
    expect run_command("-", input: gearbox.replace(`"saw": 0.4`, `"laser": 0.4`)) == CommandResult {
      exit_code: 2,
      stderr: "tolplan: the dimension \"spacer\" uses the unknown process \"laser\"\n",
    }

    expect run_command("--proof-limit -1 gearbox").exit_code == 2
  })
}
