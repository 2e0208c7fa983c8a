// These tests run the real main on a simulated machine.
import sim
import server/scenarios { CommandResult, run_command }
import ./bell_curve { BellCurve }

const gearbox: [u8] = embed "../samples/gearbox.json"
const valve: [u8] = embed "../samples/valve.json"

fn with_tool(scene: fn()) {
  scenarios.run(main, autostart: false, files: [("gearbox", gearbox), ("valve", valve)], scene)
}

test "a plan exits with 0, whether or not it's proved cheapest" with scenarios {
  with_tool(() => {
    proved = run_command("gearbox")
    expect proved.exit_code == 0 and proved.stdout.contains("proved to be the cheapest")
    expect run_command("-", input: gearbox) == proved

    unproved = run_command("--proof-limit 5 gearbox")
    expect unproved.exit_code == 0 and unproved.stdout.contains("a cheaper one may exist")
  })
}

test "a target that's out of reach exits with 1" with scenarios {
  with_tool(() => {
    result = run_command("valve")
    expect result.exit_code == 1 and result.stdout.contains("OUT OF REACH")
  })
}

test "a yield that's too close to call is said to be" with scenarios {
  // Turning gives 94.99999999994%.
  file = `{"name": "Span", "clearance": {"min": -195996.398453, "max": 195996.398454}, "target_yield": 95, "processes": [{"name": "turn", "sigma": 100000}, {"name": "grind", "sigma": 1}], "dimensions": [{"name": "beam", "nominal": 0, "effect": "opens", "costs": {"turn": 1, "grind": 9}}]}`
  with_tool(() => {
    ground = run_command("-", input: file)
    expect ground.exit_code == 0 and ground.stdout.contains("may exist.\nOne that costs less is")

    turned = run_command("-", input: file.replace(`, "grind": 9`, ""))
    expect turned.exit_code == 1 and turned.stdout.contains("THE TARGET IS TOO CLOSE TO CALL")
    expect turned.stdout.contains("Most responsible for the spread: beam,")
  })
}

test "bad input exits with 2" with scenarios {
  with_tool(() => {
    expect run_command("x")
      == CommandResult { exit_code: 2, stderr: "tolplan: \"x\": no such file or folder\n" }
    expect run_command("-", input: gearbox.replace(`"saw": 0.4`, `"laser": 0.4`)) == CommandResult {
      exit_code: 2,
      stderr: "tolplan: the dimension \"spacer\" uses the unknown process \"laser\"\n",
    }

    expect run_command("--proof-limit -1 gearbox").exit_code == 2
  })
}

test "a wrong answer from Python exits with 3, and prints no plan" with scenarios {
  BellCurve.chances_between.answer_next(:ok([0.2]))
  with_tool(() => {
    expect run_command("gearbox") == CommandResult {
      exit_code: 3,
      stderr: "tolplan: Python gave a yield below Chebyshev's floor, which is impossible\n",
    }
  })
}

// A call panics like this if Python raises an exception, or its process is killed.
type DeadPython {}

DeadPython is BellCurve {
  fn chances_between(self, _low: F64, _high: F64, _sigmas: [F64]) -> BellCurve.chances_between {
    panic("the library's process ended")
  }
}

test "a Python that crashes exits with 3, and prints no plan"
    with scenarios, BellCurve = DeadPython {} {
  sim.allow_panics(1)
  with_tool(() => {
    expect run_command("gearbox")
      == CommandResult { exit_code: 3, stderr: "tolplan: Python didn't answer\n" }
  })
}
