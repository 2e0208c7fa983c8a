// What the command does when Python goes wrong.
import sim
import server/scenarios { CommandResult, run_command }
import ../bell_curve { BellCurve }
import ../fake_python { FakePython }
import ../main { with_tool }

test "a wrong answer from Python exits with 3, and prints no plan" with scenarios {
  file = each("gearbox", "gaps")
  BellCurve.chances_between.answer_next(:ok([0.2]))
  with_tool(() => {
    expect run_command(file) == CommandResult {
      exit_code: 3,
      stderr: "tolplan: Python gave a yield below Chebyshev's floor, which is impossible\n",
    }
  })
}

test "a Python that crashes exits with 3, and prints no plan"
    with scenarios, BellCurve = FakePython(:crashes_on(0)) {
  file = each("gearbox", "gaps")
  sim.allow_panics(1)
  with_tool(() => {
    expect run_command(file)
      == CommandResult { exit_code: 3, stderr: "tolplan: Python didn't answer\n" }
  })
}
