// tolplan [--proof-limit N] STACK
//
// Reads a stack of parts from a JSON file, and prints a tolerance and a process for each dimension.
import cli
import io
import system
import ./planner
import ./report
import ./stack_file

// Finds an inexpensive set of tolerances that lets an assembly fit.
data Options {
  file: cli.FileOrDash,
  proof_limit: Size = 10_000_000,  // weigh at most N partial plans in proving one cheapest
}

Options is cli.Cli { file as "STACK", proof_limit as "--proof-limit N" }

const target_met: u8 = 0
const out_of_reach: u8 = 1
const bad_input: u8 = 2
const no_report: u8 = 3

fn complain(exit_code: u8, message: Str) -> u8 {
  io.report(exit_code, "tolplan: {system.unquoted_line(message)}")
}

fn main() -> u8 {
  options = cli.read<Options>("tolplan") catch e { return cli.report(e) }
  bytes = io.reader_or_stdin(options.file.path()).read_all() catch e {
    return complain(bad_input, "{e}")
  }

  stack = stack_file.read(bytes) catch e { return complain(bad_input, e.message) }
  outcome = planner.plan_for(stack, options.proof_limit) catch e {
    return complain(no_report, "{e.message}")
  }

  io.write_stdout(report.report(stack, outcome)) catch e {
    return complain(no_report, "the report is incomplete: {e}")
  }

  if outcome.verdict is :out_of_reach(_) { out_of_reach } else { target_met }
}
