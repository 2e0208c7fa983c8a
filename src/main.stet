// tolplan [--proof-limit N] STACK
//
// Reads a stack of parts, or an assembly with several gaps, from a JSON file, and prints a
// tolerance and a process for each dimension.
import cli
import io
import system
import ./assembly_file
import ./file_kind
import ./joint_planner
import ./joint_report
import ./planner
import ./refusal { InvalidFile }
import ./report
import ./stack_file
import ./verdict { Verdict }
import ./yields { YieldError }

// Finds an inexpensive set of tolerances that lets an assembly fit.
data Options {
  file: cli.FileOrDash,
  proof_limit: Size = 10_000_000,  // weigh at most N partial plans in proving one cheapest
}

Options is cli.Cli { file as "STACK", proof_limit as "--proof-limit N" }

const target_met: u8 = 0
const no_plan: u8 = 1
const bad_input: u8 = 2
const no_report: u8 = 3

fn complain(exit_code: u8, message: Str) -> u8 {
  io.report(exit_code, "tolplan: {system.unquoted_line(message)}")
}

// The only report that's printed is the one on the planner's outcome, for the file that was read.
claim before io.write_stdout(text) {
  any io.Reader.read_all(_) returned bytes {
    (any stack_file.read(source) returned stack {
      any planner.plan_for(planned, _) returned outcome {
        any report.report(described, shown) returned written {
          source == bytes
            and identical(planned, stack)
            and identical(described, stack)
            and identical(shown, outcome)
            and text == written.bytes
        }
      }
    })
      or any assembly_file.read(source) returned assembly {
        any joint_planner.plan_for(planned, _) returned outcome {
          any joint_report.report(described, shown) returned written {
            source == bytes
              and identical(planned, assembly)
              and identical(described, assembly)
              and identical(shown, outcome)
              and text == written.bytes
          }
        }
      }
  }
}

fn main() -> u8 {
  claim never uses Stdout except [io.write_stdout, cli.read, cli.report]  // cli prints --help.
  claim io.write_stdout.calls.size <= 1

  // Once there's a report, the exit code says whether the target is met.
  claim if io.write_stdout returned _ {
    every planner.plan_for(_, _) returned outcome {
      result == if outcome.finding is :out_of_reach(_) | :too_close_to_call(_) { 1 } else { 0 }
    }
  }

  claim if io.write_stdout returned _ {
    every joint_planner.plan_for(_, _) returned outcome {
      result == if outcome.verdict is :out_of_reach | :too_close_to_call { 1 } else { 0 }
    }
  }

  // With no report, it's 0 only for --help.
  claim if cli.report never called and not (io.write_stdout returned _) { result >= 2 }

  options = cli.read<Options>("tolplan") catch e { return cli.report(e) }
  bytes = io.reader_or_stdin(options.file.path()).read_all() catch e {
    return complain(bad_input, "{e}")
  }

  (text, verdict) = answer(bytes, options.proof_limit) catch e {
    return match e {
      InvalidFile(problem) => complain(bad_input, problem.message)
      YieldError(problem) => complain(no_report, "{problem.message}")
    }
  }

  io.write_stdout(text) catch e { return complain(no_report, "the report is incomplete: {e}") }

  if verdict.has_plan { target_met } else { no_plan }
}

// Returns the report on a file of either kind, and its verdict.
fn answer(bytes: [u8], proof_limit: Size) -> (Text, Verdict) {
  match file_kind.read(bytes) {
    :stack => {
      stack = stack_file.read(bytes)
      outcome = planner.plan_for(stack, proof_limit)
      (report.report(stack, outcome), outcome.finding.verdict())
    }
    :assembly => {
      assembly = assembly_file.read(bytes)
      outcome = joint_planner.plan_for(assembly, proof_limit)
      (joint_report.report(assembly, outcome), outcome.verdict)
    }
  }
}
