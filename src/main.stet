// digout [FILE]
//
// Reads a yard and a cutting list, and prints the crane lifts that dig the plates out.
import cli
import io
import system
import ./job_file
import ./old_module { OldModule }
import ./plan { Plan }
import ./report

// Plans the crane lifts that bring steel plates to the cutter in order.
data Options {
  file: cli.FileOrDash?,  // the yard and the cutting list, or standard input if there's no file
}

Options is cli.Cli { file as "FILE" }

table Trouble | exit_code: u8 {
  no_plan     | 1
  bad_input   | 2
  lost_output | 3
  bug         | 4
}

type Failure { trouble: Trouble, message: Text }

fn read_job(file: cli.FileOrDash?) -> job_file.NamedJob {
  bytes = io.reader_or_stdin(file?.path()).read_all() catch e {
    fail Failure { trouble: :bad_input, message: "{e}" }
  }

  text = bytes.utf8() else fail Failure { trouble: :bad_input, message: "the job isn't UTF-8 text" }
  job_file.parse(text) catch mistake {
    fail Failure { trouble: :bad_input, message: mistake.text() }
  }
}

fn run(options: Options) {
  named = read_job(options.file)
  :finished(lifts) = OldModule.plan(named.job)
    else fail Failure { trouble: :no_plan, message: "no plan was found" }
  plan = Plan.checked(named.job, lifts)
    else fail Failure { trouble: :bug, message: "the old module's plan breaks a rule" }
  io.write_stdout("{report.lifts(named, plan)}\n{report.final_stacks(named, plan)}") catch e {
    fail Failure { trouble: :lost_output, message: "the output is incomplete: {e}" }
  }
}

fn main() -> u8 {
  options = cli.read<Options>("digout") catch e { return cli.report(e) }
  run(options) catch failure {
    return io.report(failure.trouble.exit_code, "digout: {system.unquoted_line(failure.message)}")
  }

  0
}
