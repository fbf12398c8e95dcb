// digout [--effort N] [FILE]
//
// Reads a yard, a cutting list and its trucks, and prints the crane lifts that dig the plates out.
import cli
import io
import system
import ./job_file
import ./planner
import ./report
import ./work { steps_per_effort }

type Effort = Int where 1 <= it <= 1_000_000

// Plans the crane lifts that bring steel plates to the cutter in order.
data Options {
  file: cli.FileOrDash?,  // the yard and the cutting list, or standard input if there's no file
  effort: Effort = 10,    // how long to search, in roughly tenths of a second
}

Options is cli.Cli { file as "FILE", effort as "--effort N" }

table Trouble | exit_code: u8 {
  no_plan     | 1
  bad_input   | 2
  lost_output | 3
  bug         | 4
}

type Failure { trouble: Trouble, message: Text }

fn read_job(file: cli.FileOrDash?) -> job_file.NamedJob {
  claim if succeeds {
    any io.Reader.read_all(_, _) returned bytes {
      any job_file.parse(text) returned named { text.bytes == bytes and named == result }
    }
  }

  bytes = io.reader_or_stdin(file?.path()).read_all() catch e {
    fail Failure { trouble: :bad_input, message: "{e}" }
  }

  text = bytes.utf8() else fail Failure { trouble: :bad_input, message: "the job isn't UTF-8 text" }
  job_file.parse(text) catch mistake {
    fail Failure { trouble: :bad_input, message: mistake.text() }
  }
}

fn run(options: Options) {
  // All that's printed is one report, of a checked plan for the job that was read.
  claim never uses Stdout except [io.write_stdout]
  claim io.write_stdout.calls.size <= 1
  claim before io.write_stdout(printed) {
    last read_job(file) returned named
      and file == options.file
      and last planner.compare(job, _) returned comparison
      and job == named.job
      and last report.text(names, shown) returned text
      and names == named
      and shown == comparison
      and printed == text.bytes
  }

  claim if succeeds { io.write_stdout returned _ }

  named = read_job(options.file)
  comparison = planner.compare(named.job, options.effort * steps_per_effort) catch e {
    fail match e {
      planner.NoPlan(_) => Failure {
        trouble: :no_plan,
        message: "no plan was found; try a higher --effort, or add an empty stack",
      }
      planner.Bug(bug) => Failure { trouble: :bug, message: "internal error: {bug.message}" }
    }
  }

  io.write_stdout(report.text(named, comparison)) catch e {
    fail Failure { trouble: :lost_output, message: "the output is incomplete: {e}" }
  }
}

fn main() -> u8 {
  // A run that prints any of a plan exits with 0, or with 3 if the plan may be incomplete.
  claim never uses Stdout except [cli.read, cli.report, run]
  claim run.calls.size <= 1
  claim if run called { result == 0 or result == 3 or io.write_stdout never called }
  claim if run called and result == 0 { run returned _ }

  options = cli.read<Options>("digout") catch e { return cli.report(e) }
  run(options) catch failure {
    return io.report(failure.trouble.exit_code, "digout: {system.unquoted_line(failure.message)}")
  }

  0
}
