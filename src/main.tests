// The command line, the exit codes and README.md's example. These tests, and those in end_to_end/,
// run the real main and the real C code on a simulated machine.
import server/scenarios { CommandResult, run_command }
import ./old_module { OldModule }

const monday = """
  height: 60
  overhang: 500
  plate deck: 6000 x 2000 x 12
  plate hull: 6000 x 2000 x 20
  plate rib: 5500 x 1800 x 10
  stack west: deck rib
  stack middle: hull
  stack east: rib
  cut: deck hull
  """

const monday_plan = """
  Lifts
  1  rib   west    -> east
  2  deck  west    -> cutter
  3  hull  middle  -> cutter

  Final stacks, from the ground up
  stack west:
  stack middle:
  stack east: rib rib

  Number of lifts
  old module:  4
  new plan:    3, the fewest possible
  lower limit: 3

  """

pub fn with_tool(scene: fn()) {
  scenarios.run(main, autostart: false, files: [("monday", monday)], scene)
}

pub fn refusal(exit_code: u8, message: Str) -> CommandResult {
  CommandResult { exit_code, stderr: "digout: {message}\n" }
}

pub fn no_plan() -> CommandResult {
  refusal(1, "no plan was found; try a higher --effort, or add an empty stack")
}

pub fn expect_result(job: Str, expected: CommandResult) {
  with_tool(() => { expect run_command("", input: job) == expected })
}

test "a job comes from a file or from standard input" with scenarios {
  with_tool(() => {
    expect run_command("monday") == CommandResult { stdout: monday_plan }
    expect run_command("", input: monday) == CommandResult { stdout: monday_plan }
    expect run_command("- --effort 1", input: monday) == CommandResult { stdout: monday_plan }
  })
}

test "bad input exits with 2" with scenarios {
  with_tool(() => {
    expect run_command("tuesday") == refusal(2, "\"tuesday\": no such file or folder")
    expect run_command("", input: "cut: A")
      == refusal(2, "line 1: no earlier line describes plate A")
    expect run_command("monday --effort 0").exit_code == 2

    scenarios.write_file("binary", [0xff])
    expect run_command("binary") == refusal(2, "the job isn't UTF-8 text")
  })
}

test "a job with no plan exits with 1, and prints no lifts" with scenarios {
  with_tool(() => {
    expect run_command("", input: monday.replace("height: 60", "height: 9")) == no_plan()
  })
}

test "an empty cutting list leaves the yard as it is" with scenarios {
  with_tool(() => {
    result = run_command("", input: monday.replace("cut: deck hull", ""))
    expect result.stdout.starts_with(
      "Lifts\n\nFinal stacks, from the ground up\nstack west: deck rib\n"
    )
    expect result.stdout.contains("new plan:    0, the fewest possible\n")
  })
}

test "a plan that fails a check exits with 4, and isn't printed" with scenarios {
  with_tool(() => {
    OldModule.accepts.answer_next(false)
    expect run_command("monday")
      == refusal(4, "internal error: the old module's check refuses the plan")

    // This plan cuts nothing, so it would be the shorter one.
    OldModule.plan.answer_next(:finished([]))
    expect run_command("monday")
      == refusal(4, "internal error: the old module's plan breaks a rule")
  })
}

const readme: [u8] = embed "../README.md"
const example_job: [u8] = embed "../examples/monday.txt"

// Returns the indented block that's between two lines of README.md.
fn readme_block(before: Str, after: Str) -> Text {
  (_, some(rest)) =
    readme.utf8_lossy().cut_text("{before}\n\n") else panic("README.md has no {before}")
  (block, _) = rest.cut_text("\n\n{after}")
  block.lines().map(line => "{line.trim_prefix("    ")}\n").join("")
}

test "README.md shows the example job, and the plan that it gets" with scenarios {
  expect readme_block("That job is:", "and its plan is:").bytes == example_job
  with_tool(() => {
    expect run_command("", input: example_job)
      == CommandResult { stdout: readme_block("and its plan is:", "With no file") }
  })
}
