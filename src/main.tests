// These tests run the real main, and the real C code, on a simulated machine.
import server/scenarios { CommandResult, run_command }

const monday = """
  height: 60
  overhang: 500
  plate deck: 6000 x 2000 x 12
  plate hull: 6000 x 2000 x 20
  plate rib: 5500 x 1800 x 10
  stack west: deck rib
  stack middle: hull
  stack east: rib
  cut: deck hull
  """

const monday_plan = """
  Lifts
  1  rib   west    -> east
  2  deck  west    -> cutter
  3  hull  middle  -> cutter

  Final stacks, from the ground up
  stack west:
  stack middle:
  stack east: rib rib

  Number of lifts
  old module:  4
  new plan:    3, the fewest possible
  lower limit: 3

  """

fn with_tool(scene: fn()) {
  scenarios.run(main, autostart: false, files: [("monday", monday)], scene)
}

fn refusal(exit_code: u8, message: Str) -> CommandResult {
  CommandResult { exit_code, stderr: "digout: {message}\n" }
}

test "a job comes from a file or from standard input" with scenarios {
  with_tool(() => {
    expect run_command("monday") == CommandResult { stdout: monday_plan }
    expect run_command("", input: monday) == CommandResult { stdout: monday_plan }
    expect run_command("- --effort 1", input: monday) == CommandResult { stdout: monday_plan }
  })
}

test "bad input exits with 2" with scenarios {
  with_tool(() => {
    expect run_command("tuesday") == refusal(2, "\"tuesday\": no such file or folder")
    expect run_command("", input: "cut: A")
      == refusal(2, "line 1: no earlier line describes plate A")
    expect run_command("monday --effort 0").exit_code == 2

    scenarios.write_file("binary", [0xff])
    expect run_command("binary") == refusal(2, "the job isn't UTF-8 text")
  })
}

test "a job with no plan exits with 1, and prints no lifts" with scenarios {
  with_tool(() => {
    expect run_command("", input: monday.replace("height: 60", "height: 9"))
      == refusal(1, "no plan was found; try a higher --effort, or add an empty stack")
  })
}

test "the report says where the old module is stuck, and doesn't overrate the plan" with scenarios {
  job = """
    height: 60
    overhang: 0
    plate big: 2x2x1
    plate other: 2x2x1
    plate small: 1x1x1
    stack a: big other
    stack b: small
    stack c: small
    cut: big
    """
  with_tool(() => {
    expect run_command("--effort 1", input: job).stdout
      .ends_with("old module:  stuck at cut 1 of 1\nnew plan:    3\nlower limit: 2\n")
  })
}

test "an empty cutting list leaves the yard as it is" with scenarios {
  with_tool(() => {
    result = run_command("", input: monday.replace("cut: deck hull", ""))
    expect result.stdout.starts_with(
      "Lifts\n\nFinal stacks, from the ground up\nstack west: deck rib\n"
    )
    expect result.stdout.contains("new plan:    0, the fewest possible\n")
  })
}
