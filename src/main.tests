// These tests run the real main, and the real C code, on a simulated machine.
import server/scenarios { CommandResult, run_command }
import ./old_module { OldModule }
import ./plan { Plan }
import ./testing/drawn_jobs { just_in_time, tiny_job, trucked }
import ./testing/exhaustive { fewest_lifts }
import ./testing/hard_jobs { week_with_missed_straight_lift, week_with_oversize_plate }
import ./testing/job_text { plate_of_kind, with_names, written }
import ./testing/old_model { modeled_plan }
import ./yard { Lift }

const monday = """
  height: 60
  overhang: 500
  plate deck: 6000 x 2000 x 12
  plate hull: 6000 x 2000 x 20
  plate rib: 5500 x 1800 x 10
  stack west: deck rib
  stack middle: hull
  stack east: rib
  cut: deck hull
  """

const monday_plan = """
  Lifts
  1  rib   west    -> east
  2  deck  west    -> cutter
  3  hull  middle  -> cutter

  Final stacks, from the ground up
  stack west:
  stack middle:
  stack east: rib rib

  Number of lifts
  old module:  4
  new plan:    3, the fewest possible
  lower limit: 3

  """

fn with_tool(scene: fn()) {
  scenarios.run(main, autostart: false, files: [("monday", monday)], scene)
}

fn refusal(exit_code: u8, message: Str) -> CommandResult {
  CommandResult { exit_code, stderr: "digout: {message}\n" }
}

test "a job comes from a file or from standard input" with scenarios {
  with_tool(() => {
    expect run_command("monday") == CommandResult { stdout: monday_plan }
    expect run_command("", input: monday) == CommandResult { stdout: monday_plan }
    expect run_command("- --effort 1", input: monday) == CommandResult { stdout: monday_plan }
  })
}

test "bad input exits with 2" with scenarios {
  with_tool(() => {
    expect run_command("tuesday") == refusal(2, "\"tuesday\": no such file or folder")
    expect run_command("", input: "cut: A")
      == refusal(2, "line 1: no earlier line describes plate A")
    expect run_command("monday --effort 0").exit_code == 2

    scenarios.write_file("binary", [0xff])
    expect run_command("binary") == refusal(2, "the job isn't UTF-8 text")
  })
}

test "a job with no plan exits with 1, and prints no lifts" with scenarios {
  with_tool(() => {
    expect run_command("", input: monday.replace("height: 60", "height: 9"))
      == refusal(1, "no plan was found; try a higher --effort, or add an empty stack")
  })
}

test "the report says where the old module is stuck, and doesn't overrate the plan" with scenarios {
  job = """
    height: 60
    overhang: 0
    plate big: 2x2x1
    plate other: 2x2x1
    plate small: 1x1x1
    stack a: big other
    stack b: small
    stack c: small
    cut: big
    """
  with_tool(() => {
    expect run_command("--effort 1", input: job).stdout
      .ends_with("old module:  stuck at cut 1 of 1\nnew plan:    3\nlower limit: 2\n")
  })
}

test "an empty cutting list leaves the yard as it is" with scenarios {
  with_tool(() => {
    result = run_command("", input: monday.replace("cut: deck hull", ""))
    expect result.stdout.starts_with(
      "Lifts\n\nFinal stacks, from the ground up\nstack west: deck rib\n"
    )
    expect result.stdout.contains("new plan:    0, the fewest possible\n")
  })
}

test "a job with no stacks has an empty plan" with scenarios {
  with_tool(() => {
    expect run_command("", input: "height: 1\noverhang: 0").stdout
      .ends_with("old module:  0\nnew plan:    0, the fewest possible\nlower limit: 0\n")
  })
}

test "a plan that fails a check exits with 4, and isn't printed" with scenarios {
  with_tool(() => {
    OldModule.accepts.answer_next(false)
    expect run_command("monday")
      == refusal(4, "internal error: the old module's check refuses the plan")

    // This plan cuts nothing, so it would be the shorter one.
    OldModule.plan.answer_next(:finished([]))
    expect run_command("monday")
      == refusal(4, "internal error: the old module's plan breaks a rule")
  })
}

const readme: [u8] = embed "../README.md"
const example_job: [u8] = embed "../examples/monday.txt"

// Returns the indented block that's between two lines of README.md.
fn readme_block(before: Str, after: Str) -> Text {
  (_, some(rest)) =
    readme.utf8_lossy().cut_text("{before}\n\n") else panic("README.md has no {before}")
  (block, _) = rest.cut_text("\n\n{after}")
  block.lines().map(line => "{line.trim_prefix("    ")}\n").join("")
}

test "README.md shows the example job, and the plan that it gets" with scenarios {
  expect readme_block("That job is:", "and its plan is:").bytes == example_job
  with_tool(() => {
    expect run_command("", input: example_job)
      == CommandResult { stdout: readme_block("and its plan is:", "With no file") }
  })
}

fn position(names: [Text], name: Str) -> Size {
  names.find_where(known => known == name) else panic("the job has no {name}")
}

fn read_lift(named: job_file.NamedJob, number: Int, line: Str) -> Lift {
  [shown_number, name, from, "->", to] = line.words().list() else panic("{line} isn't a lift")
  expect shown_number == "{number}"
  kind = position(named.plate_names, name)
  Lift {
    plate: plate_of_kind(named.job, kind) else panic("the job has no {name}"),
    from: match named.truck_names.find_where(known => known == from) {
      some(truck) => :truck(truck)
      none => :stack(position(named.stack_names, from))
    },
    to: if to == "cutter" { :cutter } else { :stack(position(named.stack_names, to)) },
  }
}

test "a drawn job's printed plan can be followed, and leaves the printed stacks" (seed: u32)
    with scenarios {
  job = tiny_job(seed)
  named = with_names(each(job, trucked(job, seed), just_in_time(job, seed)), seed)
  with_tool(() => {
    result = run_command("--effort 1", input: written(named, seed))
    fewest = fewest_lifts(named.job) else {
      expect result == refusal(1, "no plan was found; try a higher --effort, or add an empty stack")
      return
    }

    expect result.exit_code == 0
    [table, stacks, counts] =
      result.stdout.split_text("\n\n").list() else panic("a report has three parts")
    rows = table.lines()
    lifts = List.filled_by(rows.size - 1, step => read_lift(named, step + 1, rows[step + 1]))
    plan = Plan.checked(named.job, lifts) else panic("the printed lifts break a rule")
    expect lifts.size == fewest and counts.lines()[2].words().get(2)?.trim_suffix(",") == "{fewest}"

    expect counts.lines()[1] == match modeled_plan(named.job) {
      :finished(old_lifts) => "old module:  {old_lifts.size}"
      :stuck(:cut(at)) => "old module:  stuck at cut {at + 1} of {named.job.cuts.size}"
      :stuck(:truck(at)) => "old module:  stuck at truck {named.truck_names[at]}"
    }

    expect stacks.lines().size == plan.final_stacks.size + 1
    for at, stack in plan.final_stacks {
      plates = stack.map(plate => " {named.plate_names[plate.kind]}").join("")
      expect stacks.lines()[at + 1] == "stack {named.stack_names[at]}:{plates}"
    }
  })
}

fn expect_result(job: Str, expected: CommandResult) {
  with_tool(() => { expect run_command("", input: job) == expected })
}

test "a load is put away so that it buries nothing" with scenarios {
  job = """
    height: 45
    overhang: 500
    plate deck: 6000 x 2000 x 12
    plate hull: 6000 x 2000 x 20
    plate keel: 6000 x 2000 x 25
    plate rib: 5500 x 1800 x 10
    stack west: deck
    stack east: hull
    truck mill: rib keel
    cut: rib deck keel hull
    """
  stdout = """
    Lifts
    1  keel  mill  -> east
    2  rib   mill  -> cutter
    3  deck  west  -> cutter
    4  keel  east  -> cutter
    5  hull  east  -> cutter

    Final stacks, from the ground up
    stack west:
    stack east:

    Number of lifts
    old module:  7
    new plan:    5, the fewest possible
    lower limit: 5

    """
  expect_result(job, CommandResult { stdout })
}

test "a delivered plate saves digging for one like it" with scenarios {
  job = """
    height: 52
    overhang: 500
    plate deck: 6000 x 2000 x 12
    plate hull: 6000 x 2000 x 20
    stack west: deck hull hull
    stack east: hull hull
    truck mill: deck
    cut: deck
    """
  stdout = """
    Lifts
    1  deck  mill  -> cutter

    Final stacks, from the ground up
    stack west: deck hull hull
    stack east: hull hull

    Number of lifts
    old module:  2
    new plan:    1, the fewest possible
    lower limit: 1

    """
  expect_result(job, CommandResult { stdout })
}

test "trucks after the last cut are emptied, where the old module is stuck at one" with scenarios {
  job = """
    height: 30
    overhang: 500
    plate keel: 6000 x 2000 x 25
    plate tab: 2500 x 1250 x 8
    plate rib: 5500 x 1800 x 10
    stack west:
    stack east: tab rib
    cut: rib
    truck noon: tab
    truck spare:
    truck late: keel tab
    """
  stdout = """
    Lifts
    1  rib   east  -> cutter
    2  tab   noon  -> east
    3  tab   late  -> east
    4  keel  late  -> west

    Final stacks, from the ground up
    stack west: keel
    stack east: tab tab tab

    Number of lifts
    old module:  stuck at truck late
    new plan:    4, the fewest possible
    lower limit: 4

    """
  expect_result(job, CommandResult { stdout })
}

test "plates are moved while a truck waits" with scenarios {
  job = """
    height: 45
    overhang: 500
    plate deck: 6000 x 2000 x 12
    plate hull: 6000 x 2000 x 20
    plate tab: 2500 x 1250 x 8
    stack west: deck hull
    stack east:
    truck mill: tab
    cut: deck
    """
  stdout = """
    Lifts
    1  hull  west  -> east
    2  tab   mill  -> east
    3  deck  west  -> cutter

    Final stacks, from the ground up
    stack west:
    stack east: hull tab

    Number of lifts
    old module:  stuck at cut 1 of 1
    new plan:    3, the fewest possible
    lower limit: 3

    """
  expect_result(job, CommandResult { stdout })
}

test "a cut can't make room for a truck that came before it" with scenarios {
  job = """
    height: 30
    overhang: 500
    plate hull: 6000 x 2000 x 20
    plate keel: 6000 x 2000 x 25
    stack west: hull
    truck mill: keel
    cut: hull
    """
  expect_result(job, refusal(1, "no plan was found; try a higher --effort, or add an empty stack"))
}

test "a cut makes room for a truck that comes after it" with scenarios {
  job = """
    height: 30
    overhang: 500
    plate hull: 6000 x 2000 x 20
    plate keel: 6000 x 2000 x 25
    stack west: hull
    cut: hull
    truck mill: keel
    cut: keel
    truck friday: hull
    """
  stdout = """
    Lifts
    1  hull  west    -> cutter
    2  keel  mill    -> cutter
    3  hull  friday  -> west

    Final stacks, from the ground up
    stack west: hull

    Number of lifts
    old module:  4
    new plan:    3, the fewest possible
    lower limit: 3

    """
  expect_result(job, CommandResult { stdout })
}

test "a cut whose plate hasn't come yet is refused" with scenarios {
  job = """
    height: 70
    overhang: 500
    plate deck: 6000 x 2000 x 12
    plate hull: 6000 x 2000 x 20
    stack west: deck
    stack east:
    cut: deck
    truck monday: hull
    cut: deck
    truck friday: deck
    """
  expect_result(job, refusal(2, "cut 2 needs deck, but there's none until truck friday comes"))
}

test "a stack can't have a truck's name" with scenarios {
  job = """
    height: 70
    overhang: 500
    plate deck: 6000 x 2000 x 12
    stack west:
    truck north: deck
    stack north:
    cut: deck
    """
  expect_result(job, refusal(2, "line 6: north is the name of both a stack and a truck"))
}

test "a plate that no stack can take goes straight to the cutter" with scenarios {
  job = """
    height: 30
    overhang: 500
    plate deck: 6000 x 2000 x 12
    plate hull: 6000 x 2000 x 20
    plate shell: 12000 x 2500 x 40
    stack west: deck
    stack east: hull
    cut: deck
    truck mill: shell
    cut: shell hull
    """
  stdout = """
    Lifts
    1  deck   west  -> cutter
    2  shell  mill  -> cutter
    3  hull   east  -> cutter

    Final stacks, from the ground up
    stack west:
    stack east:

    Number of lifts
    old module:  stuck at truck mill
    new plan:    3, the fewest possible
    lower limit: 3

    """
  expect_result(job, CommandResult { stdout })
}

test "a plate goes straight, and leaves the room for digging" with scenarios {
  job = """
    height: 45
    overhang: 500
    plate deck: 6000 x 2000 x 12
    plate hull: 6000 x 2000 x 20
    plate keel: 6000 x 2000 x 25
    plate tab: 2500 x 1250 x 8
    stack west: deck hull
    stack east: tab
    truck mill: keel
    cut: keel tab deck
    """
  stdout = """
    Lifts
    1  keel  mill  -> cutter
    2  tab   east  -> cutter
    3  hull  west  -> east
    4  deck  west  -> cutter

    Final stacks, from the ground up
    stack west:
    stack east: hull

    Number of lifts
    old module:  stuck at truck mill
    new plan:    4, the fewest possible
    lower limit: 4

    """
  expect_result(job, CommandResult { stdout })
}

test "a job with no stacks has a plan if every plate goes straight" with scenarios {
  job = """
    height: 45
    overhang: 500
    plate deck: 6000 x 2000 x 12
    plate keel: 6000 x 2000 x 25
    truck monday: keel
    cut: keel
    truck friday: deck
    cut: deck
    """
  stdout = """
    Lifts
    1  keel  monday  -> cutter
    2  deck  friday  -> cutter

    Final stacks, from the ground up

    Number of lifts
    old module:  stuck at truck monday
    new plan:    2, the fewest possible
    lower limit: 2

    """
  expect_result(job, CommandResult { stdout })
}

test "the last plate of two trucks goes straight, and an empty truck doesn't stop it"
    with scenarios {
  job = """
    height: 45
    overhang: 500
    plate deck: 6000 x 2000 x 12
    plate hull: 6000 x 2000 x 20
    plate keel: 6000 x 2000 x 25
    plate rib: 5500 x 1800 x 10
    plate tab: 2500 x 1250 x 8
    stack west: deck
    stack east: tab
    truck early: hull
    truck late: keel rib
    truck spare:
    cut: keel rib hull
    """
  stdout = """
    Lifts
    1  hull  early  -> west
    2  rib   late   -> west
    3  keel  late   -> cutter
    4  rib   west   -> cutter
    5  hull  west   -> cutter

    Final stacks, from the ground up
    stack west: deck
    stack east: tab

    Number of lifts
    old module:  stuck at truck late
    new plan:    5, the fewest possible
    lower limit: 5

    """
  expect_result(job, CommandResult { stdout })
}

test "a truck doesn't wait for a cut so that its plate can go straight" with scenarios {
  job = """
    height: 45
    overhang: 500
    plate hull: 6000 x 2000 x 20
    plate keel: 6000 x 2000 x 25
    plate tab: 2500 x 1250 x 8
    stack west: hull
    stack east: tab
    truck mill: keel
    cut: tab keel
    """
  stdout = """
    Lifts
    1  keel  mill  -> west
    2  tab   east  -> cutter
    3  keel  west  -> cutter

    Final stacks, from the ground up
    stack west: hull
    stack east:

    Number of lifts
    old module:  3
    new plan:    3, the fewest possible
    lower limit: 3

    """
  expect_result(job, CommandResult { stdout })
}

test "a plate can't go straight to a cut that comes before its truck" with scenarios {
  job = """
    height: 45
    overhang: 500
    plate deck: 6000 x 2000 x 12
    plate keel: 6000 x 2000 x 25
    stack west: deck
    cut: keel
    truck mill: keel
    """
  expect_result(job, refusal(2, "cut 1 needs keel, but there's none until truck mill comes"))
}

test "a truck's top plate is stacked if the cut would leave another plate waiting" with scenarios {
  job = """
    height: 45
    overhang: 500
    plate hull: 6000 x 2000 x 20
    plate keel: 6000 x 2000 x 25
    stack west:
    stack east:
    truck mill: hull keel
    cut: keel hull
    """
  stdout = """
    Lifts
    1  keel  mill  -> west
    2  hull  mill  -> east
    3  keel  west  -> cutter
    4  hull  east  -> cutter

    Final stacks, from the ground up
    stack west:
    stack east:

    Number of lifts
    old module:  5
    new plan:    4, the fewest possible
    lower limit: 4

    """
  expect_result(job, CommandResult { stdout })
}

const sorted_yard = """
  height: 60
  overhang: 500
  plate A: 12000 x 2500 x 10
  plate B: 10000 x 2500 x 10
  plate C: 8000 x 2000 x 10
  plate D: 4000 x 2000 x 10
  plate E: 3000 x 1500 x 10
  plate F: 2400 x 1200 x 10
  plate shell: 14000 x 3200 x 40
  """

const sorted_stacks = """
  stack sA: A A A
  stack sB: B B B
  stack sC: C C C
  stack sD: D D D
  stack sE: E E E
  stack sF: F F F
  """

// Each truck but mill brings the same load, and has the same cuts after it. The whole report has to
// be that of keeping like with like.
fn expect_like_with_like(arguments: Str, trucks: Str, count: Int) {
  load = "E E B F A A D C D E A F C B D F C B"
  cuts = "A C B B E C F C E D D B A F F E A D"
  var job = "{sorted_yard}\n{sorted_stacks}\n", rows = List<(Text, Text, Text)>()
  for truck in trucks.words() {
    if truck == "mill" {
      job.add("truck mill: shell\ncut: shell\n")
      rows.push(("shell", "mill", "cutter"))
      continue
    }

    job.add("truck {truck}: {load}\ncut: {cuts}\n")
    for plate in load.words().list().reversed() { rows.push((plate, truck, "s{plate}")) }
    for plate in cuts.words() { rows.push((plate, "s{plate}", "cutter")) }
  }

  (plate_width, origin_width) = if trucks.contains("mill") { (5, 4) } else { (1, 2) }
  var stdout = "Lifts\n"
  for step, (plate, from, to) in rows {
    number = "{step + 1}".pad_start(3)
    stdout.add("{number}  {plate.pad_end(plate_width)}  {from.pad_end(origin_width)}  -> {to}\n")
  }

  stdout.add("""

    Final stacks, from the ground up
    {sorted_stacks}

    Number of lifts
    old module:  stuck at truck t1
    new plan:    {count}, the fewest possible
    lower limit: {count}

    """)
  with_tool(() => {
    expect run_command(arguments, input: job) == CommandResult { stdout }
  })
}

test "a sorted yard gets each plate put on its own stack" with scenarios {
  expect_like_with_like("", "t1 t2 t3 t4 t5", 180)
}

test "a sorted yard gets that plan at the least effort too" with scenarios {
  expect_like_with_like("--effort 1", "t1 t2 t3", 108)
}

test "a sorted yard gets that plan with an oversize plate too" with scenarios {
  expect_like_with_like("", "t1 t2 mill t3", 109)
}

fn new_count(report: Str) -> Int {
  (_, some(rest)) = report.cut_text("new plan:") else panic("there's no plan")
  rest.words().first()?.trim_suffix(",").to_int() else panic("a count is a number")
}

test "one oversize plate doesn't cost a week its plan" with scenarios {
  with_tool(() => {
    result = run_command(each("--effort 1", ""), input: week_with_oversize_plate)
    expect result.exit_code == 0 and result.stdout.contains("old module:  stuck at truck mill\n")
    expect new_count(result.stdout) <= 71
  })
}

test "an oversize plate goes straight once the one on it is stacked" with scenarios {
  job = """
    height: 60
    overhang: 500
    plate deck: 6000 x 2000 x 12
    plate hull: 6000 x 2000 x 20
    plate tab: 2500 x 1250 x 8
    plate shell: 14000 x 3200 x 40
    stack west: deck hull
    stack east: tab
    truck mill: shell deck
    cut: shell deck hull
    """
  stdout = """
    Lifts
    1  deck   mill  -> west
    2  shell  mill  -> cutter
    3  deck   west  -> cutter
    4  hull   west  -> cutter

    Final stacks, from the ground up
    stack west: deck
    stack east: tab

    Number of lifts
    old module:  stuck at truck mill
    new plan:    4, the fewest possible
    lower limit: 4

    """
  expect_result(job, CommandResult { stdout })
}

test "a plate isn't stacked while one like it is cut from a full stack" with scenarios {
  with_tool(() => {
    report = run_command(each("--effort 1", ""), input: week_with_missed_straight_lift).stdout
    expect new_count(report) <= 33 and report.contains("tab  mill  -> cutter\n")
  })
}

test "a plate goes straight, and the full stack of those like it stays as it is" with scenarios {
  job = """
    height: 100
    overhang: 500
    plate hull: 6000 x 2000 x 20
    plate tab: 2000 x 1000 x 50
    stack west: tab tab
    stack east: hull
    truck mill: tab
    cut: tab hull
    """
  stdout = """
    Lifts
    1  tab   mill  -> cutter
    2  hull  east  -> cutter

    Final stacks, from the ground up
    stack west: tab tab
    stack east:

    Number of lifts
    old module:  4
    new plan:    2, the fewest possible
    lower limit: 2

    """
  expect_result(job, CommandResult { stdout })
}

const one_empty_place = """
  height: 100
  overhang: 500
  plate hull: 6000 x 2000 x 20
  plate keel: 6000 x 2000 x 25
  stack west:
  """

test "a plate doesn't go straight ahead of one under it, even if there's no other plan"
    with scenarios {
  job = "{one_empty_place}\ntruck mill: hull keel\ncut: keel hull\n"
  expect_result(job, refusal(1, "no plan was found; try a higher --effort, or add an empty stack"))
}

test "a plate goes straight from the second truck, once the first is empty" with scenarios {
  job = "{one_empty_place}\ntruck mill: keel\ntruck dock: hull\ncut: hull keel\n"
  stdout = """
    Lifts
    1  keel  mill  -> west
    2  hull  dock  -> cutter
    3  keel  west  -> cutter

    Final stacks, from the ground up
    stack west:

    Number of lifts
    old module:  4
    new plan:    3, the fewest possible
    lower limit: 3

    """
  expect_result(job, CommandResult { stdout })
}
