// Plates that go straight from a truck to the cutter, and those that may not.
import server/scenarios { CommandResult, run_command }
import ../main { expect_result, no_plan, with_tool }
import ../testing/hard_jobs { week_with_missed_straight_lift, week_with_oversize_plate }

test "a plate that no stack can take goes straight to the cutter" with scenarios {
  job = """
    height: 30
    overhang: 500
    plate deck: 6000 x 2000 x 12
    plate hull: 6000 x 2000 x 20
    plate shell: 12000 x 2500 x 40
    stack west: deck
    stack east: hull
    cut: deck
    truck mill: shell
    cut: shell hull
    """
  stdout = """
    Lifts
    1  deck   west  -> cutter
    2  shell  mill  -> cutter
    3  hull   east  -> cutter

    Final stacks, from the ground up
    stack west:
    stack east:

    Number of lifts
    old module:  stuck at truck mill
    new plan:    3, the fewest possible
    lower limit: 3

    """
  expect_result(job, CommandResult { stdout })
}

test "an oversize plate goes straight once the one on it is stacked" with scenarios {
  job = """
    height: 60
    overhang: 500
    plate deck: 6000 x 2000 x 12
    plate hull: 6000 x 2000 x 20
    plate tab: 2500 x 1250 x 8
    plate shell: 14000 x 3200 x 40
    stack west: deck hull
    stack east: tab
    truck mill: shell deck
    cut: shell deck hull
    """
  stdout = """
    Lifts
    1  deck   mill  -> west
    2  shell  mill  -> cutter
    3  deck   west  -> cutter
    4  hull   west  -> cutter

    Final stacks, from the ground up
    stack west: deck
    stack east: tab

    Number of lifts
    old module:  stuck at truck mill
    new plan:    4, the fewest possible
    lower limit: 4

    """
  expect_result(job, CommandResult { stdout })
}

test "a plate goes straight, and leaves the room for digging" with scenarios {
  job = """
    height: 45
    overhang: 500
    plate deck: 6000 x 2000 x 12
    plate hull: 6000 x 2000 x 20
    plate keel: 6000 x 2000 x 25
    plate tab: 2500 x 1250 x 8
    stack west: deck hull
    stack east: tab
    truck mill: keel
    cut: keel tab deck
    """
  stdout = """
    Lifts
    1  keel  mill  -> cutter
    2  tab   east  -> cutter
    3  hull  west  -> east
    4  deck  west  -> cutter

    Final stacks, from the ground up
    stack west:
    stack east: hull

    Number of lifts
    old module:  stuck at truck mill
    new plan:    4, the fewest possible
    lower limit: 4

    """
  expect_result(job, CommandResult { stdout })
}

test "a plate goes straight, and the full stack of those like it stays as it is" with scenarios {
  job = """
    height: 100
    overhang: 500
    plate hull: 6000 x 2000 x 20
    plate tab: 2000 x 1000 x 50
    stack west: tab tab
    stack east: hull
    truck mill: tab
    cut: tab hull
    """
  stdout = """
    Lifts
    1  tab   mill  -> cutter
    2  hull  east  -> cutter

    Final stacks, from the ground up
    stack west: tab tab
    stack east:

    Number of lifts
    old module:  4
    new plan:    2, the fewest possible
    lower limit: 2

    """
  expect_result(job, CommandResult { stdout })
}

test "a job with no stacks has a plan if every plate goes straight" with scenarios {
  job = """
    height: 45
    overhang: 500
    plate deck: 6000 x 2000 x 12
    plate keel: 6000 x 2000 x 25
    truck monday: keel
    cut: keel
    truck friday: deck
    cut: deck
    """
  stdout = """
    Lifts
    1  keel  monday  -> cutter
    2  deck  friday  -> cutter

    Final stacks, from the ground up

    Number of lifts
    old module:  stuck at truck monday
    new plan:    2, the fewest possible
    lower limit: 2

    """
  expect_result(job, CommandResult { stdout })
}

test "the last plate of two trucks goes straight, and an empty truck doesn't stop it"
    with scenarios {
  job = """
    height: 45
    overhang: 500
    plate deck: 6000 x 2000 x 12
    plate hull: 6000 x 2000 x 20
    plate keel: 6000 x 2000 x 25
    plate rib: 5500 x 1800 x 10
    plate tab: 2500 x 1250 x 8
    stack west: deck
    stack east: tab
    truck early: hull
    truck late: keel rib
    truck spare:
    cut: keel rib hull
    """
  stdout = """
    Lifts
    1  hull  early  -> west
    2  rib   late   -> west
    3  keel  late   -> cutter
    4  rib   west   -> cutter
    5  hull  west   -> cutter

    Final stacks, from the ground up
    stack west: deck
    stack east: tab

    Number of lifts
    old module:  stuck at truck late
    new plan:    5, the fewest possible
    lower limit: 5

    """
  expect_result(job, CommandResult { stdout })
}

const one_empty_place = """
  height: 100
  overhang: 500
  plate hull: 6000 x 2000 x 20
  plate keel: 6000 x 2000 x 25
  stack west:
  """

test "a plate goes straight from the second truck, once the first is empty" with scenarios {
  job = "{one_empty_place}\ntruck mill: keel\ntruck dock: hull\ncut: hull keel\n"
  stdout = """
    Lifts
    1  keel  mill  -> west
    2  hull  dock  -> cutter
    3  keel  west  -> cutter

    Final stacks, from the ground up
    stack west:

    Number of lifts
    old module:  4
    new plan:    3, the fewest possible
    lower limit: 3

    """
  expect_result(job, CommandResult { stdout })
}

test "a plate doesn't go straight ahead of one under it, even if there's no other plan"
    with scenarios {
  job = "{one_empty_place}\ntruck mill: hull keel\ncut: keel hull\n"
  expect_result(job, no_plan())
}

test "a truck's top plate is stacked if the cut would leave another plate waiting" with scenarios {
  job = """
    height: 45
    overhang: 500
    plate hull: 6000 x 2000 x 20
    plate keel: 6000 x 2000 x 25
    stack west:
    stack east:
    truck mill: hull keel
    cut: keel hull
    """
  stdout = """
    Lifts
    1  keel  mill  -> west
    2  hull  mill  -> east
    3  keel  west  -> cutter
    4  hull  east  -> cutter

    Final stacks, from the ground up
    stack west:
    stack east:

    Number of lifts
    old module:  5
    new plan:    4, the fewest possible
    lower limit: 4

    """
  expect_result(job, CommandResult { stdout })
}

test "a truck doesn't wait for a cut so that its plate can go straight" with scenarios {
  job = """
    height: 45
    overhang: 500
    plate hull: 6000 x 2000 x 20
    plate keel: 6000 x 2000 x 25
    plate tab: 2500 x 1250 x 8
    stack west: hull
    stack east: tab
    truck mill: keel
    cut: tab keel
    """
  stdout = """
    Lifts
    1  keel  mill  -> west
    2  tab   east  -> cutter
    3  keel  west  -> cutter

    Final stacks, from the ground up
    stack west: hull
    stack east:

    Number of lifts
    old module:  3
    new plan:    3, the fewest possible
    lower limit: 3

    """
  expect_result(job, CommandResult { stdout })
}

fn new_count(report: Str) -> Int {
  (_, some(rest)) = report.cut_text("new plan:") else panic("there's no plan")
  rest.words().first()?.trim_suffix(",").to_int() else panic("a count is a number")
}

test "one oversize plate doesn't cost a week its plan" with scenarios {
  with_tool(() => {
    result = run_command(each("--effort 1", ""), input: week_with_oversize_plate)
    expect result.exit_code == 0 and result.stdout.contains("old module:  stuck at truck mill\n")
    expect new_count(result.stdout) <= 71
  })
}

test "a plate isn't stacked while one like it is cut from a full stack" with scenarios {
  with_tool(() => {
    report = run_command(each("--effort 1", ""), input: week_with_missed_straight_lift).stdout
    expect new_count(report) <= 33 and report.contains("tab  mill  -> cutter\n")
  })
}
