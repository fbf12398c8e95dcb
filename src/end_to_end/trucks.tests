// Putting away what the trucks bring, and when a truck has to be emptied.
import server/scenarios { CommandResult }
import ../main { expect_result, no_plan }

test "a load is put away so that it buries nothing" with scenarios {
  job = """
    height: 45
    overhang: 500
    plate deck: 6000 x 2000 x 12
    plate hull: 6000 x 2000 x 20
    plate keel: 6000 x 2000 x 25
    plate rib: 5500 x 1800 x 10
    stack west: deck
    stack east: hull
    truck mill: rib keel
    cut: rib deck keel hull
    """
  stdout = """
    Lifts
    1  keel  mill  -> east
    2  rib   mill  -> cutter
    3  deck  west  -> cutter
    4  keel  east  -> cutter
    5  hull  east  -> cutter

    Final stacks, from the ground up
    stack west:
    stack east:

    Number of lifts
    old module:  7
    new plan:    5, the fewest possible
    lower limit: 5

    """
  expect_result(job, CommandResult { stdout })
}

test "a delivered plate saves digging for one like it" with scenarios {
  job = """
    height: 52
    overhang: 500
    plate deck: 6000 x 2000 x 12
    plate hull: 6000 x 2000 x 20
    stack west: deck hull hull
    stack east: hull hull
    truck mill: deck
    cut: deck
    """
  stdout = """
    Lifts
    1  deck  mill  -> cutter

    Final stacks, from the ground up
    stack west: deck hull hull
    stack east: hull hull

    Number of lifts
    old module:  2
    new plan:    1, the fewest possible
    lower limit: 1

    """
  expect_result(job, CommandResult { stdout })
}

test "trucks after the last cut are emptied, where the old module is stuck at one" with scenarios {
  job = """
    height: 30
    overhang: 500
    plate keel: 6000 x 2000 x 25
    plate tab: 2500 x 1250 x 8
    plate rib: 5500 x 1800 x 10
    stack west:
    stack east: tab rib
    cut: rib
    truck noon: tab
    truck spare:
    truck late: keel tab
    """
  stdout = """
    Lifts
    1  rib   east  -> cutter
    2  tab   noon  -> east
    3  tab   late  -> east
    4  keel  late  -> west

    Final stacks, from the ground up
    stack west: keel
    stack east: tab tab tab

    Number of lifts
    old module:  stuck at truck late
    new plan:    4, the fewest possible
    lower limit: 4

    """
  expect_result(job, CommandResult { stdout })
}

test "plates are moved while a truck waits" with scenarios {
  job = """
    height: 45
    overhang: 500
    plate deck: 6000 x 2000 x 12
    plate hull: 6000 x 2000 x 20
    plate tab: 2500 x 1250 x 8
    stack west: deck hull
    stack east:
    truck mill: tab
    cut: deck
    """
  stdout = """
    Lifts
    1  hull  west  -> east
    2  tab   mill  -> east
    3  deck  west  -> cutter

    Final stacks, from the ground up
    stack west:
    stack east: hull tab

    Number of lifts
    old module:  stuck at cut 1 of 1
    new plan:    3, the fewest possible
    lower limit: 3

    """
  expect_result(job, CommandResult { stdout })
}

test "a cut can't make room for a truck that came before it" with scenarios {
  job = """
    height: 30
    overhang: 500
    plate hull: 6000 x 2000 x 20
    plate keel: 6000 x 2000 x 25
    stack west: hull
    truck mill: keel
    cut: hull
    """
  expect_result(job, no_plan())
}

test "a cut makes room for a truck that comes after it" with scenarios {
  job = """
    height: 30
    overhang: 500
    plate hull: 6000 x 2000 x 20
    plate keel: 6000 x 2000 x 25
    stack west: hull
    cut: hull
    truck mill: keel
    cut: keel
    truck friday: hull
    """
  stdout = """
    Lifts
    1  hull  west    -> cutter
    2  keel  mill    -> cutter
    3  hull  friday  -> west

    Final stacks, from the ground up
    stack west: hull

    Number of lifts
    old module:  4
    new plan:    3, the fewest possible
    lower limit: 3

    """
  expect_result(job, CommandResult { stdout })
}

test "an empty truck and no cuts leave the yard as it is" with scenarios {
  job = """
    height: 70
    overhang: 500
    plate deck: 6000 x 2000 x 12
    stack west: deck deck
    stack east:
    truck idle:
    """
  stdout = """
    Lifts

    Final stacks, from the ground up
    stack west: deck deck
    stack east:

    Number of lifts
    old module:  0
    new plan:    0, the fewest possible
    lower limit: 0

    """
  expect_result(job, CommandResult { stdout })
}
