// Digging plates out of a yard that gets no trucks.
import server/scenarios { CommandResult, run_command }
import ../main { expect_result, with_tool }

test "a file with CR LF, comments and decimals is followed to the micron" with scenarios {
  job = """
    # Tuesday, in inch gauges
    height: 31.75   # an inch and a quarter
    overhang: 500

    plate deck: 6000 x 2000 x 12.7
    plate hull: 6000 x 2000 x 19.05
    plate rib: 6000 x 2000 x 19.05
    plate keel: 6000 x 2000 x 19.051
    stack west: hull deck
    stack middle: keel
    stack east: rib   # has just room for the deck
    # cut: keel
    cut: hull
    cut: deck
    """
  stdout = """
    Lifts
    1  deck  west  -> east
    2  hull  west  -> cutter
    3  deck  east  -> cutter

    Final stacks, from the ground up
    stack west:
    stack middle: keel
    stack east: rib

    Number of lifts
    old module:  3
    new plan:    3, the fewest possible
    lower limit: 3

    """
  with_tool(() => {
    scenarios.write_file("tuesday.txt", "{job}\n".replace("\n", "\r\n"))
    expect run_command("tuesday.txt") == CommandResult { stdout }
  })
}

test "a small plate doesn't take the only place for a large one" with scenarios {
  job = """
    height: 100
    overhang: 500
    plate deck: 6000 x 2000 x 12
    plate hull: 6000 x 2000 x 20
    plate keel: 6000 x 2000 x 25
    plate tab: 2500 x 1250 x 8
    plate clip: 2400 x 1200 x 6
    stack west: deck hull tab
    stack middle: keel
    stack east: clip clip
    cut: clip deck
    """
  stdout = """
    Lifts
    1  clip  east  -> cutter
    2  tab   west  -> east
    3  hull  west  -> middle
    4  deck  west  -> cutter

    Final stacks, from the ground up
    stack west:
    stack middle: keel hull
    stack east: clip tab

    Number of lifts
    old module:  stuck at cut 2 of 2
    new plan:    4, the fewest possible
    lower limit: 4

    """
  with_tool(() => {
    expect run_command("- --effort 1", input: job) == CommandResult { stdout }
  })
}

test "a plate may overhang by just the limit, and a stack may start out too high" with scenarios {
  job = """
    height: 50
    overhang: 500
    plate deck: 6000 x 2000 x 12
    plate hull: 6000 x 2000 x 20
    plate keel: 6000 x 2000 x 25
    plate short: 5499 x 2000 x 10
    plate narrow: 6000 x 1499 x 10
    plate rib: 5500 x 1500 x 10
    stack a: keel keel deck hull
    stack b: short rib
    stack c: narrow
    stack d: rib
    cut: deck
    """
  stdout = """
    Lifts
    1  hull  a  -> d
    2  deck  a  -> cutter

    Final stacks, from the ground up
    stack a: keel keel
    stack b: short rib
    stack c: narrow
    stack d: rib hull

    Number of lifts
    old module:  2
    new plan:    2, the fewest possible
    lower limit: 2

    """
  expect_result(job, CommandResult { stdout })
}

test "of two identical plates, it digs for the one that covers a later cut" with scenarios {
  job = """
    height: 40
    overhang: 500
    plate deck: 6000 x 2000 x 12
    plate hull: 6000 x 2000 x 20
    plate keel: 6000 x 2000 x 20
    plate tab: 2500 x 1250 x 8
    stack west: keel deck tab
    stack middle: hull deck tab
    stack east: tab
    cut: deck hull
    """
  stdout = """
    Lifts
    1  tab   middle  -> east
    2  deck  middle  -> cutter
    3  hull  middle  -> cutter

    Final stacks, from the ground up
    stack west: keel deck tab
    stack middle:
    stack east: tab tab

    Number of lifts
    old module:  stuck at cut 2 of 2
    new plan:    3, the fewest possible
    lower limit: 3

    """
  expect_result(job, CommandResult { stdout })
}
