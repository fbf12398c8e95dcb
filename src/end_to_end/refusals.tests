// Jobs that are refused, and what their messages say.
import server/scenarios
import ../main { expect_result, refusal }

test "if nothing is delivered, a shortage names the plate that's described first" with scenarios {
  job = """
    height: 70
    overhang: 500
    plate deck: 6000 x 2000 x 12
    plate hull: 6000 x 2000 x 20
    plate rib: 5500 x 1800 x 10
    stack west: deck hull
    truck idle:
    cut: hull hull deck deck
    """
  expect_result(job, refusal(2, "the cutting list needs more of deck than the 1 in the yard"))
}

test "if anything is delivered, a shortage names the plate that runs out first" with scenarios {
  job = """
    height: 70
    overhang: 500
    plate deck: 6000 x 2000 x 12
    plate hull: 6000 x 2000 x 20
    plate rib: 5500 x 1800 x 10
    stack west: deck hull
    truck mill: rib
    cut: hull hull deck deck
    """
  expect_result(job, refusal(2, "cut 2 needs hull, but there's none left"))
}

test "a plate can't go straight to a cut that comes before its truck" with scenarios {
  job = """
    height: 45
    overhang: 500
    plate deck: 6000 x 2000 x 12
    plate keel: 6000 x 2000 x 25
    stack west: deck
    cut: keel
    truck mill: keel
    """
  expect_result(job, refusal(2, "cut 1 needs keel, but there's none until truck mill comes"))
}

test "a cut whose plate hasn't come yet is refused" with scenarios {
  job = """
    height: 70
    overhang: 500
    plate deck: 6000 x 2000 x 12
    plate hull: 6000 x 2000 x 20
    stack west: deck
    stack east:
    cut: deck
    truck monday: hull
    cut: deck
    truck friday: deck
    """
  expect_result(job, refusal(2, "cut 2 needs deck, but there's none until truck friday comes"))
}

test "a stack can't have a truck's name" with scenarios {
  job = """
    height: 70
    overhang: 500
    plate deck: 6000 x 2000 x 12
    stack west:
    truck north: deck
    stack north:
    cut: deck
    """
  expect_result(job, refusal(2, "line 6: north is the name of both a stack and a truck"))
}

test "a distance with four decimals is refused" with scenarios {
  job = """
    height: 70
    overhang: 500
    plate deck: 6000 x 2000 x 12.7001
    stack west: deck
    cut: deck
    """
  expect_result(
    job,
    refusal(2, "line 3: '12.7001' isn't 0 to 1000000 millimeters, with at most 3 decimals"),
  )
}
