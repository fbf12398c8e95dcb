// A yard with one stack for each kind of plate gets the plan of keeping like with like.
import server/scenarios { CommandResult, run_command }
import ../main { with_tool }

const sorted_yard = """
  height: 60
  overhang: 500
  plate A: 12000 x 2500 x 10
  plate B: 10000 x 2500 x 10
  plate C: 8000 x 2000 x 10
  plate D: 4000 x 2000 x 10
  plate E: 3000 x 1500 x 10
  plate F: 2400 x 1200 x 10
  plate shell: 14000 x 3200 x 40
  """

const sorted_stacks = """
  stack sA: A A A
  stack sB: B B B
  stack sC: C C C
  stack sD: D D D
  stack sE: E E E
  stack sF: F F F
  """

// Each truck but mill brings the same load, and has the same cuts after it. The whole report has to
// be that of keeping like with like.
fn expect_like_with_like(arguments: Str, trucks: Str, count: Int) {
  load = "E E B F A A D C D E A F C B D F C B"
  cuts = "A C B B E C F C E D D B A F F E A D"
  var job = "{sorted_yard}\n{sorted_stacks}\n", rows = List<(Text, Text, Text)>()
  for truck in trucks.words() {
    if truck == "mill" {
      job.add("truck mill: shell\ncut: shell\n")
      rows.push(("shell", "mill", "cutter"))
      continue
    }

    job.add("truck {truck}: {load}\ncut: {cuts}\n")
    for plate in load.words().list().reversed() { rows.push((plate, truck, "s{plate}")) }
    for plate in cuts.words() { rows.push((plate, "s{plate}", "cutter")) }
  }

  (plate_width, origin_width) = if trucks.contains("mill") { (5, 4) } else { (1, 2) }
  var stdout = "Lifts\n"
  for step, (plate, from, to) in rows {
    number = "{step + 1}".pad_start(3)
    stdout.add("{number}  {plate.pad_end(plate_width)}  {from.pad_end(origin_width)}  -> {to}\n")
  }

  stdout.add("""

    Final stacks, from the ground up
    {sorted_stacks}

    Number of lifts
    old module:  stuck at truck t1
    new plan:    {count}, the fewest possible
    lower limit: {count}

    """)
  with_tool(() => {
    expect run_command(arguments, input: job) == CommandResult { stdout }
  })
}

test "a sorted yard gets each plate put on its own stack" with scenarios {
  expect_like_with_like("", "t1 t2 t3 t4 t5", 180)
}

test "a sorted yard gets that plan at the least effort too" with scenarios {
  expect_like_with_like("--effort 1", "t1 t2 t3", 108)
}

test "a sorted yard gets that plan with an oversize plate too" with scenarios {
  expect_like_with_like("", "t1 t2 mill t3", 109)
}
