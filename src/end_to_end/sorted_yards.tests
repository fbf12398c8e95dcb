// A yard with one stack for each kind of plate gets the plan of keeping like with like.
import server/scenarios { CommandResult, run_command }
import ../main { with_tool }

const sorted_yard = """
  height: 60
  overhang: 500
  plate A: 12000 x 2500 x 10
  plate B: 10000 x 2500 x 10
  plate C: 8000 x 2000 x 10
  plate D: 4000 x 2000 x 10
  plate E: 3000 x 1500 x 10
  plate F: 2400 x 1200 x 10
  plate shell: 14000 x 3200 x 40
  """

const sorted_stacks = """
  stack sA: A A A
  stack sB: B B B
  stack sC: C C C
  stack sD: D D D
  stack sE: E E E
  stack sF: F F F
  """

// A truck and the cuts after it, as lines of a job, and the lifts that keeping like with like
// makes.
data Visit { lines: Text, rows: List<Row> }
data Row { plate: Text, from: Text, to: Text }

// Every plate goes on its own stack, and is cut from there.
fn mixed_load(truck: Str) -> Visit {
  load = "E E B F A A D C D E A F C B D F C B"
  cuts = "A C B B E C F C E D D B A F F E A D"
  Visit {
    lines: "truck {truck}: {load}\ncut: {cuts}\n",
    rows: load.words().list().reversed().map(plate => Row { plate, from: truck, to: "s{plate}" })
      + cuts.words().map(plate => Row { plate, from: "s{plate}", to: "cutter" }),
  }
}

// No stack can take this plate, so it goes straight to the cutter.
fn oversize_load(truck: Str) -> Visit {
  Visit {
    lines: "truck {truck}: shell\ncut: shell\n",
    rows: [Row { plate: "shell", from: truck, to: "cutter" }],
  }
}

// Makes each column as wide as its widest entry.
fn lined_up(rows: [Row]) -> Text {
  number_width = "{rows.size}".size
  plate_width = rows.map(row => row.plate.size).max() else 0
  origin_width = rows.map(row => row.from.size).max() else 0
  var text = ""
  for step, row in rows {
    number = "{step + 1}".pad_start(number_width)
    text.add("{number}  {row.plate.pad_end(plate_width)}  ")
    text.add("{row.from.pad_end(origin_width)}  -> {row.to}\n")
  }

  text
}

// The whole report has to be that of keeping like with like.
fn expect_like_with_like(arguments: Str, visits: [Visit], count: Int) {
  job = "{sorted_yard}\n{sorted_stacks}\n{visits.map(visit => visit.lines).join("")}"
  stdout = """
    Lifts
    {lined_up(visits.flat_map(visit => visit.rows))}
    Final stacks, from the ground up
    {sorted_stacks}

    Number of lifts
    old module:  stuck at truck t1
    new plan:    {count}, the fewest possible
    lower limit: {count}

    """
  with_tool(() => {
    expect run_command(arguments, input: job) == CommandResult { stdout }
  })
}

test "a sorted yard gets each plate put on its own stack" with scenarios {
  expect_like_with_like("", "t1 t2 t3 t4 t5".words().map(truck => mixed_load(truck)), 180)
}

test "a sorted yard gets that plan at the least effort too" with scenarios {
  expect_like_with_like("--effort 1", "t1 t2 t3".words().map(truck => mixed_load(truck)), 108)
}

test "a sorted yard gets that plan with an oversize plate too" with scenarios {
  visits = [mixed_load("t1"), mixed_load("t2"), oversize_load("mill"), mixed_load("t3")]
  expect_like_with_like("", visits, 109)
}
