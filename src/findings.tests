import ./testing/letters { in_letters, lettered_job, lettered_plan }

// Adds the plans in turn, ten steps apart.
fn after_finding(plans: [Str]) -> Findings {
  job = lettered_job("BA||", "(A)AB")
  var findings = Findings.new()
  for at, moves in plans { findings.add(job, lettered_plan(job, moves), 10 * (at + 1)) }
  findings
}

test "the count to beat is the latest plan's, even if an earlier one is as short once straightened" {
  findings = after_finding(["02 t1 1c 0c", "t1 0c 0c"])
  expect in_letters(findings.best else []) == "A:0>2 A:t0>cut B:0>cut"
  expect findings.count_to_beat() == 3
  expect after_finding(["02 t1 1c 0c"]).count_to_beat() == 4
}

test "a count is reached by the first plan that's short enough once straightened" {
  findings = after_finding(["t1 0c 02 21 1c", "02 t1 1c 0c", "t1 0c 0c"])
  expect [2, 3, 5].map(count => findings.steps_to_reach(count)) == [none, 20, 10]
}
