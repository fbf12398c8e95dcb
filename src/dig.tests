import random
import ./plan { Plan }
import ./reservations
import ./testing/drawn_jobs { cramped_week, just_in_time, tiny_job, trucked }
import ./testing/letters { in_letters, lettered_job }
import ./yard { Job }

fn started(schedule: Schedule) -> Dig {
  var rng = random.new(1)
  dues = reservations.choose(schedule, 10_000, edit rng) else panic("the job has enough plates")
  Dig.new(schedule, dues)
}

// How far the rule of thumb gets with a job.
data Progress { lifts: List<Lift>, cuts_made: Size, work_left: Int }

fn finished(job: Job) -> Progress {
  schedule = Schedule.with_straight_lifts(job)
  var dig = started(schedule)
  dig.finish()
  Progress { lifts: dig.lifts, cuts_made: dig.cuts_made, work_left: dig.work_left() }
}

fn lifts_for(stacks: Str, cuts: Str, height: Int = 9) -> Text {
  in_letters(finished(lettered_job(stacks, cuts, height)).lifts)
}

test "an obstruction doesn't bury the next plate" {
  expect lifts_for("AC|B|", "AB") == "C:0>2 A:0>cut B:1>cut"
}

test "an obstruction goes on the plate that's due soonest after it" {
  expect lifts_for("AB||D|C", "ABCD").starts_with("B:0>3")
}

test "if it has to bury something, it buries what's due last" {
  expect lifts_for("AD|B|C", "ABC").starts_with("D:0>2")
}

test "a small plate leaves the large stack free for a large one" {
  expect lifts_for("ABc|C|d", "A") == "c:0>2 B:0>1 A:0>cut"
}

test "another stack is cleared if no stack can take the obstruction" {
  expect lifts_for("AB|cc|Cd", "A") == "d:2>1 B:0>2 A:0>cut"
}

test "it stops if it's stuck" {
  expect finished(lettered_job("AB|C", "A", height: 1)).work_left == 1
}

test "whatever it does is legal, even if it stops early" (seed: u32) {
  job = tiny_job(seed)
  dig = finished(job)
  expect Plan.checked(Job { ..job, cuts: job.cuts[..dig.cuts_made] }, dig.lifts) is not none
}

test "a delivered plate doesn't bury one that's needed sooner" {
  expect lifts_for("A|D", "(CB)ABCD") == "B:t0>1 C:t0>1 A:0>cut C:1>0 B:1>cut C:0>cut D:1>cut"
  expect lifts_for("A|D", "(BC)ABCD") == "C:t0>1 B:t0>1 A:0>cut B:1>cut C:1>cut D:1>cut"
}

test "the last plate to be unloaded goes straight to the cutter, if it's needed next" {
  expect lifts_for("A", "(AB)A(C)C") == "B:t0>0 A:t0>cut C:t1>cut"
  expect lifts_for("|", "(BA)AB") == "A:t0>0 B:t0>1 A:0>cut B:1>cut"
}

test "a stack is cleared if none can take a delivered plate" {
  expect lifts_for("cc|Cd", "(B)") == "d:1>0 B:t0>1"
  expect finished(lettered_job("c", "(B)")).work_left == 1
}

test "if it finishes a job with trucks, its plan is legal" (seed: u32) {
  job = each(trucked(tiny_job(seed), seed), just_in_time(tiny_job(seed), seed))
  dig = finished(job)
  expect (Plan.checked(job, dig.lifts) is not none) == (dig.work_left == 0)
}

test "it switches to an identical plate if the reserved one is buried" {
  dues = Dues { on_stacks: [[0], [1, never_due], [never_due]] }
  job = lettered_job("A|BD|B", "AB")
  schedule = Schedule.with_straight_lifts(job)
  var dig = Dig.new(schedule, dues)
  dig.finish()
  expect in_letters(dig.lifts) == "A:0>cut B:2>cut"
}

test "a dig that's rewound is just what it was" (seed: u32) {
  job = cramped_week(seed)
  schedule = Schedule.with_straight_lifts(job)
  var dig = started(schedule)
  for _ in 0..10 {
    if dig.work_left() == 0 { return }
    choice = dig.choices(2).last() else return
    var next = copy dig
    next.finish()
    next.rewind(dig)
    expect next == dig
    if not dig.follow(choice) { return }
  }
}
