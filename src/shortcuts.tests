import random
import ./plan { Plan }
import ./testing/drawn_jobs { jumbled_job }
import ./testing/letters { in_letters, lettered_job, lettered_plan }
import ./testing/wandering { Odds, wandering_plan }

fn without_stops(stacks: Str, cuts: Str, moves: Str, height: Int = 9) -> Text {
  job = lettered_job(stacks, cuts, height)
  in_letters(shortened(Schedule.with_straight_lifts(job), lettered_plan(job, moves)))
}

test "a plate stays where it is if nothing needs it to move" {
  expect without_stops("A|B|", "A", each("12 0c", "12 21 0c", "02 2c")) == "A:0>cut"
}

test "a plate goes straight to its next place" {
  expect without_stops("AB|C|", "AC", "01 0c 12 1c") == "B:0>2 A:0>cut C:1>cut"
}

test "a plate still makes way for one that's too large to lie on it" {
  expect without_stops("AB|c|D", "A", "12 01 0c") == "c:1>2 B:0>1 A:0>cut"
}

test "a plate still makes way if the stack would be too high with it" {
  expect without_stops("AB|CC|D", "A", "12 01 0c", height: 2) == "C:1>2 B:0>1 A:0>cut"
}

test "a delivered plate goes straight to its last stack" {
  expect without_stops("A|", "(B)AB", "t0 01 0c 1c") == "B:t0>1 A:0>cut B:1>cut"
}

test "a delivered plate goes straight to the cutter, but not ahead of another plate" {
  expect without_stops("|", "(B)B", "t0 01 1c") == "B:t0>cut"
  expect without_stops("|", "(AB)B", "t0 t1 0c") == "B:t0>0 A:t0>1 B:0>cut"
}

test "a delivered plate keeps one stop if every plate is to be stacked" {
  job = lettered_job("|", "(B)B")
  lifts = shortened(Schedule.all_stacked(job), lettered_plan(job, "t0 01 1c"))
  expect in_letters(lifts) == "B:t0>1 B:1>cut"
}

test "a delivered plate waits on its truck while room is made, but not for a cut or another plate" {
  expect without_stops("c|A|", "(B)A", "t1 02 10 1c") == "c:0>2 B:t0>0 A:1>cut"
  expect without_stops("c|A", "(B)cA", "t1 0c 10 1c") == "B:t0>1 c:0>cut B:1>0 A:1>cut"
  expect without_stops("c|A|", "(dB)A", "t1 t2 02 10 1c") == "B:t0>1 d:t0>2 c:0>2 B:1>0 A:1>cut"
}

test "any legal plan is still legal without its stops" (seed: u32) {
  job = jumbled_job(seed)
  var rng = random.new(seed)
  without_trucks = Odds { cuts: 1, moves: 19 }
  odds = each(without_trucks, Odds { unloadings: 3, straight_lifts: 1, cuts: 1, moves: 19 })
  (wandered, lifts) = wandering_plan(job, job.stacks.flatten(), tries: 400, odds, edit rng)
  schedule = Schedule.with_straight_lifts(wandered)
  expect Plan.checked(wandered, shortened(schedule, lifts)) is not none
}
