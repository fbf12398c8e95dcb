import ./exhaustive { fewest_lifts }
import ./plan { Plan }
import ./samples { in_letters, lettered_job, tiny_job }

fn lifts_for(job: Job, steps: Int = 1_000_000) -> Text {
  in_letters(shortest(job, lower_limit: 0, steps) else return "none")
}

expect lifts_for(lettered_job("AB|C", "")) == ""
expect lifts_for(lettered_job("AB|C", "A", height: 1)) == "none"

test "with no steps to spend, it still follows the rule of thumb" {
  expect lifts_for(lettered_job("AC|B|", "AB"), steps: 0) == "C:0>2 A:0>cut B:1>cut"
}

test "it moves a plate early, before the place for it is covered" {
  expect lifts_for(lettered_job("DAC|BE|F", "ABCDEF")).starts_with("E:1>2 C:0>2")
}

test "it digs for a deeper stand-in if the shallow one can't be reached" {
  expect lifts_for(lettered_job("aB|acc", "a")) == "c:1>0 c:1>0 a:1>cut"
}

test "in a tiny yard it finds a shortest plan, whenever there's one" (seed: u32) {
  job = tiny_job(seed)
  found = shortest(job, lower_limit: 0, 20_000_000)
  expect found?.size == fewest_lifts(job)
  if found is some(lifts) { expect Plan.checked(job, lifts) is not none }
}
