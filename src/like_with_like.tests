import ./testing/drawn_jobs { sorted_week, tiny_job, with_and_without_trucks }
import ./testing/letters { in_letters, lettered_job }
import ./testing/sorted_model { modeled_like_with_like }

fn planned(stacks: Str, cuts: Str, height: Int = 9) -> Text {
  in_letters(lifts_for(lettered_job(stacks, cuts, height)) else return "stuck")
}

test "a delivered plate goes on the first stack like it that has room, and else on an empty place" {
  expect planned("|B|AA|A|A", "(AAA)", height: 2) == "A:t0>3 A:t0>4 A:t0>0"
  expect planned("B|cA", "(A)") == "stuck"
}

test "a cut comes from the first stack with its plate on top, and nothing is dug for" {
  expect planned("AB|A|A", "ABA") == "A:1>cut B:0>cut A:0>cut"
  expect planned("AB|", "A") == "stuck"
}

test "only the last plate to be unloaded goes straight to the cutter" {
  expect planned("A|", "(A)(AB)()A") == "A:t0>0 B:t1>1 A:t1>cut"
  expect planned("A|", "(BA)A") == "A:t0>0 B:t0>1 A:0>cut"
}

test "it makes the same lifts as a model of it, or is stuck too" (seed: u32) {
  for job in with_and_without_trucks(tiny_job(seed), seed) + [sorted_week(seed)] {
    expect lifts_for(job) == modeled_like_with_like(job)
  }
}
