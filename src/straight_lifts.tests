import random
import ./plan { Plan }
import ./testing/exhaustive { has_replaceable_pair }
import ./testing/letters { in_letters, lettered_job, lettered_plan }
import ./testing/wandering { Odds, wandering_plan }

fn merged(stacks: Str, cuts: Str, moves: Str, height: Int = 9) -> Text {
  job = lettered_job(stacks, cuts, height)
  in_letters(straightened(job, lettered_plan(job, moves)))
}

test "a delivered plate goes straight in place of one from the yard" {
  expect merged("A|", "(A)A", "t1 0c") == "A:t0>cut"
}

test "a later lift takes an identical plate in place of the one that's missing" {
  expect merged("A|A", "(A)A(B)A", "t1 0c t0 1c") == "A:t0>cut B:t1>0 A:1>cut"
  expect merged("A|", "(A)A(B)A", "t1 0c t0 1c") == "A:t0>1 A:0>cut B:t1>0 A:1>cut"
}

test "the yard's plate is still cut if it would be in the way of a later lift" {
  expect merged("BA|", "(A)AB", "t1 0c 0c") == "A:t0>1 A:0>cut B:0>cut"
  expect merged("a|", "(a)a(B)", "t1 0c t0") == "a:t0>1 a:0>cut B:t1>0"
  expect merged("A|", "(A)A(BB)", "t1 0c t0 t0", height: 2) == "A:t0>1 A:0>cut B:t1>0 B:t1>0"
}

test "any one of several identical unloadings or cuts can be left out" {
  expect merged("A||", "(AA)A(B)A", "t1 t2 0c t0 2c") == "A:t0>2 A:t0>cut B:t1>0 A:2>cut"
  expect merged("BA|A|", "(A)AAB", "t2 0c 1c 0c") == "A:t0>cut A:0>cut B:0>cut"
  expect merged("A|BA|", "A(A)AB", "0c t2 1c 1c") == "A:1>cut A:t0>cut B:1>cut"
}

// This yard has so few kinds that identical lifts often come in a row.
fn repetitive_plan(edit rng: random.Rng) -> (Job, List<Lift>) {
  kinds = List.filled_by(rng.between(1, 3), kind => Plate {
    kind,
    length: rng.between(1, 3),
    width: rng.between(1, 3),
    thickness: rng.between(1, 2),
  })

  limits = Limits { height: rng.between(2, 8), overhang: rng.between(0, 2) }
  stacks = List.filled_by(rng.between(1, 4), _ => {
    List.filled_by(rng.between(0, 5), _ => kinds[rng.below(kinds.size)])
  })

  odds = Odds { unloadings: 2, cuts: 2, moves: 1 }
  wandering_plan(Job { limits, stacks, cuts: [] }, kinds, tries: rng.between(2, 40), odds, edit rng)
}

test "any legal plan is still legal, and has no pair left, and only changes if it had one" (
  seed: u32,
) {
  var rng = random.new(seed)
  for _ in 0..100 {
    (job, lifts) = repetitive_plan(edit rng)
    fewer = straightened(job, lifts)
    expect Plan.checked(job, fewer) is not none and not has_replaceable_pair(job, fewer)
    expect (fewer != lifts) == has_replaceable_pair(job, lifts)
  }
}
