import random
import ./testing/drawn_jobs { crowded_job, tiny_job, with_and_without_trucks }
import ./testing/exhaustive { fewest_lifts }
import ./testing/letters { lettered_job }
import ./yard { Truck }

fn limit_for(stacks: Str, cuts: Str) -> Int { lifts_needed(lettered_job(stacks, cuts), 1_000_000) }

expect limit_for("AB|C", "") == 0

test "plates that are already in order take one lift each" {
  expect limit_for("CBA|D", "ABCD") == 4
}

test "each obstruction counts once" { expect limit_for("ABCD|E", "ABCDE") == 8 }

test "a spare plate on top saves digging" { expect limit_for("ABB|A", "A") == 1 }

test "digging is counted when every spare plate is buried too" {
  expect limit_for("ABBB|ACC|ADDDD", "A") == 3
  expect limit_for("ABBB|ACC|ADDDD", "AA") == 7
}

test "one dig can serve two cuts" { expect limit_for("ACC|BCC|BADDD", "AB") == 5 }

test "a plate under thousands of others is priced high enough" {
  expect limit_for("A{"B".repeat(3000)}|", "A") == 3001
}

test "hundreds of cuts can compete for the same plates" {
  expect lifts_needed(lettered_job("AB|".repeat(200), "A".repeat(200)), 20_000_000) == 400
}

test "each delivered plate takes a lift, whether or not it's wanted" {
  expect limit_for("|", "(AB)()(C)") == 3
  expect limit_for("|", "(BA)A") == 3
}

test "a plate that could go straight to the cutter takes one lift in all" {
  expect limit_for("|", "(AB)A") == 2
  expect limit_for("", "(A)A(B)()B") == 2
}

test "a plate that goes straight can't save digging for a later cut too" {
  expect limit_for("BA|", "(A)ABA") == 4
  expect limit_for("BA|", "(A)AB") == 3
}

test "thousands of plates that could go straight don't hide any digging" {
  expect lifts_needed(lettered_job("ABBB|", "{"(A)A".repeat(5000)}A"), 20_000_000) == 5004
}

test "a delivery saves digging only if it comes in time" {
  expect limit_for("ABBB|", "(A)A") == 1
  expect limit_for("ABBB|", "(CA)A") == 3
  expect limit_for("ABBB|", "A(A)") == 5
  expect limit_for("ABBB|", "(C)A") == 5
}

test "a delivered plate saves digging for one cut only" {
  expect limit_for("ABBB|ACCCCC", "(A)AA") == 5
  expect limit_for("ABBB|ACCCCC", "(A)AAA") == 11
  expect limit_for("ABBB|ACCCCC", "(DA)AA") == 7
  expect limit_for("ABBB|ACCCCC", "(DA)AAA") == 13
}

test "a load of identical plates doesn't hide the digging for another" {
  load = "A".repeat(100)
  expect limit_for("BCCC|", "({load}){load}B") == 203
}

test "digging is counted when a large load is one plate short" {
  load = "A".repeat(100)
  expect limit_for("A{"B".repeat(14)}|", "({load}){load}A") == 214
}

test "a truck that comes too late to help adds just its plates to the limit" (seed: u32) {
  job = crowded_job(seed)
  late = Job { ..job, trucks: [Truck { load: job.cuts, cuts_before: job.cuts.size }] }
  steps = work.steps_per_effort
  expect lifts_needed(late, steps) == lifts_needed(job, steps) + job.cuts.size
}

test "no plan beats the limit, however few steps it gets" (seed: u32) {
  for job in with_and_without_trucks(tiny_job(seed), seed) {
    fewest = fewest_lifts(job) else continue
    at_least = job.cuts.size + job.delivery_count() - job.straight_count()
    for steps in [0, 200, 1_000_000] { expect at_least <= lifts_needed(job, steps) <= fewest }
  }
}

test "no plan beats the limit, whatever the prices" (seed: u32) {
  for job in with_and_without_trucks(tiny_job(seed), seed) {
    fewest = fewest_lifts(job) else continue
    horizon = Horizon.new(job, 1000)
    var rng = random.new(seed)
    for _ in 0..50 {
      prices = job.cuts.map(_ => rng.between(-2 * lift_cost, 6 * lift_cost))
      expect job.cuts.size + price_round(job, horizon, prices).0 <= fewest
    }
  }
}
