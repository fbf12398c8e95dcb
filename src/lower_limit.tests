import random
import ./exhaustive { fewest_lifts }
import ./samples { lettered_job, tiny_job }

fn limit_for(stacks: Str, cuts: Str) -> Int { lifts_needed(lettered_job(stacks, cuts), 1_000_000) }

expect limit_for("AB|C", "") == 0

test "plates that are already in order take one lift each" {
  expect limit_for("CBA|D", "ABCD") == 4
}

test "each obstruction counts once" { expect limit_for("ABCD|E", "ABCDE") == 8 }

test "a spare plate on top saves digging" { expect limit_for("ABB|A", "A") == 1 }

test "digging is counted when every spare plate is buried too" {
  expect limit_for("ABBB|ACC|ADDDD", "A") == 3
  expect limit_for("ABBB|ACC|ADDDD", "AA") == 7
}

test "one dig can serve two cuts" { expect limit_for("ACC|BCC|BADDD", "AB") == 5 }

test "a plate under thousands of others is priced high enough" {
  expect limit_for("A{"B".repeat(3000)}|", "A") == 3001
}

test "hundreds of cuts can compete for the same plates" {
  expect lifts_needed(lettered_job("AB|".repeat(200), "A".repeat(200)), 20_000_000) == 400
}

test "no plan beats the limit, however few steps it gets" (seed: u32) {
  job = tiny_job(seed)
  fewest = fewest_lifts(job) else return
  for steps in [0, 200, 1_000_000] { expect job.cuts.size <= lifts_needed(job, steps) <= fewest }
}

test "no plan beats the limit, whatever the prices" (seed: u32) {
  job = tiny_job(seed)
  fewest = fewest_lifts(job) else return
  horizon = Horizon.new(job, 1000)
  var rng = random.new(seed)
  for _ in 0..50 {
    prices = job.cuts.map(_ => rng.between(-2 * lift_cost, 6 * lift_cost))
    expect job.cuts.size + price_round(job, horizon, prices).0 <= fewest
  }
}
