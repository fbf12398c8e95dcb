import ./job_file
import ./testing/drawn_jobs {
  cramped_week, mixed_job, shop_job, sorted_week, tiny_job, trucked, with_and_without_trucks,
  with_oversize,
}
import ./testing/exhaustive { fewest_lifts, has_replaceable_pair }
import ./testing/hard_jobs {
  week_for_stacking, week_longer_at_higher_effort, yard_lost_at_higher_effort,
  yard_with_needless_stops,
}
import ./testing/letters { in_letters, lettered_job }
import ./testing/old_model { modeled_plan }
import ./testing/sorted_model { modeled_like_with_like }
import ./work { steps_per_effort }
import ./yard { Truck }

const steps = 20_000_000

fn lifts_of(old_plan: OldPlan) -> List<Lift> {
  :finished(lifts) = old_plan else panic("the old module finishes this job")
  lifts
}

test "the new plan doesn't bury tomorrow's plate" {
  comparison = compare(lettered_job("AC|B|", "AB"), steps)
  expect in_letters(comparison.plan.lifts) == "C:0>2 A:0>cut B:1>cut"
  expect lifts_of(comparison.old_plan).size == 4 and comparison.lower_limit == 3
}

test "there can be a plan where the old module is stuck" {
  comparison = compare(lettered_job("AB|cc|Cd", "A"), steps)
  expect comparison.old_plan == :stuck(:cut(0)) and comparison.plan.lifts.size == 3
}

test "a tiny job gets a shortest plan, or has none" (seed: u32) {
  for job in with_and_without_trucks(tiny_job(seed), seed) {
    match fewest_lifts(job) {
      some(fewest) => expect compare(job, steps).plan.lifts.size == fewest
      none => expect compare(job, steps) fails NoPlan {}
    }
  }
}

test "over a week of a shop's jobs, the extra lifts are at least halved" {
  var old_extra = 0, new_extra = 0
  for day in 0..5 {
    job = shop_job(u32(day))
    comparison = compare(job, 1_000_000)
    old_extra += lifts_of(comparison.old_plan).size - job.cuts.size
    new_extra += comparison.plan.lifts.size - job.cuts.size
  }

  expect 2 * new_extra <= old_extra
}

test "with trucks too, the extra lifts are at least halved" {
  var old_extra = 0, new_extra = 0
  for day in 0..5 {
    job = trucked(shop_job(u32(day)), u32(day))
    comparison = compare(job, 1_000_000)
    needed = job.cuts.size + job.delivery_count()
    old_extra += lifts_of(comparison.old_plan).size - needed
    new_extra += comparison.plan.lifts.size - (needed - job.straight_count())
  }

  expect 2 * new_extra <= old_extra
}

test "an empty truck changes nothing" (seed: u32) {
  job = tiny_job(seed)
  idle = List.filled_by(job.cuts.size + 1, cuts_before => Truck { load: [], cuts_before })
  with_idle = Job { ..job, trucks: idle }
  plain = compare(job, 200_000) catch NoPlan(_) {
    expect compare(with_idle, 200_000) fails NoPlan {}
    return
  }

  same = compare(with_idle, 200_000)
  expect same.plan.lifts == plain.plan.lifts
  expect same.old_plan == plain.old_plan and same.lower_limit == plain.lower_limit
}

// The search may miss a plan, so these yards are fixed and not drawn anew. In several of them the
// rule of thumb is stuck too, so that only the beam search can find a way.
test "in a shop's yard of mixed sizes, it finds a short plan where the old module is stuck" {
  var times_stuck = 0
  for day in 0..18 {
    (job, known_lifts) = mixed_job(u32(day))
    expect Plan.checked(job, known_lifts) is not none

    comparison = compare(job, 2_000_000)
    expect 2 * comparison.plan.lifts.size <= 3 * comparison.lower_limit
    if comparison.old_plan is :stuck(_) { times_stuck += 1 }
  }

  expect times_stuck == 17
}

test "the old plan is kept if the search finds a longer one, or none" {
  job = lettered_job("A|", "A")
  old_plan = OldModule.plan(job)
  plate = job.cuts[0]
  detour: List<Lift> = [
    Lift { plate, from: :stack(0), to: :stack(1) },
    Lift { plate, from: :stack(1), to: :cutter },
  ]
  proposals = [each(some(detour), none), from_old_module(job, old_plan, first_count: none)]
  expect shortest_of(job, proposals).lifts == lifts_of(old_plan)
}

test "a plate still goes straight to the cutter if the old plan is kept" {
  job = lettered_job("B", "(A)AB")
  proposal = from_old_module(job, OldModule.plan(job), first_count: none)
  expect in_letters(shortest_of(job, [proposal]).lifts) == "A:t0>cut B:0>cut"
}

test "a mistake by either planner, or a refusal by the old check, gives no plan" {
  job = lettered_job("AB|", "A")
  from_beneath: List<Lift> = [Lift { plate: job.cuts[0], from: :stack(0), to: :cutter }]
  expect shortest_of(job, [from_beneath]) fails Bug.illegal_new_plan

  OldModule.plan.answer_next(:finished(from_beneath))
  expect compare(job, steps) fails Bug.illegal_old_plan

  OldModule.accepts.answer_next(false)
  expect compare(job, steps) fails Bug.refused_by_old_module
}

test "in a cramped yard, no plate is set down only to be picked straight up again" {
  lifts = compare(job_file.parse(yard_with_needless_stops).job, steps_per_effort).plan.lifts
  for step in 1..lifts.size {
    if lifts[step - 1].to is :stack(at) { expect lifts[step].from != :stack(at) }
  }
}

test "a yard that has a plan at effort 1 still has one at effort 2" {
  job = job_file.parse(yard_lost_at_higher_effort).job
  at_first = compare(job, steps_per_effort).plan.lifts.size
  expect compare(job, 2 * steps_per_effort).plan.lifts.size <= at_first
}

test "a week that gets its shortest plan at effort 1 gets it at every effort" {
  effort = each(1, 3, 10)
  expect compare(
    job_file.parse(week_longer_at_higher_effort).job,
    effort * steps_per_effort,
  ).plan.lifts.size == 37
}

// A job with no plan counts as longer than any plan.
fn printed_count(job: Job, few_steps: Int) -> Int {
  compare(job, few_steps).plan.lifts.size catch NoPlan(_) { Int.max_value() }
}

test "more effort never lengthens the printed plan, or loses it" (seed: u32) {
  for week in 0..5 {
    job = cramped_week(seed +% u32(week))
    counts = [0, 30_000, 100_000, 300_000, 1_000_000].map(few => printed_count(job, few))
    expect counts.reversed().is_sorted()
  }
}

test "if keeping like with like finishes a job, the printed plan is no longer" (seed: u32) {
  for job in [sorted_week(seed), cramped_week(seed)] {
    lifts = modeled_like_with_like(job) else continue
    expect Plan.checked(job, lifts) is not none
    for few_steps in [0, 100_000] { expect printed_count(job, few_steps) <= lifts.size }
  }
}

test "if the old module's way finishes with straight lifts, the printed plan is no longer" (
  seed: u32,
) {
  for job in [cramped_week(seed), with_oversize(cramped_week(seed), seed)] {
    :finished(lifts) = modeled_plan(job, has_straight_lifts: true) else continue
    expect Plan.checked(job, lifts) is not none
    for few_steps in [0, 100_000] { expect printed_count(job, few_steps) <= lifts.size }
  }
}

// Such a pair is rare, so this draws several weeks for each seed.
test "no printed plan has two lifts that one straight lift could replace" (seed: u32) {
  for week in 0..10 {
    week_seed = (seed *% 10) +% u32(week)
    for job in [cramped_week(week_seed), sorted_week(week_seed)] {
      for few_steps in [0, 100_000] {
        comparison = compare(job, few_steps) catch NoPlan(_) { continue }
        expect not has_replaceable_pair(job, comparison.plan.lifts)
      }
    }
  }
}

test "a week that has a plan with every delivered plate stacked doesn't lose it" {
  job = job_file.parse(week_for_stacking).job
  expect printed_count(job, each(1, 10) * steps_per_effort) <= 55
}
