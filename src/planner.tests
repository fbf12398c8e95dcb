import ./job_file
import ./testing/drawn_jobs {
  cramped_week, mixed_job, shop_job, sorted_week, tiny_job, trucked, with_and_without_trucks,
  with_oversize,
}
import ./testing/exhaustive { fewest_lifts, has_replaceable_pair }
import ./testing/hard_jobs { week_for_stacking }
import ./testing/letters { in_letters, lettered_job }
import ./testing/old_model { modeled_plan }
import ./testing/sorted_model { modeled_like_with_like }
import ./yard { Truck }

const steps = 20_000_000

fn lifts_of(old_plan: OldPlan) -> List<Lift> {
  :finished(lifts) = old_plan else panic("the old module finishes this job")
  lifts
}

test "the new plan doesn't bury tomorrow's plate" {
  comparison = compare(lettered_job("AC|B|", "AB"), steps)
  expect in_letters(comparison.plan.lifts) == "C:0>2 A:0>cut B:1>cut"
  expect lifts_of(comparison.old_plan).size == 4 and comparison.lower_limit == 3
}

test "there can be a plan where the old module is stuck" {
  comparison = compare(lettered_job("AB|cc|Cd", "A"), steps)
  expect comparison.old_plan == :stuck(:cut(0)) and comparison.plan.lifts.size == 3
}

test "a tiny job gets a shortest plan, or has none" (seed: u32) {
  for job in with_and_without_trucks(tiny_job(seed), seed) {
    match fewest_lifts(job) {
      some(fewest) => expect compare(job, steps).plan.lifts.size == fewest
      none => expect compare(job, steps) fails NoPlan {}
    }
  }
}

test "over a week of a shop's jobs, the extra lifts are at least halved" {
  var old_extra = 0, new_extra = 0
  for day in 0..5 {
    job = shop_job(u32(day))
    comparison = compare(job, 1_000_000)
    old_extra += lifts_of(comparison.old_plan).size - job.cuts.size
    new_extra += comparison.plan.lifts.size - job.cuts.size
  }

  expect 2 * new_extra <= old_extra
}

test "with trucks too, the extra lifts are at least halved" {
  var old_extra = 0, new_extra = 0
  for day in 0..5 {
    job = trucked(shop_job(u32(day)), u32(day))
    comparison = compare(job, 1_000_000)
    needed = job.cuts.size + job.delivery_count()
    old_extra += lifts_of(comparison.old_plan).size - needed
    new_extra += comparison.plan.lifts.size - (needed - job.straight_count())
  }

  expect 2 * new_extra <= old_extra
}

test "an empty truck changes nothing" (seed: u32) {
  job = tiny_job(seed)
  idle = List.filled_by(job.cuts.size + 1, cuts_before => Truck { load: [], cuts_before })
  with_idle = Job { ..job, trucks: idle }
  plain = compare(job, 200_000) catch NoPlan(_) {
    expect compare(with_idle, 200_000) fails NoPlan {}
    return
  }

  same = compare(with_idle, 200_000)
  expect same.plan.lifts == plain.plan.lifts
  expect same.old_plan == plain.old_plan and same.lower_limit == plain.lower_limit
}

// The search may miss a plan, so these yards are fixed and not drawn anew. In several of them the
// rule of thumb is stuck too, so that only the beam search can find a way.
test "in a shop's yard of mixed sizes, it finds a short plan where the old module is stuck" {
  var times_stuck = 0
  for day in 0..18 {
    (job, known_lifts) = mixed_job(u32(day))
    expect Plan.checked(job, known_lifts) is not none

    comparison = compare(job, 2_000_000)
    expect 2 * comparison.plan.lifts.size <= 3 * comparison.lower_limit
    if comparison.old_plan is :stuck(_) { times_stuck += 1 }
  }

  expect times_stuck == 17
}

test "the old plan is kept if the search finds a longer one, or none" {
  job = lettered_job("A|", "A")
  old_plan = OldModule.plan(job)
  plate = job.cuts[0]
  detour: List<Lift> = [
    Lift { plate, from: :stack(0), to: :stack(1) },
    Lift { plate, from: :stack(1), to: :cutter },
  ]
  found = search.Found { best: each(some(detour), none), first_count: none }
  proposals = [found.best, from_old_module(job, old_plan, found)]
  expect shortest_of(job, proposals).lifts == lifts_of(old_plan)
}

test "a plate still goes straight to the cutter if the old plan is kept" {
  job = lettered_job("B", "(A)AB")
  proposal =
    from_old_module(job, OldModule.plan(job), search.Found { best: none, first_count: none })
  expect in_letters(shortest_of(job, [proposal]).lifts) == "A:t0>cut B:0>cut"
}

test "a mistake by either planner, or a refusal by the old check, gives no plan" {
  job = lettered_job("AB|", "A")
  from_beneath: List<Lift> = [Lift { plate: job.cuts[0], from: :stack(0), to: :cutter }]
  expect shortest_of(job, [from_beneath]) fails Bug.illegal_new_plan

  OldModule.plan.answer_next(:finished(from_beneath))
  expect compare(job, steps) fails Bug.illegal_old_plan

  OldModule.accepts.answer_next(false)
  expect compare(job, steps) fails Bug.refused_by_old_module
}

const cramped_yard = """
  height: 330
  overhang: 500
  plate A: 10936 x 1757 x 9
  plate B: 10076 x 1436 x 11
  plate C: 6004 x 1707 x 19
  plate D: 6615 x 1907 x 11
  plate E: 5137 x 1473 x 17
  plate F: 7690 x 1862 x 8
  plate G: 7122 x 1836 x 10
  plate H: 6064 x 1640 x 14
  plate I: 10836 x 1486 x 12
  plate J: 5920 x 1659 x 17
  plate K: 2983 x 1444 x 6
  plate L: 9856 x 2036 x 12
  plate M: 9648 x 2036 x 19
  plate N: 11416 x 2028 x 7
  plate O: 2566 x 1311 x 12
  plate P: 8364 x 1842 x 17
  stack 1: G E M N K P I L N
  stack 2: I I M I L B K H H
  stack 3: K K J E C A K H D
  stack 4: H E N B E O C O A
  stack 5: D G E L K H P G E
  stack 6: L F M A N F P F K
  stack 7: O J A O O M H K A
  stack 8: A J C M J O E J E
  cut: L E I J E G
  """

test "in a cramped yard, no plate is set down only to be picked straight up again" {
  lifts = compare(job_file.parse(cramped_yard).job, 100_000_000).plan.lifts
  for step in 1..lifts.size {
    if lifts[step - 1].to is :stack(at) { expect lifts[step].from != :stack(at) }
  }
}

const awkward_yard = """
  height: 330
  overhang: 500
  plate A: 4445 x 1642 x 19
  plate B: 4954 x 2103 x 7
  plate C: 9645 x 1376 x 11
  plate D: 9189 x 1277 x 19
  plate E: 7147 x 1779 x 10
  plate F: 4867 x 2399 x 6
  plate G: 11462 x 1426 x 7
  plate H: 3410 x 1741 x 10
  plate I: 8562 x 2225 x 6
  plate J: 9620 x 2176 x 18
  plate K: 10444 x 1436 x 11
  plate L: 11717 x 2062 x 12
  plate M: 5394 x 1689 x 16
  plate N: 6387 x 1565 x 11
  plate O: 3701 x 1306 x 15
  plate P: 10647 x 2464 x 8
  plate Q: 5871 x 2079 x 18
  plate R: 7478 x 2229 x 18
  plate S: 4194 x 2152 x 13
  plate T: 7029 x 1274 x 15
  stack 1: P M I J S P K E I
  stack 2: O Q M M P O C B D
  stack 3: N P I M Q O H K F
  stack 4: B H J S K A C L A
  stack 5: O K T N K K H M O
  stack 6: B L C S F G O Q G
  stack 7: J A F R E L P A H
  stack 8: H Q Q I A J C O C
  stack 9:
  stack 10:
  cut: Q M P O A C S N M Q C K
  """

test "a yard that has a plan at effort 1 still has one at effort 2" {
  job = job_file.parse(awkward_yard).job
  at_first = compare(job, 100_000_000).plan.lifts.size
  expect compare(job, 200_000_000).plan.lifts.size <= at_first
}

const busy_week = """
  height: 200
  overhang: 500
  plate A: 12000 x 2500 x 30
  plate B: 10000 x 2500 x 20
  plate C: 6000 x 2000 x 8
  plate D: 6000 x 2500 x 15
  plate E: 6000 x 2000 x 12
  plate F: 6000 x 2000 x 40
  plate G: 2500 x 1250 x 8
  plate H: 12000 x 2500 x 25
  stack s0: D
  stack s1: C C
  stack s2:
  stack s3:
  stack s4: A E
  truck t1: A H C B D D A D F A E D
  cut: A E
  truck t2: E H B B F
  cut: C A C
  truck t3: A H A E
  truck t4: C G F A D G A A A
  cut: F D B
  """

test "a week that gets its shortest plan at effort 1 gets it at every effort" {
  effort = each(1, 3, 10)
  expect compare(job_file.parse(busy_week).job, effort * 100_000_000).plan.lifts.size == 37
}

// A job with no plan counts as longer than any plan.
fn printed_count(job: Job, few_steps: Int) -> Int {
  compare(job, few_steps).plan.lifts.size catch NoPlan(_) { Int.max_value() }
}

test "more effort never lengthens the printed plan, or loses it" (seed: u32) {
  for week in 0..5 {
    job = cramped_week(seed +% u32(week))
    counts = [0, 30_000, 100_000, 300_000, 1_000_000].map(few => printed_count(job, few))
    expect counts.reversed().is_sorted()
  }
}

test "if keeping like with like finishes a job, the printed plan is no longer" (seed: u32) {
  for job in [sorted_week(seed), cramped_week(seed)] {
    lifts = modeled_like_with_like(job) else continue
    expect Plan.checked(job, lifts) is not none
    for few_steps in [0, 100_000] { expect printed_count(job, few_steps) <= lifts.size }
  }
}

test "if the old module's way finishes with straight lifts, the printed plan is no longer" (
  seed: u32,
) {
  for job in [cramped_week(seed), with_oversize(cramped_week(seed), seed)] {
    :finished(lifts) = modeled_plan(job, has_straight_lifts: true) else continue
    expect Plan.checked(job, lifts) is not none
    for few_steps in [0, 100_000] { expect printed_count(job, few_steps) <= lifts.size }
  }
}

// Such a pair is rare, so this draws several weeks for each seed.
test "no printed plan has two lifts that one straight lift could replace" (seed: u32) {
  for week in 0..10 {
    week_seed = (seed *% 10) +% u32(week)
    for job in [cramped_week(week_seed), sorted_week(week_seed)] {
      for few_steps in [0, 100_000] {
        comparison = compare(job, few_steps) catch NoPlan(_) { continue }
        expect not has_replaceable_pair(job, comparison.plan.lifts)
      }
    }
  }
}

test "a week that has a plan with every delivered plate stacked doesn't lose it" {
  job = job_file.parse(week_for_stacking).job
  expect printed_count(job, each(1, 10) * 100_000_000) <= 55
}
