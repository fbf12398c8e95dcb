import ./job_file
import ./plan { Plan }
import ./testing/drawn_jobs { cramped_week, jumbled_job, tiny_job, with_and_without_trucks }
import ./testing/exhaustive { fewest_lifts }
import ./testing/hard_jobs { week_for_stacking }
import ./testing/letters { in_letters, lettered_job }
import ./work { steps_per_effort }
import ./yard { Plate }

fn lifts_for(job: Job, steps: Int = 1_000_000) -> Text {
  in_letters(shortest(job, lower_limit: 0, steps).best else return "none")
}

expect lifts_for(lettered_job("AB|C", "")) == ""
expect lifts_for(lettered_job("AB|C", "A", height: 1)) == "none"

test "with no steps to spend, it still follows the rule of thumb" {
  expect lifts_for(lettered_job("AC|B|", "AB"), steps: 0) == "C:0>2 A:0>cut B:1>cut"
}

test "it moves a plate early, before the place for it is covered" {
  expect lifts_for(lettered_job("DAC|BE|F", "ABCDEF")).starts_with("E:1>2 C:0>2")
}

test "it digs for a deeper stand-in if the shallow one can't be reached" {
  expect lifts_for(lettered_job("aB|acc", "a")) == "c:1>0 c:1>0 a:1>cut"
}

test "it digs while a truck waits, before the load fills the room" {
  expect lifts_for(lettered_job("AB|", "(c)A")) == "B:0>1 c:t0>1 A:0>cut"
}

test "it keeps a stack free for a later truck" {
  expect lifts_for(lettered_job("|A", "(b)(CC)", height: 2)) == "b:t0>1 C:t1>0 C:t1>0"
}

test "it stacks a plate that could go straight, if only cutting one from the yard gives a plan" {
  expect lifts_for(lettered_job("AB|C", "(A)A(ddd)B", height: 3))
    == "A:t0>1 B:0>1 A:0>cut d:t1>0 d:t1>0 d:t1>0 B:1>cut"
}

test "it doesn't mistake a layout for one that it saw before a truck was unloaded" {
  var job = lettered_job("|bAA", "(bB)AbB(BA)BAb")
  job.limits.overhang = 1000
  expect lifts_for(job).ends_with("A:t1>0 B:t1>cut A:1>cut b:1>cut")
}

test "in a tiny yard it finds a shortest plan, whenever there's one" (seed: u32) {
  for job in with_and_without_trucks(tiny_job(seed), seed) {
    found = shortest(job, lower_limit: 0, 20_000_000).best
    expect found?.size == fewest_lifts(job)
    if found is some(lifts) { expect Plan.checked(job, lifts) is not none }
  }
}

fn renumber(edit plates: [Plate], edit count: Int) {
  for edit plate in plates {
    plate.kind = count
    count += 1
  }
}

// Gives every plate a kind of its own, so that each can be followed through the plan.
fn with_plates_told_apart(plan: Plan) -> Plan {
  var job = Job { ..plan.job, cuts: [] }, count = 0
  for edit stack in job.stacks { renumber(edit stack, edit count) }
  job.trucks = plan.job.trucks.map(truck => {
    var renumbered = copy truck
    renumber(edit renumbered.load, edit count)
    renumbered
  })

  var stacks = copy job.stacks, loads = job.trucks.map(truck => truck.load), lifts = List<Lift>()
  for lift in plan.lifts {
    top = match lift.from {
      :stack(from) => stacks[from].pop()
      :truck(truck) => loads[truck].pop()
    }

    plate = top else panic("the plan has been checked")
    if lift.to is :stack(to) { stacks[to].push(plate) } else { job.cuts.push(plate) }
    lifts.push(Lift { ..lift, plate })
  }

  Plan.checked(job, lifts) else panic("these are the same moves")
}

// Returns the lists of lifts, legal or not, in which the plate doesn't stop where `step` puts it.
fn without_stop(lifts: [Lift], step: Size) -> List<List<Lift>> {
  if lifts[step].to is :cutter { return [] }
  (before, rest) = (lifts[..step], lifts[step + 1..])
  next = rest.find_where(lift => lift.plate == lifts[step].plate) else return [before + rest]
  (between, after) = (rest[..next], rest[next + 1..])
  direct = Lift { ..lifts[step], to: rest[next].to }
  if direct.from is :stack(from) and direct.to == :stack(from) { return [before + between + after] }
  if direct.to is :cutter { return [before + between + [direct] + after] }
  [before + between + [direct] + after, before + [direct] + between + after]
}

test "no plate makes a stop that the plan could do without" (seed: u32) {
  for job in with_and_without_trucks(jumbled_job(seed), seed) { expect_no_needless_stop(job) }
}

fn expect_no_needless_stop(job: Job) {
  for few_steps in [0, 200_000] {
    lifts = shortest(job, lower_limit: 0, few_steps).best else continue
    plan = with_plates_told_apart(Plan.checked(job, lifts) else panic("the plan breaks a rule"))
    for step in 0..plan.lifts.size {
      for shorter in without_stop(plan.lifts, step) {
        expect Plan.checked(plan.job, shorter) is none
      }
    }
  }
}

test "more steps never give a longer plan, or lose one" (seed: u32) {
  for job in with_and_without_trucks(jumbled_job(seed), seed) {
    counts = [0, 30_000, 100_000, 300_000, 1_000_000].map(steps => {
      shortest(job, lower_limit: 0, steps).best?.size else Int.max_value()
    })

    expect counts.reversed().is_sorted()
  }
}

// Returns how many lifts the search gets down to with every delivered plate stacked.
fn stacked_count(job: Job, steps: Int) -> Int? {
  var search = Search.new(job, lower_limit: 0, steps)
  _ = search.run(Schedule.all_stacked(job))
  search.findings.count_to_beat()
}

test "with every plate stacked, it finds what it did before plates could go straight" {
  expect stacked_count(lettered_job("|", "(A)A"), 1_000_000) == 2
  expect stacked_count(job_file.parse(week_for_stacking).job, steps_per_effort) == 55
}

test "being allowed to go straight never costs a plan or a lift" (seed: u32) {
  for job in [cramped_week(seed)] + with_and_without_trucks(jumbled_job(seed), seed) {
    for few_steps in [0, 100_000, 1_000_000] {
      stacked = stacked_count(job, few_steps) else continue
      expect shortest(job, lower_limit: 0, few_steps).best is some(lifts) and lifts.size <= stacked
    }
  }
}
