// These tests call the real C code.
import random
import ./old_model { modeled_plan }
import ./plan { Plan }
import ./samples { crowded_job, in_letters, lettered_job, shop_job, tiny_job }

fn old_plan(job: Job) -> Text {
  match OldModule.plan(job) {
    :finished(lifts) => in_letters(lifts)
    :stuck(cuts_made) => "stuck after {cuts_made}"
  }
}

test "an obstruction goes on the nearest stack, even if that buries the next plate" {
  expect old_plan(lettered_job("AC|B|", "AB")) == "C:0>1 A:0>cut C:1>0 B:1>cut"
}

test "it passes over a stack that's too high or too small" {
  expect old_plan(lettered_job("AB|CC|c|", "A", height: 2)) == "B:0>3 A:0>cut"
}

test "it digs for the least buried of identical plates" {
  expect old_plan(lettered_job("ABB|AC|AD", "A")) == "C:1>0 A:1>cut"
}

test "it gives up if an obstruction has nowhere to go, or a plate is missing" {
  expect old_plan(lettered_job("ABC|c|d", "CA")) == "stuck after 1"

  var job = lettered_job("A", "A")
  job.cuts.push(job.cuts[0])
  expect old_plan(job) == "stuck after 1"
}

test "it makes the same moves as a model of it, or is stuck at the same cut" (seed: u32) {
  for job in [tiny_job(seed), crowded_job(seed), shop_job(seed)] {
    expect OldModule.plan(job) == modeled_plan(job)
  }
}

test "its plans pass the proved check" (seed: u32) {
  job = tiny_job(seed)
  if OldModule.plan(job) is :finished(lifts) { expect Plan.checked(job, lifts) is not none }
}

// The two checks were written separately, so this tests each against the other.
test "its check agrees with the proved one on every single lift" (seed: u32) {
  job = Job { ..tiny_job(seed), cuts: [] }
  for plate in job.stacks.flat_map(stack => stack) {
    for from in 0..=job.stacks.size {
      for to in 0..=job.stacks.size {
        lifts = [Lift { plate, from: :stack(from), to: :stack(to) }]
        expect OldModule.accepts(job, lifts) == (Plan.checked(job, lifts) is not none)
      }
    }
  }
}

test "its check follows the yard from one lift to the next" {
  job = lettered_job("AB", "BA")
  lifts = job.cuts.map(plate => Lift { plate, from: :stack(0), to: :cutter })
  expect OldModule.accepts(job, lifts)
  expect not OldModule.accepts(job, lifts.reversed())
  expect not OldModule.accepts(job, lifts + lifts[1..])
}

test "its check agrees with the proved one after any run of legal lifts" (seed: u32) {
  job = Job { ..crowded_job(seed), cuts: [] }
  var rng = random.new(seed), stacks = copy job.stacks, lifts = List<Lift>()
  for _ in 0..40 {
    from = rng.below(stacks.size)
    plate = stacks[from].last() else continue
    tried = lifts + [Lift { plate, from: :stack(from), to: :stack(rng.below(stacks.size)) }]
    plan = Plan.checked(job, tried)
    expect OldModule.accepts(job, tried) == (plan is not none)
    if plan is some(legal) { (stacks, lifts) = (legal.final_stacks, legal.lifts) }
  }
}
