// These tests call the real C code.
import random
import ./plan { Plan }
import ./testing/drawn_jobs {
  cramped_week, crowded_job, shop_job, tiny_job, trucked, with_and_without_trucks, with_oversize,
}
import ./testing/letters { in_letters, lettered_job }
import ./testing/old_model { modeled_plan }

fn old_plan(job: Job) -> Text { shown(OldModule.plan(job)) }

fn shown(planned: OldPlan) -> Text {
  match planned {
    :finished(lifts) => in_letters(lifts)
    :stuck(:cut(cuts_made)) => "stuck after {cuts_made}"
    :stuck(:truck(at)) => "stuck at truck {at}"
  }
}

test "an obstruction goes on the nearest stack, even if that buries the next plate" {
  expect old_plan(lettered_job("AC|B|", "AB")) == "C:0>1 A:0>cut C:1>0 B:1>cut"
}

test "it passes over a stack that's too high or too small" {
  expect old_plan(lettered_job("AB|CC|c|", "A", height: 2)) == "B:0>3 A:0>cut"
}

test "it digs for the least buried of identical plates" {
  expect old_plan(lettered_job("ABB|AC|AD", "A")) == "C:1>0 A:1>cut"
}

test "it gives up if an obstruction has nowhere to go, or a plate is missing" {
  expect old_plan(lettered_job("ABC|c|d", "CA")) == "stuck after 1"

  var job = lettered_job("A", "A")
  job.cuts.push(job.cuts[0])
  expect old_plan(job) == "stuck after 1"
}

test "a delivered plate goes on the first stack that can take it" {
  expect old_plan(lettered_job("c|AA|A|", "(bB)", height: 2)) == "B:t0>2 b:t0>0"
  expect old_plan(lettered_job("AB|", "B(C)A(D)")) == "B:0>cut C:t0>0 C:0>1 A:0>cut D:t1>0"
}

test "it neither digs in a truck that hasn't come, nor sets a plate on one" {
  expect old_plan(lettered_job("AB|", "A(A)")) == "B:0>1 A:0>cut A:t0>0"
  expect old_plan(lettered_job("AB", "()A")) == "stuck after 0"
}

test "it gives up at a truck whose plate has nowhere to go" {
  expect old_plan(lettered_job("aB", "B()(b)(C)")) == "stuck at truck 2"
}

test "it makes the same moves as a model of it, or is stuck at the same cut or truck" (seed: u32) {
  for job in [tiny_job(seed), crowded_job(seed), shop_job(seed)] {
    expect OldModule.plan(job) == modeled_plan(job)

    with_trucks = trucked(job, seed)
    expect OldModule.plan(with_trucks) == modeled_plan(with_trucks)
  }
}

test "its plans pass the proved check" (seed: u32) {
  for job in with_and_without_trucks(tiny_job(seed), seed) {
    :finished(lifts) = OldModule.plan(job) else continue
    expect Plan.checked(job, lifts) is not none and OldModule.accepts(job, lifts)
  }
}

// The two checks were written separately, so this tests each against the other.
test "its check agrees with the proved one on every single lift" (seed: u32) {
  job = Job { ..tiny_job(seed), cuts: [] }
  for plate in job.stacks.flat_map(stack => stack) {
    for from in 0..=job.stacks.size {
      for to in 0..=job.stacks.size {
        lifts = [Lift { plate, from: :stack(from), to: :stack(to) }]
        expect OldModule.accepts(job, lifts) == (Plan.checked(job, lifts) is not none)
      }
    }
  }
}

test "its check takes a truck's top plate to a stack that can take it, and no truck for a stack" {
  job = lettered_job("A|a", "(CB)()")
  [under, top] = job.trucks[0].load else panic("the truck has two plates")
  unloading = Lift { plate: top, from: :truck(0), to: :stack(0) }
  expect OldModule.accepts(job, [unloading])
  expect not OldModule.accepts(job, [Lift { ..unloading, plate: under }])
  expect not OldModule.accepts(job, [Lift { ..unloading, to: :stack(each(1, 2, 3)) }])
  expect not OldModule.accepts(job, [Lift { ..unloading, from: each(:stack(2), :truck(2)) }])
}

test "it stacks a plate that could go straight to the cutter, though its check allows both" {
  job = lettered_job("", "(AB)A")
  expect old_plan(lettered_job("", "(A)A")) == "A:t0>0 A:0>cut"

  [under, top] = job.trucks[0].load else panic("the truck has two plates")
  straight = Lift { plate: under, from: :truck(0), to: :cutter }
  expect OldModule.accepts(job, [Lift { plate: top, from: :truck(0), to: :stack(0) }, straight])
  expect not OldModule.accepts(job, [straight])
}

test "its check follows the yard from one lift to the next" {
  job = lettered_job("AB", "BA")
  lifts = job.cuts.map(plate => Lift { plate, from: :stack(0), to: :cutter })
  expect OldModule.accepts(job, lifts)
  expect not OldModule.accepts(job, lifts.reversed())
  expect not OldModule.accepts(job, lifts + lifts[1..])
}

test "its check agrees with the proved one after any run of legal lifts" (seed: u32) {
  job = Job { ..crowded_job(seed), cuts: [] }
  var rng = random.new(seed), stacks = copy job.stacks, lifts = List<Lift>()
  for _ in 0..40 {
    from = rng.below(stacks.size)
    plate = stacks[from].last() else continue
    tried = lifts + [Lift { plate, from: :stack(from), to: :stack(rng.below(stacks.size)) }]
    plan = Plan.checked(job, tried)
    expect OldModule.accepts(job, tried) == (plan is not none)
    if plan is some(legal) { (stacks, lifts) = (legal.final_stacks, legal.lifts) }
  }
}

fn with_straight_lifts(job: Job) -> OldPlan {
  OldModule.plan_with_straight_lifts(job, job.straight_trucks())
}

test "with straight lifts, a plate only goes straight if no stack can take it, and it may" {
  expect shown(with_straight_lifts(lettered_job("a", "(Bc)()Bc"))) == "c:t0>0 B:t0>cut c:0>cut"
  expect shown(with_straight_lifts(lettered_job("A", "(B)B"))) == "B:t0>0 B:0>cut"
  expect shown(with_straight_lifts(lettered_job("a", each("(BB)BB", "(B)(B)BB", "(B)aB", "(B)"))))
    == "stuck at truck 0"
}

test "with straight lifts, it makes the same moves as the model too" (seed: u32) {
  oversize = with_oversize(cramped_week(seed), seed)
  for job in with_and_without_trucks(tiny_job(seed), seed) + [oversize] {
    expect with_straight_lifts(job) == modeled_plan(job, has_straight_lifts: true)
  }
}
