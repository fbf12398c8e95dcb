// A list of lifts that has been checked against the rules. Planners only propose lifts, and nothing
// outside this module can make a Plan without the check.
import ./yard { Job, Lift, Limits, Plate }

pub type Plan {
  pub readonly job: Job,
  pub readonly lifts: List<Lift>,
  pub readonly final_stacks: List<List<Plate>>,
}
  // Every lift takes a top plate, and sets it down within the limits.
  claim are_safe(@job, @lifts)

  // The cutter gets the whole cutting list, in order, and nothing else.
  claim sent_to_cutter(@lifts) == @job.cuts

  // The final stacks are what the lifts leave.
  claim @final_stacks.size == @job.stacks.size
  claim every at, stack in @final_stacks { stack == stack_after(@job, @lifts, at) }

  // Every plate that isn't cut is still in the yard, and no plate appears from nowhere.
  claim every plate: Plate {
    stock(@final_stacks, plate) + @job.cuts.count_of(plate) == stock(@job.stacks, plate)
  }

pub spec fn stack_after(job: Job, lifts: [Lift], at: Int) -> [Plate] {
  last = lifts.last() else return job.stacks.get(at) else []
  stack = stack_after(job, lifts[..lifts.size - 1], at)
  if last.from == at { return stack[..max(stack.size - 1, 0)] }
  if last.to is :stack(to) and to == at { stack + [last.plate] } else { stack }
}

pub spec fn sent_to_cutter(lifts: [Lift]) -> [Plate] {
  claim result.size <= lifts.size

  last = lifts.last() else return []
  sent_to_cutter(lifts[..lifts.size - 1]) + if last.to is :cutter { [last.plate] } else { [] }
}

spec fn stock(stacks: [List<Plate>], plate: Plate) -> Int {
  stacks.sum(stack => stack.count_of(plate))
}

spec fn fits(limits: Limits, plate: Plate, stack: [Plate]) -> Bool {
  stack.sum(below => below.thickness) + plate.thickness <= limits.height and every below in stack {
    plate.length <= below.length + limits.overhang and plate.width <= below.width + limits.overhang
  }
}

spec fn is_safe(job: Job, earlier: [Lift], lift: Lift) -> Bool {
  lift.from < job.stacks.size
    and stack_after(job, earlier, lift.from).last() == lift.plate
    and if lift.to is :stack(to) {
      to < job.stacks.size
        and to != lift.from
        and fits(job.limits, lift.plate, stack_after(job, earlier, to))
    }
}

pub spec fn are_safe(job: Job, lifts: [Lift]) -> Bool {
  every step in 0..lifts.size { is_safe(job, lifts[..step], lifts[step]) }
}

pub spec fn is_legal(job: Job, lifts: [Lift]) -> Bool {
  are_safe(job, lifts) and sent_to_cutter(lifts) == job.cuts
}

// Every legal plan for the job takes at least `count` lifts.
pub spec fn no_plan_beats(job: Job, count: Int) -> Bool {
  every lifts: List<Lift> {
    if is_legal(job, lifts) { lifts.size >= count }
  }
}

// Carries out the lifts on a copy of the yard. Returns none if they break a rule.
pub fn Plan.checked(job: Job, lifts: [Lift]) -> Plan? {
  claim (result is not none) == is_legal(job, lifts)
  claim if result is some(plan) { plan.job == job and plan.lifts == lifts }

  var stacks = copy job.stacks, cut = List<Plate>()
  for step, lift in lifts {
    invariant are_safe(job, lifts[..step]) and cut == sent_to_cutter(lifts[..step])
    invariant every at, stack in stacks { stack == stack_after(job, lifts[..step], at) }
    invariant every plate: Plate {
      stock(stacks, plate) + cut.count_of(plate) == stock(job.stacks, plate)
    }

    if lift.from >= stacks.size or stacks[lift.from].pop() != lift.plate { return none }
    match lift.to {
      :cutter => cut.push(lift.plate)
      :stack(to) => {
        if to >= stacks.size or to == lift.from { return none }
        if not job.limits.allow(lift.plate, stacks[to]) { return none }
        stacks[to].push(lift.plate)
      }
    }
  }

  if cut != job.cuts { return none }
  Plan { job, lifts, final_stacks: stacks }
}

spec fn is_within_limits(limits: Limits, stack: [Plate]) -> Bool {
  stack.sum(plate => plate.thickness) <= limits.height and every upper in 0..stack.size {
    every lower in 0..upper {
      stack[upper].length - stack[lower].length <= limits.overhang
        and stack[upper].width - stack[lower].width <= limits.overhang
    }
  }
}

// A stack that starts within the limits is within them at every moment of a plan.
pub proof fn stays_within_limits(plan: Plan, at: Size, step: Size) {
  require at < plan.job.stacks.size, step <= plan.lifts.size
  require is_within_limits(plan.job.limits, plan.job.stacks[at])
  claim is_within_limits(plan.job.limits, stack_after(plan.job, plan.lifts[..step], at))

  if step > 0 { stays_within_limits(plan, at, step - 1) }
}
