// A list of lifts that has been checked against the rules. Planners only propose lifts, and nothing
// outside this module can make a Plan without the check.
import ./yard { Job, Lift, Limits, Plate, last_unloaded }

pub type Plan {
  pub readonly job: Job,
  pub readonly lifts: List<Lift>,
  pub readonly final_stacks: List<List<Plate>>,
}
  // Every lift takes a top plate in its turn, and sets it down within the limits.
  claim are_safe(@job, @lifts)

  // The cutter gets the whole cutting list, in order, and nothing else.
  claim sent_to_cutter(@lifts) == @job.cuts

  // Every truck is emptied.
  claim are_emptied(@job, @lifts, @job.trucks.size)

  // The final stacks are what the lifts leave.
  claim @final_stacks.size == @job.stacks.size
  claim every at, stack in @final_stacks { stack == stack_after(@job, @lifts, at) }

  // Every plate that isn't cut ends up in the yard, and no plate appears from nowhere.
  claim every plate: Plate {
    stock(@final_stacks, plate) + @job.cuts.count_of(plate) == supply(@job, plate)
  }

pub spec fn stack_after(job: Job, lifts: [Lift], at: Int) -> [Plate] {
  last = lifts.last() else return job.stacks.get(at) else []
  stack = stack_after(job, lifts[..lifts.size - 1], at)
  if last.from is :stack(from) and from == at { return stack[..max(stack.size - 1, 0)] }
  if last.to is :stack(to) and to == at { stack + [last.plate] } else { stack }
}

pub spec fn load_after(job: Job, lifts: [Lift], truck: Int) -> [Plate] {
  last = lifts.last() else return if job.trucks.get(truck) is some(full) { full.load } else { [] }
  load = load_after(job, lifts[..lifts.size - 1], truck)
  if last.from is :truck(from) and from == truck { load[..max(load.size - 1, 0)] } else { load }
}

// The first `count` trucks are empty.
pub spec fn are_emptied(job: Job, lifts: [Lift], count: Int) -> Bool {
  every truck in 0..count { load_after(job, lifts, truck).size == 0 }
}

pub spec fn sent_to_cutter(lifts: [Lift]) -> [Plate] {
  claim result.size <= lifts.size

  last = lifts.last() else return []
  sent_to_cutter(lifts[..lifts.size - 1]) + if last.to is :cutter { [last.plate] } else { [] }
}

spec fn stock(stacks: [List<Plate>], plate: Plate) -> Int {
  stacks.sum(stack => stack.count_of(plate))
}

spec fn supply(job: Job, plate: Plate) -> Int {
  stock(job.stacks, plate) + stock(job.trucks.map(truck => truck.load), plate)
}

spec fn fits(limits: Limits, plate: Plate, stack: [Plate]) -> Bool {
  stack.sum(below => below.thickness) + plate.thickness <= limits.height and every below in stack {
    plate.length <= below.length + limits.overhang and plate.width <= below.width + limits.overhang
  }
}

spec fn may_pick_up(job: Job, earlier: [Lift], lift: Lift) -> Bool {
  match lift.from {
    :stack(from) => from < job.stacks.size and stack_after(job, earlier, from).last() == lift.plate
    :truck(truck) => truck < job.trucks.size
      and load_after(job, earlier, truck).last() == lift.plate
      and sent_to_cutter(earlier).size >= job.trucks[truck].cuts_before
      and are_emptied(job, earlier, truck)
  }
}

spec fn may_put_down(job: Job, earlier: [Lift], lift: Lift) -> Bool {
  match lift.to {
    :stack(to) => to < job.stacks.size
      and lift.from != :stack(to)
      and fits(job.limits, lift.plate, stack_after(job, earlier, to))
    // Nothing is left on any truck that has come, once this plate has been picked up.
    :cutter => every at, truck in job.trucks {
      if truck.cuts_before <= sent_to_cutter(earlier).size {
        load_after(job, earlier, at).size == if lift.from == :truck(at) { 1 } else { 0 }
      }
    }
  }
}

spec fn is_safe(job: Job, earlier: [Lift], lift: Lift) -> Bool {
  may_pick_up(job, earlier, lift) and may_put_down(job, earlier, lift)
}

pub spec fn are_safe(job: Job, lifts: [Lift]) -> Bool {
  every step in 0..lifts.size { is_safe(job, lifts[..step], lifts[step]) }
}

pub spec fn is_legal(job: Job, lifts: [Lift]) -> Bool {
  are_safe(job, lifts)
    and sent_to_cutter(lifts) == job.cuts
    and are_emptied(job, lifts, job.trucks.size)
}

// Every legal plan for the job takes at least `count` lifts.
pub spec fn no_plan_beats(job: Job, count: Int) -> Bool {
  every lifts: List<Lift> {
    if is_legal(job, lifts) { lifts.size >= count }
  }
}

// Moves `next_truck` past the empty trucks, and returns it if it has come.
fn waiting_truck(job: Job, loads: [List<Plate>], cuts_made: Int, edit next_truck: Int) -> Int? {
  while next_truck < loads.size and loads[next_truck].is_empty() { next_truck += 1 }
  has_come = next_truck < loads.size and job.trucks[next_truck].cuts_before <= cuts_made
  if has_come { next_truck } else { none }
}

// Carries out the lifts on a copy of the yard. Returns none if they break a rule.
pub fn Plan.checked(job: Job, lifts: [Lift]) -> Plan? {
  claim (result is not none) == is_legal(job, lifts)
  claim if result is some(plan) { plan.job == job and plan.lifts == lifts }

  var stacks = copy job.stacks, cut = List<Plate>()
  var loads = job.trucks.map(truck => truck.load), next_truck = 0
  for step, lift in lifts {
    invariant are_safe(job, lifts[..step]) and cut == sent_to_cutter(lifts[..step])
    invariant every at, stack in stacks { stack == stack_after(job, lifts[..step], at) }
    invariant every at, load in loads { load == load_after(job, lifts[..step], at) }
    invariant 0 <= next_truck <= loads.size and are_emptied(job, lifts[..step], next_truck)
    invariant every plate: Plate {
      stock(stacks, plate) + stock(loads, plate) + cut.count_of(plate) == supply(job, plate)
    }

    match lift.from {
      :stack(from) => if from >= stacks.size or stacks[from].pop() != lift.plate { return none }
      :truck(truck) => {
        if waiting_truck(job, loads, cut.size, edit next_truck) != truck { return none }
        if loads[truck].pop() != lift.plate { return none }
      }
    }

    match lift.to {
      :cutter => {
        if waiting_truck(job, loads, cut.size, edit next_truck) is not none { return none }
        cut.push(lift.plate)
      }
      :stack(to) => {
        if to >= stacks.size or lift.from == :stack(to) { return none }
        if not job.limits.allow(lift.plate, stacks[to]) { return none }
        stacks[to].push(lift.plate)
      }
    }
  }

  if cut != job.cuts or loads.any(load => not load.is_empty()) { return none }
  Plan { job, lifts, final_stacks: stacks }
}

spec fn is_within_limits(limits: Limits, stack: [Plate]) -> Bool {
  stack.sum(plate => plate.thickness) <= limits.height and every upper in 0..stack.size {
    every lower in 0..upper {
      stack[upper].length - stack[lower].length <= limits.overhang
        and stack[upper].width - stack[lower].width <= limits.overhang
    }
  }
}

// A stack that starts within the limits is within them at every moment of a plan.
pub proof fn stays_within_limits(plan: Plan, at: Size, step: Size) {
  require at < plan.job.stacks.size, step <= plan.lifts.size
  require is_within_limits(plan.job.limits, plan.job.stacks[at])
  claim is_within_limits(plan.job.limits, stack_after(plan.job, plan.lifts[..step], at))

  if step > 0 { stays_within_limits(plan, at, step - 1) }
}

// A truck is untouched until the cuts before it are made, and empty once a later one is.
pub proof fn keeps_its_turn(plan: Plan, at: Size, step: Size) {
  require at < plan.job.trucks.size, step <= plan.lifts.size

  spec truck = plan.job.trucks[at]
  spec cuts_made = sent_to_cutter(plan.lifts[..step]).size
  spec load = load_after(plan.job, plan.lifts[..step], at)
  claim if cuts_made < truck.cuts_before { load == truck.load }
  claim if cuts_made > truck.cuts_before { load.size == 0 }

  if step > 0 { keeps_its_turn(plan, at, step - 1) }
}

// A truck only loses plates from the top, and until it's empty it holds up the later cuts and
// trucks.
proof fn unloads_in_order(job: Job, lifts: [Lift], at: Size) {
  require at < job.trucks.size, are_safe(job, lifts)

  spec load = load_after(job, lifts, at)
  claim load.is_prefix_of(job.trucks[at].load)
  claim if load.size > 0 { sent_to_cutter(lifts).size <= job.trucks[at].cuts_before }
  claim every later in at + 1..job.trucks.size {
    if load.size > 0 { load_after(job, lifts, later) == job.trucks[later].load }
  }

  if lifts.size > 0 { unloads_in_order(job, lifts[..lifts.size - 1], at) }
}

// A plate that goes straight to the cutter is all that's left on its truck, and the last to be
// unloaded before its cut. The lift takes it off the truck, and leaves every stack as it was.
pub proof fn goes_straight(job: Job, earlier: [Lift], lift: Lift, at: Size) {
  require are_safe(job, earlier + [lift]), lift.from == :truck(at), lift.to is :cutter

  spec cut = sent_to_cutter(earlier).size
  claim load_after(job, earlier, at) == [lift.plate]
    and load_after(job, earlier + [lift], at).size == 0
  claim job.trucks[at].cuts_before == cut and last_unloaded(job.trucks, cut) == lift.plate
  claim every stack in 0..job.stacks.size {
    stack_after(job, earlier + [lift], stack) == stack_after(job, earlier, stack)
  }

  unloads_in_order(job, earlier, at)
}
