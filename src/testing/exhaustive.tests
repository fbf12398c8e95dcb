// A slow model, written from the spec, that shares no code with the planners.
import ../plan { Plan }
import ../yard { Job, Lift, Plate }

data State { stacks: List<List<Plate>>, loads: List<List<Plate>>, cuts_made: Int }

fn is_too_much(job: Job, stack: [Plate]) -> Bool {
  top = stack[stack.size - 1]
  stack.sum(plate => plate.thickness) > job.limits.height
    or stack.any(
      plate => max(top.length - plate.length, top.width - plate.width) > job.limits.overhang
    )
}

fn set_down_anywhere(job: Job, lifted: State, plate: Plate) -> List<State> {
  var states = List<State>()
  for to in 0..lifted.stacks.size {
    var moved = copy lifted
    moved.stacks[to].push(plate)
    if not is_too_much(job, moved.stacks[to]) { states.push(moved) }
  }

  states
}

// The cutter takes the plate that it needs next, wherever it's from, unless a truck still waits.
fn cut_if_allowed(job: Job, lifted: State, plate: Plate) -> List<State> {
  for at, truck in job.trucks {
    if truck.cuts_before <= lifted.cuts_made and not lifted.loads[at].is_empty() { return [] }
  }

  if job.cuts.get(lifted.cuts_made) != plate { return [] }
  [State { ..lifted, cuts_made: lifted.cuts_made + 1 }]
}

fn is_done(job: Job, state: State) -> Bool {
  state.cuts_made == job.cuts.size and state.loads.all(load => load.is_empty())
}

fn after_one_lift(job: Job, state: State) -> List<State> {
  var states = List<State>()
  for at, truck in job.trucks {
    if truck.cuts_before > state.cuts_made { continue }
    var lifted = copy state
    plate = lifted.loads[at].pop() else continue
    states.append(cut_if_allowed(job, lifted, plate))
    states.append(set_down_anywhere(job, lifted, plate))
    break
  }

  for from in 0..state.stacks.size {
    var lifted = copy state
    plate = lifted.stacks[from].pop() else continue
    states.append(cut_if_allowed(job, lifted, plate))
    states.append(set_down_anywhere(job, lifted, plate))
  }

  states
}

// Tries every sequence of lifts. Returns none if there's no plan.
pub fn fewest_lifts(job: Job) -> Int? {
  loads = job.trucks.map(truck => truck.load)
  var states: List<State> = [State { stacks: job.stacks, loads, cuts_made: 0 }], lifts = 0
  var seen = Set.of(states)
  while not states.is_empty() {
    if states.any(state => is_done(job, state)) { return lifts }
    var next = List<State>()
    for reached in states.flat_map(state => after_one_lift(job, state)) {
      if not seen.has(reached) { next.push(reached) }
      seen.add(reached)
    }

    states = next
    lifts += 1
  }

  none
}

// Returns whether one straight lift, at any step, could replace two lifts of this legal plan.
pub fn has_replaceable_pair(job: Job, lifts: [Lift]) -> Bool {
  for stacked, unloading in lifts {
    if unloading.from is not :truck(_) or unloading.to is :cutter { continue }
    straight = Lift { ..unloading, to: :cutter }
    for taken, cut in lifts {
      if cut.to is not :cutter or cut.plate != unloading.plate { continue }
      (first, second) = (min(stacked, taken), max(stacked, taken))
      others = lifts[..first] + lifts[first + 1..second] + lifts[second + 1..]
      for step in 0..=others.size {
        tried = others[..step] + [straight] + others[step..]
        if Plan.checked(job, tried) is not none { return true }
      }
    }
  }

  false
}
