// A slow model, written from the spec, that shares no code with the planners.
import ./yard { Job, Plate }

data State { stacks: List<List<Plate>>, cuts_made: Int }

fn is_too_much(job: Job, stack: [Plate]) -> Bool {
  top = stack[stack.size - 1]
  stack.sum(plate => plate.thickness) > job.limits.height
    or stack.any(
      plate => max(top.length - plate.length, top.width - plate.width) > job.limits.overhang
    )
}

fn after_one_lift(job: Job, state: State) -> List<State> {
  var states = List<State>()
  for from in 0..state.stacks.size {
    var lifted = copy state
    plate = lifted.stacks[from].pop() else continue
    if plate == job.cuts[state.cuts_made] {
      states.push(State { ..lifted, cuts_made: state.cuts_made + 1 })
    }

    for to in 0..state.stacks.size {
      var moved = copy lifted
      moved.stacks[to].push(plate)
      if not is_too_much(job, moved.stacks[to]) { states.push(moved) }
    }
  }

  states
}

// Tries every sequence of lifts. Returns none if there's no plan.
pub fn fewest_lifts(job: Job) -> Int? {
  var states: List<State> = [State { stacks: job.stacks, cuts_made: 0 }], lifts = 0
  var seen = Set.of(states)
  while not states.is_empty() {
    if states.any(state => state.cuts_made == job.cuts.size) { return lifts }
    var next = List<State>()
    for reached in states.flat_map(state => after_one_lift(job, state)) {
      if not seen.has(reached) { next.push(reached) }
      seen.add(reached)
    }

    states = next
    lifts += 1
  }

  none
}
