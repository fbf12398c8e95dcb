// Takes the needless stops out of a plan.
//
// Where the rule of thumb is stuck, the search wanders until it finds a way on, and its plan has
// every turn that it took. A plate needn't stop on a stack if it could spend that time on the stack
// or truck that it came from, or on the stack that it goes to next. So a plate that can wait on its
// truck until it's cut goes straight to the cutter, if the schedule lets it.
import ./schedule { Schedule }
import ./yard { Lift, Place, Plate }

// A plan that's being shortened, from its first step to its last.
type Sweep {
  schedule: read Schedule,
  lifts: List<Lift?>,        // none where a lift has been taken out
  next_lifts: List<Size?>,   // for each step, the one that next lifts the same plate
  visits: List<List<Size>>,  // for each stack, in order, the steps that may touch it
  heights: List<Int>,        // for each stack, at the step that the sweep has reached
}

fn Sweep.new(schedule: Schedule, lifts: [Lift]) -> Sweep {
  from schedule

  job = schedule.job
  var next_lifts = List<Size?>.filled(lifts.size, none)
  var visits = job.stacks.map(_ => List<Size>()), arrivals = job.stacks.map(_ => List<Size>())
  for step, lift in lifts {
    if lift.from is :stack(from) {
      if arrivals[from].pop() is some(arrival) { next_lifts[arrival] = step }
      visits[from].push(step)
    }

    if lift.to is :stack(to) {
      arrivals[to].push(step)
      visits[to].push(step)
    }
  }

  heights = job.stacks.map(stack => stack.sum(plate => plate.thickness))
  Sweep { schedule, lifts: lifts.map(lift => some(lift)), next_lifts, visits, heights }
}

// Returns how many of the stack's visits are no later than `step`.
fn Sweep.visits_by(self, at: Size, step: Size) -> Size {
  @visits[at].partition_point(visit => visit <= step)
}

fn Sweep.lift_at(self, step: Size) -> Lift {
  @lifts[step] else panic("a plate's next lift is still in the plan")
}

// Returns whether the plate could lie on this stack from `step` until it has to go somewhere else,
// without getting in the way of any lift.
fn Sweep.could_hold(self, at: Size, plate: Plate, step: Size) -> Bool {
  next = @next_lifts[step]
  departure = if next is some(onward) and @lift_at(onward).to == :stack(at) {
    @next_lifts[onward]
  } else {
    next
  }

  limits = @schedule.job.limits
  var height = @heights[at] + plate.thickness, plates_on_it = 0
  for visit in @visits[at][@visits_by(at, step)..] {
    if departure is some(end) and visit >= end { break }
    if visit == next { continue }
    lift = @lifts[visit] else continue
    if lift.from == :stack(at) {
      if plates_on_it == 0 { return false }
      plates_on_it -= 1
      height -= lift.plate.thickness
    } else if lift.to == :stack(at) {
      plates_on_it += 1
      height += lift.plate.thickness
      if height > limits.height or not limits.allow(lift.plate, [plate]) { return false }
    }
  }

  plates_on_it == 0 or departure is none
}

// Returns whether these steps only move plates between stacks, so that a truck could wait for them.
fn Sweep.only_rearranges(self, start: Size, end: Size) -> Bool {
  @lifts[start..end].all(
    kept => kept is not some(Lift { from: :truck(_), .. } | Lift { to: :cutter, .. })
  )
}

// Leaves the plate where it is, so that its next lift, if any, starts from there. Like the other
// two shortcuts, this returns whether it could be taken in place of `lift`, which is at `step`.
fn Sweep.stay_on_stack(edit self, step: Size, lift: Lift) -> Bool {
  :stack(from) = lift.from else return false
  if not @could_hold(from, lift.plate, step) { return false }

  @lifts[step] = none
  @heights[from] += lift.plate.thickness
  next = @next_lifts[step] else return true
  onward = @lift_at(next)
  if onward.to == :stack(from) {
    @lifts[next] = none
  } else {
    @lifts[next] = Lift { ..onward, from: :stack(from) }
    @visits[from].insert(@visits_by(from, next), next)
  }

  true
}

// Leaves a delivered plate on its truck until its next lift.
fn Sweep.wait_on_truck(edit self, step: Size, lift: Lift) -> Bool {
  if lift.from is not :truck(_) { return false }
  next = @next_lifts[step] else return false
  onward = @lift_at(next)
  bed = Place { pile: lift.from, level: 0 }
  if onward.to is :cutter and not @schedule.may_go_straight(bed) { return false }
  if not @only_rearranges(step + 1, next) { return false }

  @lifts[step] = none
  @lifts[next] = Lift { ..onward, from: lift.from }
  true
}

// Sends the plate at once to the stack that its next lift would have taken it to.
fn Sweep.skip_stop(edit self, step: Size, edit lift: Lift) -> Bool {
  next = @next_lifts[step] else return false
  :stack(to) = @lift_at(next).to else return false
  if not @could_hold(to, lift.plate, step) { return false }

  lift.to = :stack(to)
  @lifts[step] = lift
  @lifts[next] = none
  @next_lifts[step] = @next_lifts[next]
  true
}

// Makes the lift at `step`, or a shortcut in its place.
fn Sweep.advance(edit self, step: Size) {
  var lift = copy @lifts[step] else return
  if lift.from is :stack(from) { @heights[from] -= lift.plate.thickness }
  while lift.to is :stack(_) {
    if @stay_on_stack(step, lift) or @wait_on_truck(step, lift) { return }
    if not @skip_stop(step, edit lift) { break }
  }

  if lift.to is :stack(to) { @heights[to] += lift.plate.thickness }
}

// Returns the legal plan `lifts` without its needless stops.
pub fn shortened(schedule: Schedule, lifts: [Lift]) -> List<Lift> {
  claim result.size <= lifts.size

  // Taking out one stop can make an earlier one needless.
  var kept = copy lifts
  loop {
    var sweep = Sweep.new(schedule, kept)
    for step in 0..kept.size { sweep.advance(step) }
    fewer = sweep.lifts.filter_map(lift => lift)
    if fewer.size >= kept.size { return kept }
    kept = fewer
  }
}
