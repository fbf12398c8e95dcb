// Makes one straight lift of two that stack a delivered plate and cut an identical one, wherever
// the plan's other lifts can stay as they are.
//
// That can leave one stack a plate short, and another with one too many. The later lifts may work
// all the same, since any identical plate will do for them.
import ./schedule { Schedule }
import ./shortcuts
import ./yard { Job, Lift, Limits, Plate }

// A plate that was stacked, although it could have gone straight to the cut at step `own_cut`.
// Identical lifts in a row can stand in for each other, so the straight lift could replace any
// unloading and any cut in the steps `start..end`.
data Chance { straight: Lift, own_cut: Size, start: Size, end: Size }

fn cuts_from_yard(lift: Lift, plate: Plate) -> Bool {
  lift.from is :stack(_) and lift.to is :cutter and lift.plate == plate
}

fn chances(lifts: [Lift]) -> List<Chance> {
  // Plates that only move between stacks don't part an unloading from its cut.
  steps = List
    .filled_by(lifts.size, step => step)
    .filter(step => lifts[step].from is :truck(_) or lifts[step].to is :cutter)
  tasks = steps.map(step => lifts[step])
  var found = List<Chance>()
  for at, task in tasks {
    Lift { plate, from: :truck(_), to: :stack(_) } = task else continue
    later_cuts =
      tasks[at + 1..].find_where(lift => not cuts_from_yard(lift, plate)) else tasks.size - at - 1
    if later_cuts == 0 { continue }

    // Only a truck with no other plate can change places with the cuts before it.
    is_after_cut = at > 0 and cuts_from_yard(tasks[at - 1], plate)
    unlike = tasks[..at].find_last_where(lift => if is_after_cut {
      not cuts_from_yard(lift, plate)
    } else {
      lift.from != task.from or lift.plate != plate
    })

    found.push(Chance {
      straight: Lift { ..task, to: :cutter },
      own_cut: steps[at + 1],
      start: steps[if unlike is some(before) { before + 1 } else { 0 }],
      end: steps[at + later_cuts] + 1,
    })
  }

  found
}

// Sums up what the rest of a plan needs of a stack, so that trying it doesn't take every lift.
data Needs {
  depth: Size = 0,    // how many of its plates are lifted
  rise: Int? = none,  // the highest that a plate is set down, above its present top
  length: Int = 0,    // of the longest plate that's set down
  width: Int = 0,     // of the widest
}

fn Needs.before_lifting(self, plate: Plate) -> Needs {
  Needs { ..self, depth: @depth + 1, rise: @rise.map(rise => rise - plate.thickness) }
}

fn Needs.before_setting_down(self, plate: Plate) -> Needs {
  Needs {
    depth: max(@depth - 1, 0),
    rise: plate.thickness + max(@rise else 0, 0),
    length: max(@length, plate.length),
    width: max(@width, plate.width),
  }
}

// Returns whether the lifts that were planned for one stack work on another.
fn Needs.are_met(self, limits: Limits, planned: [Plate], stack: [Plate]) -> Bool {
  if stack.last_items(@depth) != planned.last_items(@depth) { return false }
  rise = @rise else return true
  stack.sum(plate => plate.thickness) + rise <= limits.height
    and stack[..stack.size - @depth].all(
      below => max(@length - below.length, @width - below.width) <= limits.overhang
    )
}

fn last_of(needs: [Needs]) -> Needs { needs[needs.size - 1] }

// A plan that's being copied, from its first step to its last.
type Rewrite {
  limits: Limits,
  lifts: [Lift],
  step: Size = 0,  // the first that hasn't been copied or left out
  kept: List<Lift> = [],
  stacks: List<List<Plate>>,  // after the kept lifts
  needs: List<List<Needs>>,   // for each stack, from the plan's end back to this step, by its lifts
}

fn Rewrite.new(job: Job, lifts: [Lift]) -> Rewrite {
  var needs = job.stacks.map(_ => List.filled(1, Needs {}))
  for lift in reverse lifts {
    if lift.from is :stack(at) {
      needs[at].push(last_of(needs[at]).before_lifting(lift.plate))
    }

    if lift.to is :stack(at) {
      needs[at].push(last_of(needs[at]).before_setting_down(lift.plate))
    }
  }

  Rewrite { limits: job.limits, lifts, stacks: job.stacks, needs }
}

// Copies the lifts before step `end`, apart from those at the steps `left_out`.
fn Rewrite.copy_until(edit self, end: Size, left_out: [Size] = []) {
  for step in @step..end {
    lift = @lifts[step]
    if lift.from is :stack(from) { _ = @needs[from].pop() }
    if lift.to is :stack(to) { _ = @needs[to].pop() }
    if left_out.has(step) { continue }

    if lift.from is :stack(from) { _ = @stacks[from].pop() }
    if lift.to is :stack(to) { @stacks[to].push(lift.plate) }
    @kept.push(lift)
  }

  @step = end
}

// Returns the one stack that an unloading or a cut touches.
fn Rewrite.stack_at(self, step: Size) -> Size {
  match (@lifts[step].from, @lifts[step].to) {
    (:stack(at), _) | (_, :stack(at)) => at
    else => panic("a chance has no straight lift in it")
  }
}

// Returns whether the rest of the plan works without these lifts, which touch the same stack and
// come before step `end`.
fn Rewrite.works_without(self, left_out: [Size], end: Size) -> Bool {
  at = @stack_at(left_out[0])
  var planned = copy @stacks[at], stack = copy planned, needs = @needs[at][..]
  for step in @step..end {
    lift = @lifts[step]
    if lift.from == :stack(at) {
      _ = planned.pop()
      if not left_out.has(step) and stack.pop() != lift.plate { return false }
    } else if lift.to == :stack(at) {
      planned.push(lift.plate)
      if not left_out.has(step) {
        if not @limits.allow(lift.plate, stack) { return false }
        stack.push(lift.plate)
      }
    } else {
      continue
    }

    needs = needs[..needs.size - 1]
  }

  last_of(needs).are_met(@limits, planned, stack)
}

// Returns the steps of an unloading and a cut that the rest of the plan can do without.
fn Rewrite.spare_pair(self, chance: Chance) -> (Size, Size)? {
  steps = List.filled_by(chance.end - chance.start, done => chance.start + done)
  unloading_steps = steps.filter(step => @lifts[step].from is :truck(_))
  cut_steps = steps.filter(step => @lifts[step].to is :cutter)
  for unloading_step in reverse unloading_steps {
    for cut_step in cut_steps {
      if @stack_at(unloading_step) != @stack_at(cut_step) { continue }
      if @works_without([unloading_step, cut_step], chance.end) {
        return (unloading_step, cut_step)
      }
    }
  }

  // Two lifts on the same stack that could each be left out would have been found as a pair.
  cut_step = try cut_steps.first_where(step => @works_without([step], chance.end))
  (try unloading_steps.last_where(step => @works_without([step], chance.end)), cut_step)
}

fn Rewrite.merge(edit self, chance: Chance) {
  if chance.start < @step { return }  // Some of its lifts have just changed, so it has to wait.
  @copy_until(chance.start)
  (unloading_step, cut_step) = @spare_pair(chance) else return

  // If an earlier cut is left out, this one has to make up for it before the truck can come.
  @copy_until(chance.own_cut + Int(cut_step < chance.own_cut), [unloading_step, cut_step])
  @kept.push(chance.straight)
  @copy_until(chance.end, [cut_step])
}

// Returns the legal plan `lifts` with no two lifts that one straight lift could replace. It leaves
// no needless stops that weren't there before.
pub fn straightened(job: Job, lifts: [Lift]) -> List<Lift> {
  claim result.size <= lifts.size

  var kept = copy lifts
  loop {
    open = chances(kept)
    if open.is_empty() { return kept }
    var rewrite = Rewrite.new(job, kept)
    for chance in open { rewrite.merge(chance) }
    rewrite.copy_until(kept.size)
    if rewrite.kept.size >= kept.size { return kept }

    // Each kind of shortcut can make way for the other.
    kept = shortcuts.shortened(Schedule.with_straight_lifts(job), rewrite.kept)
  }
}
