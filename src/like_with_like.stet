// Plans a job as a shop with a sorted yard would, by keeping each kind of plate on its own stacks.
//
// Nothing is ever set aside, so if this finishes a job, no plan is shorter. The search can miss it,
// since it places a plate by when that's due and not by its kind.
import ./schedule { Schedule }
import ./yard { Job, Lift, Limits, Plate }

fn place_for(plate: Plate, stacks: [List<Plate>], limits: Limits) -> Size? {
  stacks.find_where(stack => stack.last() == plate and limits.allow(plate, stack))
    else stacks.find_where(stack => stack.is_empty() and limits.allow(plate, stack))
}

// Returns none if a delivered plate has no place, or a cut's plate isn't on top.
pub fn lifts_for(job: Job) -> List<Lift>? {
  schedule = Schedule.with_straight_lifts(job)
  var stacks = copy job.stacks, lifts = List<Lift>()
  for cut in 0..=job.cuts.size {
    for delivery in schedule.stacked_before(cut) {
      to = try place_for(delivery.plate, stacks, job.limits)
      stacks[to].push(delivery.plate)
      lifts.push(Lift { plate: delivery.plate, from: delivery.place.pile, to: :stack(to) })
    }

    plate = job.cuts.get(cut) else break
    if schedule.straight_to(cut) is some(delivery) {
      lifts.push(Lift { plate, from: delivery.place.pile, to: :cutter })
    } else {
      from = try stacks.find_where(stack => stack.last() == plate)
      _ = stacks[from].pop()
      lifts.push(Lift { plate, from: :stack(from), to: :cutter })
    }
  }

  lifts
}
