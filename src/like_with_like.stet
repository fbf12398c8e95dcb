// Plans a job as a shop with a sorted yard would, by keeping each kind of plate on its own stacks.
//
// Nothing is ever set aside, so if this finishes a job, no plan is shorter. The search can miss it,
// since it places a plate by when that's due and not by its kind.
import ./yard { Job, Lift, Limits, Plate }

fn place_for(plate: Plate, stacks: [List<Plate>], limits: Limits) -> Size? {
  stacks.find_where(stack => stack.last() == plate and limits.allow(plate, stack))
    else stacks.find_where(stack => stack.is_empty() and limits.allow(plate, stack))
}

// Returns none if a delivered plate has no place, or a cut's plate isn't on top.
pub fn lifts_for(job: Job) -> List<Lift>? {
  straight = job.straight_trucks()
  var stacks = copy job.stacks, lifts = List<Lift>(), next_truck = 0
  for cut in 0..=job.cuts.size {
    while job.trucks.get(next_truck) is some(truck) and truck.cuts_before == cut {
      keeps_one = cut < job.cuts.size and straight[cut] == next_truck
      for plate in reverse truck.load[Int(keeps_one)..] {
        to = try place_for(plate, stacks, job.limits)
        stacks[to].push(plate)
        lifts.push(Lift { plate, from: :truck(next_truck), to: :stack(to) })
      }

      next_truck += 1
    }

    plate = job.cuts.get(cut) else break
    if straight[cut] is some(truck) {
      lifts.push(Lift { plate, from: :truck(truck), to: :cutter })
    } else {
      from = try stacks.find_where(stack => stack.last() == plate)
      _ = stacks[from].pop()
      lifts.push(Lift { plate, from: :stack(from), to: :cutter })
    }
  }

  lifts
}
