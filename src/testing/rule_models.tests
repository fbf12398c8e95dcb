// Slow models of single rules, written from NOTES.md. They share no code with the program.
import ../yard { Job, Plate }

pub fn has_room(job: Job, plate: Plate, stack: [Plate]) -> Bool {
  stack.sum(below => below.thickness) + plate.thickness <= job.limits.height
    and stack.all(
      below => max(plate.length - below.length, plate.width - below.width) <= job.limits.overhang
    )
}

// Returns whether the next cut needs this plate of a truck, and would leave no other waiting.
pub fn may_go_straight(job: Job, number: Size, level: Size) -> Bool {
  truck = job.trucks[number]
  level == 0
    and job.cuts.get(truck.cuts_before) == truck.load[0]
    and job.trucks[number + 1..].all(
      later => later.load.is_empty() or later.cuts_before > truck.cuts_before
    )
}

// Returns the first cut whose plate is used up, or hasn't come yet.
pub fn first_shortage(job: Job) -> Size? {
  for at, wanted in job.cuts {
    loads = job.trucks.filter(truck => truck.cuts_before <= at).map(truck => truck.load)
    supply = (job.stacks + loads).sum(pile => pile.count(plate => plate == wanted))
    if job.cuts[..=at].count(plate => plate == wanted) > supply { return at }
  }

  none
}
