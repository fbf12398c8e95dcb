// The order in which a job's plates come off the trucks, and which may go straight to the cutter.
// The planners all ask a Schedule, so that they agree on both.
import ./yard { Job, Place, Plate }

// A plate that a truck brings.
pub data Delivery { plate: Plate, place: Place }

pub type Schedule {
  pub readonly job: read Job,
  pub readonly deliveries: List<Delivery>,  // in the order that they're unloaded
  delivered: List<Size>,  // for each cut, and for the job's end, how many come before it
  straight_trucks: List<Size?>,  // for each cut, the truck whose plate may go straight to it
}

// Lets every plate go straight to the cutter that the rules allow to.
pub fn Schedule.with_straight_lifts(job: Job) -> Schedule {
  schedule_of(job, job.straight_trucks())
}

// Has every delivered plate go on a stack first.
pub fn Schedule.all_stacked(job: Job) -> Schedule { schedule_of(job, job.cuts.map(_ => none)) }

fn schedule_of(job: Job, take straight_trucks: List<Size?>) -> Schedule {
  var deliveries = List<Delivery>(), delivered = List<Size>(), next_truck = 0
  for cut in 0..=job.cuts.size {
    while job.trucks.get(next_truck) is some(truck) and truck.cuts_before <= cut {
      for level, plate in reverse truck.load {
        deliveries.push(Delivery { plate, place: Place { pile: :truck(next_truck), level } })
      }

      next_truck += 1
    }

    delivered.push(deliveries.size)
  }

  Schedule { job, deliveries, delivered, straight_trucks }
}

// Returns how many plates have come once this many cuts are made.
pub fn Schedule.delivered_by(self, cuts_made: Size) -> Size { @delivered[cuts_made] }

// Returns the plate that may go straight to this cut, which is the last to be unloaded before it.
pub fn Schedule.straight_to(self, cut: Size) -> Delivery? {
  if cut == @job.cuts.size or @straight_trucks[cut] is none { return none }
  @deliveries[@delivered[cut] - 1]
}

// Returns the other plates that come between the previous cut and this one. With a `cut` that's one
// past the last, it returns those that come at the job's end.
pub fn Schedule.stacked_before(self, cut: Size) -> [Delivery] {
  start = if cut == 0 { 0 } else { @delivered[cut - 1] }
  @deliveries[start..@delivered[cut] - Int(@straight_to(cut) is not none)]
}

// Returns whether the plate that starts out here may go straight to the cutter.
pub fn Schedule.may_go_straight(self, place: Place) -> Bool {
  Place { pile: :truck(truck), level: 0 } = place else return false
  cut = @job.trucks[truck].cuts_before
  cut < @job.cuts.size and @straight_trucks[cut] == truck
}
