// The shop's old C module, which is in legacy/. old_module.c connects it to this port.
import ./yard { Job, Lift }

// The old module gives up when no stack can take an obstructing plate, or a delivered one.
pub type OldPlan = finished(List<Lift>) | stuck(Task)

// A position in the job's cuts, or in its trucks.
pub type Task = cut(Size) | truck(Size)

pub port OldModule {
  // Digs for each plate in turn, and sets each obstruction on the nearest stack that can take it.
  // A delivered plate goes on the first stack that can take it.
  plan(job: Job) readonly -> OldPlan

  // Does the same, but a delivered plate that no stack can take goes straight to the cutter, if
  // it's on the bed of the truck that `straight_trucks` has for the next cut.
  plan_with_straight_lifts(job: Job, straight_trucks: [Size?]) readonly -> OldPlan

  // Returns whether each lift takes a top plate and keeps within the limits. The old module's check
  // knows nothing of the cutting list, or of when a truck comes.
  accepts(job: Job, lifts: [Lift]) readonly -> Bool
}
