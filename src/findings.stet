// A record of the plans that one search has found.
import ./straight_lifts
import ./yard { Job, Lift }

// A plan's lifts before and after it was straightened, and how far the search had got by then.
data Find { count: Int, straightened_count: Int, steps_spent: Int }

pub type Findings {
  finds: List<Find>,               // in the order that they were found
  pub readonly best: List<Lift>?,  // the first of the shortest straightened plans
}

pub fn Findings.new() -> Findings { Findings { finds: [], best: none } }

// A longer plan may gain more from straightening than a shorter one. So each is straightened as
// it's found, and not just the last, or more effort could lengthen the best.
pub fn Findings.add(edit self, job: Job, lifts: [Lift], steps_spent: Int) {
  straightened = straight_lifts.straightened(job, lifts)
  @finds.push(Find { count: lifts.size, straightened_count: straightened.size, steps_spent })
  if @best is not some(best) or straightened.size < best.size { @best = straightened }
}

// Returns the lifts in the latest plan, before it was straightened. Going by the best plan instead
// would let straight lifts steer the search that stacks every plate.
pub fn Findings.count_to_beat(self) -> Int? { @finds.last()?.count }

// Returns the steps that it took to get a straightened plan of at most `count` lifts.
pub fn Findings.steps_to_reach(self, count: Int) -> Int? {
  @finds.first_where(find => find.straightened_count <= count)?.steps_spent
}
