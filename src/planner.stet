// Runs the old module, the search and keeping like with like, checks what they propose, and keeps
// the shortest plan.
import ./like_with_like
import ./lower_limit
import ./old_module { OldModule, OldPlan }
import ./plan { Plan, is_legal, no_plan_beats }
import ./schedule { Schedule }
import ./search
import ./shortcuts
import ./straight_lifts
import ./work
import ./yard { Job, Lift, straight_cuts }

pub type Comparison {
  pub readonly plan: Plan,
  pub readonly old_plan: OldPlan,
  pub readonly lower_limit: Int,
}
  // The new plan never takes more lifts than the old one, which does the same job by the same
  // rules.
  claim if @old_plan is :finished(lifts) {
    @plan.lifts.size <= lifts.size and is_legal(@plan.job, lifts)
  }

  // No plan can take fewer lifts than the lower limit, so one that reaches it is a shortest one.
  claim no_plan_beats(@plan.job, @lower_limit)
  claim @lower_limit <= @plan.lifts.size

  // The limit counts every cut and every delivered plate, less those that could go straight.
  claim @lower_limit
    >= @plan.job.cuts.size
      + @plan.job.trucks.sum(truck => truck.load.size)
      - straight_cuts(@plan.job, 0)

pub data NoPlan {}

// Each of these means that one part of the program has caught another in a mistake.
pub table Bug           | message: Str {
  illegal_old_plan      | "the old module's plan breaks a rule"
  illegal_new_plan      | "the search's plan breaks a rule"
  refused_by_old_module | "the old module's check refuses the plan"
  limit_too_high        | "the lower limit is above a real plan"
}

// Returns the lifts to propose for a plan of the old module's, if it has finished. `first_count` is
// the length of the search's first plan.
fn from_old_module(job: Job, old_plan: OldPlan, first_count: Int?) -> List<Lift>? {
  claim if succeeds { (result is none) == (old_plan is :stuck(_)) }
  claim if succeeds and old_plan is :finished(lifts) {
    is_legal(job, lifts) and result is some(proposed) and proposed.size <= lifts.size
  }

  :finished(lifts) = old_plan else return none
  if Plan.checked(job, lifts) is none { fail Bug.illegal_old_plan }

  // Shortening a long plan is slow, so it's left out if the search does as well from the start. To
  // go by the search's best plan would let more effort lose the shortened one (rule 9 in NOTES.md).
  is_beaten = first_count is some(count) and count <= lifts.size
  if is_beaten or job.straight_count() == 0 { return lifts }

  // The old module stacks every delivered plate, even one that it then picks straight up to cut.
  straight_lifts.straightened(job, shortcuts.shortened(Schedule.with_straight_lifts(job), lifts))
}

// Of equally short plans, this keeps the first.
fn shortest_of(job: Job, proposals: [List<Lift>?]) -> Plan {
  claim (fails NoPlan) == proposals.all(proposal => proposal is none)
  claim if succeeds {
    result.job == job and every proposal in proposals {
      if proposal is some(lifts) { result.lifts.size <= lifts.size }
    }
  }

  var best: Plan? = none
  for proposal in proposals {
    lifts = proposal else continue
    if best is some(plan) and plan.lifts.size <= lifts.size { continue }
    best = Plan.checked(job, lifts) else fail Bug.illegal_new_plan
  }

  best else fail NoPlan {}
}

// More `steps` give the search, and the lower limit, more time.
pub fn compare(job: Job, steps: Int) -> Comparison {
  claim if succeeds { result.plan.job == job }
  claim if succeeds { OldModule.plan(job: job) returned result.old_plan }
  claim if succeeds {
    OldModule.accepts(job: job, lifts: result.plan.lifts) returned true
  }

  // It never gives up on a job that the old module can finish.
  claim if fails NoPlan { OldModule.plan(job: job) returned :stuck(_) }

  // If a truck stops the old module, it does at least as well as that would with straight lifts.
  claim after OldModule.plan(_) returned :stuck(:truck(_)) {
    straight_cuts(job, 0) == 0
      or OldModule.plan_with_straight_lifts(job, job.straight_trucks()) returned _
  }

  claim every OldModule.plan_with_straight_lifts(_, _) returned way {
    if way is :finished(lifts) {
      not (fails NoPlan) and if succeeds { result.plan.lifts.size <= lifts.size }
    }
  }

  // It does at least as well as the search, and as keeping like with like.
  claim search.shortest(job, _, steps) returned _
  claim every search.shortest(_, _, _) returned found {
    if found.best is some(lifts) {
      not (fails NoPlan) and if succeeds { result.plan.lifts.size <= lifts.size }
    }
  }

  claim if like_with_like.lifts_for(job) is some(lifts) {
    not (fails NoPlan) and if succeeds { result.plan.lifts.size <= lifts.size }
  }

  old_plan = OldModule.plan(job)
  old_way = if old_plan is :stuck(:truck(_)) and job.straight_count() > 0 {
    OldModule.plan_with_straight_lifts(job, job.straight_trucks())
  } else {
    old_plan
  }

  limit = lower_limit.lifts_needed(job, work.lower_limit_steps(steps))
  found = search.shortest(job, limit, steps)
  plan = shortest_of(job, [
    found.best,
    from_old_module(job, old_way, found.first_count),
    like_with_like.lifts_for(job),
  ])
  if not OldModule.accepts(job, plan.lifts) { fail Bug.refused_by_old_module }
  if limit > plan.lifts.size { fail Bug.limit_too_high }
  Comparison { plan, old_plan, lower_limit: limit }
}
