// Looks for a short plan, by beam search.
//
// A pass goes forward one lift at a time. It judges each choice by letting the rule of thumb finish
// the whole job from there, and keeps the best few. Each pass keeps twice as many as the
// last. It stops when its steps are spent, and work.stet says what they buy.
//
// More effort must never lengthen a plan, or lose it (rule 9 in NOTES.md). So the steps that a
// search is allowed only say when it stops, and nothing but `is_over` may read them.
import random
import ./dig { Choice, Dig }
import ./findings { Findings }
import ./reservations
import ./schedule { Schedule }
import ./shortcuts
import ./work
import ./yard { Job, Lift }

const max_width = 32_768  // A pass holds this many copies of the yard at once.

// How a dig ends under the rule of thumb. Lower is better, so getting stuck later beats sooner.
data Outcome { work_left: Int, lifts: Int }
Outcome is Ordered

data Candidate { outcome: Outcome, parent: Size, choice: Choice }

type Search {
  plate_count: Int,
  lower_limit: Int,
  steps_allowed: Int,
  steps_spent: Int = 0,
  findings: Findings,
}

fn Search.new(job: Job, lower_limit: Int, steps_allowed: Int) -> Search {
  plate_count = job.plate_count()
  Search { plate_count, lower_limit, steps_allowed, findings: Findings.new() }
}

fn Search.is_at_limit(self) -> Bool { @findings.best is some(lifts) and lifts.size <= @lower_limit }

fn Search.is_over(self) -> Bool { @steps_spent >= @steps_allowed or @is_at_limit() }

fn Search.could_improve(self, dig: Dig) -> Bool {
  count = @findings.count_to_beat() else return true
  dig.lifts.size + dig.work_left() < count
}

// Finishes the dig by the rule of thumb, and keeps the plan if it's the best so far.
fn Search.judge(edit self, edit dig: Dig) -> Outcome {
  schedule = dig.schedule
  earlier_lifts = dig.lifts.size
  dig.finish()
  @steps_spent += work.rule_of_thumb_cost(dig.lifts.size - earlier_lifts, schedule.job.stacks.size)
  if dig.work_left() == 0 and @could_improve(dig) {
    @findings.add(schedule.job, shortcuts.shortened(schedule, dig.lifts), @steps_spent)
    @steps_spent += work.shortening_cost(dig.lifts.size)
  }

  Outcome { work_left: dig.work_left(), lifts: dig.lifts.size }
}

// Judges the layouts that are one lift on from the beam, and haven't been seen yet.
fn Search.candidates(
  edit self,
  beam: [Dig],
  breadth: Size,
  edit seen: Set<u64>,
) -> List<Candidate> {
  var candidates = List<Candidate>()
  for parent, dig in beam {
    if not @could_improve(dig) { continue }
    var next = copy dig
    for choice in dig.choices(breadth) {
      if @is_over() { return [] }
      @steps_spent += work.choice_cost(@plate_count, dig.lifts.size, dig.schedule.job.stacks.size)
      next.rewind(dig)
      if not next.follow(choice) { continue }
      if not seen.add(next.fingerprint()) or not @could_improve(next) { continue }

      is_done = next.work_left() == 0
      outcome = @judge(edit next)
      if not is_done { candidates.push(Candidate { outcome, parent, choice }) }
    }
  }

  candidates
}

// Returns whether the pass tried everything, so that a wider one can't do better.
fn Search.pass(edit self, start: Dig, width: Size) -> Bool {
  breadth = 2 + width.isqrt()
  var is_complete = breadth >= 2 * start.schedule.job.stacks.size
  var beam: List<Dig> = [start], seen = Set.of([start.fingerprint()])
  while not beam.is_empty() {
    candidates = @candidates(beam, breadth, edit seen).sorted_by(candidate => candidate.outcome)
    if candidates.size > width { is_complete = false }
    beam = candidates.first_items(width).map(kept => {
      var next = copy beam[kept.parent]
      if not next.follow(kept.choice) { panic("this choice has worked before") }
      next
    })
  }

  is_complete
}

// Why a search stopped. Only after it gave up could another search do better.
type Ending = at_limit | tried_everything | too_few_plates | gave_up

data Summary { ending: Ending, first_count: Int? }

// Makes ever wider passes.
fn Search.run(edit self, schedule: Schedule) -> Summary {
  reserving_steps = work.reserving_steps(schedule.job.cuts.size, @plate_count)
  var width = 1, rng = random.new(0), first_count: Int? = none
  loop {
    // Equally good reservations can lead to very different plans, so each pass draws its own.
    dues = reservations.choose(schedule, width * reserving_steps, edit rng)
      else return Summary { ending: :too_few_plates, first_count }
    start = Dig.new(schedule, dues)
    @steps_spent += width * reserving_steps
    var finished = copy start
    _ = @judge(edit finished)
    if width == 1 { first_count = @findings.count_to_beat() }
    is_complete = @pass(start, width)
    if @ending_after(width, is_complete) is some(ending) { return Summary { ending, first_count } }
    width *= 2
  }
}

// Returns none if a wider pass should follow this one.
fn Search.ending_after(self, width: Size, is_complete: Bool) -> Ending? {
  if @is_at_limit() { return :at_limit }
  if @is_over() { return :gave_up }  // The pass may have been cut short, even if it looks complete.
  if is_complete { return :tried_everything }
  if width == max_width { :gave_up } else { none }
}

// Returns the steps for the search that stacks every plate. It gets them all, unless the first
// search has done as well as stacking ever could. It then still runs as far as the first took to
// do that, since it does so at a lower effort, and its plans may be the shortest once straightened.
fn steps_for_stacking(job: Job, first_search: Findings, steps: Int) -> Int {
  fewest_stacked = job.cuts.size + job.delivery_count()
  min(first_search.steps_to_reach(fewest_stacked) else steps, steps)
}

pub data Found {
  best: List<Lift>?,
  first_count: Int?,  // the lifts in the rule of thumb's first plan, which no effort changes
}

// Returns the shortest plan that it finds in about `steps`, or twice as many if a plate could go
// straight to the cutter, and stops early at `lower_limit` lifts.
pub fn shortest(job: Job, lower_limit: Int, steps: Int) -> Found {
  var first = Search.new(job, lower_limit, steps)
  Summary { ending, first_count } = first.run(Schedule.with_straight_lifts(job))
  if ending is not :gave_up or job.straight_count() == 0 {
    return Found { best: first.findings.best, first_count }
  }

  // A straight lift looks best at the time, but can lead away from a plan that stacking would find,
  // and it must never cost a plan or a lift (rule 10). This search starts afresh, because what the
  // first one found depends on the effort, and so mustn't steer it (rule 9).
  stacking_steps = steps_for_stacking(job, first.findings, steps)
  var stacking = Search.new(job, lower_limit, stacking_steps)
  _ = stacking.run(Schedule.all_stacked(job))
  Found { best: shorter_of(first.findings.best, stacking.findings.best), first_count }
}

// Of equally short plans, this keeps the first.
fn shorter_of(take first: List<Lift>?, take second: List<Lift>?) -> List<Lift>? {
  count = first?.size else return second
  if second is some(lifts) and lifts.size < count { second } else { first }
}
