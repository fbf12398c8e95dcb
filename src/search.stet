// Looks for a short plan, by beam search.
//
// A pass goes forward one lift at a time. It judges each choice by letting the rule of thumb finish
// the whole job from there, and keeps the best few. Each pass keeps twice as many as the
// last. It stops when its steps are spent, and work.stet says what they buy.
import random
import ./dig { Choice, Dig }
import ./reservations
import ./shortcuts
import ./straight_lifts
import ./work
import ./yard { Job, Lift, Unloading }

const max_width = 32_768  // A pass holds this many copies of the yard at once.

// How a dig ends under the rule of thumb. Lower is better, so getting stuck later beats sooner.
data Outcome { work_left: Int, lifts: Int }
Outcome is Ordered

data Candidate { outcome: Outcome, parent: Size, choice: Choice }

type Search {
  job: read Job,
  unloading: Unloading,
  plate_count: Int,
  lower_limit: Int,
  steps_left: Int,
  count_to_beat: Int? = none,  // the fewest lifts so far, before any plan was straightened
  best: List<Lift>? = none,
  first_count: Int? = none,
  spare_steps: Int? = none,  // those left when it first did as well as stacking every plate could
}

fn Search.new(job: Job, unloading: Unloading, lower_limit: Int, steps: Int) -> Search {
  Search { job, unloading, plate_count: job.plate_count(), lower_limit, steps_left: steps }
}

fn Search.is_at_limit(self) -> Bool { @best is some(lifts) and lifts.size <= @lower_limit }

fn Search.is_over(self) -> Bool { @steps_left <= 0 or @is_at_limit() }

fn Search.could_improve(self, dig: Dig) -> Bool {
  count = @count_to_beat else return true
  dig.lifts.size + dig.work_left() < count
}

// A longer plan may gain more from straightening than a shorter one, so each is straightened as
// it's found, and not just the last.
fn Search.keep(edit self, lifts: [Lift]) {
  shortened = shortcuts.shortened(@job, lifts, @unloading)
  @count_to_beat = shortened.size
  straightened = straight_lifts.straightened(@job, shortened)
  if @best is not some(best) or straightened.size < best.size { @best = straightened }
  if @spare_steps is none and straightened.size <= @job.cuts.size + @job.delivery_count() {
    @spare_steps = max(@steps_left, 0)
  }
}

// Finishes the dig by the rule of thumb, and keeps the plan if it's the best so far.
fn Search.judge(edit self, edit dig: Dig) -> Outcome {
  earlier_lifts = dig.lifts.size
  dig.finish()
  @steps_left -= work.rule_of_thumb_cost(dig.lifts.size - earlier_lifts, @job.stacks.size)
  if dig.work_left() == 0 and @could_improve(dig) {
    @keep(dig.lifts)
    @steps_left -= work.shortening_cost(dig.lifts.size)
  }

  Outcome { work_left: dig.work_left(), lifts: dig.lifts.size }
}

// Judges the layouts that are one lift on from the beam, and haven't been seen yet.
fn Search.candidates(
  edit self,
  beam: [Dig],
  breadth: Size,
  edit seen: Set<u64>,
) -> List<Candidate> {
  var candidates = List<Candidate>()
  for parent, dig in beam {
    if not @could_improve(dig) { continue }
    var next = copy dig
    for choice in dig.choices(breadth) {
      if @is_over() { return [] }
      @steps_left -= work.choice_cost(@plate_count, dig.lifts.size, @job.stacks.size)
      next.rewind(dig)
      if not next.follow(choice) { continue }
      if not seen.add(next.fingerprint()) or not @could_improve(next) { continue }

      is_done = next.work_left() == 0
      outcome = @judge(edit next)
      if not is_done { candidates.push(Candidate { outcome, parent, choice }) }
    }
  }

  candidates
}

// Returns whether the pass tried everything, so that a wider one can't do better.
fn Search.pass(edit self, start: Dig, width: Size) -> Bool {
  breadth = 2 + width.isqrt()
  var is_complete = breadth >= 2 * @job.stacks.size
  var beam: List<Dig> = [start], seen = Set.of([start.fingerprint()])
  while not beam.is_empty() {
    candidates = @candidates(beam, breadth, edit seen).sorted_by(candidate => candidate.outcome)
    if candidates.size > width { is_complete = false }
    beam = candidates.first_items(width).map(kept => {
      var next = copy beam[kept.parent]
      if not next.follow(kept.choice) { panic("this choice has worked before") }
      next
    })
  }

  is_complete
}

// Makes ever wider passes. Returns whether it has reached the lower limit, or tried everything.
fn Search.run(edit self) -> Bool {
  reserving_steps = work.reserving_steps(@job.cuts.size, @plate_count)
  var width = 1, rng = random.new(0)
  loop {
    // Equally good reservations can lead to very different plans, so each pass draws its own.
    dues = reservations.choose(@job, width * reserving_steps, edit rng, @unloading) else return true
    start = Dig.new(@job, dues, @unloading)
    @steps_left -= width * reserving_steps
    var finished = copy start
    _ = @judge(edit finished)
    if width == 1 { @first_count = @count_to_beat }
    is_complete = @pass(start, width)
    if @is_over() { return @is_at_limit() }
    if is_complete or width == max_width { return is_complete }
    width *= 2
  }
}

pub data Found {
  best: List<Lift>?,
  first_count: Int?,  // the lifts in the rule of thumb's first plan, which no effort changes
}

// Returns the shortest plan that it finds in about `steps`, or twice as many if a plate could go
// straight to the cutter, and stops early at `lower_limit` lifts. The steps only say when to stop,
// so more of them never give a worse plan.
pub fn shortest(job: Job, lower_limit: Int, steps: Int) -> Found {
  var search = Search.new(job, :may_go_straight, lower_limit, steps)
  is_settled = search.run()
  found = Found { best: search.best, first_count: search.first_count }
  if is_settled or job.straight_count() == 0 { return found }

  // A straight lift looks best at the time, but can lead away from a plan that stacking would find.
  // Once stacking can't win, this stops. It still runs that far, as it does at a lower effort,
  // because its plans may be the shortest after they're straightened.
  var stacking = Search.new(job, :always_stacked, lower_limit, steps - (search.spare_steps else 0))
  stacking.best = search.best
  _ = stacking.run()
  Found { ..found, best: stacking.best }
}
