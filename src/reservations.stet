// Chooses which of the identical plates goes to each cut, looking at the whole cutting list.
//
// A plate obstructs if one beneath it is due sooner, and each obstruction costs at least one lift.
// So this looks for the choice with the fewest obstructions, by simulated annealing.
import random
import ./yard { Job }

// The position in the cutting list that a plate is reserved for, or `never_due`.
pub type Due = Int
pub const never_due = Int.max_value()

// More trades than this for each pair of a cut and a plate seldom find anything better.
const trades_per_pair = 300

// The chance of keeping a trade that adds one obstruction. It falls to zero as the work goes on.
const first_tolerance = 0.4

data Place { stack: Size, level: Size }

type Reservations {
  dues: List<List<Due>>,      // for each plate of each stack
  places: List<Place>,        // for each cut
  copies: List<List<Place>>,  // for each kind of plate
}

fn obstructions(dues: [Due]) -> Int {
  var count = 0, soonest = never_due
  for due in dues {
    count += Int(due > soonest)
    soonest = min(soonest, due)
  }

  count
}

// Gives the earliest cuts the least buried plates. Returns none if the yard has too few.
fn Reservations.least_buried(job: Job) -> Reservations? {
  var copies = List.filled(job.kind_count(), List<Place>())
  for stack, plates in job.stacks {
    for level, plate in plates { copies[plate.kind].push(Place { stack, level }) }
  }

  for edit of_kind in copies {
    of_kind.sort_by(place => job.stacks[place.stack].size - place.level)
  }

  var dues = job.stacks.map(stack => List.filled(stack.size, never_due))
  var places = List<Place>(), used = List.filled(copies.size, 0)
  for cut, plate in job.cuts {
    place = try copies[plate.kind].get(used[plate.kind])
    used[plate.kind] += 1
    dues[place.stack][place.level] = cut
    places.push(place)
  }

  Reservations { dues, places, copies }
}

// Swaps what two plates are reserved for.
fn Reservations.trade(edit self, first: Place, second: Place) {
  first_due = @dues[first.stack][first.level]
  second_due = @dues[second.stack][second.level]
  @dues[first.stack][first.level] = second_due
  @dues[second.stack][second.level] = first_due
  if first_due != never_due { @places[first_due] = second }
  if second_due != never_due { @places[second_due] = first }
}

fn Reservations.obstructions_around(self, first: Place, second: Place) -> Int {
  count = obstructions(@dues[first.stack])
  if second.stack == first.stack { count } else { count + obstructions(@dues[second.stack]) }
}

fn Reservations.anneal(edit self, job: Job, steps: Int, edit rng: random.Rng) {
  open_cuts = range_of(job.cuts.size).filter(cut => @copies[job.cuts[cut].kind].size > 1)
  if open_cuts.is_empty() { return }

  pairs = open_cuts.sum(cut => @copies[job.cuts[cut].kind].size)
  tallest = job.stacks.map(stack => stack.size).max() else 0
  trades = min(pairs * trades_per_pair, steps / (4 * tallest + 20))
  for done in 0..trades {
    cut = open_cuts[rng.below(open_cuts.size)]
    copies = @copies[job.cuts[cut].kind][..]
    first = @places[cut]
    second = copies[rng.below(copies.size)]

    before = @obstructions_around(first, second)
    @trade(first, second)
    added = @obstructions_around(first, second) - before
    tolerance = first_tolerance * F64(trades - done) / F64(trades)
    if added > 0 and not rng.chance(tolerance.powi(added)) { @trade(first, second) }
  }
}

fn range_of(size: Size) -> List<Int> { List.filled_by(size, index => index) }

// Returns when each plate of each stack is due, or none if the yard has too few plates.
pub fn choose(job: Job, steps: Int, edit rng: random.Rng) -> List<List<Due>>? {
  var reservations = try Reservations.least_buried(job)
  reservations.anneal(job, steps, edit rng)
  reservations.dues
}
