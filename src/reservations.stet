// Chooses which of the identical plates goes to each cut, looking at the whole cutting list.
//
// A plate obstructs if one beneath it is due sooner, and each obstruction costs at least one lift.
// So this looks for the choice with the fewest obstructions, by simulated annealing.
import random
import ./yard { Job }

// The position in the cutting list that a plate is reserved for, or `never_due`.
pub type Due = Int
pub const never_due = Int.max_value()

// More trades than this for each pair of a cut and a plate seldom find anything better.
const trades_per_pair = 3000

// The chance of keeping a trade that adds one obstruction. It falls to zero as the work goes on,
// and starts lower if there are too few trades to recover from upsetting the first guess.
const first_tolerance = 0.3

pub data Place { stack: Size, level: Size }

type Reservations {
  dues: List<List<Due>>,      // for each plate of each stack
  places: List<Place>,        // for each cut
  copies: List<List<Place>>,  // for each kind of plate, shallowest first
}

fn obstructions(dues: [Due]) -> Int {
  var count = 0, soonest = never_due
  for due in dues {
    count += Int(due > soonest)
    soonest = min(soonest, due)
  }

  count
}

// Returns the least buried plate of this kind, if each stack has been dug down to its `heights`.
fn least_buried(job: Job, heights: [Int], kind: Size) -> Place? {
  var best: Place? = none, best_depth = Int.max_value()
  for stack, height in heights {
    for depth in 0..min(height, best_depth) {
      level = height - 1 - depth
      if job.stacks[stack][level].kind != kind { continue }
      (best, best_depth) = (Place { stack, level }, depth)
      break
    }
  }

  best
}

// Takes the cuts in turn, and gives each a plate that's on top, or else one that has already been
// set aside, or else the least buried. Returns none if the yard has too few.
fn first_guess(job: Job, kind_count: Size) -> List<Place>? {
  var heights = job.stacks.map(stack => stack.size), places = List<Place>()
  var set_aside = List.filled(kind_count, List<Place>())
  for wanted in job.cuts {
    buried = least_buried(job, heights, wanted.kind)
    is_on_top = buried is some(place) and place.level + 1 == heights[place.stack]
    if not is_on_top and set_aside[wanted.kind].pop() is some(spare) {
      places.push(spare)
      continue
    }

    found = try buried
    for level in found.level + 1..heights[found.stack] {
      set_aside[job.stacks[found.stack][level].kind].push(Place { stack: found.stack, level })
    }

    heights[found.stack] = found.level
    places.push(found)
  }

  places
}

fn Reservations.new(job: Job) -> Reservations? {
  var copies = List.filled(job.kind_count(), List<Place>())
  for stack, plates in job.stacks {
    for level, plate in plates { copies[plate.kind].push(Place { stack, level }) }
  }

  for edit of_kind in copies {
    of_kind.sort_by(place => job.stacks[place.stack].size - place.level)
  }

  places = try first_guess(job, copies.size)
  var dues = job.stacks.map(stack => List.filled(stack.size, never_due))
  for cut, place in places { dues[place.stack][place.level] = cut }
  Reservations { dues, places, copies }
}

// Swaps what two plates are reserved for.
fn Reservations.trade(edit self, first: Place, second: Place) {
  first_due = @dues[first.stack][first.level]
  second_due = @dues[second.stack][second.level]
  @dues[first.stack][first.level] = second_due
  @dues[second.stack][second.level] = first_due
  if first_due != never_due { @places[first_due] = second }
  if second_due != never_due { @places[second_due] = first }
}

fn Reservations.obstructions_around(self, first: Place, second: Place) -> Int {
  count = obstructions(@dues[first.stack])
  if second.stack == first.stack { count } else { count + obstructions(@dues[second.stack]) }
}

fn Reservations.anneal(edit self, job: Job, steps: Int, edit rng: random.Rng) {
  open_cuts =
    List.filled_by(job.cuts.size, cut => cut).filter(cut => @copies[job.cuts[cut].kind].size > 1)
  if open_cuts.is_empty() { return }

  pairs = open_cuts.sum(cut => @copies[job.cuts[cut].kind].size)
  ideal_trades = pairs * trades_per_pair
  trades = min(ideal_trades, steps / (8 * job.tallest() + 40))
  for done in 0..trades {
    cut = open_cuts[rng.below(open_cuts.size)]
    copies = @copies[job.cuts[cut].kind][..]
    first = @places[cut]
    second = copies[rng.below(1 + rng.below(copies.size))]  // This favors the shallow ones.

    before = @obstructions_around(first, second)
    @trade(first, second)
    added = @obstructions_around(first, second) - before
    tolerance = first_tolerance * F64(trades - done) / F64(ideal_trades)
    if added > 0 and not rng.chance(tolerance.powi(added)) { @trade(first, second) }
  }
}

// Returns when each plate of each stack is due, or none if the yard has too few plates.
pub fn choose(job: Job, steps: Int, edit rng: random.Rng) -> List<List<Due>>? {
  var reservations = try Reservations.new(job)
  reservations.anneal(job, steps, edit rng)
  reservations.dues
}
