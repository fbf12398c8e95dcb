// Chooses which of the identical plates goes to each cut, looking at the whole cutting list.
//
// A plate obstructs if one beneath it is due sooner, and each obstruction costs at least one lift.
// So this looks for the choice with the fewest obstructions, by simulated annealing. A delivered
// plate has no stack yet. It counts as an obstruction if no cut takes it, since it then stays on
// top of something. One that may go straight to the cutter is always reserved for that cut.
import random
import ./work
import ./yard { Job, Unloading }

// The position in the cutting list that a plate is reserved for, or `never_due`.
pub type Due = Int
pub const never_due = Int.max_value()

// More trades than this for each pair of a cut and a plate seldom find anything better.
const trades_per_pair = 3000

// The chance of keeping a trade that adds one obstruction. It falls to zero as the work goes on,
// and starts lower if there are too few trades to recover from upsetting the first guess.
const first_tolerance = 0.3

// Where a plate starts out, the trucks count as further stacks, after the yard's.
pub data Place { stack: Size, level: Size }

type Reservations {
  dues: List<List<Due>>,      // for each plate of each stack and truck
  places: List<Place>,        // for each cut
  copies: List<List<Place>>,  // for each kind, those that may be traded, shallowest first
}

// Returns the first cut that the plate is in time for.
fn first_cut_for(job: Job, place: Place) -> Int {
  truck = place.stack - job.stacks.size
  if truck < 0 { 0 } else { job.trucks[truck].cuts_before }
}

fn obstructions(dues: [Due]) -> Int {
  var count = 0, soonest = never_due
  for due in dues {
    count += Int(due > soonest)
    soonest = min(soonest, due)
  }

  count
}

// Returns the least buried plate of this kind, if each stack has been dug down to its `heights`.
fn least_buried(job: Job, heights: [Int], kind: Size) -> Place? {
  var best: Place? = none, best_depth = Int.max_value()
  for stack, height in heights {
    for depth in 0..min(height, best_depth) {
      level = height - 1 - depth
      if job.stacks[stack][level].kind != kind { continue }
      (best, best_depth) = (Place { stack, level }, depth)
      break
    }
  }

  best
}

// Takes the cuts in turn, and gives each a plate that could go straight from its truck, or else one
// that's on top, or else one that has already been set aside or delivered, or else the least
// buried. Returns none if there are too few.
fn first_guess(job: Job, kind_count: Size, straight: [Size?]) -> List<Place>? {
  var heights = job.stacks.map(stack => stack.size), places = List<Place>()
  var set_aside = List.filled(kind_count, List<Place>()), next_truck = 0
  for cut, wanted in job.cuts {
    while job.trucks.get(next_truck) is some(truck) and truck.cuts_before <= cut {
      for level, plate in reverse truck.load {
        set_aside[plate.kind].push(Place { stack: job.stacks.size + next_truck, level })
      }

      next_truck += 1
    }

    if straight[cut] is not none {
      places.push(set_aside[wanted.kind].pop() else panic("its plate was the last to be unloaded"))
      continue
    }

    buried = least_buried(job, heights, wanted.kind)
    is_on_top = buried is some(place) and place.level + 1 == heights[place.stack]
    if not is_on_top and set_aside[wanted.kind].pop() is some(spare) {
      places.push(spare)
      continue
    }

    found = try buried
    for level in found.level + 1..heights[found.stack] {
      set_aside[job.stacks[found.stack][level].kind].push(Place { stack: found.stack, level })
    }

    heights[found.stack] = found.level
    places.push(found)
  }

  places
}

fn Reservations.new(job: Job, straight: [Size?]) -> Reservations? {
  var copies = List.filled(job.kind_count(), List<Place>())
  piles = job.stacks + job.trucks.map(truck => truck.load)
  var has_straight_plate = List.filled(piles.size, false)
  for truck in straight {
    if truck is some(at) { has_straight_plate[job.stacks.size + at] = true }
  }

  for stack, plates in piles {
    for level, plate in plates {
      if level > 0 or not has_straight_plate[stack] {
        copies[plate.kind].push(Place { stack, level })
      }
    }
  }

  for edit of_kind in copies {
    of_kind.sort_by(place => if job.stacks.get(place.stack) is some(stack) {
      stack.size - place.level
    } else {
      0
    })
  }

  places = try first_guess(job, copies.size, straight)
  var dues = piles.map(pile => List.filled(pile.size, never_due))
  for cut, place in places { dues[place.stack][place.level] = cut }
  Reservations { dues, places, copies }
}

// Swaps what two plates are reserved for.
fn Reservations.trade(edit self, first: Place, second: Place) {
  first_due = @dues[first.stack][first.level]
  second_due = @dues[second.stack][second.level]
  @dues[first.stack][first.level] = second_due
  @dues[second.stack][second.level] = first_due
  if first_due != never_due { @places[first_due] = second }
  if second_due != never_due { @places[second_due] = first }
}

// Returns whether each plate is in time for the other's cut.
fn Reservations.may_trade(self, job: Job, first: Place, second: Place) -> Bool {
  first_cut_for(job, first) <= @dues[second.stack][second.level]
    and first_cut_for(job, second) <= @dues[first.stack][first.level]
}

// Counts the obstructions that depend on what this plate is reserved for.
fn Reservations.obstructions_near(self, job: Job, place: Place) -> Int {
  dues = @dues[place.stack][..]
  if place.stack < job.stacks.size {
    obstructions(dues)
  } else {
    Int(dues[place.level] == never_due)
  }
}

fn Reservations.obstructions_around(self, job: Job, first: Place, second: Place) -> Int {
  count = @obstructions_near(job, first)
  if second.stack == first.stack and first.stack < job.stacks.size { return count }
  count + @obstructions_near(job, second)
}

fn Reservations.anneal(edit self, job: Job, straight: [Size?], steps: Int, edit rng: random.Rng) {
  open_cuts = List
    .filled_by(job.cuts.size, cut => cut)
    .filter(cut => straight[cut] is none and @copies[job.cuts[cut].kind].size > 1)
  if open_cuts.is_empty() { return }

  pairs = open_cuts.sum(cut => @copies[job.cuts[cut].kind].size)
  ideal_trades = pairs * trades_per_pair
  trades = min(ideal_trades, steps / work.trade_cost(job.tallest()))
  for done in 0..trades {
    cut = open_cuts[rng.below(open_cuts.size)]
    copies = @copies[job.cuts[cut].kind][..]
    first = @places[cut]
    second = copies[rng.below(1 + rng.below(copies.size))]  // This favors the shallow ones.
    if not @may_trade(job, first, second) { continue }

    before = @obstructions_around(job, first, second)
    @trade(first, second)
    added = @obstructions_around(job, first, second) - before
    tolerance = first_tolerance * F64(trades - done) / F64(ideal_trades)
    if added > 0 and not rng.chance(tolerance.powi(added)) { @trade(first, second) }
  }
}

// Returns when each plate of each stack and truck is due, or none if there are too few plates.
pub fn choose(
  job: Job,
  steps: Int,
  edit rng: random.Rng,
  unloading: Unloading = :may_go_straight,
) -> List<List<Due>>? {
  straight = unloading.straight_trucks(job)
  var reservations = try Reservations.new(job, straight)
  reservations.anneal(job, straight, steps, edit rng)
  reservations.dues
}
