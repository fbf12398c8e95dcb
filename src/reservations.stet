// Chooses which of the identical plates goes to each cut, looking at the whole cutting list.
//
// A plate obstructs if one beneath it is due sooner, and each obstruction costs at least one lift.
// So this looks for the choice with the fewest obstructions, by simulated annealing. A delivered
// plate has no stack yet. It counts as an obstruction if no cut takes it, since it then stays on
// top of something. One that may go straight to the cutter is always reserved for that cut.
import random
import ./schedule { Schedule }
import ./work
import ./yard { Job, Place, StackPlace }

// The position in the cutting list that a plate is reserved for, or `never_due`.
pub type Due = Int
pub const never_due = Int.max_value()

// More trades than this for each pair of a cut and a plate seldom find anything better.
const trades_per_pair = 3000

// The chance of keeping a trade that adds one obstruction. It falls to zero as the work goes on,
// and starts lower if there are too few trades to recover from upsetting the first guess.
const first_tolerance = 0.3

// When each plate is due, by where it starts out.
pub data Dues { on_stacks: List<List<Due>>, on_trucks: List<List<Due>> = [] }

pub fn Dues.at(self, place: Place) -> edit Due {
  match place.pile {
    :stack(stack) => @on_stacks[stack][place.level]
    :truck(truck) => @on_trucks[truck][place.level]
  }
}

type Reservations {
  dues: Dues,
  places: List<Place>,        // for each cut
  copies: List<List<Place>>,  // for each kind, those that may be traded, shallowest first
}

// Returns the first cut that the plate is in time for.
fn first_cut_for(job: Job, place: Place) -> Int {
  if place.pile is :truck(truck) { job.trucks[truck].cuts_before } else { 0 }
}

fn obstructions(dues: [Due]) -> Int {
  var count = 0, soonest = never_due
  for due in dues {
    count += Int(due > soonest)
    soonest = min(soonest, due)
  }

  count
}

// Returns the least buried plate of this kind, if each stack has been dug down to its `heights`.
fn least_buried(job: Job, heights: [Int], kind: Size) -> StackPlace? {
  var best: StackPlace? = none, best_depth = Int.max_value()
  for stack, height in heights {
    for depth in 0..min(height, best_depth) {
      level = height - 1 - depth
      if job.stacks[stack][level].kind != kind { continue }
      (best, best_depth) = (StackPlace { stack, level }, depth)
      break
    }
  }

  best
}

// Takes the cuts in turn, and gives each a plate that could go straight from its truck, or else one
// that's on top, or else one that has already been set aside or delivered, or else the least
// buried. Returns none if there are too few.
fn first_guess(schedule: Schedule, kind_count: Size) -> List<Place>? {
  job = schedule.job
  var heights = job.stacks.map(stack => stack.size), places = List<Place>()
  var set_aside = List.filled(kind_count, List<Place>())
  for cut, wanted in job.cuts {
    for delivery in schedule.stacked_before(cut) {
      set_aside[delivery.plate.kind].push(delivery.place)
    }

    if schedule.straight_to(cut) is some(delivery) {
      places.push(delivery.place)
      continue
    }

    buried = least_buried(job, heights, wanted.kind)
    is_on_top = buried is some(place) and place.level + 1 == heights[place.stack]
    if not is_on_top and set_aside[wanted.kind].pop() is some(spare) {
      places.push(spare)
      continue
    }

    found = try buried
    for level in found.level + 1..heights[found.stack] {
      set_aside[job.stacks[found.stack][level].kind].push(Place {
        pile: :stack(found.stack),
        level,
      })
    }

    heights[found.stack] = found.level
    places.push(Place { pile: :stack(found.stack), level: found.level })
  }

  places
}

fn tradable_copies(schedule: Schedule) -> List<List<Place>> {
  job = schedule.job
  var copies = List.filled(job.kind_count(), List<Place>())
  for at, stack in job.stacks {
    for level, plate in stack { copies[plate.kind].push(Place { pile: :stack(at), level }) }
  }

  for at, truck in job.trucks {
    for level, plate in truck.load {
      place = Place { pile: :truck(at), level }
      if not schedule.may_go_straight(place) { copies[plate.kind].push(place) }
    }
  }

  for edit of_kind in copies {
    of_kind.sort_by(place => if place.pile is :stack(at) {
      job.stacks[at].size - place.level
    } else {
      0
    })
  }

  copies
}

fn Reservations.new(schedule: Schedule) -> Reservations? {
  job = schedule.job
  copies = tradable_copies(schedule)
  places = try first_guess(schedule, copies.size)
  var dues = Dues {
    on_stacks: job.stacks.map(stack => List.filled(stack.size, never_due)),
    on_trucks: job.trucks.map(truck => List.filled(truck.load.size, never_due)),
  }

  for cut, place in places { dues.at(place) = cut }
  Reservations { dues, places, copies }
}

// Swaps what two plates are reserved for.
fn Reservations.trade(edit self, first: Place, second: Place) {
  first_due = @dues.at(first)
  second_due = replace(edit @dues.at(second), first_due)
  @dues.at(first) = second_due
  if first_due != never_due { @places[first_due] = second }
  if second_due != never_due { @places[second_due] = first }
}

// Returns whether each plate is in time for the other's cut.
fn Reservations.may_trade(self, job: Job, first: Place, second: Place) -> Bool {
  first_cut_for(job, first) <= @dues.at(second) and first_cut_for(job, second) <= @dues.at(first)
}

// Counts the obstructions that depend on what this plate is reserved for.
fn Reservations.obstructions_near(self, place: Place) -> Int {
  match place.pile {
    :stack(at) => obstructions(@dues.on_stacks[at])
    :truck(_) => Int(@dues.at(place) == never_due)
  }
}

fn Reservations.obstructions_around(self, first: Place, second: Place) -> Int {
  count = @obstructions_near(first)
  if first.pile is :stack(_) and second.pile == first.pile { return count }
  count + @obstructions_near(second)
}

fn Reservations.anneal(edit self, schedule: Schedule, steps: Int, edit rng: random.Rng) {
  job = schedule.job
  open_cuts = List
    .filled_by(job.cuts.size, cut => cut)
    .filter(cut => schedule.straight_to(cut) is none and @copies[job.cuts[cut].kind].size > 1)
  if open_cuts.is_empty() { return }

  pairs = open_cuts.sum(cut => @copies[job.cuts[cut].kind].size)
  ideal_trades = pairs * trades_per_pair
  trades = min(ideal_trades, steps / work.trade_cost(job.tallest()))
  for done in 0..trades {
    cut = open_cuts[rng.below(open_cuts.size)]
    copies = @copies[job.cuts[cut].kind][..]
    first = @places[cut]
    second = copies[rng.below(1 + rng.below(copies.size))]  // This favors the shallow ones.
    if first == second or not @may_trade(job, first, second) { continue }

    before = @obstructions_around(first, second)
    @trade(first, second)
    added = @obstructions_around(first, second) - before
    tolerance = first_tolerance * F64(trades - done) / F64(ideal_trades)
    if added > 0 and not rng.chance(tolerance.powi(added)) { @trade(first, second) }
  }
}

// Returns none if there are too few plates.
pub fn choose(schedule: Schedule, steps: Int, edit rng: random.Rng) -> Dues? {
  var reservations = try Reservations.new(schedule)
  reservations.anneal(schedule, steps, edit rng)
  reservations.dues
}
