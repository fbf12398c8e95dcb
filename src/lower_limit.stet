// Works out a number of lifts that no plan can beat.
//
// Every cut takes one lift, so the question is how many more are needed. With identical plates that
// depends on which stack serves which cut, so this uses a Lagrangian relaxation. Each cut offers a
// price for its plate. Each stack then finds its cheapest way to dig, by itself, paying for every
// plate that it sets aside and earning the price of every cut that it serves. A delivered plate
// counts as one that's set aside when its truck comes, so it can serve any cut from then on. If
// it could go straight to the cutter, it costs nothing and serves just that cut. Stacking it to cut
// another in its place is no cheaper than setting that other one aside.
//
// A real plan is one such way for each stack, in which every price is earned exactly once. So
// whatever the prices are, its extra lifts cost at least the prices plus the stacks' cheapest ways.
// Adjusting the prices, which pricing.stet does, only makes that limit tighter.
import ./plan {
  are_safe, goes_straight, is_legal, load_after, no_plan_beats, sent_to_cutter, stack_after,
}
import ./pricing { Pricing, lift_cost }
import ./schedule { Schedule }
import ./truck_offers
import ./work
import ./yard { Job, Lift, Plate, could_go_straight, straight_cuts }

part proofs/lower_limit

const min_rounds = 50
const max_rounds = 1000

// What a stack does with its top plate. A number is a position among the stack's openings.
type Action = stop | cut(Int) | set_aside(cut_later: Int?)

data Way { cost: Int, action: Action }

// A cut that asks for a kind of plate that a stack holds.
data Opening { cut: Size, kind: Size }

// Returns the cheapest way for each number of plates left, and each first opening that's still
// ahead.
fn cheapest_ways(stack: [Plate], openings: [Opening], prices: [Int]) -> List<List<Way>> {
  claim result.size == stack.size + 1 and are_cheapest(result[stack.size], stack, openings, prices)

  stop = Way { cost: 0, action: :stop }
  var ways = List.filled(stack.size + 1, List.filled(openings.size + 1, stop))
  for level, plate in stack {
    invariant are_cheapest(ways[level], stack[..level], openings, prices)

    var best_cut = stop, best_price = 0, cut_later: Int? = none
    for at, opening in reverse openings {
      invariant every row in ways {
        row.size == openings.size + 1 and row[openings.size].cost == 0
      }

      invariant best_price == best_price_for(plate.kind, openings[at..], prices)
      invariant ways[level + 1][at].cost
        == min(best_cut.cost, ways[level][at].cost + lift_cost - best_price)
      invariant every done in at..=openings.size {
        ways[level + 1][done].cost == least_cost(stack[..level + 1], openings[done..], prices)
      }

      if opening.kind == plate.kind {
        price = prices[opening.cut]
        cost = ways[level][at + 1].cost - price
        if cost < best_cut.cost { best_cut = Way { cost, action: :cut(at) } }
        if price > best_price { (best_price, cut_later) = (price, at) }
      }

      cost = ways[level][at].cost + lift_cost - best_price
      ways[level + 1][at] = if cost < best_cut.cost {
        Way { cost, action: :set_aside(cut_later) }
      } else {
        best_cut
      }
    }
  }

  ways
}

// Returns the cost of the stack's cheapest way, and adds one to `offers` for each cut that it
// serves.
fn dig_alone(stack: [Plate], openings: [Opening], prices: [Int], edit offers: [Int]) -> Int {
  claim result == least_cost(stack, openings, prices)

  ways = cheapest_ways(stack, openings, prices)
  var ahead = 0
  for left in reverse 1..=stack.size {
    match ways[left][ahead].action {
      :stop => break
      :cut(at) => {
        offers[openings[at].cut] += 1
        ahead = at + 1
      }
      :set_aside(cut_later) => if cut_later is some(at) { offers[openings[at].cut] += 1 }
    }
  }

  ways[stack.size][0].cost
}

// The part of the cutting list that's priced. A limit for the start of the list holds for all of
// it.
data Horizon { cuts: Size, kind_count: Size, openings: List<List<Opening>>, steps_per_round: Int }

// Takes in cuts until the list ends, or a round takes `max_steps`.
fn Horizon.new(job: Job, max_steps: Int) -> Horizon {
  claim is_horizon_of(job, result)

  var holders = List.filled(job.kind_count(), List<Size>())
  for at, stack in job.stacks {
    invariant every kind, of_kind in holders { of_kind == holders_of(job.stacks, at, kind) }

    for level, plate in stack {
      invariant every kind, of_kind in holders {
        of_kind
          == holders_of(job.stacks, at, kind)
            + if holds_kind(stack[..level], kind) { [at] } else { [] }
      }

      if holders[plate.kind].last() != at { holders[plate.kind].push(at) }
    }
  }

  var openings = job.stacks.map(_ => List<Opening>()), cuts = 0, steps = 0
  while cuts < job.cuts.size and steps < max_steps {
    invariant 0 <= cuts <= job.cuts.size and openings.size == job.stacks.size
    invariant every at, stack in job.stacks {
      openings[at] == openings_for(stack, priced_cuts(job.cuts, cuts))
    }

    kind = job.cuts[cuts].kind
    for done, at in holders[kind] {
      invariant openings.size == job.stacks.size
      invariant every other, stack in job.stacks {
        openings[other]
          == openings_for(stack, priced_cuts(job.cuts, cuts))
            + if holders[kind][..done].has(other) { [Opening { cut: cuts, kind }] } else { [] }
      }

      openings[at].push(Opening { cut: cuts, kind })
      steps += job.stacks[at].size
    }

    cuts += 1
  }

  Horizon {
    cuts,
    kind_count: holders.size,
    openings,
    steps_per_round: work.price_round_cost(steps, job.plate_count()),
  }
}

// Returns the cost of unloading every truck, less the best price that each plate is in time for.
fn unloading_cost(job: Job, kind_count: Size, prices: [Int]) -> Int {
  proved require prices.size <= job.cuts.size
  spec priced = priced_cuts(job.cuts, prices.size)
  claim result == trucks_cost(job, [], 0, priced, prices)

  if job.trucks.is_empty() { return 0 }
  var best_prices = List.filled(kind_count, 0), first_cut = prices.size, cost = 0
  for at, truck in reverse job.trucks {
    // Going back through the job, each truck sees the best prices from its arrival on.
    invariant cost == trucks_cost(job, [], at, priced, prices)
    invariant 0 <= first_cut <= prices.size
      and are_best_prices(best_prices, priced[first_cut..], prices)
    invariant every earlier in 0..at {
      min(job.trucks[earlier].cuts_before, prices.size) <= first_cut
    }

    while first_cut > truck.cuts_before {
      first_cut -= 1
      kind = job.cuts[first_cut].kind
      best_prices[kind] = max(best_prices[kind], prices[first_cut])
    }

    spec start = cost
    for level, plate in truck.load {
      invariant cost == start + load_cost(truck.load[..level], priced[first_cut..], prices)

      cost += lift_cost - best_prices[plate.kind]
    }
  }

  cost
}

// Returns how much less the trucks cost if each plate that could go straight to the cutter does. It
// then takes no extra lift, and earns its own cut's price in place of the best one.
fn straight_saving(job: Job, kind_count: Size, prices: [Int]) -> Int {
  proved require prices.size <= job.cuts.size
  spec priced = priced_cuts(job.cuts, prices.size)
  claim result == saving_from(job, 0, priced, prices)

  if job.trucks.is_empty() { return 0 }
  straight = job.straight_trucks()
  var best_prices = List.filled(kind_count, 0), saving = 0
  for cut, wanted in reverse job.cuts {
    invariant saving == saving_from(job, cut, priced, prices)
    invariant are_best_prices(best_prices, cuts_after(priced, cut), prices)

    price = if cut < prices.size { prices[cut] } else { 0 }
    best_prices[wanted.kind] = max(best_prices[wanted.kind], price)
    if straight[cut] is not none { saving += lift_cost - best_prices[wanted.kind] + price }
  }

  saving
}

// Returns the extra lifts that these prices show to be needed, and how many plates the stacks
// offered each cut.
fn price_round(job: Job, horizon: Horizon, prices: [Int]) -> (Int, List<Int>) {
  proved require is_horizon_of(job, horizon) and prices.size == horizon.cuts
  claim no_plan_beats(job, job.cuts.size + result.0)

  spec priced = priced_cuts(job.cuts, horizon.cuts)
  var cost = prices.sum(), offers = List.filled(horizon.cuts, 0)
  for at, stack in job.stacks {
    invariant cost == prices.sum() + yard_cost(job, [], at, priced, prices)

    proof cost_ignores_other_kinds(stack, stack.size, priced, prices)
    cost += dig_alone(stack, horizon.openings[at], prices, edit offers)
  }

  cost += unloading_cost(job, horizon.kind_count, prices)
  cost -= straight_saving(job, horizon.kind_count, prices)
  prove every lifts: List<Lift> {
    if is_legal(job, lifts) { cost <= (lifts.size - job.cuts.size) * lift_cost }
  } by {
    whole_plan(job, lifts, prices)
  }

  (cost.ceil_div(lift_cost), offers)
}

// Counts a lift for each cut, and for each delivered plate that can't go straight to the cutter.
fn lifts_without_digging(job: Job) -> Int {
  claim no_plan_beats(job, result)
  claim result == job.cuts.size + job.delivery_count() - straight_cuts(job, 0)

  prove every lifts: List<Lift> {
    if is_legal(job, lifts) {
      lifts.size >= job.cuts.size + job.delivery_count() - straight_cuts(job, 0)
    }
  } by {
    whole_plan(job, lifts, [])
    without_prices(job, 0)
    saving_without_prices(job, 0)
  }

  job.cuts.size + job.delivery_count() - job.straight_count()
}

// More steps can give a tighter limit.
pub fn lifts_needed(job: Job, steps: Int) -> Int {
  // That the limit counts digging too is only tested.
  claim no_plan_beats(job, result)
  claim result >= job.cuts.size + job.delivery_count() - straight_cuts(job, 0)

  horizon = Horizon.new(job, steps / min_rounds)
  rounds = (steps / horizon.steps_per_round).clamp(min_rounds, max_rounds)
  schedule = Schedule.with_straight_lifts(job)
  var limit = lifts_without_digging(job), tuning = Pricing.new(schedule, horizon.cuts)
  for round in 0..rounds {
    trucks = truck_offers.share_out(schedule, horizon.kind_count, tuning.prices)
    (extra_lifts, from_stacks) = price_round(job, horizon, trucks.prices)
    limit = max(limit, job.cuts.size + extra_lifts)
    if pricing.is_settled(from_stacks, trucks) { break }
    tuning.adjust(schedule, from_stacks, trucks, pricing.change_in(round, rounds))
  }

  limit
}
