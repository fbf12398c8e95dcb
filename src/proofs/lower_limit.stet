// Why no plan can beat the lower limit.
//
// At each moment of a plan, add up the cheapest ways of the stacks as they then stand, and the
// costs of the plates that are still on trucks. Sending a plate to the cutter raises that total by
// at least the cut's price, and any other lift lowers it by at most `lift_cost`. It ends at zero,
// once the priced cuts are made. So the other lifts cost at least the prices plus the total at the
// start.
//
// A cut that a plate could go straight to is the exception. Whether its plate comes from the truck
// or from a stack, the total rises by at least that plate's best price less `lift_cost`. What this
// falls short of the cut's own price is taken off, as its saving.
part of lower_limit

// The first `count` cuts of the list.
spec fn priced_cuts(cuts: [Plate], count: Size) -> [Opening] {
  require count <= cuts.size
  claim result.size == count
  claim every at, opening in result { opening.cut == at and opening.kind == cuts[at].kind }

  if count == 0 { return [] }
  priced_cuts(cuts, count - 1) + [Opening { cut: count - 1, kind: cuts[count - 1].kind }]
}

spec fn price_of(opening: Opening, prices: [Int]) -> Int { prices.get(opening.cut) else 0 }

// The most that a plate can earn after it has been set aside.
spec fn best_price_for(kind: Int, ahead: [Opening], prices: [Int]) -> Int {
  claim result >= 0

  next = ahead.first() else return 0
  later = best_price_for(kind, ahead[1..], prices)
  if next.kind == kind { max(price_of(next, prices), later) } else { later }
}

// The cost of a stack's cheapest way, for the cuts that are still ahead.
spec fn least_cost(stack: [Plate], ahead: [Opening], prices: [Int]) -> Int {
  decreases stack.size + ahead.size
  claim result <= 0

  top = stack.last() else return 0
  next = ahead.first() else return 0
  beneath = stack[..stack.size - 1]
  to_wait = least_cost(stack, ahead[1..], prices)
  to_set_aside =
    least_cost(beneath, ahead, prices) + lift_cost - best_price_for(top.kind, ahead, prices)
  to_cut = least_cost(beneath, ahead[1..], prices) - price_of(next, prices)
  min(min(to_wait, to_set_aside), if next.kind == top.kind { to_cut } else { 0 })
}

// A plate that's set down on a stack can save it no more than that plate's best price.
proof fn setting_down(stack: [Plate], plate: Plate, ahead: [Opening], prices: [Int]) {
  claim least_cost(stack + [plate], ahead, prices)
    >= least_cost(stack, ahead, prices) - best_price_for(plate.kind, ahead, prices)

  if ahead.size > 0 { setting_down(stack, plate, ahead[1..], prices) }
}

spec fn holds_kind(stack: [Plate], kind: Int) -> Bool {
  any plate in stack { plate.kind == kind }
}

spec fn openings_for(stack: [Plate], ahead: [Opening]) -> [Opening] {
  ahead.filter(opening => holds_kind(stack, opening.kind))
}

proof fn best_price_ignores_other_kinds(
  stack: [Plate],
  kind: Int,
  ahead: [Opening],
  prices: [Int],
) {
  require holds_kind(stack, kind)
  claim best_price_for(kind, openings_for(stack, ahead), prices)
    == best_price_for(kind, ahead, prices)

  if ahead.size > 0 {
    best_price_ignores_other_kinds(stack, kind, ahead[1..], prices)
  }
}

// A stack only has to look at the cuts that ask for a kind that it holds.
proof fn cost_ignores_other_kinds(stack: [Plate], left: Int, ahead: [Opening], prices: [Int]) {
  require 0 <= left <= stack.size
  decreases left + ahead.size
  claim least_cost(stack[..left], openings_for(stack, ahead), prices)
    == least_cost(stack[..left], ahead, prices)

  if left == 0 or ahead.size == 0 { return }
  best_price_ignores_other_kinds(stack, stack[left - 1].kind, ahead, prices)
  cost_ignores_other_kinds(stack, left, ahead[1..], prices)
  cost_ignores_other_kinds(stack, left - 1, ahead, prices)
  cost_ignores_other_kinds(stack, left - 1, ahead[1..], prices)
}

// The total for the first `count` stacks, as they stand after `lifts`.
spec fn yard_cost(job: Job, lifts: [Lift], count: Int, ahead: [Opening], prices: [Int]) -> Int {
  claim result <= 0

  if count <= 0 { return 0 }
  yard_cost(job, lifts, count - 1, ahead, prices)
    + least_cost(stack_after(job, lifts, count - 1), ahead, prices)
}

// What's left of the list once `count` cuts are made.
spec fn cuts_after(priced: [Opening], count: Size) -> [Opening] {
  priced[min(count, priced.size)..]
}

spec fn load_cost(load: [Plate], ahead: [Opening], prices: [Int]) -> Int {
  load.sum(plate => lift_cost - best_price_for(plate.kind, ahead, prices))
}

// The total for the trucks from `first` on, as they stand after `lifts`.
spec fn trucks_cost(job: Job, lifts: [Lift], first: Int, priced: [Opening], prices: [Int]) -> Int {
  decreases job.trucks.size - first

  truck = job.trucks.get(first) else return 0
  load_cost(load_after(job, lifts, first), cuts_after(priced, truck.cuts_before), prices)
    + trucks_cost(job, lifts, first + 1, priced, prices)
}

// The saving for the cuts from `first` on.
spec fn saving_from(job: Job, first: Size, priced: [Opening], prices: [Int]) -> Int {
  decreases job.cuts.size - first
  claim if job.trucks.size == 0 { result == 0 }

  wanted = job.cuts.get(first) else return 0
  later = saving_from(job, first + 1, priced, prices)
  if not could_go_straight(job, first) { return later }
  price = prices.get(first) else 0
  later + lift_cost - best_price_for(wanted.kind, cuts_after(priced, first), prices) + price
}

proof fn after_setting_aside(
  job: Job,
  lifts: [Lift],
  lift: Lift,
  from: Int,
  to: Int,
  count: Int,
  ahead: [Opening],
  prices: [Int],
) {
  require lift.from is :stack(origin) and origin == from
  require lift.to is :stack(at) and at == to and to != from
  require stack_after(job, lifts, from).last() == lift.plate

  spec price = best_price_for(lift.plate.kind, ahead, prices)
  claim yard_cost(job, lifts + [lift], count, ahead, prices)
    >= yard_cost(job, lifts, count, ahead, prices)
      + (if from < count { price - lift_cost } else { 0 })
      - (if to < count { price } else { 0 })

  if count <= 0 { return }
  after_setting_aside(job, lifts, lift, from, to, count - 1, ahead, prices)
  setting_down(stack_after(job, lifts, to), lift.plate, ahead, prices)
}

proof fn after_unloading(
  job: Job,
  lifts: [Lift],
  lift: Lift,
  to: Int,
  count: Int,
  ahead: [Opening],
  prices: [Int],
) {
  require lift.from is :truck(_) and lift.to is :stack(at) and at == to

  spec price = best_price_for(lift.plate.kind, ahead, prices)
  claim yard_cost(job, lifts + [lift], count, ahead, prices)
    >= yard_cost(job, lifts, count, ahead, prices) - if to < count { price } else { 0 }

  if count <= 0 { return }
  after_unloading(job, lifts, lift, to, count - 1, ahead, prices)
  setting_down(stack_after(job, lifts, to), lift.plate, ahead, prices)
}

// A lift only changes the trucks' total by the cost of a plate that it takes from one.
proof fn trucks_after(
  job: Job,
  lifts: [Lift],
  lift: Lift,
  first: Int,
  priced: [Opening],
  prices: [Int],
) {
  require first >= 0
  require if lift.from is :truck(at) {
    at < job.trucks.size and load_after(job, lifts, at).last() == lift.plate
  }

  decreases job.trucks.size - first
  claim trucks_cost(job, lifts + [lift], first, priced, prices)
    == trucks_cost(job, lifts, first, priced, prices)
      - if lift.from is :truck(at) and at >= first {
        lift_cost
          - best_price_for(lift.plate.kind, cuts_after(priced, job.trucks[at].cuts_before), prices)
      } else {
        0
      }

  if first < job.trucks.size { trucks_after(job, lifts, lift, first + 1, priced, prices) }
}

proof fn best_price_only_falls(kind: Int, ahead: [Opening], early: Int, late: Int, prices: [Int]) {
  require 0 <= early <= late <= ahead.size
  decreases late - early
  claim best_price_for(kind, ahead[late..], prices) <= best_price_for(kind, ahead[early..], prices)

  if early < late { best_price_only_falls(kind, ahead, early + 1, late, prices) }
}

proof fn without_prices(job: Job, first: Int) {
  require 0 <= first <= job.trucks.size
  decreases job.trucks.size - first
  claim trucks_cost(job, [], first, [], [])
    == lift_cost * job.trucks[first..].sum(truck => truck.load.size)

  if first < job.trucks.size { without_prices(job, first + 1) }
}

proof fn saving_without_prices(job: Job, first: Size) {
  decreases job.cuts.size - first
  claim saving_from(job, first, [], []) == lift_cost * straight_cuts(job, first)

  if first < job.cuts.size { saving_without_prices(job, first + 1) }
}

proof fn after_going_straight(
  job: Job,
  lifts: [Lift],
  lift: Lift,
  count: Int,
  ahead: [Opening],
  prices: [Int],
) {
  require lift.from is :truck(_) and lift.to is :cutter and ahead.size > 0
  claim yard_cost(job, lifts + [lift], count, ahead[1..], prices)
    >= yard_cost(job, lifts, count, ahead, prices)

  if count > 0 {
    after_going_straight(job, lifts, lift, count - 1, ahead, prices)
  }
}

proof fn after_cutting(
  job: Job,
  lifts: [Lift],
  lift: Lift,
  from: Int,
  count: Int,
  ahead: [Opening],
  prices: [Int],
) {
  require lift.from is :stack(origin) and origin == from
  require lift.to is :cutter and stack_after(job, lifts, from).last() == lift.plate
  require ahead.size > 0 and ahead[0].kind == lift.plate.kind

  // The stack could have earned the cut's price, or set the plate aside for the best one.
  spec gain =
    max(price_of(ahead[0], prices), best_price_for(lift.plate.kind, ahead, prices) - lift_cost)
  claim yard_cost(job, lifts + [lift], count, ahead[1..], prices)
    >= yard_cost(job, lifts, count, ahead, prices) + if from < count { gain } else { 0 }

  if count <= 0 { return }
  after_cutting(job, lifts, lift, from, count - 1, ahead, prices)
}

proof fn nothing_ahead(job: Job, lifts: [Lift], count: Int, prices: [Int]) {
  claim yard_cost(job, lifts, count, [], prices) == 0

  if count > 0 { nothing_ahead(job, lifts, count - 1, prices) }
}

// The argument at the top of this file, for a plan that has got as far as `lifts`.
proof fn so_far(job: Job, lifts: [Lift], prices: [Int]) {
  require prices.size <= job.cuts.size
  require are_safe(job, lifts) and sent_to_cutter(lifts).is_prefix_of(job.cuts)

  spec priced = priced_cuts(job.cuts, prices.size)
  spec made = min(sent_to_cutter(lifts).size, prices.size)
  claim prices[..made].sum()
      + yard_cost(job, [], job.stacks.size, priced, prices)
      + trucks_cost(job, [], 0, priced, prices)
      - saving_from(job, 0, priced, prices)
    <= (lifts.size - sent_to_cutter(lifts).size) * lift_cost
      + yard_cost(job, lifts, job.stacks.size, priced[made..], prices)
      + trucks_cost(job, lifts, 0, priced, prices)
      - saving_from(job, sent_to_cutter(lifts).size, priced, prices)

  if lifts.size == 0 { return }

  earlier = lifts[..lifts.size - 1]
  lift = lifts[lifts.size - 1]
  so_far(job, earlier, prices)
  trucks_after(job, earlier, lift, 0, priced, prices)
  match lift.from {
    :stack(from) => if lift.to is :stack(to) {
      after_setting_aside(job, earlier, lift, from, to, job.stacks.size, priced[made..], prices)
    } else if sent_to_cutter(earlier).size < prices.size {
      after_cutting(job, earlier, lift, from, job.stacks.size, priced[made - 1..], prices)
    } else {
      nothing_ahead(job, lifts, job.stacks.size, prices)
    }
    :truck(at) => if lift.to is :stack(to) {
      after_unloading(job, earlier, lift, to, job.stacks.size, priced[made..], prices)
      came = min(job.trucks[at].cuts_before, prices.size)
      best_price_only_falls(lift.plate.kind, priced, came, made, prices)
    } else {
      goes_straight(job, earlier, lift, at)
      if sent_to_cutter(earlier).size < prices.size {
        after_going_straight(job, earlier, lift, job.stacks.size, priced[made - 1..], prices)
      } else {
        nothing_ahead(job, lifts, job.stacks.size, prices)
      }
    }
  }
}

proof fn whole_plan(job: Job, lifts: [Lift], prices: [Int]) {
  require prices.size <= job.cuts.size and is_legal(job, lifts)
  claim prices.sum()
      + yard_cost(job, [], job.stacks.size, priced_cuts(job.cuts, prices.size), prices)
      + trucks_cost(job, [], 0, priced_cuts(job.cuts, prices.size), prices)
      - saving_from(job, 0, priced_cuts(job.cuts, prices.size), prices)
    <= (lifts.size - job.cuts.size) * lift_cost

  so_far(job, lifts, prices)
}

spec fn are_cheapest(ways: [Way], stack: [Plate], openings: [Opening], prices: [Int]) -> Bool {
  ways.size == openings.size + 1
    and every at, way in ways { way.cost == least_cost(stack, openings[at..], prices) }
}

spec fn are_best_prices(by_kind: [Int], ahead: [Opening], prices: [Int]) -> Bool {
  every kind, best in by_kind { best == best_price_for(kind, ahead, prices) }
}

// Which of the first `count` stacks hold a plate of this kind.
spec fn holders_of(stacks: [List<Plate>], count: Size, kind: Int) -> [Size] {
  require count <= stacks.size
  claim every at in result { at < count }
  claim every at in 0..count { result.has(at) == holds_kind(stacks[at], kind) }
  claim every later in 0..result.size {
    every earlier in 0..later { result[earlier] < result[later] }
  }

  if count == 0 { return [] }
  earlier = holders_of(stacks, count - 1, kind)
  if holds_kind(stacks[count - 1], kind) { earlier + [count - 1] } else { earlier }
}

spec fn is_horizon_of(job: Job, horizon: Horizon) -> Bool {
  horizon.cuts <= job.cuts.size
    and horizon.openings.size == job.stacks.size
    and every at, stack in job.stacks {
      horizon.openings[at] == openings_for(stack, priced_cuts(job.cuts, horizon.cuts))
    }
}
