// What each kind of work costs, in steps.
//
// Work is counted and not timed, so that a job gets the same plan on any machine. The costs are
// only rough estimates of the time that's taken, but they decide where the search stops and how
// many random trades it draws. So changing any number here changes printed plans or lower limits.

// What one unit of --effort buys. How long that takes varies widely with the job.
pub const steps_per_effort = 100_000_000

// The lower limit gets this on top of the search's steps.
pub fn lower_limit_steps(search_steps: Int) -> Int { search_steps / 10 }

const max_reserving_steps = 60_000_000

// What the search's first pass spends on choosing among identical plates.
pub fn reserving_steps(cut_count: Int, plate_count: Int) -> Int {
  min(100 * cut_count * plate_count, max_reserving_steps)
}

// Trying one trade of reservations counts the obstructions in two stacks, before it and after.
pub fn trade_cost(tallest_stack: Int) -> Int { 8 * tallest_stack + 40 }

// The rule of thumb looks at every stack for each lift that it makes.
pub fn rule_of_thumb_cost(lift_count: Int, stack_count: Int) -> Int {
  lift_count * (2 * stack_count + 20)
}

// Trying one of the search's choices copies a dig, with its lifts so far, and hashes its layout.
pub fn choice_cost(plate_count: Int, lift_count: Int, stack_count: Int) -> Int {
  2 * plate_count + lift_count + 20 * stack_count + 100
}

// A plan that the search keeps is swept for shortcuts.
pub fn shortening_cost(lift_count: Int) -> Int { 200 * lift_count }

// A round of the lower limit weighs each plate of a stack against each cut that the stack could
// serve, which makes `pair_count` pairs, and has some more to do for every plate.
pub fn price_round_cost(pair_count: Int, plate_count: Int) -> Int {
  pair_count + 20 * plate_count + 1
}
