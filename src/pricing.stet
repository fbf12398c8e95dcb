// Tunes the cuts' prices from one round of the lower limit to the next.
//
// A price rises if no plate was offered to its cut, and falls if several were. No price needs a
// proof, since the limit holds whatever they are.
import ./schedule { Schedule }
import ./truck_offers { TruckOffers }

// What it costs to set a plate aside. Prices are in the same units, so they can be part of a lift.
pub const lift_cost = 1 << 12

// The price of a cut that a plate could go straight to. It's so low that no stack offers one.
const straight_price = -2 * lift_cost

// The prices change by less in each round. These are in lifts.
const first_change = 1.0
const last_change = 0.005

// Both lists have an entry for each priced cut.
pub type Pricing {
  pub readonly prices: List<Int>,
  has_had_offer: List<Bool>,  // from a stack
  deepest_dig: Int,           // the cost of digging out the tallest stack
}

// Prices the first `cut_count` cuts.
pub fn Pricing.new(schedule: Schedule, cut_count: Size) -> Pricing {
  claim result.prices.size == cut_count

  Pricing {
    prices: List.filled_by(cut_count, cut => if schedule.straight_to(cut) is none {
      0
    } else {
      straight_price
    }),
    has_had_offer: List.filled(cut_count, false),
    deepest_dig: schedule.job.tallest() * lift_cost,
  }
}

// Returns how far a price moves in this round, for each plate too few or too many.
pub fn change_in(round: Int, rounds: Int) -> Int {
  lifts = first_change * (last_change / first_change).pow(F64(round) / F64(rounds))
  (lifts * F64(lift_cost)).to_int() else panic("a change is a small number")
}

// Returns whether every cut was offered just one plate, so that no prices could do better.
pub fn is_settled(from_stacks: [Int], trucks: TruckOffers) -> Bool {
  for cut, count in from_stacks {
    if count + Int(trucks.is_served[cut]) != 1 { return false }
  }

  true
}

// `from_stacks` has how many plates the stacks offered each cut.
pub fn Pricing.adjust(
  edit self,
  schedule: Schedule,
  from_stacks: [Int],
  trucks: TruckOffers,
  change: Int,
) {
  claim @prices.size == old @prices.size

  for cut, count in from_stacks {
    if schedule.straight_to(cut) is not none { continue }
    from_trucks = Int(trucks.is_served[cut])
    if count > 0 {
      (@has_had_offer[cut], @prices[cut]) = (true, trucks.prices[cut])
    }

    // Until a stack's first offer, a price grows faster and faster, since its plates may lie very
    // deep. A truck's offer doesn't stop that, or the cuts that compete for a load would only rise
    // one at a time.
    if not @has_had_offer[cut] and @prices[cut] < @deepest_dig {
      @prices[cut] += @prices[cut] / 2 + change * from_trucks
    }

    @prices[cut] += change * (1 - count - from_trucks)
  }
}
