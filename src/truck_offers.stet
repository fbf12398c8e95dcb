// Shares the delivered plates out among the cuts, to help the lower limit adjust its prices.
//
// Left to itself, every delivered plate would serve the dearest cut of its kind, and a load of
// identical plates would throw the prices about. Nothing here needs a proof, since the limit holds
// whatever the prices are.
import ./schedule { Schedule }

// Both lists have an entry for each priced cut.
pub data TruckOffers {
  is_served: List<Bool>,  // whether a delivered plate goes to it
  prices: List<Int>,      // lowered to that of the dearest cut that its plate could serve instead
}

// Gives the delivered plates to the dearest cuts that they come in time for, one to each. A plate
// that could go straight to the cutter goes to that cut, whatever its price.
pub fn share_out(schedule: Schedule, kind_count: Size, prices: [Int]) -> TruckOffers {
  job = schedule.job
  var is_served = List.filled(prices.size, false)
  if job.trucks.is_empty() { return TruckOffers { is_served, prices } }

  var come = List.filled(kind_count, 0), served = List.filled(kind_count, Heap<Size>())
  var refused_prices = List.filled(prices.size, 0)
  for cut, price in prices {
    for delivery in schedule.stacked_before(cut) { come[delivery.plate.kind] += 1 }
    if schedule.straight_to(cut) is not none {
      is_served[cut] = true
      continue
    }

    if price < 0 { continue }
    kind = job.cuts[cut].kind
    is_served[cut] = true
    served[kind].push(cut, (a, b) => prices[a] < prices[b])
    if served[kind].size <= come[kind] { continue }
    cheapest = served[kind].pop((a, b) => prices[a] < prices[b]) else panic("one was just added")
    is_served[cheapest] = false
    refused_prices[cut] = prices[cheapest]
  }

  var lowered = copy prices, dearest_refused = List.filled(kind_count, 0)
  for cut, price in reverse prices {
    edit dearest = dearest_refused[job.cuts[cut].kind]
    dearest = max(dearest, refused_prices[cut])
    lowered[cut] = min(price, dearest)
  }

  TruckOffers { is_served, prices: lowered }
}
