import ./testing/letters { lettered_job }

fn shared(cuts: Str, prices: [Int]) -> TruckOffers {
  job = lettered_job("", cuts)
  share_out(Schedule.with_straight_lifts(job), job.kind_count(), prices)
}

test "without a delivery in time, no cut is served and no price changes" {
  expect shared(each("AAB", "AAB(AB)", "(C)AAB"), [5, -2, 0])
    == TruckOffers { is_served: [false, false, false], prices: [5, -2, 0] }
}

test "the dearest cuts are served, at the price of the dearest that isn't" {
  expect shared("(BAA)AAAA", [3, 9, 1, 7])
    == TruckOffers { is_served: [false, true, false, true], prices: [3, 3, 1, 3] }
}

test "a cut is free if its plate has nowhere better to go" {
  expect shared("(BA)AA(BA)A", [3, 9, 7])
    == TruckOffers { is_served: [false, true, true], prices: [3, 3, 0] }
}

test "a plate that could go straight serves that cut, and no dearer one" {
  expect shared("(AA)AAA", [-2, 9, 7])
    == TruckOffers { is_served: [true, true, false], prices: [-2, 7, 7] }
}
