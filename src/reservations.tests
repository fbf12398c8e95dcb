import ./testing/drawn_jobs { tiny_job, with_and_without_trucks }
import ./testing/letters { lettered_job }
import ./yard { Truck }

fn chosen(job: Job) -> Dues? {
  var rng = random.new(1)
  choose(Schedule.with_straight_lifts(job), 100_000, edit rng)
}

test "a deeper plate is chosen if the ones on it are cut first" {
  expect chosen(lettered_job("AD|ACB", "BCA"))
    == Dues { on_stacks: [[never_due, never_due], [2, 1, 0]] }
}

test "a deeper plate is chosen if the ones on it have to move anyway" {
  expect chosen(lettered_job("AD|BACC", "AB"))
    == Dues { on_stacks: [[never_due, never_due], [1, 0, never_due, never_due]] }
}

test "there's no choice if the yard has too few plates" {
  var job = lettered_job("A", "A")
  job.cuts.push(job.cuts[0])
  expect chosen(job) is none
}

test "a delivered plate is chosen over a buried one, if it comes in time" {
  expect chosen(lettered_job("AB", "(A)A"))
    == Dues { on_stacks: [[never_due, never_due]], on_trucks: [[0]] }
  expect chosen(lettered_job("AB", "(CA)A"))
    == Dues { on_stacks: [[never_due, never_due]], on_trucks: [[never_due, 0]] }
  expect chosen(lettered_job("AB", "A(A)"))
    == Dues { on_stacks: [[0, never_due]], on_trucks: [[never_due]] }
  expect chosen(lettered_job("B", "A(A)")) is none
}

test "a delivered plate is chosen over one on top, so that it isn't left in the way" {
  expect chosen(lettered_job("A", "(A)A")) == Dues { on_stacks: [[never_due]], on_trucks: [[0]] }
  expect chosen(lettered_job("A", "(CA)A"))
    == Dues { on_stacks: [[never_due]], on_trucks: [[never_due, 0]] }
}

test "a plate that could go straight is kept for that cut, even if it leaves an obstruction" {
  expect chosen(lettered_job("BA", "(A)ABA")) == Dues { on_stacks: [[1, 2]], on_trucks: [[0]] }
}

test "each cut gets exactly one plate, of the right kind, that has come by then" (seed: u32) {
  for job in with_and_without_trucks(tiny_job(seed), seed) {
    dues = chosen(job) else panic("a tiny job has enough plates")
    piles = job.stacks.map(load => Truck { load, cuts_before: 0 }) + job.trucks
    pile_dues = dues.on_stacks + dues.on_trucks
    var reserved = job.cuts.map(_ => 0)
    for at, pile in piles {
      for level, plate in pile.load {
        due = pile_dues[at][level]
        if due == never_due { continue }
        expect job.cuts[due] == plate and due >= pile.cuts_before
        reserved[due] += 1
      }
    }

    expect reserved.all(count => count == 1)
    for cut, truck in job.straight_trucks() {
      if truck is some(at) { expect dues.on_trucks[at][0] == cut }
    }
  }
}
