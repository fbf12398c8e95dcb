import random
import ./plan { Plan }
import ./testing/drawn_jobs { jumbled_job }
import ./testing/letters { in_letters, lettered_job, lettered_plan }
import ./yard { Truck }

fn without_stops(stacks: Str, cuts: Str, moves: Str, height: Int = 9) -> Text {
  job = lettered_job(stacks, cuts, height)
  in_letters(shortened(job, lettered_plan(job, moves)))
}

test "a plate stays where it is if nothing needs it to move" {
  expect without_stops("A|B|", "A", each("12 0c", "12 21 0c", "02 2c")) == "A:0>cut"
}

test "a plate goes straight to its next place" {
  expect without_stops("AB|C|", "AC", "01 0c 12 1c") == "B:0>2 A:0>cut C:1>cut"
}

test "a plate still makes way for one that's too large to lie on it" {
  expect without_stops("AB|c|D", "A", "12 01 0c") == "c:1>2 B:0>1 A:0>cut"
}

test "a plate still makes way if the stack would be too high with it" {
  expect without_stops("AB|CC|D", "A", "12 01 0c", height: 2) == "C:1>2 B:0>1 A:0>cut"
}

test "a delivered plate goes straight to its last stack" {
  expect without_stops("A|", "(B)AB", "t0 01 0c 1c") == "B:t0>1 A:0>cut B:1>cut"
}

test "a delivered plate goes straight to the cutter, but not ahead of another plate" {
  expect without_stops("|", "(B)B", "t0 01 1c") == "B:t0>cut"
  expect without_stops("|", "(AB)B", "t0 t1 0c") == "B:t0>0 A:t0>1 B:0>cut"
}

test "a delivered plate waits on its truck while room is made, but not for a cut or another plate" {
  expect without_stops("c|A|", "(B)A", "t1 02 10 1c") == "c:0>2 B:t0>0 A:1>cut"
  expect without_stops("c|A", "(B)cA", "t1 0c 10 1c") == "B:t0>1 c:0>cut B:1>0 A:1>cut"
  expect without_stops("c|A|", "(dB)A", "t1 t2 02 10 1c") == "B:t0>1 d:t0>2 c:0>2 B:1>0 A:1>cut"
}

test "any legal plan is still legal without its stops" (seed: u32) {
  job = jumbled_job(seed)
  var rng = random.new(seed), stacks = copy job.stacks
  var lifts = List<Lift>(), cuts = List<Plate>(), trucks = List<Truck>()
  has_trucks = each(false, true)
  for _ in 0..400 {
    (from, to) = (rng.below(stacks.size), rng.below(stacks.size))
    plate = stacks[from].last() else continue
    if has_trucks and rng.below(8) == 0 and job.limits.allow(plate, stacks[to]) {
      if trucks.last()?.cuts_before != cuts.size {
        trucks.push(Truck { load: [], cuts_before: cuts.size })
      }

      trucks[trucks.size - 1].load.insert(0, plate)
      stacks[to].push(plate)
      lifts.push(Lift { plate, from: :truck(trucks.size - 1), to: :stack(to) })
      continue
    }

    if has_trucks and rng.below(20) == 0 {
      trucks.push(Truck { load: [plate], cuts_before: cuts.size })
      cuts.push(plate)
      lifts.push(Lift { plate, from: :truck(trucks.size - 1), to: :cutter })
      continue
    }

    if rng.below(20) == 0 {
      cuts.push(plate)
      lifts.push(Lift { plate, from: :stack(from), to: :cutter })
    } else if to != from and job.limits.allow(plate, stacks[to]) {
      stacks[to].push(plate)
      lifts.push(Lift { plate, from: :stack(from), to: :stack(to) })
    } else {
      continue
    }

    _ = stacks[from].pop()
  }

  wandered = Job { ..job, cuts, trucks }
  expect Plan.checked(wandered, shortened(wandered, lifts)) is not none
}
