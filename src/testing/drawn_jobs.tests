// Jobs that are drawn from a seed.
import random
import ../yard { Job, Lift, Limits, Plate, Truck }
import ./rule_models { first_shortage, may_go_straight }

// Makes a job that's small enough to solve by trying everything. Its limits are often tight, its
// stacks may start beyond them, and it may have no plan.
pub fn tiny_job(seed: u32) -> Job {
  var rng = random.new(seed)
  kinds = List.filled_by(rng.between(2, 6), kind => Plate {
    kind,
    length: rng.between(1, 3),
    width: rng.between(1, 3),
    thickness: rng.between(1, 2),
  })

  var stacks = List.filled(rng.between(1, 4), List<Plate>())
  plates = List.filled_by(rng.between(0, 7), _ => kinds[rng.below(kinds.size)])
  for plate in plates { stacks[rng.below(stacks.size)].push(plate) }
  limits = Limits { height: rng.between(2, 10), overhang: rng.between(0, 3) }
  Job { limits, stacks, cuts: rng.sample(plates, rng.between(plates.size / 2, plates.size)) }
}

// Makes a row of up to 16 stacks, in which few have room, so that the nearest may be far away.
pub fn crowded_job(seed: u32) -> Job {
  var rng = random.new(seed)
  kinds = List.filled_by(rng.between(2, 12), kind => Plate {
    kind,
    length: rng.between(1, 4),
    width: rng.between(1, 4),
    thickness: rng.between(1, 3),
  })

  stacks = List.filled_by(rng.between(5, 16), _ => {
    List.filled_by(rng.between(0, 8), _ => kinds[rng.below(kinds.size)])
  })

  plates = stacks.flat_map(stack => stack)
  limits = Limits { height: rng.between(8, 20), overhang: rng.between(1, 3) }
  Job { limits, stacks, cuts: rng.sample(plates, rng.between(0, plates.size)) }
}

// Makes a yard of 12 stacks of 15 plates, in 60 kinds of about the same size, with 50 to be cut.
pub fn shop_job(seed: u32) -> Job {
  var rng = random.new(seed)
  kinds = List.filled_by(60, kind => Plate {
    kind,
    length: rng.between(5500, 6050),
    width: rng.between(1800, 2000),
    thickness: rng.between(6, 20),
  })

  stacks = List.filled_by(12, _ => List.filled_by(15, _ => kinds[rng.below(kinds.size)]))
  cuts = rng.sample(stacks.flat_map(stack => stack), 50)
  Job { limits: Limits { height: 320, overhang: 500 }, stacks, cuts }
}

// Makes a yard of up to 8 stacks, with mixed sizes piled in no order. Few stacks can take a large
// plate, so the rule of thumb is often stuck, and there may be no plan.
pub fn jumbled_job(seed: u32) -> Job {
  var rng = random.new(seed)
  kinds = List.filled_by(rng.between(8, 20), kind => Plate {
    kind,
    length: rng.between(1, 4),
    width: rng.between(1, 3),
    thickness: rng.between(1, 3),
  })

  stacks = List.filled_by(rng.between(4, 8), _ => {
    List.filled_by(rng.between(3, 8), _ => kinds[rng.below(kinds.size)])
  })

  limits = Limits { height: rng.between(14, 24), overhang: rng.between(1, 2) }
  Job { limits, stacks, cuts: rng.sample(stacks.flat_map(stack => stack), 12) }
}

// Makes a yard of 12 stacks and up to 180 plates, from 2500 x 1250 to 12000 x 2500, with 50 to be
// cut. Many such yards may have no plan, so this works backward from the final stacks, and returns
// the long plan that made the yard too.
pub fn mixed_job(seed: u32) -> (Job, List<Lift>) {
  var rng = random.new(seed)
  limits = Limits { height: 300, overhang: 500 }
  kinds = List.filled_by(60, kind => Plate {
    kind,
    length: rng.between(2500, 12_000),
    width: rng.between(1250, 2500),
    thickness: rng.between(6, 20),
  })

  var stacks = List.filled(12, List<Plate>()), cuts = List<Plate>(), lifts = List<Lift>()
  spares = List.filled_by(130, _ => kinds[rng.below(kinds.size)])
  for plate in spares.sorted_by(plate => -plate.length * plate.width) {
    if stack_for(plate, stacks, limits, edit rng) is some(at) { stacks[at].push(plate) }
  }

  while cuts.size < 50 {
    wanted = kinds[rng.below(kinds.size)]
    if stack_for(wanted, stacks, limits, edit rng) is some(from) {
      stacks[from].push(wanted)
      cuts.push(wanted)
      lifts.push(Lift { plate: wanted, from: :stack(from), to: :cutter })
    }

    for _ in 0..50 {
      to = rng.below(stacks.size)
      plate = stacks[to].pop() else continue
      from = stack_for(plate, stacks, limits, edit rng) else panic("it can go back where it was")
      stacks[from].push(plate)
      if from != to {
        lifts.push(Lift { plate, from: :stack(from), to: :stack(to) })
      }
    }
  }

  (Job { limits, stacks, cuts: cuts.reversed() }, lifts.reversed())
}

const stock_sizes = [
  (2500, 1250),
  (3000, 1500),
  (4000, 2000),
  (6000, 2000),
  (6000, 2500),
  (8000, 2000),
  (10_000, 2500),
  (12_000, 2500),
]

fn stock_plates(count: Size, edit rng: random.Rng) -> List<Plate> {
  List.filled_by(count, kind => {
    (length, width) = stock_sizes[rng.below(stock_sizes.size)]
    Plate { kind, length, width, thickness: rng.between(8, 40) }
  })
}

// Adds up to 6 trucks to the yard, each with a few cuts after it. Most have the first one's plate
// on their bed.
fn with_week(limits: Limits, stacks: [List<Plate>], kinds: [Plate], edit rng: random.Rng) -> Job {
  var stock = stacks.flatten(), cuts = List<Plate>(), trucks = List<Truck>()
  for _ in 0..rng.between(2, 6) {
    load = List.filled_by(rng.between(1, 7), _ => kinds[rng.below(kinds.size)])
    trucks.push(Truck { load, cuts_before: cuts.size })
    is_just_in_time = rng.below(4) > 0
    if is_just_in_time { cuts.push(load[0]) }
    stock.extend(load[Int(is_just_in_time)..])
    for _ in 0..min(rng.between(0, 3), stock.size) {
      cuts.push(stock.swap_remove(rng.below(stock.size)))
    }
  }

  Job { limits, stacks, cuts, trucks }
}

// Makes a week in a yard of a few stacks of stock sizes, which the trucks nearly fill. There may be
// no plan.
pub fn cramped_week(seed: u32) -> Job {
  var rng = random.new(seed)
  kinds = stock_plates(rng.between(2, 8), edit rng)
  stacks = List.filled_by(rng.between(3, 6), _ => {
    List
      .filled_by(rng.between(0, 4), _ => kinds[rng.below(kinds.size)])
      .sorted_by(plate => -plate.length)
  })

  with_week(Limits { height: rng.between(120, 250), overhang: 500 }, stacks, kinds, edit rng)
}

// Makes a week in a yard with up to two stacks for each kind of plate, and perhaps an empty place.
// A stack may be full, or have another kind at its foot, so keeping like with like can be stuck.
pub fn sorted_week(seed: u32) -> Job {
  var rng = random.new(seed), stacks = List.filled(rng.between(0, 2), List<Plate>())
  kinds = stock_plates(rng.between(2, 6), edit rng)
  for plate in kinds {
    for _ in 0..rng.between(1, 2) {
      var stack = List.filled(rng.between(1, 4), plate)
      if rng.below(10) == 0 { stack.insert(0, kinds[rng.below(kinds.size)]) }
      stacks.push(stack)
    }
  }

  rng.shuffle(edit stacks)
  with_week(Limits { height: rng.between(120, 300), overhang: 500 }, stacks, kinds, edit rng)
}

// Makes about half of the plates that could go straight to the cutter too large to lie on another.
pub fn with_oversize(job: Job, seed: u32) -> Job {
  var rng = random.new(seed ^ 3), cuts = copy job.cuts, trucks = List<Truck>()
  shell = Plate { kind: job.kind_count(), length: 14_000, width: 3200, thickness: 40 }
  for number, truck in job.trucks {
    trucks.push(truck)
    if truck.load.size > 0 and may_go_straight(job, number, 0) and rng.below(2) == 0 {
      (trucks[number].load[0], cuts[truck.cuts_before]) = (shell, shell)
    }
  }

  Job { ..job, cuts, trucks }
}

// Draws one of the stacks that can take the plate.
fn stack_for(plate: Plate, stacks: [List<Plate>], limits: Limits, edit rng: random.Rng) -> Size? {
  places = List.filled_by(stacks.size, at => Size(at))
  rng.choice(places.filter(at => limits.allow(plate, stacks[at])))
}

// Has some of the yard's plates come on up to four trucks instead, in time for their cuts. A truck
// may be empty, come with another, or come before or after all of the cuts.
pub fn trucked(job: Job, seed: u32) -> Job {
  var rng = random.new(seed ^ 1), changed = copy job
  times = List.filled_by(rng.between(1, 4), _ => rng.between(0, job.cuts.size)).sorted()
  var trucks = times.map(cuts_before => Truck { load: [], cuts_before })
  for _ in 0..=job.stacks.sum(stack => stack.size) * 2 / 3 {
    var stacks = copy changed.stacks, loaded = copy trucks
    plate = stacks[rng.below(stacks.size)].pop() else continue
    loaded[rng.below(loaded.size)].load.push(plate)
    tried = Job { ..job, stacks, trucks: loaded }
    if first_shortage(tried) is none { (changed, trucks) = (tried, loaded) }
  }

  Job { ..changed, trucks }
}

// Has about half of the cuts' plates come just when they're needed, on a truck's bed, instead of
// lying in the yard. Now and then a plate that no cut needs comes on top.
pub fn just_in_time(job: Job, seed: u32) -> Job {
  var rng = random.new(seed ^ 2), stacks = copy job.stacks, trucks = List<Truck>()
  for cuts_before, wanted in job.cuts {
    if rng.below(2) == 0 { continue }
    holder = stacks.find_where(stack => stack.has(wanted)) else panic("the yard has every cut")
    level = stacks[holder].find(wanted) else panic("this stack has one")
    var load: List<Plate> = [stacks[holder].remove(level)]
    edit other = stacks[rng.below(job.stacks.size)]
    if other.last() is some(top) and not job.cuts.has(top) {
      load.push(other.remove(other.size - 1))
    }

    trucks.push(Truck { load, cuts_before })
  }

  Job { ..job, stacks, trucks }
}

pub fn with_and_without_trucks(job: Job, seed: u32) -> List<Job> {
  [job, trucked(job, seed), just_in_time(job, seed)]
}
