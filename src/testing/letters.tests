// A short way to write small jobs and their plans, with a letter for each plate.
import ../plan { Plan }
import ../yard { Job, Lift, Limits, Origin, Plate, Truck }

const letters = "AaBbCcDdEeFfGgHh"

// Makes a job from letters, such as "AB|C|" for three stacks, each from the ground up. Every plate
// is 1 mm thick, and those in lower case are too small to go under those in capitals. A truck's
// load goes in parentheses among the cuts, as in "A(DE)D".
pub fn lettered_job(stacks: Str, cuts: Str, height: Int = 9) -> Job {
  var wanted = List<Plate>(), trucks = List<Truck>()
  for part in cuts.split(')') {
    (before, load) = part.cut('(')
    wanted.append(lettered_plates(before))
    if load is some(names) {
      trucks.push(Truck { load: lettered_plates(names), cuts_before: wanted.size })
    }
  }

  Job {
    limits: Limits { height: height * 1000, overhang: 0 },
    stacks: stacks.split('|').map(stack => lettered_plates(stack)),
    cuts: wanted,
    trucks,
  }
}

fn lettered_plates(names: Str) -> List<Plate> {
  names.bytes.map(letter => {
    kind = letters.bytes.find(letter) else panic("a plate is a letter from A to H")
    side = if letter is 'A'..='H' { 2000 } else { 1000 }
    Plate { kind, length: side, width: side, thickness: 1000 }
  })
}

// Makes a legal plan from pairs of stacks, as in "01 1c", where c is the cutter and t the first
// truck that isn't empty.
pub fn lettered_plan(job: Job, moves: Str) -> List<Lift> {
  var yard = copy job.stacks, lifts = List<Lift>()
  var loads = job.trucks.map(truck => truck.load)
  for move in moves.words() {
    from: Origin = if move[0] == 't' {
      :truck(loads.find_where(load => not load.is_empty()) else panic("every truck is empty"))
    } else {
      :stack(move[0] - '0')
    }

    top = match from {
      :stack(at) => yard[at].pop()
      :truck(at) => loads[at].pop()
    }

    plate = top else panic("{move} has no plate to lift")
    lifts.push(Lift {
      plate,
      from,
      to: if move[1] == 'c' { :cutter } else { :stack(move[1] - '0') },
    })

    if move[1] != 'c' { yard[move[1] - '0'].push(plate) }
  }

  expect Plan.checked(job, lifts) is not none
  lifts
}

// Writes a lettered job's lifts as in "B:0>1 A:0>cut", or "C:t0>1" for one from the first truck.
pub fn in_letters(lifts: [Lift]) -> Text {
  lifts
    .map(lift => {
      from = match lift.from {
        :stack(at) => "{at}"
        :truck(truck) => "t{truck}"
      }

      to = if lift.to is :stack(at) { "{at}" } else { "cut" }
      "{Char(letters[lift.plate.kind])}:{from}>{to}"
    })
    .join(" ")
}
