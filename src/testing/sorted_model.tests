// A slow model of keeping like with like, written from the owner's words. It shares no code with
// the planners.
import ../yard { Job, Lift }
import ./rule_models { has_room, may_go_straight }

pub fn modeled_like_with_like(job: Job) -> List<Lift>? {
  var stacks = copy job.stacks, lifts = List<Lift>()
  places = List.filled_by(stacks.size, at => at)
  for cuts_made in 0..=job.cuts.size {
    for number, truck in job.trucks {
      if truck.cuts_before != cuts_made { continue }
      for level, plate in reverse truck.load {
        if may_go_straight(job, number, level) {
          lifts.push(Lift { plate, from: :truck(number), to: :cutter })
          continue
        }

        roomy = places.filter(at => has_room(job, plate, stacks[at]))
        alike = roomy.filter(at => stacks[at].last() == plate)
        to = try (alike + roomy.filter(at => stacks[at].size == 0)).first()
        stacks[to].push(plate)
        lifts.push(Lift { plate, from: :truck(number), to: :stack(to) })
      }
    }

    wanted = job.cuts.get(cuts_made) else break
    if lifts.count(lift => lift.to is :cutter) > cuts_made { continue }
    from = try places.filter(at => stacks[at].last() == wanted).first()
    _ = stacks[from].pop()
    lifts.push(Lift { plate: wanted, from: :stack(from), to: :cutter })
  }

  lifts
}
