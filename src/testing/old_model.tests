// A slow model of the old module, written from SPEC.md and NOTES.md. It shares no code with
// legacy/.
import ../old_module { OldPlan }
import ../yard { Job, Lift, Plate }
import ./rule_models { has_room, may_go_straight }

// Returns how many plates lie on the highest one like `wanted`.
fn depth_of(wanted: Plate, stack: [Plate]) -> Int? { stack.reversed().find(wanted) }

// With `has_straight_lifts`, a plate that no stack can take goes straight to the cutter if it may.
pub fn modeled_plan(job: Job, has_straight_lifts: Bool = false) -> OldPlan {
  var stacks = copy job.stacks, lifts = List<Lift>()
  places = List.filled_by(stacks.size, at => at)
  for cuts_made in 0..=job.cuts.size {
    var is_cut_made = false
    for number, truck in job.trucks {
      if truck.cuts_before != cuts_made { continue }
      for level, plate in reverse truck.load {
        to = places.find_where(at => has_room(job, plate, stacks[at])) else {
          is_cut_made = has_straight_lifts and may_go_straight(job, number, level)
          if not is_cut_made { return :stuck(:truck(number)) }
          lifts.push(Lift { plate, from: :truck(number), to: :cutter })
          continue
        }

        stacks[to].push(plate)
        lifts.push(Lift { plate, from: :truck(number), to: :stack(to) })
      }
    }

    if is_cut_made { continue }
    wanted = job.cuts.get(cuts_made) else break
    holders = places.filter(at => stacks[at].has(wanted))
    from = holders.min_by(at => (depth_of(wanted, stacks[at]) else panic("it holds one"), at))
      else return :stuck(:cut(cuts_made))

    while stacks[from].pop() is some(plate) and plate != wanted {
      others = places.filter(at => at != from and has_room(job, plate, stacks[at]))
      to = others.min_by(at => ((at - from).abs(), at)) else return :stuck(:cut(cuts_made))
      stacks[to].push(plate)
      lifts.push(Lift { plate, from: :stack(from), to: :stack(to) })
    }

    lifts.push(Lift { plate: wanted, from: :stack(from), to: :cutter })
  }

  :finished(lifts)
}
