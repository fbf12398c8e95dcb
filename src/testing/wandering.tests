// Legal plans that wander at random, for the tests of what shortens a plan.
import random
import ../yard { Job, Lift, Plate, Truck }

// How often each kind of lift is tried, compared with the others.
pub data Odds { unloadings: Size = 0, straight_lifts: Size = 0, cuts: Size, moves: Size }

type LiftKind = unloading | straight_lift | cut | move

fn Odds.draw(self, edit rng: random.Rng) -> LiftKind {
  drawn = rng.below(@unloadings + @straight_lifts + @cuts + @moves)
  if drawn < @unloadings { return :unloading }
  if drawn < @unloadings + @straight_lifts { return :straight_lift }
  if drawn < @unloadings + @straight_lifts + @cuts { :cut } else { :move }
}

// Tries drawn lifts in the yard of `start`, and keeps those within the limits. Returns them with a
// job that has just the cuts and trucks that they call for. The trucks bring plates of these
// `kinds`.
pub fn wandering_plan(
  start: Job,
  kinds: [Plate],
  tries: Size,
  odds: Odds,
  edit rng: random.Rng,
) -> (Job, List<Lift>) {
  var stacks = copy start.stacks, lifts = List<Lift>(), cuts = List<Plate>(), trucks = List<Truck>()
  for _ in 0..tries {
    (from, to) = (rng.below(stacks.size), rng.below(stacks.size))
    match odds.draw(edit rng) {
      :unloading => {
        plate = kinds[rng.below(kinds.size)]
        if not start.limits.allow(plate, stacks[to]) { continue }
        if trucks.last()?.cuts_before != cuts.size or rng.below(4) == 0 {
          trucks.push(Truck { load: [], cuts_before: cuts.size })
        }

        trucks[trucks.size - 1].load.insert(0, plate)
        stacks[to].push(plate)
        lifts.push(Lift { plate, from: :truck(trucks.size - 1), to: :stack(to) })
      }
      :straight_lift => {
        plate = kinds[rng.below(kinds.size)]
        trucks.push(Truck { load: [plate], cuts_before: cuts.size })
        cuts.push(plate)
        lifts.push(Lift { plate, from: :truck(trucks.size - 1), to: :cutter })
      }
      :cut => {
        plate = stacks[from].pop() else continue
        cuts.push(plate)
        lifts.push(Lift { plate, from: :stack(from), to: :cutter })
      }
      :move => {
        plate = stacks[from].last() else continue
        if to == from or not start.limits.allow(plate, stacks[to]) { continue }
        stacks[to].push(plate)
        _ = stacks[from].pop()
        lifts.push(Lift { plate, from: :stack(from), to: :stack(to) })
      }
    }
  }

  (Job { ..start, cuts, trucks }, lifts)
}
