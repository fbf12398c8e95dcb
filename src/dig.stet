// A job that's partly done, and a rule of thumb that finishes it quickly.
import ./reservations { Due, never_due }
import ./yard { Destination, Job, Lift, Limits, Plate }

// Sums up a stack, so that trying a plate on it doesn't need a look at each plate beneath.
data Surface { headroom: Int, max_length: Int, max_width: Int, soonest: Due }

fn Surface.ground(limits: Limits) -> Surface {
  unlimited = Int.max_value()
  Surface {
    headroom: limits.height,
    max_length: unlimited,
    max_width: unlimited,
    soonest: never_due,
  }
}

fn Surface.takes(self, plate: Plate) -> Bool {
  plate.thickness <= @headroom and plate.length <= @max_length and plate.width <= @max_width
}

fn Surface.after(self, plate: Plate, due: Due, limits: Limits) -> Surface {
  Surface {
    headroom: @headroom - plate.thickness,
    max_length: min(@max_length, plate.length + limits.overhang),
    max_width: min(@max_width, plate.width + limits.overhang),
    soonest: min(@soonest, due),
  }
}

data Layer { plate: Plate, due: Due, beneath: Surface }

pub data Move { from: Size, to: Destination }

pub type Dig {
  job: read Job,
  stacks: List<List<Layer>>,
  surfaces: List<Surface>,
  pub readonly lifts: List<Lift> = [],
  pub readonly cuts_made: Int = 0,
}

pub fn Dig.new(job: Job, dues: [List<Due>]) -> Dig {
  var dig = Dig {
    job,
    stacks: job.stacks.map(_ => List<Layer>()),
    surfaces: job.stacks.map(_ => Surface.ground(job.limits)),
  }

  for at, stack in job.stacks {
    for level, plate in stack { dig.set_down(at, plate, dues[at][level]) }
  }

  dig
}

pub fn Dig.cuts_left(self) -> Int { @job.cuts.size - @cuts_made }

fn Dig.set_down(edit self, at: Size, plate: Plate, due: Due) {
  beneath = @surfaces[at]
  @stacks[at].push(Layer { plate, due, beneath })
  @surfaces[at] = beneath.after(plate, due, @job.limits)
}

fn Dig.pick_up(edit self, at: Size) -> Layer {
  layer = @stacks[at].pop() else panic("a move starts at a stack that has a plate")
  @surfaces[at] = layer.beneath
  layer
}

pub fn Dig.make(edit self, move: Move) {
  layer = @pick_up(move.from)
  @lifts.push(Lift { plate: layer.plate, from: move.from, to: move.to })
  match move.to {
    :stack(to) => @set_down(to, layer.plate, layer.due)
    :cutter => @cuts_made += 1
  }
}

// Returns the stack that holds the plate for the next cut.
fn Dig.source(self) -> Size {
  @surfaces.find_where(surface => surface.soonest == @cuts_made)
    else panic("every cut has a plate reserved")
}

fn Dig.top(self, at: Size) -> Layer { @stacks[at][@stacks[at].size - 1] }

// Ranks a place for a plate, and lower is better. The best place buries nothing that's due sooner,
// and is the closest fit in time and then in size, which saves the roomier stacks. If every place
// buries something, the best is the one that puts off the second lift for longest.
fn placing_rank(due: Due, surface: Surface) -> (Bool, Int, Int) {
  buries = surface.soonest < due
  (buries, if buries { -surface.soonest } else { surface.soonest }, surface.max_length)
}

// Returns the best place for the top plate of `from`, apart from the stack `avoided`.
fn Dig.best_place(self, from: Size, avoided: Size) -> Size? {
  top = @top(from)
  var best: Size? = none, best_rank = (true, Int.max_value(), 0)
  for at, surface in @surfaces {
    if at == from or at == avoided or not surface.takes(top.plate) { continue }
    rank = placing_rank(top.due, surface)
    if rank < best_rank { (best, best_rank) = (at, rank) }
  }

  best
}

// Returns the stack that has to lose the fewest plates before it can take the top one of `source`.
fn Dig.easiest_to_clear(self, source: Size) -> Size? {
  plate = @top(source).plate
  var best: Size? = none, fewest = Int.max_value()
  for at, stack in @stacks {
    if at == source { continue }
    level = stack.find_last_where(layer => layer.beneath.takes(plate)) else continue
    if stack.size - level < fewest { (best, fewest) = (at, stack.size - level) }
  }

  best
}

// Returns the rule of thumb's next move, or none if it's stuck. It can't go in circles: each move
// makes a cut, uncovers the next plate, or leaves fewer plates to clear before it can do that.
fn Dig.obvious_move(self) -> Move? {
  source = @source()
  if @top(source).due == @cuts_made { return Move { from: source, to: :cutter } }
  if @best_place(source, avoided: source) is some(to) {
    return Move { from: source, to: :stack(to) }
  }

  cleared = try @easiest_to_clear(source)
  Move { from: cleared, to: :stack(try @best_place(cleared, avoided: source)) }
}

// Follows the rule of thumb until the cutting list is done, or the rule is stuck.
pub fn Dig.finish(edit self) {
  while @cuts_left() > 0 { @make(@obvious_move() else return) }
}
