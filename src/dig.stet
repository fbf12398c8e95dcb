// A job that's partly done, and a rule of thumb that finishes it quickly.
import ./reservations { Due, Dues, never_due }
import ./schedule { Delivery, Schedule }
import ./yard { Destination, Lift, Limits, Origin, Plate, StackPlace }

// Sums up a stack, so that trying a plate on it doesn't need a look at each plate beneath.
data Surface { headroom: Int, max_length: Int, max_width: Int, soonest: Due }

fn Surface.ground(limits: Limits) -> Surface {
  unlimited = Int.max_value()
  Surface {
    headroom: limits.height,
    max_length: unlimited,
    max_width: unlimited,
    soonest: never_due,
  }
}

fn Surface.takes(self, plate: Plate) -> Bool {
  plate.thickness <= @headroom and plate.length <= @max_length and plate.width <= @max_width
}

fn Surface.after(self, plate: Plate, due: Due, limits: Limits) -> Surface {
  Surface {
    headroom: @headroom - plate.thickness,
    max_length: min(@max_length, plate.length + limits.overhang),
    max_width: min(@max_width, plate.width + limits.overhang),
    soonest: min(@soonest, due),
  }
}

data Layer { plate: Plate, due: Due, beneath: Surface }

// If `from` is a truck, it's the one that's waiting.
pub data Move { from: Origin, to: Destination }

pub type Dig {
  pub readonly schedule: read Schedule,
  delivery_dues: Frozen<List<Due>>,  // for each of the schedule's deliveries
  stacks: List<List<Layer>>,
  surfaces: List<Surface>,
  pub readonly lifts: List<Lift> = [],
  pub readonly cuts_made: Size = 0,
  unloaded: Int = 0,
  left_to_stack: Int,  // the plates on trucks that can't go straight to the cutter
}

pub fn Dig.new(schedule: Schedule, dues: Dues) -> Dig {
  from schedule

  job = schedule.job
  var dig = Dig {
    schedule,
    delivery_dues: Frozen.of(schedule.deliveries.map(delivery => dues.at(delivery.place))),
    left_to_stack: schedule.deliveries.count(
      delivery => not schedule.may_go_straight(delivery.place)
    ),
    stacks: job.stacks.map(_ => List<Layer>()),
    surfaces: job.stacks.map(_ => Surface.ground(job.limits)),
  }

  for at, stack in job.stacks {
    for level, plate in stack { dig.set_down(at, plate, dues.on_stacks[at][level]) }
  }

  dig
}

// Counts the cuts that are still to be made, and the delivered plates that still have to go on a
// stack. Each takes a lift of its own.
pub fn Dig.work_left(self) -> Int { @schedule.job.cuts.size - @cuts_made + @left_to_stack }

fn Dig.is_truck_waiting(self) -> Bool { @unloaded < @schedule.delivered_by(@cuts_made) }

fn Dig.next_delivery(self) -> Delivery { @schedule.deliveries[@unloaded] }

fn Dig.waiting_truck(self) -> Origin? {
  if @is_truck_waiting() { @next_delivery().place.pile } else { none }
}

fn Dig.is_cut_next(self) -> Bool {
  @cuts_made < @schedule.job.cuts.size and not @is_truck_waiting()
}

fn Dig.set_down(edit self, at: Size, plate: Plate, due: Due) {
  beneath = @surfaces[at]
  @stacks[at].push(Layer { plate, due, beneath })
  @surfaces[at] = beneath.after(plate, due, @schedule.job.limits)
}

fn Dig.pick_up(edit self, at: Size) -> Layer {
  layer = @stacks[at].pop() else panic("a move starts at a stack that has a plate")
  @surfaces[at] = layer.beneath
  layer
}

fn Dig.make(edit self, move: Move) {
  :stack(from) = move.from else return @unload(move.to)
  layer = @pick_up(from)
  @lifts.push(Lift { plate: layer.plate, from: move.from, to: move.to })
  match move.to {
    :stack(to) => @set_down(to, layer.plate, layer.due)
    :cutter => {
      @cuts_made += 1
      if @is_cut_next() { @reconsider() }
    }
  }
}

fn Dig.unload(edit self, to: Destination) {
  next = @next_delivery()
  @lifts.push(Lift { plate: next.plate, from: next.place.pile, to })
  match to {
    :stack(at) => @set_down(at, next.plate, @delivery_dues[@unloaded])
    :cutter => @cuts_made += 1
  }

  @unloaded += 1
  if not @schedule.may_go_straight(next.place) { @left_to_stack -= 1 }
  if @is_cut_next() { @reconsider() }
}

// Returns the stack that holds the plate for the next cut. No truck may be waiting.
fn Dig.source(self) -> Size {
  @surfaces.find_where(surface => surface.soonest == @cuts_made)
    else panic("every cut has a plate reserved")
}

// Returns where the plate for the next cut lies.
fn Dig.reserved(self) -> StackPlace {
  stack = @source()
  level = @stacks[stack].find_last_where(layer => layer.due == @cuts_made)
    else panic("the source holds the reserved plate")
  StackPlace { stack, level }
}

fn Dig.depth(self, place: StackPlace) -> Int { @stacks[place.stack].size - 1 - place.level }

fn Dig.set_due(edit self, place: StackPlace, due: Due) {
  edit stack = @stacks[place.stack]
  stack[place.level].due = due
  var surface = stack[place.level].beneath
  for edit layer in stack[place.level..] {
    layer.beneath = surface
    surface = surface.after(layer.plate, layer.due, @schedule.job.limits)
  }

  @surfaces[place.stack] = surface
}

// Swaps what two identical plates are reserved for.
fn Dig.trade(edit self, first: StackPlace, second: StackPlace) {
  first_due = @stacks[first.stack][first.level].due
  @set_due(first, @stacks[second.stack][second.level].due)
  @set_due(second, first_due)
}

fn Dig.obstructions(self, at: Size) -> Int {
  @stacks[at].count(layer => layer.due > layer.beneath.soonest)
}

// Earlier lifts may have buried the next cut's plate, or uncovered one like it. This switches to
// the least buried one, unless that makes more work later.
fn Dig.reconsider(edit self) {
  reserved = @reserved()
  kind = @schedule.job.cuts[@cuts_made].kind
  var best = reserved, best_depth = @depth(reserved)
  for at, stack in @stacks {
    if best_depth == 0 { break }
    shallower = stack.last_items(best_depth)
    if shallower.find_last_where(layer => layer.plate.kind == kind) is some(found) {
      best = StackPlace { stack: at, level: stack.size - shallower.size + found }
      best_depth = @depth(best)
    }
  }

  if best == reserved { return }
  before = @obstructions(reserved.stack) + @obstructions(best.stack)
  @trade(reserved, best)
  if @obstructions(reserved.stack) + @obstructions(best.stack) > before { @trade(reserved, best) }
}

// Returns the top plate of a stack or of the waiting truck, and when it's due.
fn Dig.top(self, pile: Origin) -> (Plate, Due) {
  :stack(at) = pile else return (@next_delivery().plate, @delivery_dues[@unloaded])
  layer = @stacks[at][@stacks[at].size - 1]
  (layer.plate, layer.due)
}

// Ranks a place for a plate, and lower is better. The best place buries nothing that's due sooner,
// and is the closest fit in time and then in size, which saves the roomier stacks. If every place
// buries something, the best is the one that puts off the second lift for longest.
fn placing_rank(due: Due, surface: Surface) -> (Bool, Int, Int) {
  buries = surface.soonest < due
  (buries, if buries { -surface.soonest } else { surface.soonest }, surface.max_length)
}

// Returns the best place for a plate, apart from those that are `avoided`.
fn Dig.best_place(self, plate: Plate, due: Due, avoided: [Origin]) -> Size? {
  var best: Size? = none, best_rank = (true, Int.max_value(), 0)
  for at, surface in @surfaces {
    if not surface.takes(plate) { continue }
    rank = placing_rank(due, surface)
    if rank < best_rank and not avoided.has(:stack(at)) { (best, best_rank) = (at, rank) }
  }

  best
}

// Returns the stack that has to lose the fewest plates before it can take this one from `source`.
fn Dig.easiest_to_clear(self, plate: Plate, source: Origin) -> Size? {
  var best: Size? = none, fewest = Int.max_value()
  for at, stack in @stacks {
    if source == :stack(at) { continue }
    level = stack.find_last_where(layer => layer.beneath.takes(plate)) else continue
    if stack.size - level < fewest { (best, fewest) = (at, stack.size - level) }
  }

  best
}

// Returns the rule of thumb's next move, or none if it's stuck. It can't go in circles: each move
// makes a cut, unloads a plate, uncovers the next one, or leaves fewer plates to clear before it
// can do that.
fn Dig.obvious_move(self) -> Move? {
  source = @waiting_truck() else :stack(@source())
  (plate, due) = @top(source)
  if due == @cuts_made
      and (source is :stack(_) or @schedule.may_go_straight(@next_delivery().place)) {
    return Move { from: source, to: :cutter }
  }

  if @best_place(plate, due, avoided: [source]) is some(to) {
    return Move { from: source, to: :stack(to) }
  }

  cleared = Origin.stack(try @easiest_to_clear(plate, source))
  (in_the_way, its_due) = @top(cleared)
  Move {
    from: cleared,
    to: :stack(try @best_place(in_the_way, its_due, avoided: [cleared, source])),
  }
}

// Follows the rule of thumb until the job is done, or the rule is stuck.
pub fn Dig.finish(edit self) {
  while @work_left() > 0 { @make(@obvious_move() else return) }
}

// One step that the search can try. Each makes one lift.
pub type Choice = move(Move) | stand_in(StackPlace)

// Returns the stacks that can take the top plate of `from`, best first.
fn Dig.places(self, from: Origin) -> List<Size> {
  (plate, due) = @top(from)
  var places = List<Size>()
  for at, surface in @surfaces {
    if from != :stack(at) and surface.takes(plate) { places.push(at) }
  }

  places.sorted_by(at => placing_rank(due, @surfaces[at]))
}

// Returns each stack's highest plate that could replace the reserved one, shallowest first.
fn Dig.stand_ins(self) -> List<StackPlace> {
  kind = @schedule.job.cuts[@cuts_made].kind
  var places = List<StackPlace>()
  for at, stack in @stacks {
    level = stack.find_last_where(layer => layer.plate.kind == kind) else continue
    if stack[level].due != @cuts_made { places.push(StackPlace { stack: at, level }) }
  }

  places.sorted_by(place => @depth(place))
}

// Adds the moves to the `count` best places for the top plate of `from`.
fn Dig.add_moves(self, from: Origin, count: Size, edit choices: List<Choice>) {
  for to in @places(from).first_items(count) {
    choices.push_unique(:move(Move { from, to: :stack(to) }))
  }
}

// Returns the steps that are worth trying. A `breadth` of twice the number of stacks gives every
// legal lift.
pub fn Dig.choices(self, breadth: Size) -> List<Choice> {
  var choices = List<Choice>()
  if @obvious_move() is some(move) { choices.push(:move(move)) }
  if @waiting_truck() is some(truck) {
    @add_moves(truck, breadth, edit choices)
  } else {
    for place in @stand_ins().first_items(breadth) { choices.push(:stand_in(place)) }
  }

  // The sooner a stack is needed, the more places are tried for its top plate.
  origins = List
    .filled_by(@stacks.size, at => at)
    .filter(at => not @stacks[at].is_empty())
    .sorted_by(at => @surfaces[at].soonest)
  for rank, from in origins.first_items(breadth) {
    @add_moves(:stack(from), breadth - rank, edit choices)
  }

  choices
}

// Takes this step. Returns false if a stand-in can't be dug for.
pub fn Dig.follow(edit self, choice: Choice) -> Bool {
  match choice {
    :move(move) => @make(move)
    :stand_in(place) => {
      @trade(@reserved(), place)
      @make(@obvious_move() else return false)
    }
  }

  true
}

// Goes back to the dig that this one was copied from, which is quicker than making a new copy.
pub fn Dig.rewind(edit self, earlier: Dig) {
  for at, stack in earlier.stacks {
    @stacks[at].clear()
    @stacks[at].extend(stack)
  }

  @surfaces.copy_from(earlier.surfaces)
  @lifts.truncate(earlier.lifts.size)
  @cuts_made = earlier.cuts_made
  @unloaded = earlier.unloaded
  @left_to_stack = earlier.left_to_stack
}

// Returns a hash of where the plates lie. A collision would only make the search skip a layout.
pub fn Dig.fingerprint(self) -> u64 {
  var hash = u64(@unloaded) << 32  // This is in the high bits, where it can't pass for a plate.
  for stack in @stacks {
    for layer in stack { hash = mixed(hash, u64(layer.plate.kind) + 2) }
    hash = mixed(hash, 1)
  }

  hash
}

fn mixed(hash: u64, value: u64) -> u64 {
  product = (hash ^ value) *% 0x9e3779b97f4a7c15
  product ^ (product >> 32)
}
