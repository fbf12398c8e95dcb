// The yard, the cutting list, the trucks and the crane's limits.

// A length in thousandths of a millimeter, up to a kilometer.
pub type Microns = Int where 0 <= it <= 1_000_000_000

// Plates of the same kind are equal, which is what lets them stand in for each other.
pub data Plate { kind: Size, length: Microns, width: Microns, thickness: Microns }

pub data Limits {
  height: Microns,    // the most that the thicknesses in a stack may add up to
  overhang: Microns,  // how much longer or wider a plate may be than any plate beneath it
}

pub data Truck {
  load: List<Plate>,  // from the bed up
  cuts_before: Size,  // how many cuts are made before it comes
}

// Trucks are listed in the order that they come.
pub type Trucks = List<Truck> where it.is_sorted_by(truck => truck.cuts_before)

// The stacks stand in a row, and each lists its plates from the ground up.
pub data Job { limits: Limits, stacks: List<List<Plate>>, cuts: List<Plate>, trucks: Trucks = [] }

pub type Origin = stack(Size) | truck(Size)
pub type Destination = stack(Size) | cutter
pub data Lift { plate: Plate, from: Origin, to: Destination }

// Where a plate lies. Level 0 is on the ground, or on a truck's bed.
pub data Place { pile: Origin, level: Size }
pub data StackPlace { stack: Size, level: Size }

// Returns whether the crane may set `plate` down on `stack`.
pub fn Limits.allow(self, plate: Plate, stack: [Plate]) -> Bool {
  stack.sum(below => below.thickness) + plate.thickness <= @height
    and stack.all(below => plate.length - below.length <= @overhang)
    and stack.all(below => plate.width - below.width <= @overhang)
}

// Returns the size of a table that has a row for each kind of plate in the job.
pub fn Job.kind_count(self) -> Int {
  var count = 0
  for stack in @stacks {
    for plate in stack { count = max(count, plate.kind + 1) }
  }

  for truck in @trucks {
    for plate in truck.load { count = max(count, plate.kind + 1) }
  }

  for plate in @cuts { count = max(count, plate.kind + 1) }
  count
}

// Returns the most plates that any stack starts with.
pub fn Job.tallest(self) -> Int { @stacks.map(stack => stack.size).max() else 0 }

// Returns how many plates the trucks bring.
pub fn Job.delivery_count(self) -> Int { @trucks.sum(truck => truck.load.size) }

// Returns how many plates there are in the yard and on the trucks.
pub fn Job.plate_count(self) -> Int { @stacks.sum(stack => stack.size) + @delivery_count() }

// The last plate to come off the trucks that come just before this cut.
pub spec fn last_unloaded(trucks: [Truck], cut: Int) -> Plate? {
  truck = try trucks.last()
  if truck.cuts_before == cut and truck.load.size > 0 { return truck.load[0] }
  last_unloaded(trucks[..trucks.size - 1], cut)
}

pub spec fn could_go_straight(job: Job, cut: Int) -> Bool {
  job.cuts.get(cut) is some(wanted) and last_unloaded(job.trucks, cut) == wanted
}

// How many of the cuts from `first` on a plate could go straight to.
pub spec fn straight_cuts(job: Job, first: Int) -> Int {
  decreases job.cuts.size - first

  if first >= job.cuts.size { return 0 }
  Int(could_go_straight(job, first)) + straight_cuts(job, first + 1)
}

// Returns, for each cut, the truck whose plate could go straight to it, if there is one. No cut is
// made while a truck waits, so that has to be the last plate to be unloaded before the cut.
pub fn Job.straight_trucks(self) -> List<Size?> {
  claim result.size == @cuts.size
  claim every cut, truck in result { (truck is not none) == could_go_straight(self, cut) }

  var straight = List<Size?>.filled(@cuts.size, none)
  for at, truck in @trucks {
    on_bed = truck.load.first() else continue
    wanted = @cuts.get(truck.cuts_before) else continue
    straight[truck.cuts_before] = if on_bed == wanted { at } else { none }
  }

  straight
}

// Returns how many plates could go straight from a truck to the cutter.
pub fn Job.straight_count(self) -> Int {
  claim result == straight_cuts(self, 0)

  @straight_trucks().count(truck => truck is not none)
}
