import ./yard { Truck }

const small = Plate { kind: 0, length: 100, width: 50, thickness: 10 }
const long = Plate { kind: 1, length: 120, width: 50, thickness: 10 }
const longer = Plate { kind: 2, length: 121, width: 50, thickness: 10 }
const wide = Plate { kind: 3, length: 100, width: 70, thickness: 10 }
const wider = Plate { kind: 4, length: 100, width: 71, thickness: 10 }
const thick = Plate { kind: 5, length: 100, width: 50, thickness: 11 }

fn job_of(take stacks: List<List<Plate>>, take cuts: List<Plate>) -> Job {
  Job { limits: Limits { height: 30, overhang: 20 }, stacks, cuts }
}

fn shift(plate: Plate, from: Size, to: Size) -> Lift {
  Lift { plate, from: :stack(from), to: :stack(to) }
}

fn cut(plate: Plate, from: Size) -> Lift { Lift { plate, from: :stack(from), to: :cutter } }

fn may_set_down(plate: Plate, take stack: List<Plate>) -> Bool {
  Plan.checked(job_of([[plate], stack], []), [shift(plate, 0, 1)]) is not none
}

test "a legal plan leaves the other plates in the yard" {
  job = job_of([[small, long], [wide]], [small])
  expect Plan.checked(job, [shift(long, 0, 1), cut(small, 0)])?.final_stacks == [[], [wide, long]]
}

test "only a top plate can be lifted" {
  expect Plan.checked(job_of([[small, long]], [small]), [cut(small, 0)]) is none
  expect Plan.checked(job_of([[]], [small]), [cut(small, 0)]) is none
}

test "a lift goes between two stacks that exist" {
  job = job_of([[small], []], [])
  expect Plan.checked(job, [each(shift(small, 0, 0), shift(small, 0, 2), shift(small, 2, 1))])
    is none
}

test "a stack may reach the height limit, but not pass it" {
  expect may_set_down(small, [small, small])
  expect not may_set_down(thick, [small, small])
}

test "a plate may overhang up to the limit, in length and in width" {
  expect may_set_down(each(long, wide), [small])
  expect not may_set_down(each(longer, wider), [small])
  expect may_set_down(each(longer, wider), [])
}

test "overhang is measured against every plate beneath" {
  expect may_set_down(longer, [long])
  expect not may_set_down(longer, [small, long])
}

test "the cutter gets the whole list, in order, and no more" {
  stacks: List<List<Plate>> = [[small], [long]]
  both = [cut(small, 0), cut(long, 1)]
  expect Plan.checked(job_of(stacks, [small, long]), both) is not none
  expect Plan.checked(job_of(stacks, [long, small]), both) is none
  expect Plan.checked(job_of(stacks, [small]), both) is none
  expect Plan.checked(job_of(stacks, [small, long]), both[..1]) is none
}

fn unload(plate: Plate, truck: Size, to: Size) -> Lift {
  Lift { plate, from: :truck(truck), to: :stack(to) }
}

fn with_trucks(job: Job, trucks: [(Size, List<Plate>)]) -> Job {
  Job { ..job, trucks: trucks.map(((cuts_before, load)) => Truck { load, cuts_before }) }
}

test "a truck is emptied from the top, and its plates end up in the final stacks" {
  job = with_trucks(job_of([[]], []), [(0, [small, long])])
  both = [unload(long, 0, 0), unload(small, 0, 0)]
  expect Plan.checked(job, both)?.final_stacks == [[long, small]]
  expect Plan.checked(job, both.reversed()) is none
  expect Plan.checked(job, both[..1]) is none
  expect Plan.checked(job, both + both[1..]) is none
  expect Plan.checked(job, [unload(long, 1, 0)]) is none
}

test "a truck is unloaded after the earlier cuts, and before the later ones" {
  job = with_trucks(job_of([[small, small], []], [small, small]), [(1, [long])])
  (cutting, unloading) = (cut(small, 0), unload(long, 0, 1))
  expect Plan.checked(job, [cutting, unloading, cutting]) is not none
  expect Plan.checked(job, [unloading, cutting, cutting]) is none
  expect Plan.checked(job, [cutting, cutting, unloading]) is none
}

test "a truck waits for earlier ones, and an empty one holds nothing up" {
  job = with_trucks(job_of([[], []], []), [(0, []), (0, [small]), (0, []), (0, [long])])
  both = [unload(small, 1, 0), unload(long, 3, 1)]
  expect Plan.checked(job, both) is not none
  expect Plan.checked(job, both.reversed()) is none
}

fn straight(plate: Plate, truck: Size) -> Lift { Lift { plate, from: :truck(truck), to: :cutter } }

test "a delivered plate may go straight to the cutter, and is cut just once" {
  job = with_trucks(job_of([[small], []], [small]), [(0, [small])])
  expect Plan.checked(job, [straight(small, 0)])?.final_stacks == [[small], []]
  expect Plan.checked(job, [unload(small, 0, 1), cut(small, 1)])?.final_stacks == [[small], []]
  expect Plan.checked(job, [unload(small, 0, 1), cut(small, 0)])?.final_stacks == [[], [small]]
  expect Plan.checked(job, [straight(small, 0), unload(small, 0, 1)]) is none
  expect Plan.checked(Job { ..job, cuts: [small, small] }, [straight(small, 0); 2]) is none
}

test "a plate that goes straight is on top of a truck that has come, and is needed next" {
  covered = with_trucks(job_of([[]], [small]), [(0, [small, long])])
  expect Plan.checked(covered, [unload(long, 0, 0), straight(small, 0)]) is not none
  expect Plan.checked(covered, [straight(small, 0), unload(long, 0, 0)]) is none

  late = with_trucks(job_of([[long]], [small, long]), [(1, [small])])
  expect Plan.checked(late, [straight(small, 0), cut(long, 0)]) is none

  early = with_trucks(job_of([[long]], [long, small]), [(0, [small])])
  expect Plan.checked(early, [straight(small, 0), cut(long, 0)]) is none
  expect Plan.checked(early, [cut(long, 0), straight(small, 0)]) is none
}

test "a plate doesn't go straight while another waits, on its own truck or the next" {
  job = job_of([[]], [small])
  beneath = with_trucks(job, [(0, [long, small])])
  expect Plan.checked(beneath, [straight(small, 0), unload(long, 0, 0)]) is none

  behind = with_trucks(job, [(0, [small]), (0, []), (0, [long])])
  expect Plan.checked(behind, [straight(small, 0), unload(long, 2, 0)]) is none
  expect Plan.checked(behind, [unload(long, 2, 0), straight(small, 0)]) is none

  later = with_trucks(job, [(0, [small]), (0, []), (1, [long])])
  expect Plan.checked(later, [straight(small, 0), unload(long, 2, 0)]) is not none
}

test "a plate that goes straight needs no stack, and no limit applies to it" {
  job = Job {
    ..with_trucks(job_of([], [thick]), [(0, [thick])]),
    limits: Limits { height: 1, overhang: 0 },
  }

  expect Plan.checked(job, [straight(thick, 0)]) is not none
}

test "a delivered plate keeps the limits, and room can be made while its truck waits" {
  for (plate, stack) in [(thick, List.filled(2, small)), (longer, List.filled(1, small))] {
    job = with_trucks(job_of([stack, []], []), [(0, [plate, wide])])
    expect Plan.checked(job, [unload(wide, 0, 1), unload(plate, 0, 0)]) is none
    expect Plan.checked(job, [unload(wide, 0, 1), shift(small, 0, 1), unload(plate, 0, 0)])
      is not none
  }
}
