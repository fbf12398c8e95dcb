// What a job file says, in terms of its lines and words.
part of job_file

// The lines without their comments, leaving out those that are then blank.
pub spec fn statements(lines: [Str]) -> [[u8]] {
  lines
    .map(line => line.bytes.cut('#').0)
    .filter(line => not every n in utf8_chars(line) { is_blank_char(n) })
}

spec fn head_of(line: [u8]) -> [[u8]] { line.cut(':').0.word_list() }
spec fn body_of(line: [u8]) -> [u8] { line.cut(':').1 else [] }
spec fn name_of(line: [u8]) -> [u8] { head_of(line).get(1) else [] }

spec fn lines_for(keyword: [u8], lines: [[u8]]) -> [[u8]] {
  lines.filter(line => head_of(line).first() == keyword)
}

spec fn is_understood(line: [u8]) -> Bool {
  head = head_of(line)
  line.has(':')
    and ((head.size == 1 and (head[0] == "height" or head[0] == "overhang" or head[0] == "cut"))
      or (head.size == 2 and (head[0] == "plate" or head[0] == "stack" or head[0] == "truck")))
}

spec fn is_distance(text: [u8], microns: Int) -> Bool {
  number = text.trim()
  number.size <= Size.max_items()
    and is_utf8(number)
    and Millimeters.read(number) is some(millimeters)
    and millimeters.units == microns
}

spec fn is_size_of(text: [u8], plate: Plate) -> Bool {
  sides = text.parts('x')
  sides.size == 3
    and is_distance(sides[0], plate.length)
    and is_distance(sides[1], plate.width)
    and is_distance(sides[2], plate.thickness)
}

spec fn gives_limit(limit_lines: [[u8]], limit: Int) -> Bool {
  limit_lines.size == 1 and is_distance(body_of(limit_lines[0]), limit)
}

// A plate's kind is the position of the `plate` line that has its name and its size.
spec fn is_plate_called(plate_lines: [[u8]], name: [u8], plate: Plate) -> Bool {
  plate_lines.get(plate.kind) is some(line)
    and name_of(line) == name
    and is_size_of(body_of(line), plate)
}

spec fn are_plates_called(plate_lines: [[u8]], names: [[u8]], plates: [Plate]) -> Bool {
  plates.size == names.size
    and every at, plate in plates { is_plate_called(plate_lines, names[at], plate) }
}

spec fn are_names_of(lines: [[u8]], names: [Text]) -> Bool {
  names.size == lines.size and every at, name in names {
    name == name_of(lines[at])
      and name != "cutter"
      and every earlier in 0..at { names[earlier] != name }
  }
}

spec fn are_stacks_of(lines: [[u8]], stacks: [List<Plate>]) -> Bool {
  opaque
  stack_lines = lines_for("stack", lines)
  stacks.size == stack_lines.size and every at, stack in stacks {
    are_plates_called(lines_for("plate", lines), body_of(stack_lines[at]).word_list(), stack)
  }
}

spec fn names_to_cut(lines: [[u8]]) -> [[u8]] {
  lines_for("cut", lines).flat_map(line => body_of(line).word_list())
}

spec fn are_cuts_of(lines: [[u8]], cuts: [Plate]) -> Bool {
  opaque
  are_plates_called(lines_for("plate", lines), names_to_cut(lines), cuts)
}

// For each `truck` line, how many plates the `cut` lines above it ask for.
spec fn cuts_above_trucks(lines: [[u8]]) -> [Int] {
  claim result.size == lines_for("truck", lines).size

  last = lines.last() else return []
  above = lines[..lines.size - 1]
  cuts_above_trucks(above)
    + if head_of(last).first() == "truck" { [names_to_cut(above).size] } else { [] }
}

spec fn are_trucks_of(lines: [[u8]], trucks: [Truck]) -> Bool {
  opaque
  truck_lines = lines_for("truck", lines)
  trucks.size == truck_lines.size and every at, truck in trucks {
    are_plates_called(lines_for("plate", lines), body_of(truck_lines[at]).word_list(), truck.load)
      and truck.cuts_before == cuts_above_trucks(lines)[at]
  }
}

// The job holds all that these lines say, and nothing else.
pub spec fn describes(lines: [[u8]], named: NamedJob) -> Bool {
  (every line in lines { is_understood(line) })
    and gives_limit(lines_for("height", lines), named.job.limits.height)
    and gives_limit(lines_for("overhang", lines), named.job.limits.overhang)
    and are_names_of(lines_for("plate", lines), named.plate_names)
    and are_names_of(lines_for("stack", lines), named.stack_names)
    and are_stacks_of(lines, named.job.stacks)
    and are_cuts_of(lines, named.job.cuts)
    and are_names_of(lines_for("truck", lines), named.truck_names)
    and are_trucks_of(lines, named.job.trucks)
    and every name in named.truck_names { not named.stack_names.has(name) }
}

spec fn is_limit_so_far(limit_lines: [[u8]], limit: Microns?) -> Bool {
  if limit is some(microns) { gives_limit(limit_lines, microns) } else { limit_lines.size == 0 }
}

proof fn plates_keep_their_names(lines: [[u8]], line: [u8], names: [[u8]], plates: [Plate]) {
  require are_plates_called(lines_for("plate", lines), names, plates)
  claim are_plates_called(lines_for("plate", lines + [line]), names, plates)
}

proof fn stacks_after(lines: [[u8]], line: [u8], stacks: [List<Plate>], added: List<Plate>) {
  require are_stacks_of(lines, stacks)
  claim if head_of(line).first() != "stack" { are_stacks_of(lines + [line], stacks) }
  claim if head_of(line).first() == "stack"
      and are_plates_called(lines_for("plate", lines), body_of(line).word_list(), added) {
    are_stacks_of(lines + [line], stacks + [added])
  }
}

proof fn cuts_after(lines: [[u8]], line: [u8], cuts: [Plate], added: [Plate]) {
  require are_cuts_of(lines, cuts)
  claim if head_of(line).first() != "cut" { are_cuts_of(lines + [line], cuts) }
  claim if head_of(line).first() == "cut"
      and are_plates_called(lines_for("plate", lines), body_of(line).word_list(), added) {
    are_cuts_of(lines + [line], cuts + added)
  }

  plates_keep_their_names(lines, line, names_to_cut(lines), cuts)
}

proof fn trucks_after(lines: [[u8]], line: [u8], trucks: [Truck], added: Truck) {
  require are_trucks_of(lines, trucks)
  claim if head_of(line).first() != "truck" { are_trucks_of(lines + [line], trucks) }
  claim if head_of(line).first() == "truck"
      and are_plates_called(lines_for("plate", lines), body_of(line).word_list(), added.load)
      and added.cuts_before == names_to_cut(lines).size {
    are_trucks_of(lines + [line], trucks + [added])
  }
}
