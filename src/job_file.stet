// Reads the text that describes a job. README.md has the format.
import unicode
import ./schedule { Schedule }
import ./yard { Job, Limits, Microns, Plate, Truck }

part proofs/job_file

// A job, with the names that the shop gave to its kinds of plate, its stacks and its trucks.
pub data NamedJob {
  job: Job,
  plate_names: List<Text>,
  stack_names: List<Text>,
  truck_names: List<Text> = [],
}

// `line` is none for a mistake in the file as a whole.
pub data Mistake { line: Int?, problem: Problem }

pub type Problem =
  | unknown_line
  | odd_line_ending
  | bad_distance(Text)
  | bad_size
  | bad_name(Text)
  | invisible_in_name(Char)
  | repeated(what: Text)
  | shared_name(Text)
  | missing_limit(Text)
  | unknown_plate(Text)
  | shortage(name: Text, in_yard: Int)
  | not_there(name: Text, cut: Int, next_truck: Text?)

pub Mistake is Shown {
  fn text(self) -> Text {
    message = describe(@problem)
    if @line is some(number) { "line {number}: {message}" } else { message }
  }
}

fn describe(problem: Problem) -> Text {
  match problem {
    :unknown_line =>
      "expected 'height:', 'overhang:', 'plate NAME:', 'stack NAME:', 'truck NAME:' or 'cut:'"
    :odd_line_ending => "this comment runs into another line; end each line with LF or CR LF"
    :bad_distance(text) => "'{text}' isn't 0 to 1000000 millimeters, with at most 3 decimals"
    :bad_size => "expected LENGTH x WIDTH x THICKNESS, each above 0"
    :bad_name(name) => "'{name}' can't be used as a name"
    :invisible_in_name(char) =>
      "a name has the invisible character U+{u32(char).hex(4).upper_ascii()}"
    :repeated(what) => "{what} is given twice"
    :shared_name(name) => "{name} is the name of both a stack and a truck"
    :missing_limit(name) => "there's no '{name}:' line"
    :unknown_plate(name) => "no earlier line describes plate {name}"
    :shortage(name, in_yard) =>
      "the cutting list needs more of {name} than the {in_yard} in the yard"
    :not_there(name, cut, some(truck)) =>
      "cut {cut} needs {name}, but there's none until truck {truck} comes"
    :not_there(name, cut, none) => "cut {cut} needs {name}, but there's none left"
  }
}

type Millimeters = Decimal(3)

fn parse_distance(text: Str) -> Microns {
  claim if succeeds { is_distance(text, result) }

  millimeters = Millimeters.read(text.trim()) else fail Problem.bad_distance(text.trim())
  Microns.of(millimeters.units) else fail Problem.bad_distance(text.trim())
}

fn parse_plate(kind: Size, text: Str) -> Plate {
  claim if succeeds { result.kind == kind and is_size_of(text, result) }

  sides = text.split('x').list()
  if sides.size != 3 { fail Problem.bad_size }
  length = parse_distance(sides[0])
  width = parse_distance(sides[1])
  thickness = parse_distance(sides[2])
  if length == 0 or width == 0 or thickness == 0 { fail Problem.bad_size }
  Plate { kind, length, width, thickness }
}

// Names are printed in the plan, where nothing may pass for the cutter or garble the screen.
fn check_name(name: Str) {
  claim if succeeds { name != "cutter" }

  if name == "cutter" or name.char_list().any(char => char.is_unsafe_to_print()) {
    fail Problem.bad_name(name)
  }

  for char in name.chars {
    if not unicode.is_printable(char) or unicode.is_default_ignorable(char) {
      fail Problem.invisible_in_name(char)
    }
  }
}

// An editor may start a new line at any of these, so what follows wouldn't look like a comment.
const odd_line_endings = "\r\x0b\x0c\u{85}\u{2028}\u{2029}"

fn hides_a_line(comment: Str) -> Bool {
  comment.trim_end().char_list().any(char => odd_line_endings.char_list().has(char))
}

// What the lines so far have said.
type Draft {
  limits: Map<Text, Microns> = Map(),
  plates: Map<Text, Plate> = Map(),
  stacks: Map<Text, List<Plate>> = Map(),
  trucks: Map<Text, Truck> = Map(),
  cuts: List<Plate> = [],
  lines: ProofOnly<List<List<u8>>> = proof_only([]),
}
  claim every line in @lines { is_understood(line) }
  claim is_limit_so_far(lines_for("height", @lines), @limits.get("height"))
  claim is_limit_so_far(lines_for("overhang", @lines), @limits.get("overhang"))
  claim are_names_of(lines_for("plate", @lines), @plates.entry_list().map(entry => entry.key))
  claim are_names_of(lines_for("stack", @lines), @stacks.entry_list().map(entry => entry.key))
  claim every name, plate in @plates { is_plate_called(lines_for("plate", @lines), name, plate) }
  claim are_stacks_of(@lines, @stacks.entry_list().map(entry => entry.value))
  claim are_cuts_of(@lines, @cuts)
  claim are_names_of(lines_for("truck", @lines), @trucks.entry_list().map(entry => entry.key))
  claim are_trucks_of(@lines, @trucks.entry_list().map(entry => entry.value))
  claim every name, _ in @trucks { not @stacks.has(name) }

fn Draft.plates_named(self, names: Str) -> List<Plate> {
  claim if succeeds {
    are_plates_called(lines_for("plate", @lines), names.bytes.word_list(), result)
  }

  var plates = List<Plate>()
  for name in names.words() {
    plates.push(@plates.get(name) else fail Problem.unknown_plate(name))
  }

  plates
}

fn Draft.add(edit self, line: Str) {
  claim if succeeds { @lines == old @lines + [line.bytes] }

  (head, some(body)) = line.cut(':') else fail Problem.unknown_line
  spec lines = @lines + [line.bytes]
  prove head_of(line) == head.bytes.word_list() and body_of(line) == body
  spec stacks = @stacks.entry_list().map(entry => entry.value)
  proof stacks_after(@lines, line, stacks, [])
  proof cuts_after(@lines, line, @cuts, [])
  spec trucks = @trucks.entry_list().map(entry => entry.value)
  proof trucks_after(@lines, line, trucks, Truck { load: [], cuts_before: 0 })
  match head.words().list() {
    [limit] if limit is "height" | "overhang" => {
      if @limits.has(limit) { fail Problem.repeated(limit) }
      @limits[limit] = parse_distance(body)
    }
    ["plate", name] => {
      check_name(name)
      if @plates.has(name) { fail Problem.repeated("plate {name}") }
      @plates[name] = parse_plate(@plates.size, body)
    }
    ["stack", name] => {
      check_name(name)
      if @stacks.has(name) { fail Problem.repeated("stack {name}") }
      if @trucks.has(name) { fail Problem.shared_name(name) }
      plates = @plates_named(body)
      proof stacks_after(@lines, line, stacks, plates)
      @stacks[name] = plates
    }
    ["truck", name] => {
      check_name(name)
      if @trucks.has(name) { fail Problem.repeated("truck {name}") }
      if @stacks.has(name) { fail Problem.shared_name(name) }
      truck = Truck { load: @plates_named(body), cuts_before: @cuts.size }
      prove truck.cuts_before == names_to_cut(@lines).size
      proof trucks_after(@lines, line, trucks, truck)
      @trucks[name] = truck
    }
    ["cut"] => {
      plates = @plates_named(body)
      proof cuts_after(@lines, line, @cuts, plates)
      @cuts.append(plates)
    }
    else => fail Problem.unknown_line
  }

  // These are Draft's claims, which are too much for the prover all at once.
  prove is_understood(line)
  prove is_limit_so_far(lines_for("height", lines), @limits.get("height"))
  prove is_limit_so_far(lines_for("overhang", lines), @limits.get("overhang"))
  prove are_names_of(lines_for("plate", lines), @plates.entry_list().map(entry => entry.key))
  prove are_names_of(lines_for("stack", lines), @stacks.entry_list().map(entry => entry.key))
  prove every name, plate in @plates { is_plate_called(lines_for("plate", lines), name, plate) }
  prove are_stacks_of(lines, @stacks.entry_list().map(entry => entry.value))
  prove are_cuts_of(lines, @cuts)
  prove are_names_of(lines_for("truck", lines), @trucks.entry_list().map(entry => entry.key))
  prove are_trucks_of(lines, @trucks.entry_list().map(entry => entry.value))
  prove every name, _ in @trucks { not @stacks.has(name) }
  @lines = proof_only(lines)
}

// Fails if a cut's plate won't be there. If nothing is delivered, the order of the cuts can't
// matter, so the message gives a plate's total. Otherwise it has to say which cut comes too soon.
fn check_stock(named: NamedJob) {
  if named.job.delivery_count() == 0 { check_totals(named) } else { check_each_cut(named) }
}

// Returns how many plates of each kind the yard starts with.
fn starting_stock(named: NamedJob) -> List<Int> {
  var stock = List.filled(named.plate_names.size, 0)
  for stack in named.job.stacks {
    for plate in stack { stock[plate.kind] += 1 }
  }

  stock
}

// Of the plates that are short, this names the one that's described first.
fn check_totals(named: NamedJob) {
  var needed = List.filled(named.plate_names.size, 0)
  for plate in named.job.cuts { needed[plate.kind] += 1 }
  for kind, in_yard in starting_stock(named) {
    if needed[kind] > in_yard { fail Problem.shortage(named.plate_names[kind], in_yard) }
  }
}

// Follows the stock of each kind through the job, and fails at the first cut that finds none.
fn check_each_cut(named: NamedJob) {
  schedule = Schedule.all_stacked(named.job)
  var stock = starting_stock(named)
  for cut, wanted in named.job.cuts {
    for delivery in schedule.stacked_before(cut) { stock[delivery.plate.kind] += 1 }
    stock[wanted.kind] -= 1
    if stock[wanted.kind] >= 0 { continue }
    next_truck = named.job.trucks
      .find_where(truck => truck.cuts_before > cut and truck.load.has(wanted))
      .map(at => copy named.truck_names[at])
    fail Problem.not_there(named.plate_names[wanted.kind], cut + 1, next_truck)
  }
}

fn Draft.finish(self) -> NamedJob {
  claim if succeeds { describes(@lines, result) }

  height = @limits.get("height") else fail Problem.missing_limit("height")
  overhang = @limits.get("overhang") else fail Problem.missing_limit("overhang")
  named = NamedJob {
    job: Job {
      limits: Limits { height, overhang },
      stacks: @stacks.values(),
      cuts: @cuts,
      trucks: @trucks.values(),
    },
    plate_names: @plates.keys(),
    stack_names: @stacks.keys(),
    truck_names: @trucks.keys(),
  }

  check_stock(named)
  named
}

pub fn parse(text: Str) -> NamedJob {
  // The job holds just what the file says. That a good file is never refused is only tested.
  claim if succeeds { describes(statements(text.lines()), result) }

  var draft = Draft {}
  for index, line in text.lines() {
    invariant draft.lines == statements(text.lines()[..index])

    (content, comment) = line.cut('#')
    if hides_a_line(comment else "") { fail Mistake { line: index + 1, problem: :odd_line_ending } }
    if content.is_blank() { continue }
    draft.add(content) catch problem { fail Mistake { line: index + 1, problem } }
  }

  draft.finish() catch problem { fail Mistake { line: none, problem } }
}
