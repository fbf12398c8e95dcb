// Reads the text that describes a job. README.md has the format.
import ./yard { Job, Limits, Microns, Plate }

// A job, with the names that the shop gave to its kinds of plate and to its stacks.
pub data NamedJob { job: Job, plate_names: List<Text>, stack_names: List<Text> }

// `line` is none for a mistake in the file as a whole.
pub data Mistake { line: Int?, problem: Problem }

pub type Problem =
  | unknown_line
  | bad_distance(Text)
  | bad_size
  | bad_name(Text)
  | repeated(what: Text)
  | missing_limit(Text)
  | unknown_plate(Text)
  | shortage(name: Text, in_yard: Int)

pub Mistake is Shown {
  fn text(self) -> Text {
    message = describe(@problem)
    if @line is some(number) { "line {number}: {message}" } else { message }
  }
}

fn describe(problem: Problem) -> Text {
  match problem {
    :unknown_line => "expected 'height:', 'overhang:', 'plate NAME:', 'stack NAME:' or 'cut:'"
    :bad_distance(text) => "'{text}' isn't 0 to 1000000 millimeters, with at most 3 decimals"
    :bad_size => "expected LENGTH x WIDTH x THICKNESS, each above 0"
    :bad_name(name) => "'{name}' can't be used as a name"
    :repeated(what) => "{what} is given twice"
    :missing_limit(name) => "there's no '{name}:' line"
    :unknown_plate(name) => "no earlier line describes plate {name}"
    :shortage(name, in_yard) =>
      "the cutting list needs more of {name} than the {in_yard} in the yard"
  }
}

type Millimeters = Decimal(3)

fn parse_distance(text: Str) -> Microns {
  millimeters = Millimeters.read(text.trim()) else fail Problem.bad_distance(text.trim())
  Microns.of(millimeters.units) else fail Problem.bad_distance(text.trim())
}

fn parse_plate(kind: Size, text: Str) -> Plate {
  sides = text.split('x').list()
  if sides.size != 3 { fail Problem.bad_size }
  length = parse_distance(sides[0])
  width = parse_distance(sides[1])
  thickness = parse_distance(sides[2])
  if length == 0 or width == 0 or thickness == 0 { fail Problem.bad_size }
  Plate { kind, length, width, thickness }
}

// Names are printed in the plan, where nothing may pass for the cutter or garble the screen.
fn check_name(name: Str) {
  if name == "cutter" or name.char_list().any(char => char.is_unsafe_to_print()) {
    fail Problem.bad_name(name)
  }
}

// What the lines so far have said.
type Draft {
  limits: Map<Text, Microns> = Map(),
  plates: Map<Text, Plate> = Map(),
  stacks: Map<Text, List<Plate>> = Map(),
  cuts: List<Plate> = [],
}

fn Draft.plates_named(self, names: Str) -> List<Plate> {
  var plates = List<Plate>()
  for name in names.words() {
    plates.push(@plates.get(name) else fail Problem.unknown_plate(name))
  }

  plates
}

fn Draft.add(edit self, line: Str) {
  (head, some(body)) = line.cut(':') else fail Problem.unknown_line
  match head.words().list() {
    [limit] if limit is "height" | "overhang" => {
      if @limits.has(limit) { fail Problem.repeated(limit) }
      @limits[limit] = parse_distance(body)
    }
    ["plate", name] => {
      check_name(name)
      if @plates.has(name) { fail Problem.repeated("plate {name}") }
      @plates[name] = parse_plate(@plates.size, body)
    }
    ["stack", name] => {
      check_name(name)
      if @stacks.has(name) { fail Problem.repeated("stack {name}") }
      @stacks[name] = @plates_named(body)
    }
    ["cut"] => @cuts.append(@plates_named(body))
    else => fail Problem.unknown_line
  }
}

fn Draft.check_stock(self) {
  var in_yard = List.filled(@plates.size, 0), needed = List.filled(@plates.size, 0)
  for _, stack in @stacks {
    for plate in stack { in_yard[plate.kind] += 1 }
  }

  for plate in @cuts { needed[plate.kind] += 1 }
  for name, plate in @plates {
    if needed[plate.kind] > in_yard[plate.kind] { fail Problem.shortage(name, in_yard[plate.kind]) }
  }
}

fn Draft.finish(self) -> NamedJob {
  height = @limits.get("height") else fail Problem.missing_limit("height")
  overhang = @limits.get("overhang") else fail Problem.missing_limit("overhang")
  @check_stock()
  NamedJob {
    job: Job { limits: Limits { height, overhang }, stacks: @stacks.values(), cuts: @cuts },
    plate_names: @plates.keys(),
    stack_names: @stacks.keys(),
  }
}

pub fn parse(text: Str) -> NamedJob {
  var draft = Draft {}
  for index, line in text.lines() {
    (content, _) = line.cut('#')
    if content.is_blank() { continue }
    draft.add(content) catch problem { fail Mistake { line: index + 1, problem } }
  }

  draft.finish() catch problem { fail Mistake { line: none, problem } }
}
