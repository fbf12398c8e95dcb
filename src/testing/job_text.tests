// Writes jobs as README.md describes them, for the tests of reading and of the whole command.
import random
import ../job_file { NamedJob }
import ../yard { Job, Plate }

// Some of these look like keywords, numbers or arrows, and some aren't one column for each byte.
const names: List<Text> = [
  "A", "a", "x", "7", "cut", "stack", "truck", "->", "S355-J2", "Stoß", "鋼板", "Cutter",
]

// Gives a small job drawn names, which a plate may share with a stack or a truck.
pub fn with_names(job: Job, seed: u32) -> NamedJob {
  var rng = random.new(seed)
  plate_names = rng.sample(names, job.kind_count())
  var stack_names = rng.sample(names, job.stacks.size + job.trucks.size)
  truck_names = stack_names.split_off(job.stacks.size)
  NamedJob { job, plate_names, stack_names, truck_names }
}

fn millimeters(microns: Int) -> Text {
  if microns % 1000 == 0 {
    "{microns / 1000}"
  } else {
    "{microns / 1000}.{(microns % 1000).zero_pad(3)}"
  }
}

pub fn plate_of_kind(job: Job, kind: Size) -> Plate? {
  piles = job.stacks + job.trucks.map(truck => truck.load)
  piles.flat_map(pile => pile).first_where(plate => plate.kind == kind)
}

fn plate_line(named: NamedJob, kind: Size) -> Text {
  unused = Plate { kind, length: 1, width: 1, thickness: 1 }
  plate = plate_of_kind(named.job, kind) else unused
  sides = [plate.length, plate.width, plate.thickness].map(side => millimeters(side))
  "plate {named.plate_names[kind]}:~{sides.join("~x~")}"
}

fn listed(named: NamedJob, plates: [Plate]) -> Text {
  plates.map(plate => named.plate_names[plate.kind]).join(" ~")
}

fn cut_lines(named: NamedJob, cuts: [Plate], per_line: Size) -> List<Text> {
  cuts.chunks(per_line).map(some_cuts => "cut~:~{listed(named, some_cuts)}")
}

fn cuts_and_trucks(named: NamedJob, cuts_per_line: Size) -> List<Text> {
  var lines = List<Text>(), done = 0
  for at, truck in named.job.trucks {
    lines.append(cut_lines(named, named.job.cuts[done..truck.cuts_before], cuts_per_line))
    lines.push("truck ~{named.truck_names[at]}~:~{listed(named, truck.load)}")
    done = truck.cuts_before
  }

  lines + cut_lines(named, named.job.cuts[done..], cuts_per_line)
}

// A `~` in these lines marks a place for optional spaces.
fn statements(named: NamedJob, edit rng: random.Rng) -> List<Text> {
  job = named.job
  var lines = List.filled_by(job.stacks.size, at => {
    "stack ~{named.stack_names[at]}~:~{listed(named, job.stacks[at])}"
  })

  var next_line = 0
  for line in cuts_and_trucks(named, rng.between(1, 4)) {
    next_line = rng.between(next_line, lines.size)
    lines.insert(next_line, line)
    next_line += 1
  }

  lines = List.filled_by(named.plate_names.size, kind => plate_line(named, kind)) + lines
  for line in [
    "height~:~{millimeters(job.limits.height)}",
    "overhang~:~{millimeters(job.limits.overhang)}",
    "",
    "# stack gone: A",
  ] {
    lines.insert(rng.between(0, lines.size), line)
  }

  lines
}

// The seed chooses the order of the lines, and their spacing, comments and endings.
pub fn written(named: NamedJob, seed: u32) -> Text {
  var rng = random.new(seed), text = ""
  for line in statements(named, edit rng) {
    for part in line.split('~') { text.add(["", " ", "\t  "][rng.below(3)] + part) }
    text.add(["\n", "\r\n", " # cut: A\n", "#\n"][rng.below(4)])
  }

  text
}
