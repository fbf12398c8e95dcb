// Writes jobs as README.md describes them, for the tests of reading and of the whole command.
import random
import ./job_file { NamedJob }
import ./yard { Job, Plate }

// Some of these look like keywords, numbers or arrows, and some aren't one column for each byte.
const names: List<Text> = [
  "A", "a", "x", "7", "cut", "stack", "->", "S355-J2", "Stoß", "鋼板", "Cutter",
]

// Gives a small job drawn names, which a plate and a stack may share.
pub fn with_names(job: Job, seed: u32) -> NamedJob {
  var rng = random.new(seed)
  plate_names = rng.sample(names, job.kind_count())
  NamedJob { job, plate_names, stack_names: rng.sample(names, job.stacks.size) }
}

fn millimeters(microns: Int) -> Text {
  if microns % 1000 == 0 {
    "{microns / 1000}"
  } else {
    "{microns / 1000}.{(microns % 1000).zero_pad(3)}"
  }
}

fn plate_line(named: NamedJob, kind: Size) -> Text {
  unused = Plate { kind, length: 1, width: 1, thickness: 1 }
  plate =
    named.job.stacks.flat_map(stack => stack).first_where(plate => plate.kind == kind) else unused
  sides = [plate.length, plate.width, plate.thickness].map(side => millimeters(side))
  "plate {named.plate_names[kind]}:~{sides.join("~x~")}"
}

fn listed(named: NamedJob, plates: [Plate]) -> Text {
  plates.map(plate => named.plate_names[plate.kind]).join(" ~")
}

// A `~` in these lines marks a place for optional spaces.
fn statements(named: NamedJob, edit rng: random.Rng) -> List<Text> {
  job = named.job
  var lines = List.filled_by(job.stacks.size, at => {
    "stack ~{named.stack_names[at]}~:~{listed(named, job.stacks[at])}"
  })

  var next_line = 0
  for cuts in job.cuts.chunks(rng.between(1, 4)) {
    next_line = rng.between(next_line, lines.size)
    lines.insert(next_line, "cut~:~{listed(named, cuts)}")
    next_line += 1
  }

  lines = List.filled_by(named.plate_names.size, kind => plate_line(named, kind)) + lines
  for line in [
    "height~:~{millimeters(job.limits.height)}",
    "overhang~:~{millimeters(job.limits.overhang)}",
    "",
    "# stack gone: A",
  ] {
    lines.insert(rng.between(0, lines.size), line)
  }

  lines
}

// The seed chooses the order of the lines, and their spacing, comments and endings.
pub fn written(named: NamedJob, seed: u32) -> Text {
  var rng = random.new(seed), text = ""
  for line in statements(named, edit rng) {
    for part in line.split('~') { text.add(["", " ", "\t  "][rng.below(3)] + part) }
    text.add(["\n", "\r\n", " # cut: A\n", "#\n"][rng.below(4)])
  }

  text
}
