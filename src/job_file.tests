import random
import unicode
import ./testing/drawn_jobs { tiny_job, trucked, with_and_without_trucks }
import ./testing/job_text { with_names, written }
import ./testing/rule_models { first_shortage }

const sample = """
  # Monday
  height: 300
  overhang: 0.5

  plate A: 6000 x 2000 x 12.7  # half an inch
  plate B: 3000x1500x8
  stack north: A B A
  stack spare:
  cut: B
  cut: A A
  """

fn mistake_in(text: Str) -> Text {
  _ = parse(text) catch mistake { return mistake.text() }
  "none"
}

test "every kind of line is read" {
  a = Plate { kind: 0, length: 6_000_000, width: 2_000_000, thickness: 12_700 }
  b = Plate { kind: 1, length: 3_000_000, width: 1_500_000, thickness: 8000 }
  limits = Limits { height: 300_000, overhang: 500 }
  expect parse(sample.replace("\n", each("\n", "\r\n"))) == NamedJob {
    job: Job { limits, stacks: [[a, b, a], []], cuts: [b, a, a] },
    plate_names: ["A", "B"],
    stack_names: ["north", "spare"],
  }
}

test "a truck comes after the cuts on the lines above it" {
  named = parse(sample.replace("cut: B", "truck A: A B\ncut: B\ntruck idle:") + "\ntruck late: B")
  [a, b] = named.job.stacks[0][..2] else panic("a slice of two has two plates")
  expect named.truck_names == ["A", "idle", "late"]
  expect named.job.trucks == [
    Truck { load: [a, b], cuts_before: 0 },
    Truck { load: [], cuts_before: 1 },
    Truck { load: [b], cuts_before: 3 },
  ]
}

test "a truck's name follows the rules for a stack's, and is its own" {
  expect mistake_in("truck cutter:") == "line 1: 'cutter' can't be used as a name"
  expect parse("truck mill\u{200b}:") fails Mistake { line: 1, problem: :invisible_in_name(_) }
  expect mistake_in("truck mill:\ntruck mill:") == "line 2: truck mill is given twice"
  expect mistake_in(each("truck mill:\nstack mill:", "stack mill:\ntruck mill:"))
    == "line 2: mill is the name of both a stack and a truck"
}

expect mistake_in("truck mill: C") == "line 1: no earlier line describes plate C"

expect mistake_in(each("truck: A", "truck from mill: A"))
  == "line 1: expected 'height:', 'overhang:', 'plate NAME:', 'stack NAME:', 'truck NAME:' or 'cut:'"

test "a plate that isn't there for its cut is named, with the next truck that brings one" {
  used_up = "{sample}\ntruck early: B\ncut: B B A\ntruck other: A\n"
  expect mistake_in(used_up) == "cut 5 needs B, but there's none left"
  expect mistake_in("{used_up}truck next: B A\ntruck last: B")
    == "cut 5 needs B, but there's none until truck next comes"
}

test "an empty truck doesn't change the message for a shortage" {
  expect mistake_in("{sample}\ntruck idle:\ncut: B A") == mistake_in("{sample}\ncut: B A")
}

test "plates of one size with different names are different plates" {
  job = parse("{sample}\nplate B2: 3000x1500x8\nstack south: B B2").job
  expect job.stacks[2][0] != job.stacks[2][1]
}

test "a line that can't be understood is refused with its number" {
  line = each("height 3", "crane: 3", "plate: 1x1x1", "stack far north: A", ":")
  expect parse("\n{line}") fails Mistake { line: 2, problem: :unknown_line }
}

test "a comment doesn't swallow the line after a lone carriage return" {
  text = "height: 9\noverhang: 0\nplate A: 1x1x1\nstack 1: A A\ncut: A # rush\rcut: A\n"
  expect mistake_in(text)
    == "line 5: this comment runs into another line; end each line with LF or CR LF"
}

expect mistake_in("height: 9 # with a spare return\r\r\noverhang: 0") == "none"

test "a distance is never rounded or cut down to fit" {
  distance = each("", "tall", "-1", "0.0001", "1000000.001", "99999999999999999999")
  expect mistake_in("height: {distance}")
    == "line 1: '{distance}' isn't 0 to 1000000 millimeters, with at most 3 decimals"
}

test "a plate has three sides, none of them zero" {
  size = each("1 x 1", "1x1x1x1", "0x1x1", "1x0x1", "1x1x0")
  expect mistake_in("plate A: {size}")
    == "line 1: expected LENGTH x WIDTH x THICKNESS, each above 0"
}

test "nothing is defined twice" {
  expect mistake_in("{sample}\nheight: 1") == "line 11: height is given twice"
  expect mistake_in("{sample}\nplate A: 1x1x1") == "line 11: plate A is given twice"
  expect mistake_in("{sample}\nstack spare: A") == "line 11: stack spare is given twice"
}

expect mistake_in("") == "there's no 'height:' line"
expect mistake_in("height: 1") == "there's no 'overhang:' line"
expect mistake_in("cut: C") == "line 1: no earlier line describes plate C"
expect mistake_in("stack cutter:") == "line 1: 'cutter' can't be used as a name"
expect parse("plate \x1b[2J: 1x1x1") fails Mistake { line: 1, problem: :bad_name(_) }
expect mistake_in("{sample}\ncut: A") == "the cutting list needs more of A than the 2 in the yard"

test "a stack can't pass for the cutter by a character that doesn't show" {
  unseen = each("\u{200b}", "\u{a0}", "\u{ad}", "\u{3164}", "\u{fe0f}")
  expect parse("stack cutter{unseen}:") fails Mistake { line: 1, problem: :invisible_in_name(_) }
}

expect mistake_in("plate A\u{a0}: 1x1x1") == "line 1: a name has the invisible character U+00A0"

test "a damaged file is read or refused, without a panic" (position: u16, new_byte: u8?) {
  var bytes = copy sample.bytes
  at = Int(position) % bytes.size
  if new_byte is some(byte) { bytes[at] = byte } else { bytes.truncate(at) }
  _ = mistake_in(bytes.utf8_lossy())
}

// Multiplies every distance by one drawn number, up to the largest that a file may give.
fn enlarged(job: Job, seed: u32) -> Job {
  var rng = random.new(seed)
  factor = rng.between(1, 10.pow(rng.between(0, 8)))
  Job {
    limits: Limits { height: job.limits.height * factor, overhang: job.limits.overhang * factor },
    stacks: job.stacks.map(stack => stack.map(plate => plate_times(plate, factor))),
    cuts: job.cuts.map(plate => plate_times(plate, factor)),
  }
}

fn plate_times(plate: Plate, factor: Int) -> Plate {
  Plate {
    ..plate,
    length: plate.length * factor,
    width: plate.width * factor,
    thickness: plate.thickness * factor,
  }
}

test "any job is read back as it was written, however the file is laid out" (seed: u32) {
  for job in with_and_without_trucks(enlarged(tiny_job(seed), seed), seed) {
    named = with_names(job, seed)
    expect parse(written(named, seed)) == named
  }
}

// These are all of the characters at which Unicode says that a line must break.
test "whatever ends a line, the job is read whole or refused" (seed: u32) {
  named = with_names(tiny_job(seed), seed)
  var rng = random.new(seed)
  lines = written(named, seed).lines().map(line => "{line}")
  at = rng.between(1, lines.size - 1)
  for ending in "\n\r\x0b\x0c\u{85}\u{2028}\u{2029}".chars {
    text = "{lines[..at].join("\n")}{ending}{lines[at..].join("\n")}"
    read = parse(text) catch _ { continue }
    expect read == named
  }
}

test "a job is refused for a shortage only if the yard has too few" (seed: u32) {
  job = tiny_job(seed)
  plates = job.stacks.flat_map(stack => stack)
  extra = plates.first() else return
  named = with_names(Job { ..job, cuts: job.cuts + [extra] }, seed)
  in_yard = plates.count(plate => plate == extra)
  if job.cuts.count(plate => plate == extra) < in_yard {
    expect parse(written(named, seed)) == named
  } else {
    name = named.plate_names[extra.kind]
    expect mistake_in(written(named, seed))
      == "the cutting list needs more of {name} than the {in_yard} in the yard"
  }
}

test "a job with trucks is refused just if a plate isn't there for its cut" (seed: u32) {
  on_time = trucked(tiny_job(seed), seed)
  if on_time.delivery_count() == 0 { return }
  var job = copy on_time, rng = random.new(seed)
  rng.shuffle(edit job.cuts)
  named = with_names(job, seed)
  match first_shortage(job) {
    none => expect parse(written(named, seed)) == named
    some(cut) => {
      wanted = job.cuts[cut]
      truck = job.trucks.find_where(truck => truck.cuts_before > cut and truck.load.has(wanted))
        else panic("the job has enough plates in all")
      (name, truck_name) = (named.plate_names[wanted.kind], named.truck_names[truck])
      expect mistake_in(written(named, seed))
        == "cut {cut + 1} needs {name}, but there's none until truck {truck_name} comes"
    }
  }
}

expect parse("height: 1000000\noverhang: 0").job.limits
  == Limits { height: 1_000_000_000, overhang: 0 }

// The table of lifts replaces or drops some characters, which could make two names look the same.
test "every character that a name may have is printed as it is" {
  var name = ""
  for code in 0..=0x10ffff {
    char = Char.of(u32(code)) else continue
    check_name("{char}") catch _ { continue }
    name.push_char(char)
  }

  expect unicode.format_table([["{name}", "end"]], []) == "{name}  end\n"
}

test "every character that a name may have can be seen" {
  for code in 0..=0x10ffff {
    char = Char.of(u32(code)) else continue
    named = parse("height: 1\noverhang: 0\nstack A{char}B:") catch _ { continue }
    expect unicode.words(named.stack_names[0]) == ["A{char}B"]

    // An accent, or a Korean vowel, has no column of its own but changes the letter before it.
    joins_a_letter = unicode.category(char).label.starts_with("M") or unicode.is_letter(char)
    expect unicode.char_width(char) > 0 or joins_a_letter
  }
}
