// Writes a plan for the crane operator.
import unicode
import ./job_file { NamedJob }
import ./plan { Plan }

pub fn lifts(names: NamedJob, plan: Plan) -> Text {
  var rows = List<List<Text>>()
  for step, lift in plan.lifts {
    to = match lift.to {
      :stack(at) => names.stack_names[at][..]
      :cutter => "cutter"
    }

    from = names.stack_names[lift.from]
    rows.push(["{step + 1}", names.plate_names[lift.plate.kind], from, "-> {to}"])
  }

  "Lifts\n{unicode.format_table(rows, [:right])}"
}

// These lines are in the job file's format, so that they can start the next job.
pub fn final_stacks(names: NamedJob, plan: Plan) -> Text {
  var text = "Final stacks, from the ground up\n"
  for at, stack in plan.final_stacks {
    text.add("stack {names.stack_names[at]}:")
    for plate in stack { text.add(" {names.plate_names[plate.kind]}") }
    text.add("\n")
  }

  text
}
