// Writes a plan for the crane operator.
import unicode
import ./job_file { NamedJob }
import ./plan { Plan }
import ./planner { Comparison }

fn lifts(names: NamedJob, plan: Plan) -> Text {
  var rows = List<List<Text>>()
  for step, lift in plan.lifts {
    to = match lift.to {
      :stack(at) => names.stack_names[at][..]
      :cutter => "cutter"
    }

    from = names.stack_names[lift.from]
    rows.push(["{step + 1}", names.plate_names[lift.plate.kind], from, "-> {to}"])
  }

  "Lifts\n{unicode.format_table(rows, [:right])}"
}

// These lines are in the job file's format, so that they can start the next job.
fn final_stacks(names: NamedJob, plan: Plan) -> Text {
  var text = "Final stacks, from the ground up\n"
  for at, stack in plan.final_stacks {
    text.add("stack {names.stack_names[at]}:")
    for plate in stack { text.add(" {names.plate_names[plate.kind]}") }
    text.add("\n")
  }

  text
}

fn counts(comparison: Comparison) -> Text {
  new_count = comparison.plan.lifts.size
  verdict = if new_count == comparison.lower_limit { ", the fewest possible" } else { "" }
  old_count = match comparison.old_plan {
    :finished(old_lifts) => "{old_lifts.size}"
    :stuck(cuts_made) => "stuck at cut {cuts_made + 1} of {comparison.plan.job.cuts.size}"
  }

  """
    Number of lifts
    old module:  {old_count}
    new plan:    {new_count}{verdict}
    lower limit: {comparison.lower_limit}

    """
}

pub fn text(names: NamedJob, comparison: Comparison) -> Text {
  "{lifts(names, comparison.plan)}\n{final_stacks(names, comparison.plan)}\n{counts(comparison)}"
}
