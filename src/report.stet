// Writes a plan for the crane operator.
import unicode
import ./job_file { NamedJob }
import ./plan { Plan }
import ./planner { Comparison }
import ./yard { Lift, Origin, Plate }

part proofs/report

fn lift_rows(names: NamedJob, plan: Plan) -> List<List<Text>> {
  claim result.size == plan.lifts.size
  claim every step, row in result { is_row_for(names, step + 1, plan.lifts[step], row) }

  var rows = List<List<Text>>()
  for step, lift in plan.lifts {
    to = match lift.to {
      :stack(at) => names.stack_names[at][..]
      :cutter => "cutter"
    }

    from = match lift.from {
      :stack(at) => names.stack_names[at][..]
      :truck(at) => names.truck_names[at][..]
    }

    rows.push(["{step + 1}", names.plate_names[lift.plate.kind], from, "-> {to}"])
  }

  rows
}

fn lifts(names: NamedJob, plan: Plan) -> Text {
  "Lifts\n{unicode.format_table(lift_rows(names, plan), [:right])}"
}

// These lines are in the job file's format, so that they can start the next job.
fn final_stacks(names: NamedJob, plan: Plan) -> Text {
  claim result == "Final stacks, from the ground up\n" + stack_lines(names, plan.final_stacks)

  var text = "Final stacks, from the ground up\n"
  for at, stack in plan.final_stacks {
    text.add("stack {names.stack_names[at]}:")
    spec start = text
    for level, plate in stack {
      invariant text == start + plate_list(names, stack[..level])

      text.add(" {names.plate_names[plate.kind]}")
    }

    text.add("\n")
  }

  text
}

fn counts(names: NamedJob, comparison: Comparison) -> Text {
  claim result == "Number of lifts\n" + count_lines(names, comparison)

  new_count = comparison.plan.lifts.size
  verdict = if new_count == comparison.lower_limit { ", the fewest possible" } else { "" }
  old_count = match comparison.old_plan {
    :finished(old_lifts) => "{old_lifts.size}"
    :stuck(:cut(at)) => "stuck at cut {at + 1} of {comparison.plan.job.cuts.size}"
    :stuck(:truck(at)) => "stuck at truck {names.truck_names[at]}"
  }

  """
    Number of lifts
    old module:  {old_count}
    new plan:    {new_count}{verdict}
    lower limit: {comparison.lower_limit}

    """
}

pub fn text(names: NamedJob, comparison: Comparison) -> Text {
  proved require comparison.plan.job == names.job

  // The report shows this plan, by the job's names. Lining up the columns is only tested.
  claim result
    == "Lifts\n"
      + unicode.format_table(lift_rows(names, comparison.plan), [:right]).bytes
      + "\nFinal stacks, from the ground up\n"
      + stack_lines(names, comparison.plan.final_stacks)
      + "\nNumber of lifts\n"
      + count_lines(names, comparison)

  plan = comparison.plan
  "{lifts(names, plan)}\n{final_stacks(names, plan)}\n{counts(names, comparison)}"
}
