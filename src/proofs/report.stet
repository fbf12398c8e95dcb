// What each line of a report says.
part of report

spec fn plate_name(names: NamedJob, plate: Plate) -> [u8] {
  if names.plate_names.get(plate.kind) is some(name) { name.bytes } else { [] }
}

spec fn stack_name(names: NamedJob, at: Int) -> [u8] {
  if names.stack_names.get(at) is some(name) { name.bytes } else { [] }
}

spec fn truck_name(names: NamedJob, at: Int) -> [u8] {
  if names.truck_names.get(at) is some(name) { name.bytes } else { [] }
}

spec fn origin_name(names: NamedJob, origin: Origin) -> [u8] {
  match origin {
    :stack(at) => stack_name(names, at)
    :truck(at) => truck_name(names, at)
  }
}

spec fn is_row_for(names: NamedJob, number: Int, lift: Lift, row: [Text]) -> Bool {
  row.size == 4
    and row[0] == signed_decimal(number)
    and row[1] == plate_name(names, lift.plate)
    and row[2] == origin_name(names, lift.from)
    and if lift.to is :stack(at) {
      row[3] == "-> " + stack_name(names, at)
    } else {
      row[3] == "-> cutter"
    }
}

spec fn plate_list(names: NamedJob, stack: [Plate]) -> [u8] {
  stack.flat_map(plate => " " + plate_name(names, plate))
}

spec fn stack_lines(names: NamedJob, stacks: [List<Plate>]) -> [u8] {
  last = stacks.last() else return []
  at = stacks.size - 1
  stack_lines(names, stacks[..at])
    + "stack "
    + stack_name(names, at)
    + ":"
    + plate_list(names, last)
    + "\n"
}

spec fn count_lines(names: NamedJob, comparison: Comparison) -> [u8] {
  plan = comparison.plan
  old_count = match comparison.old_plan {
    :finished(lifts) => signed_decimal(lifts.size)
    :stuck(:cut(at)) =>
      "stuck at cut " + signed_decimal(at + 1) + " of " + signed_decimal(plan.job.cuts.size)
    :stuck(:truck(at)) => "stuck at truck " + truck_name(names, at)
  }

  verdict: [u8] = if plan.lifts.size == comparison.lower_limit {
    ", the fewest possible"
  } else {
    ""
  }

  "old module:  "
    + old_count
    + "\n"
    + "new plan:    "
    + signed_decimal(plan.lifts.size)
    + verdict
    + "\n"
    + "lower limit: "
    + signed_decimal(comparison.lower_limit)
    + "\n"
}
