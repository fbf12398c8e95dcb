// What the report says of a plan, its final stacks and its counts.
import server/scenarios { run_command }
import ../job_file
import ../main { no_plan, with_tool }
import ../plan { Plan }
import ../testing/drawn_jobs { just_in_time, tiny_job, trucked }
import ../testing/exhaustive { fewest_lifts }
import ../testing/job_text { plate_of_kind, with_names, written }
import ../testing/old_model { modeled_plan }
import ../yard { Lift }

test "the report says where the old module is stuck, and doesn't overrate the plan" with scenarios {
  job = """
    height: 60
    overhang: 0
    plate big: 2x2x1
    plate other: 2x2x1
    plate small: 1x1x1
    stack a: big other
    stack b: small
    stack c: small
    cut: big
    """
  with_tool(() => {
    expect run_command("--effort 1", input: job).stdout
      .ends_with("old module:  stuck at cut 1 of 1\nnew plan:    3\nlower limit: 2\n")
  })
}

test "a job with no stacks has an empty plan" with scenarios {
  with_tool(() => {
    expect run_command("", input: "height: 1\noverhang: 0").stdout
      .ends_with("old module:  0\nnew plan:    0, the fewest possible\nlower limit: 0\n")
  })
}

fn position(names: [Text], name: Str) -> Size {
  names.find_where(known => known == name) else panic("the job has no {name}")
}

fn read_lift(named: job_file.NamedJob, number: Int, line: Str) -> Lift {
  [shown_number, name, from, "->", to] = line.words().list() else panic("{line} isn't a lift")
  expect shown_number == "{number}"
  kind = position(named.plate_names, name)
  Lift {
    plate: plate_of_kind(named.job, kind) else panic("the job has no {name}"),
    from: match named.truck_names.find_where(known => known == from) {
      some(truck) => :truck(truck)
      none => :stack(position(named.stack_names, from))
    },
    to: if to == "cutter" { :cutter } else { :stack(position(named.stack_names, to)) },
  }
}

test "a drawn job's printed plan can be followed, and leaves the printed stacks" (seed: u32)
    with scenarios {
  job = tiny_job(seed)
  named = with_names(each(job, trucked(job, seed), just_in_time(job, seed)), seed)
  with_tool(() => {
    result = run_command("--effort 1", input: written(named, seed))
    fewest = fewest_lifts(named.job) else {
      expect result == no_plan()
      return
    }

    expect result.exit_code == 0
    [table, stacks, counts] =
      result.stdout.split_text("\n\n").list() else panic("a report has three parts")
    rows = table.lines()
    lifts = List.filled_by(rows.size - 1, step => read_lift(named, step + 1, rows[step + 1]))
    plan = Plan.checked(named.job, lifts) else panic("the printed lifts break a rule")
    expect lifts.size == fewest and counts.lines()[2].words().get(2)?.trim_suffix(",") == "{fewest}"

    expect counts.lines()[1] == match modeled_plan(named.job) {
      :finished(old_lifts) => "old module:  {old_lifts.size}"
      :stuck(:cut(at)) => "old module:  stuck at cut {at + 1} of {named.job.cuts.size}"
      :stuck(:truck(at)) => "old module:  stuck at truck {named.truck_names[at]}"
    }

    expect stacks.lines().size == plan.final_stacks.size + 1
    for at, stack in plan.final_stacks {
      plates = stack.map(plate => " {named.plate_names[plate.kind]}").join("")
      expect stacks.lines()[at + 1] == "stack {named.stack_names[at]}:{plates}"
    }
  })
}
