import ./samples { lettered_job, tiny_job }

fn chosen(job: Job) -> List<List<Due>>? {
  var rng = random.new(1)
  choose(job, 100_000, edit rng)
}

test "a deeper plate is chosen if the ones on it are cut first" {
  expect chosen(lettered_job("AD|ACB", "BCA")) == [[never_due, never_due], [2, 1, 0]]
}

test "a deeper plate is chosen if the ones on it have to move anyway" {
  expect chosen(lettered_job("AD|BACC", "AB"))
    == [[never_due, never_due], [1, 0, never_due, never_due]]
}

test "there's no choice if the yard has too few plates" {
  var job = lettered_job("A", "A")
  job.cuts.push(job.cuts[0])
  expect chosen(job) is none
}

test "each cut gets exactly one plate, of the right kind" (seed: u32) {
  job = tiny_job(seed)
  dues = chosen(job) else panic("a tiny job has enough plates")
  var reserved = job.cuts.map(_ => 0)
  for at, stack in job.stacks {
    for level, plate in stack {
      due = dues[at][level]
      if due == never_due { continue }
      expect job.cuts[due] == plate
      reserved[due] += 1
    }
  }

  expect reserved.all(count => count == 1)
}
