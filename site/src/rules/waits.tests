import ./flyby { jobs_of, with_waits }

fn four_jobs(waits: [(Int, Int)]) -> List<Job> { with_waits(jobs_of([30, 30, 30, 30]), waits) }

fn ids(jobs: [Job]) -> List<Int> { jobs.map(job => job.id) }

test "waits may form a chain or share a job, but not form a ring or name a missing job" {
  expect are_sound([]) and are_sound(four_jobs([]))
  expect are_sound(four_jobs([(1, 2), (2, 3), (3, 4)]))
  expect are_sound(four_jobs([(1, 4), (2, 4), (3, 4)]))
  expect not are_sound(four_jobs([(3, 3)])) and not are_sound(four_jobs([(3, 5)]))
  expect not are_sound(four_jobs([(1, 2), (2, 3), (3, 4), (4, 1)]))
}

test "a job is offered all but itself and those that wait on it" {
  jobs = four_jobs([(2, 1), (3, 2)])
  expect ids(choices_for(jobs, 1)) == [4] and ids(choices_for(jobs, 3)) == [1, 2, 4]
  expect ids(choices_for(jobs, none)) == [1, 2, 3, 4]
}

test "the choices are just the waits that would be sound" (waits: List<(u8, u8)>) {
  var jobs = four_jobs([])
  for (a, b) in waits {
    (id, awaited) = (1 + Int(a) % 4, 1 + Int(b) % 4)
    changed = with_waits(jobs, [(id, awaited)])
    expect ids(choices_for(jobs, id)).has(awaited) == are_sound(changed)
    if are_sound(changed) { jobs = changed }
  }
}

test "an awaited job moves up to pick ahead of the first that waits on it, and never down" {
  expect ids(pick_order(four_jobs([]))) == [1, 2, 3, 4]
  expect ids(pick_order(four_jobs([(1, 3)]))) == [3, 1, 2, 4]
  expect ids(pick_order(four_jobs([(1, 3), (3, 4)]))) == [4, 3, 1, 2]
  expect ids(pick_order(four_jobs([(2, 4), (3, 4)]))) == [1, 4, 2, 3]
  expect ids(pick_order(four_jobs([(4, 1)]))) == [1, 2, 3, 4]
}
