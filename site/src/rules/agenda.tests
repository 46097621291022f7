import ./flyby { jobs_of, sky_hidden_in, with_waits }

// Each pass's jobs, by their ids and starts.
fn planned(skies: [Sky], jobs: [Job]) -> List<List<(Int, Int)>> {
  outlook(skies, jobs, []).map(it => it.ahead.map(slot => (slot.job.id, slot.start)))
}

fn held_back(skies: [Sky], jobs: [Job]) -> List<List<Int>> {
  outlook(skies, jobs, []).map(it => copy it.held_back)
}

fn clear_in(start: Int, end: Int) -> Sky { sky_hidden_in([(0, start), (end, 600)]) }

fn request_and_reply() -> List<Job> { with_waits(jobs_of([35, 61]), [(2, 1)]) }

test "a chain is planned whole if it can be, and else goes on in the next pass" {
  parted = sky_hidden_in([(0, 100), (161, 270), (335, 600)])
  expect planned([parted, sky_hidden_in([])], request_and_reply()) == [[(1, 116), (2, 270)], []]
  expect planned([clear_in(270, 335), clear_in(270, 335)], request_and_reply())
    == [[(1, 283)], [(2, 270)]]
}

test "an awaited job picks ahead of those between it and the job that waits for it" {
  jobs = with_waits(jobs_of([61, 61, 35]), [(1, 3)])
  expect planned([clear_in(250, 351), clear_in(250, 351)], jobs)
    == [[(3, 250), (1, 290)], [(2, 270)]]
}

test "a job isn't planned on a pass before that of the job that it waits for" {
  jobs = with_waits(jobs_of([101, 61]), [(2, 1)])
  skies = [clear_in(270, 335), clear_in(250, 351)]
  expect planned(skies, jobs) == [[], [(1, 250)]] and held_back(skies, jobs) == [[2], []]
}

test "a job is held back if there's time before the one that it waits for, but not if there's none" {
  jobs = with_waits(jobs_of([65, 61]), [(2, 1)])
  expect held_back([sky_hidden_in([(0, 100), (161, 270), (335, 600)])], jobs) == [[2]]
  expect held_back([sky_hidden_in([(0, 102), (161, 270), (335, 600)])], jobs) == [[]]
}

fn every_pass(take jobs: List<Job>, ids: [Int]) -> List<Job> {
  for id in ids { jobs[id - 1].is_every_pass = true }
  jobs
}

fn clear_passes() -> List<Sky> { [sky_hidden_in([]), sky_hidden_in([])] }

test "an every-pass job is planned on each pass, in its place in the list" {
  expect planned(clear_passes(), every_pass(jobs_of([61]), [1])) == [[(1, 270)], [(1, 270)]]
  skies = List.filled(3, clear_in(270, 335))
  expect planned(skies, every_pass(jobs_of([61, 61, 61]), [2]))
    == [[(1, 270)], [(2, 270)], [(2, 270)]]
}

test "a job that waits for an every-pass job needs it on the same pass" {
  jobs = every_pass(request_and_reply(), [1])
  expect planned(clear_passes(), jobs) == [[(1, 250), (2, 290)], [(1, 283)]]
  expect planned([clear_in(270, 335), clear_in(270, 335)], jobs) == [[(1, 283)], [(1, 283)]]
}

test "an every-pass job may wait for either kind" {
  expect planned(clear_passes(), every_pass(request_and_reply(), [2]))
    == [[(1, 250), (2, 290)], [(2, 270)]]
  expect planned(clear_passes(), every_pass(request_and_reply(), [1, 2]))
    == [[(1, 250), (2, 290)], [(1, 250), (2, 290)]]
}
