import ./flyby { any_jobs, any_sky, any_waiting_jobs, jobs_of, sky_hidden_in, with_waits }

fn run(edit contact: Contact, sky: Sky, jobs: [Job], from: Int, to: Int) {
  for now in from..=to { contact.advance(sky, jobs, now) }
}

fn starts(slots: [Slot]) -> List<(Int, Int)> { slots.map(slot => (slot.job.id, slot.start)) }

test "a job that runs over delays the next, and then crowds it out" {
  (sky, jobs) = (sky_hidden_in([(0, 200), (401, 600)]), jobs_of([60, 36]))
  var contact = Contact()
  run(edit contact, sky, jobs, 0, 249)
  expect contact.running is none
  run(edit contact, sky, jobs, 250, 360)
  expect contact.is_running(1) and starts(contact.ahead(sky, jobs, 360)) == [(2, 365)]
  expect contact.ahead(sky, jobs, 361).is_empty()
}

test "the trees cut a job off, and it isn't tried again on that pass" {
  (sky, jobs) = (sky_hidden_in([(341, 360)]), jobs_of([61]))
  var contact = Contact()
  run(edit contact, sky, jobs, 0, 340)
  expect contact.is_running(1)
  run(edit contact, sky, jobs, 341, 600)
  expect contact.turns.map(turn => (turn.slot.start, turn.end, turn.outcome))
    == [(270, 341, :unfinished)]
}

test "a job is cut off even if the page slept through the trees" {
  (sky, jobs) = (sky_hidden_in([(341, 360)]), jobs_of([61]))
  var contact = Contact()
  contact.advance(sky, jobs, 270)
  contact.advance(sky, jobs, 400)
  expect contact.running is none and contact.turn_of(1)?.end == 341
}

test "finishing early makes room for a job that didn't fit" {
  (sky, jobs) = (sky_hidden_in([(0, 300), (401, 600)]), jobs_of([60, 70]))
  var contact = Contact()
  contact.advance(sky, jobs, 300)
  expect contact.ahead(sky, jobs, 300).is_empty()
  contact.end_job(320, :done)
  expect starts(contact.ahead(sky, jobs, 320)) == [(2, 325)]
}

test "an operator who's always on time gets just what was planned" (
  trees: List<(u8, u8)>,
  lengths: List<u8>,
) {
  set_time_limit(2m)
  (sky, jobs) = (any_sky(trees), any_jobs(lengths[..min(lengths.size, 4)]))
  var contact = Contact()
  promised = contact.ahead(sky, jobs, 0)
  for now in 0..=600 {
    if contact.running?.end() == now { contact.end_job(now, :done) }
    contact.advance(sky, jobs, now)
  }

  expect contact.turns.map(turn => turn.slot) == promised
  expect contact.turns.all(turn => turn.outcome == :done)
}

test "all that waits on a job leaves the pass if it's left unfinished, until it's marked done" {
  (sky, jobs) = (sky_hidden_in([]), with_waits(jobs_of([30, 30, 30, 21]), [(2, 1), (3, 2)]))
  var contact = Contact()
  run(edit contact, sky, jobs, 0, 240)
  expect contact.is_running(1)
  expect starts(contact.ahead(sky, jobs, 240)) == [(2, 272), (3, 307), (4, 342)]
  contact.end_job(240, :unfinished)
  expect starts(contact.ahead(sky, jobs, 240)) == [(4, 290)]
  contact.mark_done(1)
  expect starts(contact.ahead(sky, jobs, 240)) == [(2, 255), (3, 290), (4, 325)]
}

test "with waits too, an operator who's always on time gets just what was planned" (
  trees: List<(u8, u8)>,
  lengths: List<u8>,
  links: List<(u8, u8)>,
) {
  set_time_limit(2m)
  (sky, jobs) = (any_sky(trees), any_waiting_jobs(lengths[..min(lengths.size, 4)], links))
  var contact = Contact()
  promised = contact.ahead(sky, jobs, 0)
  for now in 0..=600 {
    if contact.running?.end() == now { contact.end_job(now, :done) }
    contact.advance(sky, jobs, now)
    if contact.running?.job.waits_for is some(id) { expect contact.turn_of(id)?.outcome == :done }
  }

  expect contact.turns.map(turn => turn.slot) == promised
}
