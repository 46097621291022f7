import ./agenda { Standing }
import ./flyby { any_jobs, any_sky, jobs_of, sky_hidden_in }

// The first pass is clear for 100 seconds, and the second throughout.
fn two_passes() -> List<Sky> { [sky_hidden_in([(0, 300), (401, 600)]), sky_hidden_in([])] }

fn standings(rehearsal: Rehearsal, first: Size = 0) -> List<List<(Int, Standing)>> {
  agendas = rehearsal.outlook(two_passes(), jobs_of([60, 200, 30, 700]), first)
  agendas.map(it => it.bookings().map(booking => (booking.job.id, booking.standing)))
}

test "what doesn't fit one pass is carried to the next" {
  expect standings(Rehearsal { pass: 0, second: -5 })
    == [[(1, :planned), (3, :planned)], [(2, :planned)]]
  expect standings(Rehearsal { pass: 0, second: 359 })[0] == [(1, :running), (3, :planned)]
  expect standings(Rehearsal { pass: 0, second: 360 })[0] == [(1, :done), (3, :planned)]
  expect standings(Rehearsal { pass: 1, second: 300 })
    == [[(1, :done), (3, :done)], [(2, :running)]]
}

test "a job that's given up is carried too, until the rehearsal is wound back" {
  var rehearsal = Rehearsal { pass: 0, second: 310 }
  rehearsal.end_job(1, :unfinished)
  expect standings(rehearsal) == [[(1, :unfinished), (3, :planned)], [(1, :planned), (2, :planned)]]
  rehearsal.go_to(1, 0)
  expect standings(rehearsal) == [[(1, :unfinished), (3, :done)], [(1, :planned), (2, :planned)]]
  rehearsal.go_to(0, 309)
  rehearsal.go_to(0, 320)
  expect standings(rehearsal) == [[(1, :running), (3, :planned)], [(2, :planned)]]
}

test "a pass that's over takes no jobs, unless it's the one being rehearsed" {
  expect standings(Rehearsal { pass: 1, second: -5 }, first: 1).map(it => Int(it.size)) == [0, 3]
  expect standings(Rehearsal { pass: 0, second: -5 }, first: 1).map(it => Int(it.size)) == [2, 1]
}

test "rehearsing an old pass carries its jobs past the others that are over" {
  skies = two_passes() + [sky_hidden_in([])]
  agendas = Rehearsal { pass: 0, second: -5 }.outlook(skies, jobs_of([60, 200]), 2)
  expect agendas.map(it => it.ahead.map(slot => slot.job.id)) == [[1], [], [2]]
}

test "the plan stays the same wherever the rehearsal is" (
  trees: List<(u8, u8)>,
  lengths: List<u8>,
  second: u16,
) {
  (skies, jobs) = ([any_sky(trees), sky_hidden_in([])], any_jobs(lengths))
  before = Rehearsal { pass: 0, second: -1 }.outlook(skies, jobs, 0)
  during = Rehearsal { pass: 0, second: second % 601 }.outlook(skies, jobs, 0)
  for job in jobs {
    expect agenda.find_booking(before, job).map(((pass, it)) => (pass, it.start))
      == agenda.find_booking(during, job).map(((pass, it)) => (pass, it.start))
    expect during.count(it => it.booking_for(job.id) is not none) <= 1
  }
}
