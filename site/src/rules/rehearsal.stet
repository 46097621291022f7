// A rehearsal plays the passes through without touching the real list of jobs. It's worked out
// afresh from its position, so it can be wound back and forth, and it follows any change to the
// station.
import ./agenda { Agenda, are_apart, carries_on, left_by }
import ./contact { Contact, Outcome }
import ./job { Job }
import ./sky { Sky }

// The operator ended a job herself. Any other job is taken to be done in its expected time.
pub data Press { pass: Size, second: Int, job_id: Int, outcome: Outcome }

pub data Rehearsal { pass: Size, second: Int, presses: List<Press> = [] }

// Winding back takes back the presses that are now in the future.
pub fn Rehearsal.go_to(edit self, pass: Size, second: Int) {
  (@pass, @second) = (pass, second)
  @presses.retain(press => (press.pass, press.second) <= (pass, second))
}

pub fn Rehearsal.end_job(edit self, job_id: Int, outcome: Outcome) {
  @presses.push(Press { pass: @pass, second: @second, job_id, outcome })
}

// The passes before `first` are over, and get no jobs unless one is being rehearsed.
// `already_done` has the ids of the every-pass jobs that have really been done on the pass at
// `first`.
pub fn Rehearsal.outlook(
  self,
  skies: [Sky],
  jobs: [Job],
  first: Size,
  already_done: [Int] = [],
) -> List<Agenda> {
  require @pass < skies.size and first <= skies.size
  claim result.size == skies.size and are_apart(result, jobs)
  claim carries_on(result, skies, jobs, max(@pass + 1, first))
  claim every index, agenda in result {
    if index < first and index != @pass { agenda.takes_only([]) }
  }

  var begun = List.filled(min(first, @pass), Agenda.empty())
  for index in min(first, @pass)..@pass + 1 {
    (sky, left) = (skies[index], left_by(begun, jobs))
    now = if index < @pass { sky.pass.seconds() } else { @second }
    presses = @presses.filter(press => press.pass == index)
    contact = replay(sky, left, if index == first { already_done } else { [] }, presses, now)
    begun.push(Agenda.at(sky, left, contact, now))
  }

  while begun.size < first { begun.push(Agenda.empty()) }
  agenda.outlook(skies, jobs, begun)
}

// Takes a real contact through the pass up to `until`, skipping from one job to the next.
fn replay(sky: Sky, jobs: [Job], already_done: [Int], presses: [Press], until: Int) -> Contact {
  claim result.has_started_only(jobs)

  var contact = Contact(), now = 0
  for id in already_done { contact.add_done_without_turn(id, 0) }
  while contact.next_slot(sky, jobs, now) is some(next) and next.start <= until {
    invariant contact.has_started_only(jobs)

    now = next.start
    contact.advance(sky, jobs, now)

    // If a table's distances wobble, a job may be put off at the last moment.
    slot = contact.running else continue
    press =
      presses.first_where(it => it.job_id == slot.job.id and slot.start <= it.second < slot.end())
    end = press?.second else slot.end()
    if end > until { break }
    contact.end_job(end, press?.outcome else :done)
  }

  contact
}
