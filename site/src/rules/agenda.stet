// The jobs of every pass in the table. Whatever one pass leaves unfinished is carried to the next.
import ./contact { Contact, is_unbroken }
import ./job { Job }
import ./planner { Slot, is_planned }
import ./sky { Sky }

// One pass's jobs: those that have had their turn or are having it, and those to come.
pub type Agenda { pub readonly contact: Contact, pub readonly ahead: List<Slot> }
  // No job is planned twice, or again once it has started.
  claim every later, slot in @ahead {
    every earlier in 0..later { @ahead[earlier].job.id != slot.job.id }
  }
  claim every slot in @ahead { not @contact.has_started(slot.job.id) }

// For a pass that's over.
pub fn Agenda.empty() -> Agenda { Agenda { contact: Contact(), ahead: [] } }

// The job is planned on this pass, or is running, or was finished there.
pub spec fn Agenda.takes(self, id: Int) -> Bool {
  is_planned(@ahead, id)
    or @contact.running?.job.id == id
    or any turn in @contact.turns { turn.slot.job.id == id and turn.outcome == :done }
}

// The logbook only catches up as the clock ticks, so `contact` may be stale, as it is on going live
// again after a while. The prompts come from here, and so this doesn't wait for that tick.
pub fn Agenda.at(sky: Sky, jobs: [Job], take contact: Contact, now: Int) -> Agenda {
  // A job goes on just while its stretch lasts, and none is started.
  claim if result.contact.running is some(slot) {
    old contact.running == slot and is_unbroken(slot, sky, now)
  }

  claim if old contact.running is some(slot) and is_unbroken(slot, sky, now) {
    result.contact.running == slot
  }

  contact.stop_if_broken(sky, now)
  ahead = contact.ahead(sky, jobs, max(now, 0))
  Agenda { contact, ahead }
}

pub type Standing = planned | running | done | unfinished

// The seconds of a pass that a job took, or is expected to.
pub data Booking { job: Job, start: Int, end: Int, standing: Standing }

// In order of time. A job that's running over reaches to `now`.
pub fn Agenda.bookings(self, now: Int = 0) -> List<Booking> {
  claim every later, it in result {
    every earlier in 0..later { result[earlier].job.id != it.job.id }
  }

  var all = @contact.turns.map(turn => {
    booking(turn.slot, turn.end, if turn.outcome == :done { :done } else { :unfinished })
  })

  if @contact.running is some(slot) { all.push(booking(slot, max(slot.end(), now), :running)) }
  all + @ahead.map(slot => booking(slot, slot.end(), :planned))
}

fn booking(slot: Slot, end: Int, standing: Standing) -> Booking {
  Booking { job: slot.job, start: slot.start, end, standing }
}

// The job's booking on this pass, unless it has none or was left unfinished.
pub fn Agenda.booking_for(self, id: Int) -> Booking? {
  claim (result is not none) == @takes(id)

  @bookings().first_where(it => it.job.id == id and it.standing != :unfinished)
}

// The jobs that go on to the next pass, in their order.
pub fn Agenda.carried(self, jobs: [Job]) -> List<Job> {
  claim every job in jobs {
    result.has(job) == (not job.is_done and @booking_for(job.id) is none)
  }

  jobs.filter(job => not job.is_done and @booking_for(job.id) is none)
}

// Returns an agenda for each pass. `agenda_of` is given a pass's index and the jobs that reach it.
pub fn outlook(passes: Size, jobs: [Job], agenda_of: fn(Size, [Job]) -> Agenda) -> List<Agenda> {
  var agendas = List<Agenda>(), left = jobs.list()
  for index in 0..passes {
    agenda = agenda_of(index, left)
    left = agenda.carried(left)
    agendas.push(agenda)
  }

  agendas
}

// The outlook from `now` seconds into the pass at `current`, whose record so far is `contact`.
pub fn live_outlook(
  skies: [Sky],
  jobs: [Job],
  current: Size,
  contact: Contact,
  now: Int,
) -> List<Agenda> {
  outlook(skies.size, jobs, (index, left) => {
    if index < current { return Agenda.empty() }
    if index == current { return Agenda.at(skies[index], left, contact, now) }
    Agenda.at(skies[index], left, Contact(), 0)
  })
}

// Which pass a job gets done on, and its booking there.
pub fn find_booking(agendas: [Agenda], id: Int) -> (Size, Booking)? {
  for index, agenda in agendas {
    if agenda.booking_for(id) is some(found) { return (index, found) }
  }

  none
}
