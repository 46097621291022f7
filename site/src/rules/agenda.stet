// The jobs of every pass in the table. Whatever one pass leaves unfinished is carried to the next.
import ./contact { Contact, is_unbroken }
import ./job { Job }
import ./planner { Slot, free_after, is_planned }
import ./prompt { Prompt, prompt_at }
import ./sky { Sky }

// One pass's jobs: those that have had their turn or are having it, and those to come.
pub type Agenda {
  pub readonly contact: Contact,
  pub readonly ahead: List<Slot>,
  // The ids of the jobs that there would be time for, if they weren't waiting for another.
  pub readonly held_back: List<Int> = [],
}
  // No job is planned twice, or again once it has started.
  claim every later, slot in @ahead {
    every earlier in 0..later { @ahead[earlier].job.id != slot.job.id }
  }
  claim every slot in @ahead { not @contact.has_started(slot.job.id) }

// For a pass that's over.
pub fn Agenda.empty() -> Agenda {
  claim result.takes_only([])

  Agenda { contact: Contact(), ahead: [] }
}

// The job is planned on this pass, or is running, or was finished there.
pub spec fn Agenda.takes(self, id: Int) -> Bool {
  is_planned(@ahead, id)
    or @contact.running?.job.id == id
    or any turn in @contact.turns { turn.slot.job.id == id and turn.outcome == :done }
}

pub spec fn Agenda.takes_only(self, jobs: [Job]) -> Bool {
  every id: Int {
    if @takes(id) {
      any job in jobs { job.id == id }
    }
  }
}

// The job is planned on this pass, unless there's no room for it after those that are.
pub spec fn Agenda.offers(self, sky: Sky, job: Job) -> Bool {
  is_planned(@ahead, job.id) or not sky.has_room(free_after(@ahead, 0), job.seconds)
}

// The job waits for this other one, which is still to do and isn't planned on this pass.
pub spec fn Agenda.holds_up(self, job: Job, awaited: Job) -> Bool {
  job.waits_for == awaited.id and not awaited.is_done and not is_planned(@ahead, awaited.id)
}

pub spec fn Agenda.keeps_order(self, awaited: Job) -> Bool { @contact.keeps_order(@ahead, awaited) }

// The contact's job goes on just while its stretch lasts, and no other is started.
pub spec fn Agenda.goes_on_from(self, contact: Contact, sky: Sky, now: Int) -> Bool {
  if contact.running is some(slot) and is_unbroken(slot, sky, now) {
    @contact.running == slot
  } else {
    @contact.running is none
  }
}

// The logbook only catches up as each second begins, so `contact` may be stale, as it is on going
// live again after a while. The prompts come from here, and so this doesn't wait for the logbook.
pub fn Agenda.at(sky: Sky, jobs: [Job], take contact: Contact, now: Int) -> Agenda {
  claim result.goes_on_from(old contact, sky, now)

  // A job that has started isn't planned again, unless the clock has been set back.
  claim if not ((old contact).running is some(running) and now < running.start) {
    every slot in result.ahead { not (old contact).has_started(slot.job.id) }
  }

  // The jobs to come fit their stretches, and follow the running job and each other.
  claim every slot in result.ahead { slot.start >= now and sky.fits(slot.start, slot.job.seconds) }
  claim every later in 1..result.ahead.size {
    result.ahead[later - 1].end() < result.ahead[later].start
  }

  claim if result.contact.running is some(running) {
    every slot in result.ahead { running.end() < slot.start }
  }

  // Only jobs that are still to do are planned, and a pass that hasn't begun is offered them all.
  claim every slot in result.ahead { jobs.has(slot.job) and not slot.job.is_done }
  claim if (old contact).has_started_only(jobs) { result.takes_only(jobs) }
  claim if (old contact).is_unused() and now <= 0 {
    every job in jobs {
      job.is_done
        or result.offers(sky, job)
        or any awaited in jobs { result.holds_up(job, awaited) }
    }
  }

  claim every awaited in jobs { result.keeps_order(awaited) }

  contact.stop_if_broken(sky, now)
  ahead = contact.ahead(sky, jobs, max(now, 0))
  held_back = contact.held_back(sky, jobs, max(now, 0), ahead)
  Agenda { contact, ahead, held_back }
}

pub fn Agenda.prompt(self, sky: Sky, now: Int) -> Prompt {
  prompt_at(sky, @contact.running, @ahead.first(), now)
}

pub type Standing = planned | running | done | unfinished

// The seconds of a pass that a job took, or is expected to.
pub data Booking { job: Job, start: Int, end: Int, standing: Standing }

// In order of time.
pub fn Agenda.bookings(self) -> List<Booking> {
  claim every later, it in result {
    every earlier in 0..later { result[earlier].job.id != it.job.id }
  }

  var all = @contact.turns.map(turn => {
    booking(turn.slot, turn.end, if turn.outcome == :done { :done } else { :unfinished })
  })

  if @contact.running is some(slot) { all.push(booking(slot, slot.end(), :running)) }
  all + @ahead.map(slot => booking(slot, slot.end(), :planned))
}

// The booking as it's drawn at `now`. A job that's running over reaches to then.
pub fn Booking.drawn_at(self, sky: Sky, now: Int) -> Booking {
  claim result == Booking { ..self, end: if @standing == :running { result.end } else { @end } }

  // A running job is never drawn through a tree, and only a tree cuts it short.
  claim if @standing == :running {
    sky.fits(@start, result.end - @start)
      and result.end <= max(@end, now)
      and (result.end == max(@end, now) or not sky.is_clear(result.end))
  }

  if @standing != :running { return self }
  Booking { ..self, end: sky.cut_short(@start, max(@end, now)) }
}

fn booking(slot: Slot, end: Int, standing: Standing) -> Booking {
  Booking { job: slot.job, start: slot.start, end, standing }
}

// The job's booking on this pass, unless it has none or was left unfinished.
pub fn Agenda.booking_for(self, id: Int) -> Booking? {
  claim (result is not none) == @takes(id)

  @bookings().first_where(it => it.job.id == id and it.standing != :unfinished)
}

// The job is due after these passes. Either it's for every pass, whatever became of it on them, or
// it had no turn or an unfinished one.
pub spec fn is_left_by(agendas: [Agenda], job: Job) -> Bool {
  job.is_every_pass or (not job.is_done and every agenda in agendas { not agenda.takes(job.id) })
}

// No job is taken by two passes, unless it's for every pass.
pub spec fn are_apart(agendas: [Agenda], jobs: [Job]) -> Bool {
  every later, agenda in agendas {
    every earlier in 0..later {
      every id: Int {
        if agendas[earlier].takes(id) and agenda.takes(id) {
          any job in jobs { job.id == id and job.is_every_pass }
        }
      }
    }
  }
}

// Each pass from `first` on takes up what's left by those before it.
pub spec fn carries_on(agendas: [Agenda], skies: [Sky], jobs: [Job], first: Int) -> Bool {
  0 <= first and agendas.size <= skies.size and every index in first..agendas.size {
    agendas[index].takes_up(skies[index], agendas[..index], jobs)
  }
}

// This pass is offered every job that's left by the earlier ones, unless it waits for one that's
// left too and isn't planned here. A job that's left comes before any here that waits for it.
spec fn Agenda.takes_up(self, sky: Sky, earlier: [Agenda], jobs: [Job]) -> Bool {
  opaque
  every job in jobs {
    if is_left_by(earlier, job) {
      @keeps_order(job)
        and (@offers(sky, job)
          or any awaited in jobs { is_left_by(earlier, awaited) and @holds_up(job, awaited) })
    }
  }
}

// The jobs that reach the pass after these, in their order.
pub fn left_by(agendas: [Agenda], jobs: [Job]) -> List<Job> {
  claim result == jobs.filter(job => is_left_by(agendas, job))

  jobs.filter(job => {
    job.is_every_pass or (not job.is_done and agendas.all(it => it.booking_for(job.id) is none))
  })
}

// Returns an agenda for each pass, given those of the passes that have begun.
pub fn outlook(skies: [Sky], jobs: [Job], begun: [Agenda]) -> List<Agenda> {
  proved require begun.size <= skies.size and are_apart(begun, jobs)
  claim result.size == skies.size and identical(result[..begun.size], begun)
  claim are_apart(result, jobs) and carries_on(result, skies, jobs, begun.size)

  var agendas = begun.list(), left = left_by(begun, jobs)
  for index in begun.size..skies.size {
    // `left` has just the jobs that are still due, which keeps both rules.
    invariant are_apart(agendas, jobs) and carries_on(agendas, skies, jobs, begun.size)
    invariant every job in left { jobs.has(job) and is_left_by(agendas, job) }
    invariant every job in jobs {
      if is_left_by(agendas, job) { left.has(job) }
    }

    agenda = Agenda.at(skies[index], left, Contact(), 0)
    prove agenda.takes_up(skies[index], agendas, jobs)
    agendas.push(agenda)
    left = left_by(agendas[index..], left)
  }

  agendas
}

// The outlook from `now` seconds into the pass at `current`, whose record so far is `contact`.
pub fn live_outlook(
  skies: [Sky],
  jobs: [Job],
  current: Size,
  contact: Contact,
  now: Int,
) -> List<Agenda> {
  require current < skies.size
  claim result.size == skies.size and are_apart(result, jobs)
  claim carries_on(result, skies, jobs, current + 1)

  // The passes that are over keep no job, and this one has the job that's really running.
  claim every agenda in result[..current] { agenda.takes_only([]) }
  claim result[current].goes_on_from(contact, skies[current], now)

  var begun = List.filled(current, Agenda.empty())
  begun.push(Agenda.at(skies[current], jobs, contact, now))
  outlook(skies, jobs, begun)
}

// Which pass a job gets done on, and its booking there. For an every-pass job, that's the next.
pub fn find_booking(agendas: [Agenda], job: Job) -> (Size, Booking)? {
  for index, agenda in agendas {
    found = agenda.booking_for(job.id) else continue
    if not job.is_every_pass or found.standing != :done { return (index, found) }
  }

  none
}
