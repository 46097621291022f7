// The list of jobs, in order of importance, and what has become of them on the air. Times here are
// in seconds since 1970.
import json { Json }
import ./contact { Contact, Outcome, Refusal, is_unbroken }
import ./job { Job, Kind, Length }
import ./pass { Pass }
import ./sky { Sky }
import ./waits { are_in_chains }

// The latest pass that was followed live.
data Visit { start: Int = 0, end: Int = 0, is_open: Bool = false, contact: Contact = Contact() }

pub type Logbook {
  pub readonly jobs: List<Job>,
  next_id: Int,
  visit: Visit = Visit {},
  // These are the example's jobs, saved over a list that couldn't be read, and not edited since.
  pub readonly is_stand_in: Bool = false,
}
  // It's a claim on the methods and not on the fields, so that no saved logbook is refused for it.
  claim every method {
    if (old self).is_sound() { @is_sound() }
  }
  // Nothing else here decides whose list it is. jobs.stet does, as it saves each change.
  claim every method except [set_stand_in] { @is_stand_in == old @is_stand_in }

pub Logbook is Json

pub fn Logbook.from_text(text: Str) -> Logbook? {
  claim if result is some(logbook) { are_in_chains(logbook.jobs) }

  logbook = try json.try_decode<Logbook>(text)
  if waits.are_sound(logbook.jobs) { logbook } else { none }
}

// Each job has an id of its own, and can wait only for another that's on the list and doesn't wait
// on it. A job that's running is on the list and still to do, and is being prompted as the kind
// that the list gives it.
spec fn Logbook.is_sound(self) -> Bool {
  are_numbered(@jobs, @next_id)
    and are_in_chains(@jobs)
    and if @visit.contact.running is some(slot) {
      any job in @jobs {
        job.id == slot.job.id and job.kind == slot.job.kind and not job.is_done
      }
    }
}

spec fn are_numbered(jobs: [Job], next_id: Int) -> Bool {
  every later, job in jobs {
    job.id < next_id and every earlier in 0..later { jobs[earlier].id != job.id }
  }
}

pub fn Logbook.new() -> Logbook {
  claim result.is_sound()

  Logbook { jobs: [], next_id: 1 }
}

pub fn Logbook.set_stand_in(edit self, is_stand_in: Bool) {
  claim identical(self, Logbook { ..old self, is_stand_in })

  @is_stand_in = is_stand_in
}

pub fn Logbook.add(edit self, name: Str, kind: Kind, seconds: Length) {
  @jobs.push(Job { id: @next_id, name, kind, seconds })
  @next_id += 1
}

// Another tab may have removed a job by now, so these all do nothing for an id that's gone.
pub fn Logbook.revise(edit self, id: Int, name: Str, kind: Kind, seconds: Length) {
  // A running job that changes its kind starts afresh. A new name or length doesn't interrupt it.
  if @visit.contact.running is some(slot) and slot.job.id == id and slot.job.kind != kind {
    @visit.contact.forget(id)
  }

  if edit @jobs.first_where(it => it.id == id) is some(job) {
    (job.name, job.kind, job.seconds) = (name, kind, seconds)
  }
}

// Returns false if the awaited job has gone, or the job would be waiting for itself.
pub fn Logbook.set_wait(edit self, id: Int, awaited: Int?) -> Bool {
  // A running job isn't stopped by being given a wait.
  claim identical(@visit, old @visit)
  claim if not result { identical(self, old self) }

  position = @jobs.find_where(job => job.id == id) else return true
  var changed = copy @jobs
  changed[position].waits_for = awaited
  if not waits.are_sound(changed) { return false }
  @jobs = changed
  true
}

// A finished job that becomes an every-pass one is due again, apart from any turn that it has had.
// One that stops being so is finished just if it's done on a pass that's under way.
fn Logbook.set_every_pass(edit self, id: Int, is_every_pass: Bool, now: Int) {
  position =
    @jobs.find_where(job => job.id == id and job.is_every_pass != is_every_pass) else return
  @jobs[position] = Job { ..@jobs[position], is_every_pass, is_done: false, times_carried: 0 }
  if is_every_pass or @visit.contact.done_at(id) is none { return }
  @jobs[position].done_earlier = @last_done(@jobs[position])
  @visit.contact.remove_done_without_turn(id)
  @set_done(id, @visit.start <= now < @visit.end, now)
}

// What a job's form holds.
pub data Form { name: Text, kind: Kind, seconds: Length, waits_for: Int?, is_every_pass: Bool }

// Saves the form for the job with this id, or else for a new one. If its wait is refused, this
// changes nothing and returns false.
pub fn Logbook.save(edit self, id: Int?, form: Form, now: Int) -> Bool {
  claim if not result { identical(self, old self) }

  var changed = copy self
  if id is none { changed.add(form.name, form.kind, form.seconds) }
  target = id else @next_id
  if not changed.set_wait(target, form.waits_for) { return false }
  changed.revise(target, form.name, form.kind, form.seconds)
  changed.set_every_pass(target, form.is_every_pass, now)
  self = changed
  true
}

// For an every-pass job, this only changes the record of its turn on the latest pass.
pub fn Logbook.set_done(edit self, id: Int, is_done: Bool, now: Int) {
  claim every job in old @jobs {
    if job.is_every_pass or job.id != id { @jobs.has(job) }
  }

  // A running job isn't stopped when another is ticked or unticked.
  claim if old @visit.contact.running is some(slot) and slot.job.id != id {
    @visit.contact.running == slot
  }

  position = @jobs.find_where(job => job.id == id) else return
  if not @jobs[position].is_every_pass { @jobs[position].is_done = is_done }
  if not is_done { return @visit.contact.forget(id) }
  if @visit.contact.is_running(id) { @visit.contact.end_job(now - @visit.start, :done) }
  @visit.contact.mark_done(id)
}

// Sets whether an every-pass job is done on this pass, which only works while that's under way.
pub fn Logbook.set_done_on(edit self, pass: Pass, id: Int, is_done: Bool, now: Int) {
  claim if not pass.is_under_way(now) { identical(self, old self) }
  claim if (old self).is_sound() { are_same_jobs(@jobs, old @jobs) }

  if not pass.is_under_way(now) or not @jobs.any(job => job.id == id and job.is_every_pass) {
    return
  }

  // Just after going live, `follow` hasn't yet run, and the latest visit may be an old one.
  if @visit.start != pass.start and @visit.is_open and now >= @visit.end { @close_visit() }
  @open_visit(pass)
  @set_done(id, is_done, now)
  if is_done { @visit.contact.add_done_without_turn(id, now - pass.start) }
}

// The ids of the every-pass jobs that are done on this pass, until it ends. It goes by the time,
// and so doesn't depend on the page having been open then.
pub fn Logbook.done_on(self, pass: Pass, now: Int) -> List<Int> {
  claim if now >= pass.start + pass.seconds() { result.is_empty() }

  if not pass.is_under_way(now) { return [] }
  contact = @contact_on(pass.start)
  @jobs.filter(job => job.is_every_pass and contact.has_done(job)).map(job => job.id)
}

// When the job was last done live.
pub fn Logbook.last_done(self, job: Job) -> Int? {
  second = @visit.contact.done_at(job.id) else return job.done_earlier
  @visit.start + second
}

// Returns the job and where it was, for `insert` to put back. It stays if another waits for it.
pub fn Logbook.remove(edit self, id: Int) -> (Size, Job)? {
  claim if (old @jobs).any(job => job.waits_for == id) { identical(self, old self) }

  if @jobs.any(job => job.waits_for == id) { return none }
  position = try @jobs.find_where(job => job.id == id)
  if @visit.contact.is_running(id) { @visit.contact.forget(id) }
  spec before = @jobs
  removed = @jobs.remove(position)
  proof waits.stay_in_chains_without(before, @jobs, removed)
  (position, removed)
}

// If the job that it waited for has been removed since, it comes back with no wait. Returns false
// if the list already has its id.
pub fn Logbook.insert(edit self, position: Size, take job: Job) -> ignorable Bool {
  if @jobs.any(other => other.id == job.id) { return false }
  if waits.awaited_by(@jobs, job) is none { job.waits_for = none }
  @next_id = max(@next_id, job.id + 1)
  @jobs.insert(min(position, @jobs.size), job)
  true
}

// Returns false if the job has gone.
pub fn Logbook.move_to(edit self, id: Int, position: Size) -> ignorable Bool {
  from = @jobs.find_where(job => job.id == id) else return false
  job = @jobs.remove(from)
  @jobs.insert(min(position, @jobs.size), job)
  true
}

// The id makes sure that a late press can't end the job after the one that it was meant for.
pub fn Logbook.end_job(edit self, id: Int, outcome: Outcome, now: Int) {
  // Carrying a job over leaves it on the list, and still to do.
  claim if outcome == :unfinished { @jobs == old @jobs }

  // So does finishing an every-pass job.
  claim every job in old @jobs {
    if job.is_every_pass { @jobs.has(job) }
  }

  // It starts no job. However this one ends, its turn stays on the record.
  claim @visit.start == old @visit.start
  claim @visit.contact.running is none or @visit.contact.running == old @visit.contact.running
  claim every other: Int {
    @visit.contact.has_started(other) == (old @visit.contact).has_started(other)
  }

  if not @visit.contact.is_running(id) { return }
  if outcome == :done { return @set_done(id, true, now) }
  @visit.contact.end_job(now - @visit.start, :unfinished)
}

// What has happened on the pass that rises at `start`.
pub fn Logbook.contact_on(self, start: Int) -> Contact {
  // Turns on an earlier pass don't count, so a job that was left unfinished there is due again.
  claim if start != @visit.start { result.is_unused() }

  if @visit.start == start { @visit.contact } else { Contact() }
}

// Keeps up with the real clock. `sky` is the pass that's under way or coming, or else the last.
pub fn Logbook.follow(edit self, sky: Sky, now: Int) {
  // A job starts only if its expected length fits the clear stretch that remains.
  claim if @visit.contact.running is some(slot)
      and @visit.contact.running != old @visit.contact.running {
    slot.start == now - sky.pass.start and sky.fits(slot.start, slot.job.seconds)
  }

  // A job never starts before the job that it waits for is done, and done on this very pass if it's
  // an every-pass job.
  claim if @visit.contact.running is some(slot)
      and @visit.contact.running != old @visit.contact.running {
    every awaited in old @jobs {
      if slot.job.waits_for == awaited.id {
        (old self).contact_on(sky.pass.start).saw_done(awaited.id)
          or (awaited.is_done and not awaited.is_every_pass)
      }
    }
  }

  // A running job is stopped when its stretch ends, and the passing of time doesn't stop it sooner.
  claim if @contact_on(sky.pass.start).running is some(slot) {
    is_unbroken(slot, sky, now - sky.pass.start)
  }

  claim if (old self).contact_on(sky.pass.start).running is some(slot)
      and is_unbroken(slot, sky, now - sky.pass.start) {
    @contact_on(sky.pass.start).running == slot
  }

  // While a job that's due has room, either one starts now or there's still room a second later.
  claim if sky.pass.start <= now
      and (old self).contact_on(sky.pass.start).is_ready_for(sky, old @jobs, now - sky.pass.start) {
    contact = @contact_on(sky.pass.start)
    contact.running is not none or contact.is_ready_for(sky, @jobs, now + 1 - sky.pass.start)
  }

  // A job that has started stays on the pass's record, and so can't have a second turn.
  spec earlier = (old self).contact_on(sky.pass.start)
  spec is_set_back = earlier.running is some(slot) and now - sky.pass.start < slot.start
  claim every id: Int {
    if earlier.has_started(id) and not is_set_back { @contact_on(sky.pass.start).has_started(id) }
  }

  claim if @contact_on(sky.pass.start).running is some(slot) and not is_set_back {
    earlier.running == slot or not earlier.has_started(slot.job.id)
  }

  // The passing of time never loses a job, reorders them, or counts one as done.
  claim are_same_jobs(@jobs, old @jobs)

  @catch_up(sky, now)
  if sky.pass.is_under_way(now) { @visit.contact.advance(sky, @jobs, now - sky.pass.start) }
}

// Starts a job at the operator's word, or else changes nothing and returns why.
pub fn Logbook.start_job(edit self, sky: Sky, id: Int, now: Int) -> Refusal? {
  spec earlier = (old self).contact_on(sky.pass.start)
  spec second = now - sky.pass.start

  claim if result is not none { identical(self, old self) }

  // The job is running, in its first turn on this pass. It fits the clear stretch that remains, and
  // the job that it waits for is done, on this very pass if that's an every-pass job.
  claim if result is none {
    @contact_on(sky.pass.start).running is some(slot)
      and slot.job.id == id
      and slot.start == second
      and sky.fits(second, 1 + slot.job.seconds)
      and earlier.turns.all(turn => turn.slot.job.id != id)
      and every awaited in old @jobs {
        if slot.job.waits_for == awaited.id {
          earlier.saw_done(awaited.id) or (awaited.is_done and not awaited.is_every_pass)
        }
      }
  }

  // Every job that has started stays on the record, and none of them is started again.
  spec is_set_back = earlier.running is some(slot) and second < slot.start
  claim every other: Int {
    if earlier.has_started(other) and not is_set_back {
      @contact_on(sky.pass.start).has_started(other) and (other != id or result is not none)
    }
  }

  // A running job is never interrupted, and otherwise a job that may start does.
  claim if result is none and earlier.running is some(slot) { not is_unbroken(slot, sky, second) }
  claim if (old self).is_sound() and earlier.running is none and any job in old @jobs {
    job.id == id and earlier.may_start(sky, old @jobs, job, second)
  } {
    result is none
  }

  // Starting a job never loses another, reorders them, or counts one as done.
  claim are_same_jobs(@jobs, old @jobs)
  claim every other: Int {
    if @contact_on(sky.pass.start).saw_done(other) { earlier.saw_done(other) }
  }

  if not sky.pass.is_under_way(now) { return :hidden }

  // Just after going live, `follow` hasn't yet run, and the record may be an old one.
  var changed = copy self
  changed.catch_up(sky, now)
  refusal = changed.visit.contact.start_job(sky, changed.jobs, id, now - sky.pass.start)
  if refusal is none { self = changed }
  refusal
}

// Ends whatever is over by now, and opens the visit to a pass that's under way. It starts no job.
fn Logbook.catch_up(edit self, sky: Sky, now: Int) {
  claim are_same_jobs(@jobs, old @jobs)
  claim every id: Int {
    if @contact_on(sky.pass.start).saw_done(id) {
      (old self).contact_on(sky.pass.start).saw_done(id)
    }
  }

  if @visit.start == sky.pass.start {
    // A new table may have moved the end of the pass.
    @visit.end = sky.pass.end()
    @visit.contact.stop_if_broken(sky, now - sky.pass.start)
  }

  if @visit.is_open and now >= @visit.end { @close_visit() }
  if sky.pass.is_under_way(now) { @open_visit(sky.pass) }
}

fn Logbook.open_visit(edit self, pass: Pass) {
  claim are_same_jobs(@jobs, old @jobs)

  if @visit.start != pass.start {
    @jobs = @jobs.map(job => Job { ..job, done_earlier: @last_done(job) })
    @visit = Visit { start: pass.start }
  }

  (@visit.end, @visit.is_open) = (pass.end(), true)
}

fn Logbook.close_visit(edit self) {
  claim are_same_jobs(@jobs, old @jobs) and @visit.contact.running is none

  @visit.contact.end_job(@visit.end - @visit.start, :unfinished)
  @visit.is_open = false
  @jobs = @jobs.map(job => {
    is_carried = not job.is_done and not job.is_every_pass
    Job { ..job, times_carried: job.times_carried + Int(is_carried) }
  })
}

spec fn are_same_jobs(after: [Job], before: [Job]) -> Bool {
  after.size == before.size and every index, job in after {
    was = before[index]
    Job { ..job, times_carried: was.times_carried, done_earlier: was.done_earlier } == was
  }
}
