// What has happened so far on one pass. Times are seconds into that pass.
import json { Json }
import ./job { Job }
import ./planner { Slot, changeover_seconds, free_after, is_planned, longest_spare }
import ./sky { Sky }
import ./waits

pub type Outcome = done | unfinished

// A job that was started and has ended. Each job gets one turn on a pass.
pub data Turn { slot: Slot, end: Int, outcome: Outcome }

// An every-pass job that the operator ticked off, though it had had no turn on the pass.
pub data DoneWithoutTurn { id: Int, second: Int }

// Why the operator can't start a job now.
pub type Refusal =
  | busy(running: Job)
  | not_to_do
  | had_turn(Job)
  | waiting(awaited: Job)
  | hidden
  | too_long(Job)

pub type Contact {
  pub readonly running: Slot?,
  pub readonly turns: List<Turn>,
  pub readonly done_without_turn: List<DoneWithoutTurn> = [],
}
  // No job has two turns, counting the one that's running.
  // allow(slow-guard): an hour's pass has room for 720 turns at the most.
  claim every later, turn in @turns {
    every earlier in 0..later { @turns[earlier].slot.job.id != turn.slot.job.id }
  }
  claim if @running is some(slot) {
    every turn in @turns { turn.slot.job.id != slot.job.id }
  }
  // Only `advance` and `start_job` ever start a job, so their claims cover every start.
  claim every method except [advance, start_job] { @running is none or @running == old @running }

// That's the name that saved logbooks have for it.
pub Contact is Json { done_without_turn as "ticks" }

pub spec fn Contact.has_started(self, id: Int) -> Bool {
  @running?.job.id == id or any turn in @turns { turn.slot.job.id == id }
}

pub spec fn Contact.has_started_only(self, jobs: [Job]) -> Bool {
  every id: Int {
    if @has_started(id) {
      any job in jobs { job.id == id }
    }
  }
}

pub spec fn Contact.is_unused(self) -> Bool {
  @running is none and @turns.is_empty() and @done_without_turn.is_empty()
}

// The job is still to do, and hasn't had its turn on this pass. It may yet wait for another.
pub spec fn Contact.is_due(self, job: Job) -> Bool {
  not job.is_done
    and not @has_started(job.id)
    and every it in @done_without_turn { it.id != job.id }
}

// The job was done before this pass, or has been on it.
pub fn Contact.has_done(self, job: Job) -> Bool {
  claim result == (job.is_done or @saw_done(job.id))

  job.is_done or @done_at(job.id) is not none
}

// The job was finished in its turn on this pass, or ticked off during it.
pub spec fn Contact.saw_done(self, id: Int) -> Bool {
  @done_without_turn.any(it => it.id == id)
    or any turn in @turns { turn.slot.job.id == id and turn.outcome == :done }
}

pub fn Contact.done_at(self, id: Int) -> Int? {
  if @turn_of(id) is some(turn) and turn.outcome == :done { return turn.end }
  @done_without_turn.first_where(it => it.id == id)?.second
}

// The job that this one waits for, if any, is done.
pub spec fn Contact.is_free(self, job: Job, jobs: [Job]) -> Bool {
  every awaited in jobs {
    if job.waits_for == awaited.id { @has_done(awaited) }
  }
}

pub fn Contact.new() -> Contact {
  claim result.is_unused()

  Contact { running: none, turns: [] }
}

// Brings the contact up to `now`. It stops the running job if the satellite has gone out of view,
// and starts the next if its time has come. A job that runs over keeps going while the sky is
// clear.
pub fn Contact.advance(edit self, sky: Sky, jobs: [Job], now: Int) {
  // A job starts only if its expected length fits the clear stretch that remains.
  claim if @running is some(slot) and @running != old @running {
    slot.start == now and jobs.has(slot.job) and sky.fits(now, slot.job.seconds)
  }

  // A job never starts before the job that it waits for is done.
  claim if @running is some(slot) and @running != old @running {
    (old self).is_free(slot.job, jobs)
  }

  // No job outlasts its stretch, and none is stopped while that lasts.
  claim if @running is some(slot) { is_unbroken(slot, sky, now) }
  claim if old @running is some(slot) and is_unbroken(slot, sky, now) { @running == slot }

  // Only a job that's due starts, and it does so in the second that the planner gives it.
  claim if old @running is none and @running is some(slot) { (old self).is_due(slot.job) }
  claim if old @running is none and (old self).next_slot(sky, jobs, now) is some(slot) {
    if slot.start == now { @running == slot }
  }

  // The planner may wait for a stronger signal, but never until no job has room.
  claim if (old self).is_ready_for(sky, jobs, now) {
    @running is not none or @is_ready_for(sky, jobs, now + 1)
  }

  @stop_if_broken(sky, now)
  if @running is not none { return }
  if @next_slot(sky, jobs, now) is some(slot) and slot.start == now { @running = slot }
}

// Starts a job at the operator's word, whatever the plan says, and with no changeover.
pub fn Contact.start_job(edit self, sky: Sky, jobs: [Job], id: Int, now: Int) -> Refusal? {
  claim if result is not none { identical(self, old self) }

  // It interrupts no job, and adds nothing to the record but this start.
  claim if result is none {
    old @running is none
      and @running is some(slot)
      and slot.job.id == id
      and slot.start == now
      and jobs.has(slot.job)
      and (old self).may_start(sky, jobs, slot.job, now)
  }

  claim @turns == old @turns and @done_without_turn == old @done_without_turn

  // Nothing else holds a job up, and so neither the plan nor a changeover does.
  claim if old @running is none
      and jobs.any(job => job.id == id)
      and every job in jobs { job.id != id or (old self).may_start(sky, jobs, job, now) } {
    result is none
  }

  if @running is some(slot) { return :busy(slot.job) }
  job = jobs.first_where(it => it.id == id and not @has_done(it)) else return :not_to_do
  if @has_used_up_turn(id) { return :had_turn(job) }
  if jobs.first_where(it => job.waits_for == it.id and not @has_done(it)) is some(awaited) {
    return :waiting(awaited)
  }

  if not sky.is_clear(now) { return :hidden }

  // A press comes partway through a second, so the job's whole length has to fit after that one.
  if sky.clear_until(now) - (now + 1) < job.seconds { return :too_long(job) }
  @running = Slot { job, start: now }
  none
}

// The job is due, and isn't waiting for another. The satellite is in view for this second, and for
// the job's whole length after it.
pub spec fn Contact.may_start(self, sky: Sky, jobs: [Job], job: Job, now: Int) -> Bool {
  @is_due(job)
    and @is_free(job, jobs)
    and 0 <= now < sky.pass.fixes.size
    and sky.fits(now, 1 + job.seconds)
}

// No job is running, and one that's due is free to start and has room, from `now` on and after any
// changeover.
pub spec fn Contact.is_ready_for(self, sky: Sky, jobs: [Job], now: Int) -> Bool {
  from = if @turns.last() is some(last) { max(last.end + changeover_seconds, now) } else { now }
  @running is none and any job in jobs {
    @is_due(job) and @is_free(job, jobs) and sky.has_room(from, job.seconds)
  }
}

// The job has begun, and the satellite has been in view from then to the end of this second.
pub spec fn is_unbroken(slot: Slot, sky: Sky, now: Int) -> Bool {
  slot.start <= now and sky.fits(slot.start, now + 1 - slot.start)
}

// Stops the running job if its stretch has ended, however long ago that was.
pub fn Contact.stop_if_broken(edit self, sky: Sky, now: Int) {
  claim if old @running is some(slot) and not is_unbroken(slot, sky, now) {
    @running is none
  } else {
    identical(self, old self)
  }

  claim every id: Int { (old self).saw_done(id) or not @saw_done(id) }

  slot = @running else return

  // If the clock has been set back, a job that was running hasn't started yet.
  if now < slot.start { return @forget(slot.job.id) }
  blocked_at = sky.clear_until(slot.start)
  if now >= blocked_at { @end_job(blocked_at, :unfinished) }
}

pub fn Contact.end_job(edit self, now: Int, outcome: Outcome) {
  claim @running is none
  claim if outcome == :unfinished {
    every id: Int { (old self).saw_done(id) or not @saw_done(id) }
  }

  slot = @running.take() else return
  @turns.push(Turn { slot, end: max(now, slot.start), outcome })
}

// Corrects a job's turn afterward, as when it was finished just as the trees cut it off.
pub fn Contact.mark_done(edit self, id: Int) {
  claim @running == old @running

  for edit turn in @turns {
    if turn.slot.job.id == id { turn.outcome = :done }
  }
}

pub fn Contact.add_done_without_turn(edit self, id: Int, now: Int) {
  if @done_at(id) is none { @done_without_turn.push(DoneWithoutTurn { id, second: now }) }
}

pub fn Contact.remove_done_without_turn(edit self, id: Int) {
  @done_without_turn.retain(it => it.id != id)
}

// Strikes a job from the record, so that it can have another turn if it's still wanted.
pub fn Contact.forget(edit self, id: Int) {
  claim @running is none or @running == old @running

  if @is_running(id) { @running = none }
  @turns.retain(turn => turn.slot.job.id != id)
  @remove_done_without_turn(id)
}

pub fn Contact.is_running(self, id: Int) -> Bool { @running?.job.id == id }

// The job's turn on this pass has ended, or it was done without one, which uses that up too.
pub fn Contact.has_used_up_turn(self, id: Int) -> Bool {
  @turn_of(id) is not none or @done_at(id) is not none
}

pub fn Contact.turn_of(self, id: Int) -> Turn? {
  @turns.first_where(turn => turn.slot.job.id == id)
}

// The job that was left unfinished in the last 20 seconds, which the operator may want to correct.
// It isn't offered at once, or a double press on Carry over would mark the job as done.
pub fn Contact.just_left_unfinished(self, now: Int) -> Job? {
  turn = try @turns.last()
  if turn.outcome == :unfinished and 2 <= now - turn.end < 20 { turn.slot.job } else { none }
}

pub fn Contact.done_count(self) -> Int { @turns.count(turn => turn.outcome == :done) }

pub fn Contact.next_slot(self, sky: Sky, jobs: [Job], now: Int) -> Slot? {
  claim if @running is none and result is some(slot) { @is_free(slot.job, jobs) }
  claim if @is_ready_for(sky, jobs, now) { result is not none }

  (due, missed) = (@due_jobs(jobs), @missed(jobs))
  prove every job in jobs {
    if @is_free(job, jobs) { planner.still_awaited(job, due, missed) is none }
  }

  planner.next_slot(sky, due, @free_at(now), missed: missed)
}

// If a job in `ahead` waits for this one, then this is done, or running, or planned before it.
pub spec fn Contact.keeps_order(self, ahead: [Slot], awaited: Job) -> Bool {
  every later, slot in ahead {
    if slot.job.waits_for == awaited.id {
      @has_done(awaited)
        or @is_running(awaited.id)
        or any earlier in 0..later { ahead[earlier].job.id == awaited.id }
    }
  }
}

// The jobs that are still to come on this pass, if the running one gets done.
pub fn Contact.ahead(self, sky: Sky, jobs: [Job], now: Int) -> List<Slot> {
  claim every awaited in jobs { @keeps_order(result, awaited) }
  claim if @is_unused() and now == 0 {
    every job in jobs {
      job.is_done
        or is_planned(result, job.id)
        or not sky.has_room(free_after(result, 0), job.seconds)
        or any awaited in jobs {
          job.waits_for == awaited.id and not awaited.is_done and not is_planned(result, awaited.id)
        }
    }
  }

  planner.plan(sky, @due_jobs(jobs), @free_at(now), missed: @missed(jobs))
}

// The ids of the jobs that this pass has time for, and that only a wait keeps out of `ahead`.
pub fn Contact.held_back(self, sky: Sky, jobs: [Job], now: Int, ahead: [Slot]) -> List<Int> {
  longest = longest_spare(sky, [], @free_at(now))
  spare = longest_spare(sky, ahead, @free_at(now))
  coming = ahead.map(slot => slot.job.id)
  @due_jobs(jobs).filter_map(job => {
    awaited = try waits.awaited_by(jobs, job)
    if @has_done(awaited) or coming.has(job.id) { return none }

    // If the awaited job won't be done here, this one never got its pick.
    had_pick = @is_running(awaited.id) or coming.has(awaited.id)
    if job.seconds <= (if had_pick { spare } else { longest }) { job.id } else { none }
  })
}

fn Contact.due_jobs(self, jobs: [Job]) -> List<Job> {
  claim every job in result { jobs.has(job) and @is_due(job) }
  claim every job in jobs {
    if @is_due(job) { result.has(job) }
  }

  jobs.filter(job => not job.is_done and not @is_running(job.id) and not @has_used_up_turn(job.id))
}

// The ids of the jobs that have had their turn, and aren't done.
fn Contact.missed(self, jobs: [Job]) -> List<Int> {
  claim every job in jobs {
    @has_done(job) or @is_running(job.id) or @is_due(job) or result.has(job.id)
  }

  claim every id in result {
    @has_started(id) and any job in jobs { job.id == id and not @has_done(job) }
  }

  jobs.filter(job => @turn_of(job.id) is not none and not @has_done(job)).map(job => job.id)
}

fn Contact.free_at(self, now: Int) -> Int {
  if @running is some(slot) { return max(slot.end(), now) + changeover_seconds }
  last = @turns.last() else return now
  max(last.end + changeover_seconds, now)
}
