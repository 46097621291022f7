import random
import ./agenda { live_outlook }
import ./flyby { any_sky, sky_hidden_in }
import ./pass { Pass }
import ./prompt { prompt_at }

// "Status" is planned for second 250, and "Command" for 315.
fn two_jobs() -> Logbook {
  var logbook = Logbook()
  logbook.add("Status", :listen, 60)
  logbook.add("Command", :transmit, 36)
  logbook
}

fn run(edit logbook: Logbook, from: Int, to: Int) {
  sky = sky_hidden_in([])
  for now in from..=to { logbook.follow(sky, now) }
}

fn running(logbook: Logbook) -> Text? { logbook.contact_on(0).running?.job.name }

test "unfinished jobs are carried once when the pass ends" {
  var logbook = two_jobs()
  run(edit logbook, 240, 300)
  logbook.end_job(1, :done, 300)
  run(edit logbook, 301, 620)
  expect logbook.jobs.map(job => (job.is_done, job.times_carried)) == [(true, 0), (false, 1)]

  later = Sky(Pass { ..sky_hidden_in([]).pass, start: 6000 }, sky_hidden_in([]).horizon)
  logbook.follow(later, 6300)
  expect logbook.contact_on(6000).is_running(2)
}

test "a press that's meant for another job does nothing" {
  var logbook = two_jobs()
  run(edit logbook, 250, 250)
  logbook.end_job(2, :done, 251)
  expect running(logbook) == "Status" and not logbook.jobs.any(job => job.is_done)
}

test "a job that's ticked off by mistake gets another turn" {
  var logbook = two_jobs()
  run(edit logbook, 250, 250)
  logbook.set_done(1, true, 250)
  expect running(logbook) is none
  logbook.set_done(1, false, 251)
  run(edit logbook, 252, 252)
  expect running(logbook) == "Status"
}

test "ticking off a job that's been removed doesn't mark its turn as done" {
  var logbook = two_jobs()
  run(edit logbook, 250, 250)
  logbook.end_job(1, :unfinished, 260)
  (position, job) = logbook.remove(1) else panic("the job is there")
  logbook.set_done(1, true, 265)
  logbook.insert(position, job)
  expect logbook.contact_on(0).turn_of(1)?.outcome == :unfinished
}

test "a job that's put back in a fresh logbook doesn't share its id with a new one" {
  var logbook = Logbook()
  logbook.insert(0, two_jobs().jobs[0])
  logbook.add("New", :listen, 30)
  expect logbook.jobs.map(job => job.id) == [1, 2]
}

test "a job stops if it's removed, or if the clock is set back before it" {
  var removed = two_jobs(), rewound = two_jobs()
  run(edit removed, 250, 250)
  run(edit rewound, 250, 250)
  _ = removed.remove(1)
  run(edit rewound, 100, 100)
  expect running(removed) is none and running(rewound) is none
}

test "a running job goes on if it's renamed, or if another job changes its kind" {
  var logbook = two_jobs()
  run(edit logbook, 250, 250)
  logbook.revise(1, "Report", :listen, 90)
  logbook.revise(2, "Command", :listen, 36)
  logbook.revise(2, "Command", :transmit, 36)
  expect logbook.contact_on(0).running?.start == 250
}

test "a job stops if the clock is set back to before the pass" {
  var logbook = two_jobs()
  run(edit logbook, 250, 250)
  run(edit logbook, -30, -30)
  expect running(logbook) is none
}

fn waits_of(logbook: Logbook) -> List<Int?> { logbook.jobs.map(job => job.waits_for) }

test "a job can't wait for itself, for one that waits on it, or for one that's gone" {
  var logbook = two_jobs()
  expect logbook.set_wait(2, 1)
  expect not logbook.set_wait(1, each(1, 2, 3))
  expect waits_of(logbook) == [none, 1]
  expect logbook.set_wait(2, none) and logbook.set_wait(1, 2)
}

test "a job that's waited for can be moved but not removed, even if the other is done" {
  var logbook = two_jobs()
  expect logbook.set_wait(2, 1)
  logbook.set_done(2, each(false, true), 0)
  expect logbook.remove(1) is none
  logbook.move_to(1, 1)
  expect waits_of(logbook) == [1, none]
  expect logbook.remove(2) is not none and logbook.remove(1) is not none
}

test "a job that's put back keeps its wait, unless the job that it waited for has gone" {
  var logbook = two_jobs()
  expect logbook.set_wait(2, 1)
  (position, job) = logbook.remove(2) else panic("nothing waits for it")
  logbook.insert(position, job)
  expect waits_of(logbook) == [none, 1]
  _ = logbook.remove(2)
  _ = logbook.remove(1)
  logbook.insert(position, job)
  expect waits_of(logbook) == [none]
}

test "saved waits are read back, unless they form a ring or name a missing job" {
  var logbook = two_jobs()
  expect logbook.set_wait(2, 1)
  text = json.encode(logbook)
  expect Logbook.from_text(text) == logbook
  expect Logbook.from_text(text.replace(`"waits_for":1`, each(`"waits_for":2`, `"waits_for":3`)))
    is none
}

// Status has been ticked without a turn, and Command has had its turn.
const saved_mid_pass =
  `{"jobs":[{"id":1,"name":"Status","kind":"listen","seconds":60,"is_done":false,`
    + `"times_carried":0,"is_every_pass":true},{"id":2,"name":"Command","kind":"transmit",`
    + `"seconds":36,"is_done":true,"times_carried":0,"waits_for":1,"is_every_pass":false}],`
    + `"next_id":3,"visit":{"start":0,"end":600,"is_open":true,"contact":{"turns":[{"slot":{"job":`
    + `{"id":2,"name":"Command","kind":"transmit","seconds":36,"is_done":false,"times_carried":0,`
    + `"waits_for":1,"is_every_pass":false},"start":282},"end":300,"outcome":"done"}],`
    + `"ticks":[{"id":1,"second":100}]}},"is_stand_in":false}`

test "a logbook that was saved in the middle of a pass opens, and is saved in the same words" {
  logbook = Logbook.from_text(saved_mid_pass) else panic("it can be read")
  expect logbook.jobs.map(job => logbook.last_done(job)) == [100, 300]
  expect json.encode(logbook) == saved_mid_pass
}

// The flyby's sky, from a table that stops at this second.
fn sky_ending_at(second: Size) -> Sky {
  whole = sky_hidden_in([])
  Sky(Pass { start: 0, fixes: whole.pass.fixes[..second + 1] }, whole.horizon)
}

test "a job stops when a new table ends the pass sooner" {
  var logbook = two_jobs()
  run(edit logbook, 250, 250)
  logbook.follow(sky_ending_at(280), 280)
  expect running(logbook) is none and logbook.jobs.map(job => job.times_carried) == [1, 1]
}

test "a job goes on when a new table ends the pass later" {
  var logbook = two_jobs()
  logbook.follow(sky_ending_at(400), 299)
  expect running(logbook) == "Status"
  run(edit logbook, 400, 400)
  expect running(logbook) == "Status" and logbook.jobs.all(job => job.times_carried == 0)
}

type Step =
  | wait(u8)
  | add(u8)
  | start(u8)
  | end(Outcome)
  | tick_off(u8, Bool)
  | remove(u8)
  | redraw(List<(u8, u8)>)

// This reads the horizon for itself, and shares no code with the rules that it checks.
fn is_in_view(sky: Sky, second: Int) -> Bool {
  direction = (sky.pass.fixes.get(second) else return false).direction
  direction.elevation > sky.horizon.heights[direction.azimuth / 10]
}

test "whatever the operator does, jobs start only where they fit, and stop at the trees" (
  steps: List<Step>,
) {
  set_time_limit(2m)
  var logbook = two_jobs(), sky = sky_hidden_in([(289, 310)]), now = 150
  for step in steps {
    match step {
      :add(length) => logbook.add("Extra", :transmit, 5 + Int(length))
      :start(id) => if logbook.start_job(sky, id % 4, now) is none {
        started = logbook.contact_on(0).running else panic("the job has started")
        for second in now..=started.end() + 1 { expect is_in_view(sky, second) }
      }
      :end(outcome) => logbook.end_job(logbook.contact_on(0).running?.job.id else 0, outcome, now)
      :tick_off(id, is_done) => logbook.set_done(id % 4, is_done, now)
      :remove(id) => _ = logbook.remove(id % 4)
      :redraw(trees) => sky = any_sky(trees)
      :wait(seconds) => now += seconds
    }

    before = logbook.contact_on(0).running
    if prompt_at(sky, before, none, now) is :work(_) { expect is_in_view(sky, now) }
    logbook.follow(sky, now)
    slot = logbook.contact_on(0).running else continue
    expect logbook.jobs.any(job => job.id == slot.job.id and not job.is_done)
    last = if before == slot { now + 1 } else { now + slot.job.seconds }
    for second in now..=last { expect is_in_view(sky, second) }
  }
}

// The same sky as the first pass, which rises at 0.
fn pass_at(start: Int) -> Sky {
  Sky(Pass { ..sky_hidden_in([]).pass, start }, sky_hidden_in([]).horizon)
}

// "Status" is for every pass, and "Command" waits for it.
fn routine() -> Logbook {
  var logbook = two_jobs()
  logbook.set_every_pass(1, true, 0)
  expect logbook.set_wait(2, 1)
  logbook
}

fn status_last_done(logbook: Logbook) -> Int? { logbook.last_done(logbook.jobs[0]) }

test "an every-pass job is ticked until its pass ends, and is due again on the next" {
  var logbook = routine()
  run(edit logbook, 250, 250)
  logbook.end_job(1, :done, 300)
  expect logbook.done_on(pass_at(0).pass, 599) == [1]
  expect logbook.done_on(pass_at(0).pass, 600).is_empty()
  logbook.follow(pass_at(6000), 6250)
  expect logbook.contact_on(6000).is_running(1) and status_last_done(logbook) == 300
  expect logbook.jobs.map(job => job.times_carried) == [0, 1]
}

test "a job doesn't start on the strength of an every-pass job that was done on another pass" {
  var logbook = routine()
  logbook.set_done_on(pass_at(0).pass, 1, true, 100)
  logbook.follow(pass_at(6000), 6250)
  logbook.end_job(1, :unfinished, 6260)
  for now in 6260..6600 { logbook.follow(pass_at(6000), now) }
  expect logbook.contact_on(6000).turns.size == 1 and logbook.contact_on(6000).running is none
}

test "a tick takes the place of a turn, and an untick takes back when the job was last done" {
  var logbook = routine()
  logbook.set_done_on(pass_at(0).pass, 1, true, 100)
  run(edit logbook, 101, 282)
  expect running(logbook) == "Command" and status_last_done(logbook) == 100

  // The logbook hasn't yet followed this pass.
  logbook.set_done_on(pass_at(6000).pass, 1, true, 6010)
  expect logbook.done_on(pass_at(6000).pass, 6010) == [1] and status_last_done(logbook) == 6010
  expect logbook.jobs[1].times_carried == 1
  logbook.set_done_on(pass_at(6000).pass, 1, false, 6011)
  expect logbook.done_on(pass_at(6000).pass, 6011).is_empty() and status_last_done(logbook) == 100
}

test "a finished job that becomes an every-pass one is due wherever it hasn't had a turn" {
  has_had_turn = each(true, false)
  var logbook = two_jobs()
  _ = logbook.remove(2)
  run(edit logbook, 200, if has_had_turn { 270 } else { 200 })
  logbook.set_done(1, true, 280)
  logbook.set_every_pass(1, true, 281)
  run(edit logbook, 290, 290)
  expect (running(logbook) is none) == has_had_turn
  logbook.follow(pass_at(6000), 6270)
  expect logbook.contact_on(6000).is_running(1)
}

test "an every-pass job that becomes a one-off is finished just if its tick is showing" {
  var logbook = routine()
  if each(true, false) { run(edit logbook, 250, 250) }
  logbook.set_done_on(pass_at(0).pass, 1, true, 300)
  now = each(599, 600)
  logbook.set_every_pass(1, false, now)
  expect logbook.jobs[0].is_done == (now == 599)
  expect logbook.contact_on(0).has_done(logbook.jobs[0]) == (now == 599)
  expect status_last_done(logbook) == 300
}

test "a job that's started by hand has had its turn, however it ends" {
  var logbook = two_jobs()
  expect logbook.start_job(pass_at(0), 2, 100) is none and running(logbook) == "Command"
  expect logbook.jobs == two_jobs().jobs
  logbook.end_job(2, each(Outcome.done, Outcome.unfinished), 120)
  run(edit logbook, 121, 600)
  expect logbook.contact_on(0).turns.map(turn => (turn.slot.job.id, turn.slot.start))
    == [(2, 100), (1, 270)]
}

// Why the job isn't started. That has to leave the logbook as it was.
fn refusal(logbook: Logbook, sky: Sky, id: Int, now: Int) -> Refusal? {
  var pressed = copy logbook
  found = pressed.start_job(sky, id, now)
  expect (pressed == logbook) == (found is not none)
  found
}

test "a job is started by hand only in view, and if all of it fits after the second of the press" {
  (logbook, sky) = (two_jobs(), sky_hidden_in([(141, 160)]))
  for now in [0, 104, 160, 563] { expect refusal(logbook, sky, 2, now) is none }
  for now in [105, 140, 564, 599] { expect refusal(logbook, sky, 2, now) is some(:too_long(_)) }
  for now in [-1, 141, 159, 600] { expect refusal(logbook, sky, 2, now) is some(:hidden) }
}

test "a job isn't started by hand over another, for a second turn, or if it's done or gone" {
  var logbook = two_jobs()
  (sky, status) = (pass_at(0), copy logbook.jobs[0])
  run(edit logbook, 250, 250)
  for id in [1, 2] { expect refusal(logbook, sky, id, 400) == some(:busy(status)) }
  logbook.end_job(1, :unfinished, 400)
  expect refusal(logbook, sky, 1, 400) == some(:had_turn(status))
  expect refusal(logbook, sky, 2, 400) is none
  logbook.set_done(2, true, 400)
  for id in [2, 3] { expect refusal(logbook, sky, id, 400) is some(:not_to_do) }
}

test "a job that waits for an every-pass one is started by hand only where that's been done" {
  var logbook = routine()
  expect refusal(logbook, pass_at(0), 2, 100) == some(:waiting(logbook.jobs[0]))
  logbook.set_done_on(pass_at(0).pass, 1, true, 100)
  expect refusal(logbook, pass_at(0), 2, 100) is none
  expect refusal(logbook, pass_at(0), 1, 100) is some(:not_to_do)
  expect refusal(logbook, pass_at(6000), 2, 6100) is some(:waiting(_))
  expect refusal(logbook, pass_at(6000), 1, 6100) is none
}

test "a job that was left running before a tree doesn't hold up a start by hand" {
  var logbook = two_jobs()
  run(edit logbook, 250, 250)
  expect logbook.start_job(sky_hidden_in([(341, 360)]), 2, 400) is none
  expect running(logbook) == "Command"
  expect logbook.contact_on(0).turns.map(turn => (turn.end, turn.outcome)) == [(341, :unfinished)]
}

test "a start by hand closes an earlier pass that was left open" {
  var logbook = two_jobs()
  run(edit logbook, 250, 250)
  expect logbook.start_job(pass_at(6000), 1, 6100) is none
  expect logbook.contact_on(6000).running?.start == 100
  expect logbook.jobs.map(job => (job.is_done, job.times_carried)) == [(false, 1), (false, 1)]
}

// What's done, kept without any of the logbook's code. A one-off job that's done is in `finished`
// for good, and an every-pass job is in `ticked` until its pass ends.
data Model { finished: Set<Int> = Set(), ticked: Set<Int> = Set(), had_turn: Set<Int> = Set() }

fn Model.is_done(self, id: Int) -> Bool { @finished.has(id) or @ticked.has(id) }

fn Model.set_done(edit self, job: Job, is_done: Bool) {
  edit ids = if job.is_every_pass { @ticked } else { @finished }
  if is_done { _ = ids.add(job.id) } else { _ = ids.swap_remove(job.id) }
  if not is_done { _ = @had_turn.swap_remove(job.id) }
}

fn Model.switch_every_pass(edit self, job: Job) {
  if not @is_done(job.id) { return }
  _ = @finished.swap_remove(job.id)
  _ = @ticked.swap_remove(job.id)
  if job.is_every_pass {
    _ = @finished.add(job.id)
  } else if @had_turn.has(job.id) {
    _ = @ticked.add(job.id)
  }
}

// One thing that the operator might do during a pass.
fn Model.act(edit self, edit logbook: Logbook, edit rng: random.Rng, pass: Pass, now: Int) {
  job = copy logbook.jobs[rng.below(logbook.jobs.size)]
  (name, kind, seconds, waits_for, is_every_pass) =
    (job.name, job.kind, job.seconds, job.waits_for, job.is_every_pass)
  form = Form { name, kind, seconds, waits_for, is_every_pass }
  prompted = logbook.contact_on(pass.start).running?.job.id
  match rng.below(8) {
    0 => _ = logbook.save(job.id, Form { ..form, waits_for: 1 + rng.below(6) }, now)
    1 => {
      expect logbook.save(job.id, Form { ..form, is_every_pass: not is_every_pass }, now)
      @switch_every_pass(job)
    }
    2 => {
      is_done = not @is_done(job.id)
      if is_every_pass {
        logbook.set_done_on(pass, job.id, is_done, now)
      } else {
        logbook.set_done(job.id, is_done, now)
      }

      @set_done(job, is_done)
    }
    3 => logbook.move_to(job.id, 0)
    else => if logbook.jobs.first_where(it => it.id == prompted) is some(it) {
      (ended, is_done) = (copy it, rng.below(2) == 0)
      logbook.end_job(ended.id, if is_done { :done } else { :unfinished }, now)
      if is_done { @set_done(ended, true) }
    }
  }
}

// Presses some job's Start now, on a pass that's clear for all of its 600 seconds.
fn Model.press_start(
  edit self,
  edit logbook: Logbook,
  edit rng: random.Rng,
  sky: Sky,
  second: Int,
) {
  job = copy logbook.jobs[rng.below(logbook.jobs.size)]
  before = copy logbook
  should_start = before.contact_on(sky.pass.start).running is none
    and not @is_done(job.id)
    and not @had_turn.has(job.id)
    and (job.waits_for.map(awaited => @is_done(awaited)) else true)
    and second + job.seconds < 600
  expect (logbook.start_job(sky, job.id, sky.pass.start + second) is none) == should_start
  if should_start {
    expect logbook.contact_on(sky.pass.start).is_running(job.id) and @had_turn.add(job.id)
  } else {
    expect logbook == before
  }
}

test "over three passes, no job starts too soon, is lost, or is done for the wrong pass" (
  seed: u32,
) {
  set_time_limit(2m)
  starts_by_hand = each(false, true)
  var rng = random.new(seed), logbook = Logbook(), model = Model {}
  for _ in 0..5 { logbook.add("Job", :listen, 20 + rng.below(40)) }
  skies = List.filled_by(4, index => pass_at(6000 * index))
  for index, sky in skies[..3] {
    (model.ticked, model.had_turn) = (Set(), Set())
    for second in 300..600 by 20 {
      now = sky.pass.start + second
      model.act(edit logbook, edit rng, sky.pass, now)
      if starts_by_hand { model.press_start(edit logbook, edit rng, sky, second) }
      before = logbook.contact_on(sky.pass.start).running
      logbook.follow(sky, now)
      contact = logbook.contact_on(sky.pass.start)
      if contact.running is some(slot) and contact.running != before {
        expect not model.is_done(slot.job.id) and model.had_turn.add(slot.job.id)
        if slot.job.waits_for is some(awaited) { expect model.is_done(awaited) }
      }

      expect Set.of(logbook.done_on(sky.pass, now)) == model.ticked
      expect Set.of(logbook.jobs.filter(job => job.is_done).map(job => job.id)) == model.finished
    }

    // All five jobs fit on a clear pass, so each that's due has to be planned.
    agendas = live_outlook(skies, logbook.jobs, index, logbook.contact_on(sky.pass.start), 600)
    for job in logbook.jobs {
      passes = agendas.count(it => it.ahead.any(slot => slot.job.id == job.id))
      expect passes == if job.is_every_pass { 3 - index } else { Int(not model.is_done(job.id)) }
    }

    expect Logbook.from_text(json.encode(logbook)) == logbook
  }
}
