// The logbook, which is saved in the browser.
import storage
import widgets/toasts
import ./clock
import ./rules/contact { Outcome }
import ./rules/example
import ./rules/job { Job }
import ./rules/logbook { Form, Logbook }
import ./rules/origins { Origin }
import ./rules/pass { Pass }
import ./rules/script { refusal_words }
import ./rules/sky { Sky }
import ./rules/waits

live saved = storage.slot("logbook", example.jobs(), from_text: Logbook.from_text)

pub live logbook = @saved.value
pub live all = @logbook.jobs

pub live origin = Origin.of(
  @saved.found is not none and not @logbook.is_stand_in,
  @saved.is_unreadable or @logbook.is_stand_in,
)

// The example's jobs stand in for a list that couldn't be read, until the operator edits them. So
// every change is saved by one of these two functions. `record` is for what became of a job, and
// keeps a stand-in marked as one.
fn record(change: pure fn(edit Logbook)) {
  // Another tab may have just saved a list of her own.
  @saved.read_again()
  is_stand_in = @origin == :stand_in
  @saved.change(it => {
    if is_stand_in { it.set_stand_in(true) }
    change(edit it)
  })
}

// An edit makes the list her own, unless it returns false to say that it wasn't made.
fn edit_list(change: pure fn(edit Logbook) -> Bool) -> ignorable Bool {
  @saved.change(it => {
    is_made = change(edit it)
    if is_made { it.set_stand_in(false) }
    is_made
  })
}

// Where the job is in the list that's saved right now, which another tab may have changed.
fn position_of(id: Int) -> Size? {
  @saved.read_again()
  @all.find_where(job => job.id == id)
}

// Returns false if the form's wait is refused, as it may be after a change in another tab. If that
// has removed the job, there's nothing to save or to refuse.
pub fn save(id: Int?, form: Form) -> Bool {
  if id is some(edited) and position_of(edited) is none { return true }
  now = clock.now
  edit_list(it => it.save(id, form, now))
}

pub fn set_done(id: Int, is_done: Bool) {
  now = clock.now
  record(it => it.set_done(id, is_done, now))
}

pub fn set_done_on(pass: Pass, id: Int, is_done: Bool) {
  now = clock.now
  record(it => it.set_done_on(pass, id, is_done, now))
}

pub fn move_to(id: Int, position: Size) { edit_list(it => it.move_to(id, position)) }

pub fn start_job(sky: Sky, id: Int) {
  // `clock.now` may be long past if the device has slept, and another tab may have started a job.
  now = clock.seconds_now()
  @saved.read_again()

  // A press that's refused saves nothing.
  var trial = copy @logbook
  if trial.start_job(sky, id, now) is some(refusal) { return toasts.show(refusal_words(refusal)) }
  record(it => { _ = it.start_job(sky, id, now) })
}

pub fn end_job(id: Int, outcome: Outcome) {
  now = clock.now
  record(it => it.end_job(id, outcome, now))
}

// Most seconds change nothing, and those aren't saved.
pub fn follow(sky: Sky, now: Int) {
  var trial = copy @logbook
  trial.follow(sky, now)
  if trial != @logbook { record(it => it.follow(sky, now)) }
}

pub action remove(id: Int) {
  overlap if running

  position = position_of(id) else return
  removed = copy @all[position]
  if not edit_list(it => it.remove(id) is not none) { return say_why_kept(removed) }
  if not await toasts.show_with_button("Removed “{removed.name}”.", "Put back") { return }
  edit_list(it => it.insert(position, removed))
  if removed.waits_for is not none and waits.awaited_by(@all, removed) is none {
    toasts.show("“{removed.name}” no longer waits, since that job was removed.", kind: :warning)
  }
}

fn say_why_kept(kept: Job) {
  names = waits.waiting_for(@all, kept.id).map(job => "“{job.name}”")
  verb = if names.size == 1 { "waits" } else { "wait" }
  toasts.show(
    "“{kept.name}” can't be removed while {names.join(" and ")} {verb} for it.",
    kind: :warning,
    duration: 10s,
  )
}
