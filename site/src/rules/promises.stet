// The rules, followed from the sky to the operator's eyes and ears. Each function here joins up the
// steps as the page does, and only exists to be proved.
import ./agenda { Agenda }
import ./contact { Contact, Outcome, is_unbroken }
import ./direction { Direction }
import ./herald { Herald, Readout, is_true_of }
import ./job { Job }
import ./logbook { Logbook }
import ./prompt { Prompt }
import ./radio { Step, Tuning }
import ./script { script_for }
import ./sky { Sky }

// A transmitting job is running, and the satellite has been in view ever since it started.
spec fn may_transmit(contact: Contact, sky: Sky, now: Int) -> Bool {
  contact.running is some(slot) and slot.job.kind == :transmit and is_unbroken(slot, sky, now)
}

// The card's order, however stale the record of the contact is.
pub fn order_shown(sky: Sky, jobs: [Job], contact: Contact, now: Int) -> Text {
  claim (result == "Transmit now") == may_transmit(contact, sky, now)

  agenda = Agenda.at(sky, jobs, contact, now)
  script_for(agenda.prompt(sky, now), sky, agenda, jobs, now).order
}

// All that the voice's words depend on.
pub data Scene {
  sky: Sky,
  jobs: List<Job>,
  contact: Contact,
  now: Int,
  aim: Direction,
  tuning: Tuning,
  step: Step,
  is_speaking: Bool,
  was_lost: Bool = false,
}

// What the voice starts to say, whatever it has said before.
pub fn words_spoken(edit herald: Herald, scene: Scene) -> Text? {
  spec is_allowed = may_transmit(scene.contact, scene.sky, scene.now)

  // Of the calls that it strings together, only the running job's own says to transmit.
  claim if result is some(words) {
    any calls: List<Text> {
      words == calls.join(" ") and every call in calls { is_safe_to_say(call, scene) }
    }
  }

  // If it last said to transmit, and that no longer holds, other words cut it off at once.
  claim if (old herald).latest_stage() is some(:work(job)) and job.kind == :transmit {
    is_allowed or (result is some(words) and not words.starts_with("Transmit"))
  }

  (sky, now) = (scene.sky, scene.now)
  prompt = Agenda.at(sky, scene.jobs, scene.contact, now).prompt(sky, now)
  readout = Readout.of(prompt, sky, now, scene.aim, scene.tuning, scene.step)

  herald.next_words(readout, scene.is_speaking, was_lost: scene.was_lost)
}

spec fn is_safe_to_say(call: Text, scene: Scene) -> Bool {
  if call.starts_with("Transmit") {
    may_transmit(scene.contact, scene.sky, scene.now)
      and scene.contact.running is some(slot)
      and call == "Transmit now. {slot.job.name}."
  }
}

// A page that never prompted a job would keep the brief's rules too. So follow a pass live from
// `from` on, with nothing pressed, and return the first job's prompt.
pub fn first_prompt(take logbook: Logbook, sky: Sky, from: Size) -> Prompt? {
  spec contact = (old logbook).contact_on(sky.pass.start)
  spec jobs = (old logbook).jobs

  // If a job that's due is free to start and has room, some job is prompted before the pass ends.
  claim if contact.is_ready_for(sky, jobs, from) { result is some(:work(_)) }

  for second in from..sky.pass.seconds() {
    invariant if contact.is_ready_for(sky, jobs, from) {
      logbook.contact_on(sky.pass.start).is_ready_for(sky, logbook.jobs, second)
    }

    logbook.follow(sky, sky.pass.start + second)
    agenda = Agenda.at(sky, logbook.jobs, logbook.contact_on(sky.pass.start), second)
    prompt = agenda.prompt(sky, second)
    if prompt is :work(_) { return prompt }
  }

  none
}

// What may happen on the air, short of an edit: the clock moves on, or a button is pressed.
pub type Event = wait(seconds: u16) | start(id: Int) | end(id: Int, outcome: Outcome)

// Starts a job by hand, and returns the pass's agenda after whatever happens next.
pub fn agenda_after_start(
  take logbook: Logbook,
  sky: Sky,
  id: Int,
  pressed_at: Int,
  events: [Event],
) -> Agenda? {
  // The job is never planned there again, and is prompted only in the turn that the press began.
  claim if result is some(agenda) {
    agenda.ahead.all(slot => slot.job.id != id)
      and if agenda.contact.running is some(slot) and slot.job.id == id {
        slot.start == pressed_at - sky.pass.start
      }
  }

  if logbook.start_job(sky, id, pressed_at) is not none { return none }
  var now = pressed_at
  for event in events {
    invariant now >= pressed_at and logbook.contact_on(sky.pass.start).has_started(id)
    invariant if logbook.contact_on(sky.pass.start).running is some(slot) and slot.job.id == id {
      slot.start == pressed_at - sky.pass.start
    }

    invariant if logbook.contact_on(sky.pass.start).running is some(slot) {
      slot.start <= now - sky.pass.start
    }

    match event {
      :wait(seconds) => {
        now += seconds
        logbook.follow(sky, now)
      }
      :start(other) => _ = logbook.start_job(sky, other, now)
      :end(other, outcome) => logbook.end_job(other, outcome, now)
    }
  }

  Agenda.at(sky, logbook.jobs, logbook.contact_on(sky.pass.start), now - sky.pass.start)
}
