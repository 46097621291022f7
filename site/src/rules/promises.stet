// The rules, followed from the sky to the operator's eyes and ears. Each function here joins up the
// steps as the page does, and only exists to be proved.
import ./agenda { Agenda }
import ./logbook { Logbook }
import ./prompt { Prompt, prompt_at }
import ./sky { Sky }

// A page that never prompted a job would keep the brief's rules too. So follow a pass live from
// `from` on, with nothing pressed, and return the first job's prompt.
pub fn first_prompt(take logbook: Logbook, sky: Sky, from: Size) -> Prompt? {
  spec contact = (old logbook).contact_on(sky.pass.start)
  spec jobs = (old logbook).jobs

  // If a waiting job has room, one of them is prompted before the pass ends.
  claim if contact.is_ready_for(sky, jobs, from) { result is some(:work(_)) }

  for second in from..sky.pass.seconds() {
    invariant if contact.is_ready_for(sky, jobs, from) {
      logbook.contact_on(sky.pass.start).is_ready_for(sky, logbook.jobs, second)
    }

    logbook.follow(sky, sky.pass.start + second)
    agenda = Agenda.at(sky, logbook.jobs, logbook.contact_on(sky.pass.start), second)
    prompt = prompt_at(sky, agenda.contact.running, agenda.ahead.first(), second)
    if prompt is :work(_) { return prompt }
  }

  none
}
