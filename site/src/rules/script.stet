// The words of each prompt.
import ./agenda { Agenda, left_by }
import ./contact { Refusal }
import ./job { Job }
import ./planner { Slot }
import ./prompt { Prompt }
import ./sky { Sky }
import ./wording { span }

// The operator is warned this long before the satellite goes out of view.
pub const warning_seconds = 10

pub data Script { order: Text, title: Text, detail: Text }

pub fn script_for(prompt: Prompt, sky: Sky, agenda: Agenda, jobs: [Job], now: Int) -> Script {
  // Only a transmitting job's own prompt ever gives the order to transmit.
  claim (result.order == "Transmit now") == (prompt is :work(slot) and slot.job.kind == :transmit)

  // A running job is given the rest of its length, but never more than the clear sky has left.
  claim if prompt is :work(slot) and 0 <= now <= slot.end() {
    any left in 0..=slot.end() - now {
      result.detail == "{span(left)} left"
        and sky.fits(now, left)
        and (now + left == slot.end() or not sky.is_clear(now + left))
    }
  }

  match prompt {
    :not_risen => Script {
      order: "Get ready",
      title: "Rises in {span(-now)}",
      detail: "Set the antenna and the radio now. {next_job(agenda, now)}",
    }
    :hidden => Script {
      order: "Don't transmit",
      title: "Behind your horizon",
      detail: if sky.next_clearing(now) is some(second) {
        "In view in {span(second - now)}. {next_job(agenda, now)}"
      } else {
        "It stays hidden for the rest of this pass."
      },
    }
    :stand_by(slot) => Script {
      order: "Stand by",
      title: "Next job in {span(slot.start - now)}",
      detail: "{slot.job.name}, for {span(slot.job.seconds)}.",
    }
    :work(slot) => Script {
      order: if slot.job.kind == :transmit { "Transmit now" } else { "Listen now" },
      title: slot.job.name,
      detail: if now <= slot.end() {
        "{span(seconds_left(slot, sky, now))} left"
      } else {
        "{span(now - slot.end())} over"
      },
    }
    :idle => Script {
      order: "In view",
      title: "No more jobs on this pass",
      detail: carried_over(agenda, jobs),
    }
    :over => Script {
      order: "Pass over",
      title: "{agenda.contact.done_count().with_noun("job", "jobs")} done",
      detail: carried_over(agenda, jobs),
    }
  }
}

pub fn seconds_left(slot: Slot, sky: Sky, now: Int) -> Int { sky.cut_short(now, slot.end()) - now }

fn next_job(agenda: Agenda, now: Int) -> Text {
  slot = agenda.ahead.first() else return "No job is planned."
  "The next job is in {span(slot.start - now)}."
}

fn carried_over(agenda: Agenda, jobs: [Job]) -> Text {
  names = left_by([agenda], jobs).filter(job => not job.is_every_pass).map(job => job.name)
  if names.is_empty() { "Nothing is carried over." } else { "Carried over: {names.join(", ")}." }
}

pub fn refusal_words(refusal: Refusal) -> Text {
  match refusal {
    :busy(running) => "“{running.name}” is still running."
    :not_to_do => "That job is done, or has been removed."
    :had_turn(job) => "“{job.name}” has had its turn on this pass."
    :waiting(awaited) => "“{awaited.name}” has to be done first."
    :hidden => "The satellite is behind your horizon."
    :too_long(job) => "There isn't enough clear sky left for “{job.name}”."
  }
}
