// Every call of a pass in one list, to read through beforehand or to take outdoors on paper.
import ./agenda { Booking }
import ./antenna { Move }
import ./radio { Step, Tuning, megahertz }
import ./sky { Sky }
import ./wording

// Cues at the same second come in this order.
pub table Topic | label: Str {
  horizon       | "Horizon"
  antenna       | "Antenna"
  radio         | "Radio"
  listen        | "Listen"
  transmit      | "Transmit"
  record        | "Record"
}

pub data Cue { second: Int, topic: Topic, text: Text }

pub fn cues(
  sky: Sky,
  moves: [Move],
  tunings: [Tuning],
  step: Step,
  bookings: [Booking],
) -> List<Cue> {
  // The sheet never calls for transmitting at a time when the satellite is hidden.
  claim every cue in result {
    if cue.topic == :transmit { sky.is_clear(cue.second) }
  }

  var all = List<Cue>()
  for stretch in sky.stretches {
    length = wording.span(stretch.end - stretch.start)
    all.push(Cue { second: stretch.start, topic: :horizon, text: "In view for {length}" })
    all.push(Cue { second: stretch.end, topic: :horizon, text: "Hidden. Don't transmit" })
  }

  for move in moves {
    all.push(Cue { second: move.second, topic: :antenna, text: wording.aim(move.aim) })
  }

  for tuning in tunings {
    text = "Downlink {megahertz(tuning.downlink, step: step)}, uplink {megahertz(tuning.uplink, step: step)}"
    all.push(Cue { second: tuning.second, topic: :radio, text })
  }

  for booking in bookings { all.push(job_cue(sky, booking)) }
  all.sort_by(cue => (cue.second, Int(cue.topic)))
  all
}

// A job that has had its turn is only a record, and no longer a call.
fn job_cue(sky: Sky, booking: Booking) -> Cue {
  (second, job) = (booking.start, booking.job)
  if booking.standing == :done {
    return Cue { second, topic: :record, text: "{job.name}: done" }
  }

  if booking.standing == :unfinished or not sky.is_clear(second) {
    return Cue { second, topic: :record, text: "{job.name}: unfinished" }
  }

  topic: Topic = if job.kind == :transmit { :transmit } else { :listen }
  Cue { second, topic, text: "{job.name}, for {wording.span(job.seconds)}" }
}
