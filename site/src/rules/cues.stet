// Every call of a pass in one list, to read through beforehand or to take outdoors on paper.
import ./agenda { Booking }
import ./antenna { Move }
import ./contact { Contact }
import ./job { Job }
import ./radio { Step, Tuning, megahertz }
import ./sky { Sky }
import ./wording

// Cues at the same second come in this order.
pub table Topic | label: Str {
  horizon       | "Horizon"
  antenna       | "Antenna"
  radio         | "Radio"
  listen        | "Listen"
  transmit      | "Transmit"
  record        | "Record"
}

// `awaits` is the id of a job that has to be done before the call is made.
pub data Cue { second: Int, topic: Topic, text: Text, awaits: Int? = none }

// The line's words, with its condition for as long as that hasn't been met on this pass.
pub fn Cue.call(self, jobs: [Job], contact: Contact) -> Text {
  claim if jobs.first_where(job => @awaits == job.id) is some(job) and not contact.has_done(job) {
    result == "{@text}, only if {job.name} is done"
  } else {
    result == @text
  }

  awaited = jobs.first_where(job => @awaits == job.id) else return @text
  if contact.has_done(awaited) { @text } else { "{@text}, only if {awaited.name} is done" }
}

pub fn cues(
  sky: Sky,
  moves: [Move],
  tunings: [Tuning],
  step: Step,
  bookings: [Booking],
) -> List<Cue> {
  // The sheet never calls for transmitting at a time when the satellite is hidden.
  claim every cue in result {
    if cue.topic == :transmit { sky.is_clear(cue.second) }
  }

  // Nor does it for a length of time that would run into the trees.
  claim every cue in result {
    if cue.topic == :transmit {
      any booking in bookings { is_safe_call(cue, booking, sky) }
    }
  }

  // Each job that's to come, and that fits, is called for the whole of its length.
  claim every booking in bookings {
    any cue in result { is_called_in_full(booking, cue, sky) }
  }

  // A Radio line is one of the tunings, at its own second.
  claim every cue in result {
    if cue.topic == :radio {
      any tuning in tunings { calls_tuning(cue, tuning, step) }
    }
  }

  var all = List<Cue>()
  for stretch in sky.stretches {
    length = wording.span(stretch.end - stretch.start)
    all.push(Cue { second: stretch.start, topic: :horizon, text: "In view for {length}" })
    all.push(Cue { second: stretch.end, topic: :horizon, text: "Hidden. Don't transmit" })
  }

  for move in moves {
    all.push(Cue { second: move.second, topic: :antenna, text: wording.aim(move.aim) })
  }

  all.extend(tunings.map(tuning => radio_cue(tuning, step)))

  // Only the jobs' own lines can say Transmit.
  prove every cue in all { cue.topic != :transmit }
  all.extend(bookings.map(booking => job_cue(sky, booking)))
  all.sort_by(cue => (cue.second, Int(cue.topic)))
  all
}

spec fn calls_tuning(cue: Cue, tuning: Tuning, step: Step) -> Bool {
  (downlink, uplink) =
    (megahertz(tuning.downlink, step: step), megahertz(tuning.uplink, step: step))
  cue.second == tuning.second and cue.text == "Downlink {downlink}, uplink {uplink}"
}

spec fn calls_for(cue: Cue, booking: Booking, seconds: Int) -> Bool {
  cue.second == booking.start and cue.text == "{booking.job.name}, for {wording.span(seconds)}"
}

// The line is for a transmitting job, and the satellite is in view for as long as its words say.
spec fn is_safe_call(cue: Cue, booking: Booking, sky: Sky) -> Bool {
  booking.job.kind == :transmit and any seconds in 1..=booking.job.seconds {
    calls_for(cue, booking, seconds) and sky.fits(cue.second, seconds)
  }
}

spec fn is_called_in_full(booking: Booking, cue: Cue, sky: Sky) -> Bool {
  is_to_come = booking.standing == :planned and booking.start < sky.pass.fixes.size
  if is_to_come and sky.fits(booking.start, booking.job.seconds) {
    cue.topic == (if booking.job.kind == :transmit { Topic.transmit } else { Topic.listen })
      and calls_for(cue, booking, booking.job.seconds)
      and cue.awaits == booking.job.waits_for
  }
}

fn radio_cue(tuning: Tuning, step: Step) -> Cue {
  claim result.topic == :radio and calls_tuning(result, tuning, step)

  text = "Downlink {megahertz(tuning.downlink, step: step)}, uplink {megahertz(tuning.uplink, step: step)}"
  Cue { second: tuning.second, topic: :radio, text }
}

// A job that has had its turn is only a record, and no longer a call.
fn job_cue(sky: Sky, booking: Booking) -> Cue {
  claim if result.topic == :transmit { is_safe_call(result, booking, sky) }
  claim is_called_in_full(booking, result, sky)

  (second, job) = (booking.start, booking.job)
  if booking.standing == :done {
    return Cue { second, topic: :record, text: "{job.name}: done" }
  }

  if booking.standing == :unfinished or not sky.is_clear(second) {
    return Cue { second, topic: :record, text: "{job.name}: unfinished" }
  }

  seconds = sky.cut_short(second, second + job.seconds) - second
  topic: Topic = if job.kind == :transmit { :transmit } else { :listen }

  // A job that has started goes on, whatever becomes of the one that it waited for.
  awaits = if booking.standing == :planned { job.waits_for } else { none }
  Cue { second, topic, text: "{job.name}, for {wording.span(seconds)}", awaits }
}
