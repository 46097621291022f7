// Decides what to say aloud. Speech is slow, so nothing is queued: the herald waits until the voice
// is free, and then says whatever is newest. A change of prompt doesn't wait, and cuts the voice
// off.
import ./direction { Direction }
import ./job { Job }
import ./prompt { Prompt }
import ./script { warning_seconds }
import ./sky { Sky }
import ./wording { whole_degrees }

// A prompt without its countdowns, so that it stays the same from second to second.
pub type Stage = far_off | rising | hidden | in_view | work(Job) | over

pub type Warning = no_warning | time_is_up | closing

// What the cards show. The frequencies are the very text that's on the radio's card.
pub data Readout { stage: Stage, warning: Warning, aim: Direction, downlink: Text, uplink: Text }

pub fn stage_of(prompt: Prompt, now: Int) -> Stage {
  claim (result is :work(_)) == (prompt is :work(_))

  match prompt {
    :not_risen => if now < -60 { :far_off } else { :rising }
    :hidden => :hidden
    :stand_by(_) | :idle => :in_view
    :work(slot) => :work(slot.job)
    :over => :over
  }
}

pub fn warning_for(prompt: Prompt, sky: Sky, now: Int) -> Warning {
  :work(slot) = prompt else return :no_warning
  if sky.clear_until(now) - now <= warning_seconds { return :closing }
  if now >= slot.end() { :time_is_up } else { :no_warning }
}

// `heard` is the latest readout that was spoken to its end, and `begun` the latest that was
// started.
pub type Herald { heard: Readout?, begun: Readout? }

pub fn Herald.new() -> Herald { Herald { heard: none, begun: none } }

// Returns the words that should take the place of whatever is being said, if there are any.
pub fn Herald.next_words(edit self, now: Readout, is_speaking: Bool) -> Text? {
  if not is_speaking { @heard = @begun }
  is_urgent =
    @begun?.stage != now.stage or (now.warning == :closing and @begun?.warning != :closing)
  if is_speaking and not is_urgent { return none }

  // What's cut off is said again.
  var parts = List<Text>()
  if @has_changed(now, it => it.stage) { parts.push(stage_words(now.stage)) }
  if @has_changed(now, it => it.warning) and now.warning != :no_warning {
    parts.push(if now.warning == :closing { "Hidden soon. Finish up." } else { "Time is up." })
  }

  if @has_changed(now, it => it.aim) {
    parts.push("Antenna {whole_degrees(now.aim.azimuth)}, up {whole_degrees(now.aim.elevation)}.")
  }

  if @has_changed(now, it => it.downlink) { parts.push("Downlink {now.downlink}.") }
  if @has_changed(now, it => it.uplink) { parts.push("Uplink {now.uplink}.") }
  @begun = now
  if parts.is_empty() { none } else { parts.join(" ") }
}

fn Herald.has_changed<T: Equal>(self, now: Readout, part: fn(Readout) -> T) -> Bool {
  (some(heard), some(begun)) = (@heard, @begun) else return true
  part(heard) != part(now) or part(begun) != part(now)
}

fn stage_words(stage: Stage) -> Text {
  match stage {
    :far_off => "Waiting for the next pass."
    :rising => "Get ready."
    :hidden => "Hidden. Don't transmit."
    :in_view => "In view. Stand by."
    :work(job) => "{job.kind.verb} now. {job.name}."
    :over => "The pass is over."
  }
}
