// Decides what to say aloud. Speech is slow, so nothing is queued: the herald waits until the voice
// is free, and then says whatever is newest. A change of prompt doesn't wait, and cuts the voice
// off.
import ./direction { Direction }
import ./job { Job }
import ./prompt { Prompt }
import ./radio { Step, Tuning, hertz_in, megahertz }
import ./script { warning_seconds }
import ./sky { Sky }
import ./wording { whole_degrees }

// A prompt without its countdowns, so that it stays the same from second to second.
pub type Stage = far_off | rising | hidden | in_view | work(Job) | over

pub type Warning = no_warning | time_is_up | closing

// What the cards show. The frequencies are the very text that's on the radio's card.
pub data Readout { stage: Stage, warning: Warning, aim: Direction, downlink: Text, uplink: Text }

pub fn Readout.of(
  prompt: Prompt,
  sky: Sky,
  now: Int,
  aim: Direction,
  tuning: Tuning,
  step: Step,
) -> Readout {
  claim is_stage_of(result.stage, prompt)
  claim if tuning.downlink >= 0 { hertz_in(result.downlink) == tuning.downlink }
  claim if tuning.uplink >= 0 { hertz_in(result.uplink) == tuning.uplink }

  Readout {
    stage: stage_of(prompt, now),
    warning: warning_for(prompt, sky, now),
    aim,
    downlink: megahertz(tuning.downlink, step: step),
    uplink: megahertz(tuning.uplink, step: step),
  }
}

// The stage has the very job that's prompted, if there is one, and is hidden when the prompt is.
spec fn is_stage_of(stage: Stage, prompt: Prompt) -> Bool {
  if prompt is :work(slot) { return stage == :work(slot.job) }
  stage is not :work(_) and (stage == :hidden) == (prompt == :hidden)
}

fn stage_of(prompt: Prompt, now: Int) -> Stage {
  claim is_stage_of(result, prompt)

  match prompt {
    :not_risen => if now < -60 { :far_off } else { :rising }
    :hidden => :hidden
    :stand_by(_) | :idle => :in_view
    :work(slot) => :work(slot.job)
    :over => :over
  }
}

fn warning_for(prompt: Prompt, sky: Sky, now: Int) -> Warning {
  // A job is warned in just the last ten seconds of its stretch.
  claim if 0 <= now < sky.pass.fixes.size {
    (result == :closing) == (prompt is :work(_) and not sky.fits(now, 11))
  }

  :work(slot) = prompt else return :no_warning
  if sky.clear_until(now) - now <= warning_seconds { return :closing }
  if now >= slot.end() { :time_is_up } else { :no_warning }
}

// `heard` is the latest readout that was spoken to its end, and `begun` the latest that was
// started.
pub type Herald { heard: Readout?, begun: Readout? }

pub fn Herald.new() -> Herald {
  claim result.latest_stage() is none

  Herald { heard: none, begun: none }
}

// The stage that `next_words` was last given.
pub spec fn Herald.latest_stage(self) -> Stage? { @begun?.stage }

// Returns the words that should take the place of whatever is being said, if there are any. If
// the last call was lost, the next comes no sooner, but it leaves nothing out.
pub fn Herald.next_words(
  edit self,
  now: Readout,
  is_speaking: Bool,
  was_lost: Bool = false,
) -> Text? {
  // All that's said is true of this readout. So "Transmit now" is only for its own job.
  claim if result is some(words) {
    any calls: List<Text> {
      words == calls.join(" ") and every call in calls { is_true_of(call, now) }
    }
  }

  // A new stage is said at once and first, even if the voice is busy, and so cuts off the old one.
  claim @latest_stage() == now.stage
  claim if (old self).latest_stage() != now.stage {
    result is some(words) and words.starts_with(stage_words(now.stage))
  }

  // A busy voice is cut off only by that, or by the warning that the trees are near.
  claim if is_speaking and result is not none {
    (old self).latest_stage() != now.stage or now.warning == :closing
  }

  if not is_speaking { @heard = @begun }
  is_urgent =
    @begun?.stage != now.stage or (now.warning == :closing and @begun?.warning != :closing)
  if is_speaking and not is_urgent { return none }

  if was_lost and not @news(now).is_empty() { @heard = none }
  parts = @news(now)
  @begun = now
  if parts.is_empty() { none } else { parts.join(" ") }
}

// The calls that the voice may make for this readout.
pub spec fn is_true_of(call: Text, now: Readout) -> Bool {
  call == stage_words(now.stage)
    or (call == "Hidden soon. Finish up." and now.warning == :closing)
    or (call == "Time is up." and now.warning == :time_is_up)
    or call == "Antenna {whole_degrees(now.aim.azimuth)}, up {whole_degrees(now.aim.elevation)}."
    or call == "Downlink {now.downlink}."
    or call == "Uplink {now.uplink}."
}

// What's cut off is said again.
fn Herald.news(self, now: Readout) -> List<Text> {
  claim every call in result { is_true_of(call, now) }
  claim if @latest_stage() != now.stage { result.first() == stage_words(now.stage) }

  var parts = List<Text>()
  if @has_changed(now, it => it.stage) { parts.push(stage_words(now.stage)) }
  if @has_changed(now, it => it.warning) and now.warning != :no_warning {
    parts.push(if now.warning == :closing { "Hidden soon. Finish up." } else { "Time is up." })
  }

  if @has_changed(now, it => it.aim) {
    parts.push("Antenna {whole_degrees(now.aim.azimuth)}, up {whole_degrees(now.aim.elevation)}.")
  }

  if @has_changed(now, it => it.downlink) { parts.push("Downlink {now.downlink}.") }
  if @has_changed(now, it => it.uplink) { parts.push("Uplink {now.uplink}.") }
  parts
}

fn Herald.has_changed<T: Equal>(self, now: Readout, part: fn(Readout) -> T) -> Bool {
  (some(heard), some(begun)) = (@heard, @begun) else return true
  part(heard) != part(now) or part(begun) != part(now)
}

fn stage_words(stage: Stage) -> Text {
  claim if stage is :work(job) and job.kind == :transmit {
    result == "Transmit now. {job.name}."
  } else {
    not result.starts_with("Transmit")
  }

  claim if stage is :work(job) and job.kind == :listen { result == "Listen now. {job.name}." }
  claim if stage == :hidden { result == "Hidden. Don't transmit." }

  match stage {
    :far_off => "Waiting for the next pass."
    :rising => "Get ready."
    :hidden => "Hidden. Don't transmit."
    :in_view => "In view. Stand by."
    :work(job) => "{job.kind.verb} now. {job.name}."
    :over => "The pass is over."
  }
}
