// Speaks the calls, for an operator whose eyes are on the antenna.
import browser
import storage
import ./clock
import ./on_air
import ./player
import ./rules/herald { Herald, Readout }
import ./session
import ./speaker { Speaker, Trouble }
import ./station

live saved = storage.slot("has-voice", false)
pub live is_on = @saved.value

// The latest words, which screen readers are given whether or not the voice is on.
pub var words = ""

var herald = Herald()

// This is none while a rehearsal is paused, when there's nothing to call.
live readout: Readout? = if on_air.is_live or player.is_playing { read_cards() } else { none }

fn read_cards() -> Readout {
  aim = session.moves[session.move_index].aim
  tuning = session.tunings[session.tuning_index]
  Readout.of(session.prompt, session.sky, session.now, aim, tuning, station.equipment.radio.step)
}

// Some browsers only speak once they've done so in answer to a press, so this says something at
// once.
pub fn toggle() {
  claim before Speaker.say(said) { said == "Voice on." }

  @saved.set(not @is_on)
  start_afresh()
  if @is_on { Speaker.say("Voice on.") } else { Speaker.hush() }
}

// The herald gives only what has changed since its last words. The operator can't be counted on to
// have those in mind once the voice has been switched, has fallen silent or has been refused. After
// this, it gives everything at its next chance.
fn start_afresh() { @herald = Herald() }

// The clock restarts this too, so a call that had to wait for the voice gets its turn.
task announce {
  run while @readout is not none
  restart on @readout, clock.now

  if @readout is some(current) { read_out(current) }
}

fn read_out(current: Readout) {
  claim before Speaker.say(said) {
    last Herald.next_words(_, readout, _, _) returned some(next)
      and readout == current
      and said == next
  }

  is_speaking = @is_on and Speaker.is_speaking()
  next = @herald.next_words(current, is_speaking, was_lost: @trouble is not none) else return
  @words = next
  if @is_on { Speaker.say(next) }
}

task fall_silent {
  run while @readout is none

  start_afresh()
  @words = ""
  if @is_on { Speaker.hush() }
}

// The rest of this file is about a call that's lost. `trouble` says why, and the page shows that
// until a call is spoken or the voice is turned off. Meanwhile, each call leaves nothing out. If
// the browser wants a press, the next press gets such a call at once.
pub var trouble: Trouble? = none

task heed_reports {
  restart on @is_on

  @trouble = none
  while @is_on {
    @trouble = match await Speaker.next_report() {
      :spoken => none
      :lost(why) => why
      // Any port that waits may give these. They mean that the speaker itself has broken, so
      // nothing shows that the call was spoken, and a press wouldn't help.
      :timed_out | :canceled | :malformed => :not_working
    }
  }
}

// These capture their events, since a key never bubbles out of a dialog.
task await_press {
  run while @trouble == :needs_press

  window.on_click(_ => try_again(), capture: true)
  window.on_keydown(_ => try_again(), capture: true)
  window.on_pointerup(_ => try_again_shortly(), capture: true)
}

// A drag, or a press on something that's disabled, makes no click. Any other press is given time to
// make one, since the page moves under the finger when the message goes.
action try_again_shortly() {
  restart if running

  await sleep(200ms)
  try_again()
}

fn try_again() {
  if @trouble != :needs_press { return }
  @trouble = none
  start_afresh()
  if @readout is some(current) { read_out(current) }
}
