// Speaks the calls, for an operator whose eyes are on the antenna.
import browser
import storage
import ./clock
import ./on_air
import ./player
import ./rules/herald { Herald, Readout }
import ./session
import ./speaker { Speaker, Trouble }
import ./station

live saved = storage.slot("has-voice", false)
pub live is_on = @saved.value

// The latest words, which screen readers are given whether or not the voice is on.
pub var words = ""

// Why the latest call was lost, if it was and the voice is still on.
pub var trouble: Trouble? = none

var herald = Herald()

// This is none while a rehearsal is paused, when there's nothing to call.
live readout: Readout? = if on_air.is_live or player.is_playing { read_cards() } else { none }

fn read_cards() -> Readout {
  aim = session.moves[session.move_index].aim
  tuning = session.tunings[session.tuning_index]
  Readout.of(session.prompt, session.sky, session.now, aim, tuning, station.equipment.radio.step)
}

// Some browsers only speak once they've done so in answer to a press, so this says something at
// once.
pub fn toggle() {
  claim before Speaker.say(said) { said == "Voice on." }

  @saved.set(not @is_on)
  @herald = Herald()
  if @is_on { Speaker.say("Voice on.") } else { Speaker.hush() }
}

// The clock restarts this too, so a call that had to wait for the voice gets its turn.
task announce {
  run while @readout is not none
  restart on @readout, clock.now

  if @readout is some(current) { read_out(current) }
}

fn read_out(current: Readout) {
  claim before Speaker.say(said) {
    last Herald.next_words(_, readout, _) returned some(next)
      and readout == current
      and said == next
  }

  is_speaking = @is_on and Speaker.is_speaking()

  // Once a call has been lost, the next one leaves nothing out.
  var trial = copy @herald
  if @trouble is not none and trial.next_words(current, is_speaking) is not none {
    @herald = Herald()
  }

  next = @herald.next_words(current, is_speaking) else return
  @words = next
  if @is_on { Speaker.say(next) }
}

task fall_silent {
  run while @readout is none

  (@herald, @words) = (Herald(), "")
  if @is_on { Speaker.hush() }
}

task heed_reports {
  run while @is_on

  loop {
    match await Speaker.next_report() {
      :spoken => @trouble = none
      :lost(why) => @trouble = why
      else => @trouble = :not_working
    }
  }
}

task forget_trouble {
  run while not @is_on

  @trouble = none
}

// These capture their events, since a key never bubbles out of a dialog.
task await_press {
  run while @trouble == :needs_press

  window.on_click(_ => try_again(), capture: true)
  window.on_keydown(_ => try_again(), capture: true)
  window.on_pointerup(_ => try_again_shortly(), capture: true)
}

// A drag, or a press on something that's disabled, makes no click. Any other press is given time to
// make one, since the page moves under the finger when the message goes.
action try_again_shortly() {
  restart if running

  await sleep(200ms)
  try_again()
}

fn try_again() {
  if @trouble != :needs_press { return }
  (@trouble, @herald) = (none, Herald())
  if @readout is some(current) { read_out(current) }
}
