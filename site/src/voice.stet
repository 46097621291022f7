// Speaks the calls, for an operator whose eyes are on the antenna.
import storage
import ./clock
import ./on_air
import ./player
import ./rules/herald { Herald, Readout }
import ./session
import ./speaker { Speaker }
import ./station

live saved = storage.slot("has-voice", false)
pub live is_on = @saved.value

// The latest words, which screen readers are given whether or not the voice is on.
pub var words = ""

var herald = Herald()

// This is none while a rehearsal is paused, when there's nothing to call.
live readout: Readout? = if on_air.is_live or player.is_playing { read_cards() } else { none }

fn read_cards() -> Readout {
  aim = session.moves[session.move_index].aim
  tuning = session.tunings[session.tuning_index]
  Readout.of(session.prompt, session.sky, session.now, aim, tuning, station.equipment.radio.step)
}

// Some browsers only speak once they've done so in answer to a press, so this says something at
// once.
pub fn toggle() {
  claim before Speaker.say(said) { said == "Voice on." }

  @saved.set(not @is_on)
  @herald = Herald()
  if @is_on { Speaker.say("Voice on.") } else { Speaker.hush() }
}

// The clock restarts this too, so a call that had to wait for the voice gets its turn.
task announce {
  run while @readout is not none
  restart on @readout, clock.now

  if @readout is some(current) { read_out(current) }
}

fn read_out(current: Readout) {
  claim before Speaker.say(said) {
    last Herald.next_words(_, readout, _) returned some(next)
      and readout == current
      and said == next
  }

  next = @herald.next_words(current, @is_on and Speaker.is_speaking()) else return
  @words = next
  if @is_on { Speaker.say(next) }
}

task fall_silent {
  run while @readout is none

  (@herald, @words) = (Herald(), "")
  if @is_on { Speaker.hush() }
}
