// The keyboard's shortcuts, since one hand is usually on the antenna.
import widgets/shortcuts { Command }
import ./on_air
import ./player
import ./session
import ./voice

pub type Shortcut = done | carry_over | start | play | skip | voice

pub const commands: List<Command<Shortcut>> = [
  Command { id: :done, label: "The job is done", keys: "d" },
  Command { id: :carry_over, label: "Carry the job over", keys: "c" },
  Command { id: :start, label: "Start the next job now", keys: "n" },
  Command { id: :play, label: "Play or pause a rehearsal", keys: "p" },
  Command { id: :skip, label: "Skip ahead in a rehearsal", keys: "s" },
  Command { id: :voice, label: "Turn the voice on or off", keys: "v" },
]

var listener = shortcuts.Listener()

pub fn press(event: KeyEvent) {
  // A key that's held down mustn't go on to finish the next job too.
  if event.repeat { return }
  shortcut = @listener.press(event, commands) else return
  match shortcut {
    :done => session.end_job(:done)
    :carry_over => session.end_job(:unfinished)
    :start => session.start_next_job()
    :play => if not on_air.is_live { player.play_or_pause() }
    :skip => if not on_air.is_live { player.skip_ahead() }
    :voice => voice.toggle()
  }
}
