// The moment that's on the screen, which is either live or in a rehearsal, and what's called for
// then.
import widgets/toasts
import ./jobs
import ./on_air
import ./player
import ./rules/agenda { left_by }
import ./rules/antenna
import ./rules/contact { Outcome }
import ./rules/script { refusal_words, script_for }
import ./station

pub live shown = if on_air.is_live { on_air.shown } else { player.shown }

// Seconds into the pass, which are negative before it.
pub live now = if on_air.is_live { on_air.now } else { player.now }
pub live agendas = if on_air.is_live { on_air.agendas } else { player.agendas }

pub live sky = station.skies[@shown]
pub live agenda = @agendas[@shown]
pub live bookings = @agenda.bookings().map(booking => booking.drawn_at(@sky, @now))

// The cue sheet is taken outdoors, so it shows nothing that has only been rehearsed.
pub live real_agenda = if on_air.is_live { @agenda } else { player.planned }

live jobs_here = left_by(@agendas[..@shown], jobs.all)

pub live prompt = @agenda.prompt(@sky, @now)
pub live script = script_for(@prompt, @sky, @agenda, @jobs_here, @now)

pub live moves = antenna.moves(station.passes[@shown], station.equipment.tolerance)
pub live tunings = station.equipment.radio.tunings(station.passes[@shown])

// The positions of the latest calls. Before the pass, the first ones apply.
pub live move_index = @moves.find_last_where(move => move.second <= @now) else 0
pub live tuning_index = @tunings.find_last_where(tuning => tuning.second <= @now) else 0

pub fn set_live(is_live: Bool) {
  if is_live == on_air.is_live { return }
  player.start_afresh()
  if is_live { on_air.go_live() } else { on_air.stop() }
}

// Starts the job that the "Stand by" card names.
pub fn start_next_job() {
  if not on_air.is_live { return }
  match @prompt {
    :stand_by(slot) => on_air.start_job(slot.job.id)
    :work(slot) => toasts.show(refusal_words(:busy(slot.job)))
    :hidden => toasts.show(refusal_words(:hidden))
    :idle => toasts.show("No more jobs are planned on this pass.")
    :not_risen | :over => return
  }
}

pub fn end_job(outcome: Outcome) {
  :work(slot) = @prompt else return
  if on_air.is_live {
    jobs.end_job(slot.job.id, outcome)
  } else {
    player.end_job(slot.job.id, outcome)
  }
}
