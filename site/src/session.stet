// Which moment of which pass is on the screen, and what's planned for that pass and the others.
import ./clock
import ./jobs
import ./rules/antenna
import ./rules/contact { Outcome }
import ./rules/prompt { prompt_at }
import ./rules/rehearsal { Rehearsal }
import ./rules/script { script_for }
import ./station

// A rehearsal begins this long before the satellite rises.
pub const lead_in_seconds = 5

pub const speeds = [1, 5, 20]

// This is none until the operator touches the rehearsal, and so far it follows the next pass.
var touched: Rehearsal? = none
pub var is_playing = false
pub var speed = 5

// The first pass that hasn't ended, if there's one.
pub live upcoming = station.passes.find_where(pass => pass.end() > clock.now)

// Another tab may have pasted a shorter table.
live rehearsal: Rehearsal = if @touched is some(it) and it.pass < station.passes.size {
  it
} else {
  Rehearsal { pass: @upcoming else 0, second: -lead_in_seconds }
}

pub live shown = @rehearsal.pass
pub live sky = station.skies[@shown]
pub live agendas = @rehearsal.outlook(station.skies, jobs.all, @upcoming else 0)
pub live agenda = @agendas[@shown]

// Seconds into the pass, which are negative before it.
pub live now = min(@rehearsal.second, @sky.pass.seconds())
pub live bookings = @agenda.bookings(now: @now)

// The jobs that no earlier pass has taken.
live jobs_here =
  jobs.all.filter(job => @agendas[..@shown].all(it => it.booking_for(job.id) is none))

pub live prompt = prompt_at(@sky, @agenda.contact.running, @agenda.ahead.first(), @now)
pub live script = script_for(@prompt, @sky, @agenda, @jobs_here, @now)

pub live moves = antenna.moves(station.passes[@shown], station.equipment.tolerance)
pub live tunings = station.equipment.radio.tunings(station.passes[@shown])

// The positions of the latest calls. Before the pass, the first ones apply.
pub live move_index = @moves.find_last_where(move => move.second <= @now) else 0
pub live tuning_index = @tunings.find_last_where(tuning => tuning.second <= @now) else 0

pub fn end_job(outcome: Outcome) {
  :work(slot) = @prompt else return
  var changed = @rehearsal
  changed.end_job(slot.job.id, outcome)
  @touched = changed
}

pub fn choose(index: Size) { go_to(index, -lead_in_seconds) }

pub fn seek(second: Int) { go_to(@shown, second) }

// Goes to just before the next job, or else to the end of the pass.
pub fn skip_ahead() {
  next = @agenda.ahead.first_where(slot => slot.start - lead_in_seconds > @now)
  seek(if next is some(slot) { slot.start - lead_in_seconds } else { @sky.pass.seconds() })
}

pub fn start_afresh() { (@touched, @is_playing) = (none, false) }

pub fn set_speed(times: Int) { @speed = times }

pub fn play_or_pause() {
  if @now == @sky.pass.seconds() { choose(@shown) }
  @is_playing = not @is_playing
}

task play {
  run while @is_playing
  restart on @speed

  loop {
    await sleep(1s / @speed)
    seek(@now + 1)
    if @now == @sky.pass.seconds() { @is_playing = false }
  }
}

fn go_to(pass: Size, second: Int) {
  var moved = @rehearsal
  moved.go_to(pass, second)
  @touched = moved
}
