// Plays a rehearsal: where it has got to, and how fast it's going.
import ./clock
import ./jobs
import ./on_air
import ./rules/contact { Outcome }
import ./rules/rehearsal { Rehearsal }
import ./station

// A rehearsal begins this long before the satellite rises.
const lead_in_seconds = 5

pub const speeds = [1, 5, 20]

// Until the operator touches the rehearsal, this is none, and it follows the next pass.
var touched: Rehearsal? = none
pub var is_playing = false
pub var speed = 5

// The first pass that hasn't ended. If they all have, the whole table can still be rehearsed.
live upcoming = station.passes.find_where(pass => pass.end() > clock.now) else 0

// Another tab may have pasted a shorter table.
live rehearsal: Rehearsal = if @touched is some(it) and it.pass < station.passes.size {
  it
} else {
  Rehearsal { pass: @upcoming, second: -lead_in_seconds }
}

pub live shown = @rehearsal.pass
live length = station.passes[@shown].seconds()
pub live now = min(@rehearsal.second, @length)

pub live agendas =
  @rehearsal.outlook(station.skies, jobs.all, @upcoming, already_done: on_air.done_this_pass)

// The shown pass as it's planned, with nothing rehearsed.
live unplayed = Rehearsal { pass: @shown, second: -lead_in_seconds }

pub live planned =
  @unplayed.outlook(station.skies, jobs.all, @upcoming, already_done: on_air.done_this_pass)[@shown]

pub fn choose(index: Size) { go_to(index, -lead_in_seconds) }

pub fn seek(second: Int) { go_to(@shown, second) }

// Goes to just before the next job, or else to the end of the pass.
pub fn skip_ahead() {
  next = @agendas[@shown].ahead.first_where(slot => slot.start - lead_in_seconds > @now)
  seek(if next is some(slot) { slot.start - lead_in_seconds } else { @length })
}

pub fn start_afresh() { (@touched, @is_playing) = (none, false) }

pub fn set_speed(times: Int) { @speed = times }

pub fn play_or_pause() {
  if not @is_playing and @now == @length { choose(@shown) }
  @is_playing = not @is_playing
}

pub fn end_job(id: Int, outcome: Outcome) {
  var changed = @rehearsal
  changed.end_job(id, outcome)
  @touched = changed
}

fn go_to(pass: Size, second: Int) {
  var moved = @rehearsal
  moved.go_to(pass, second)
  @touched = moved
}

task play {
  run while @is_playing
  restart on @speed

  loop {
    await sleep(1s / @speed)
    seek(@now + 1)
    if @now == @length { @is_playing = false }
  }
}
