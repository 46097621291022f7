// Which pass is on the screen, and what's planned for it and the others.
import ./clock
import ./jobs
import ./rules/rehearsal { Rehearsal }
import ./station

// A rehearsal begins this long before the satellite rises.
pub const lead_in_seconds = 5

// This is none until the operator touches the rehearsal, and so far it follows the next pass.
var touched: Rehearsal? = none

// The first pass that hasn't ended, if there's one.
pub live upcoming = station.passes.find_where(pass => pass.end() > clock.now)

// Another tab may have pasted a shorter table.
live rehearsal: Rehearsal = if @touched is some(it) and it.pass < station.passes.size {
  it
} else {
  Rehearsal { pass: @upcoming else 0, second: -lead_in_seconds }
}

pub live shown = @rehearsal.pass
pub live sky = station.skies[@shown]
pub live agendas = @rehearsal.outlook(station.skies, jobs.all, @upcoming else 0)

pub fn choose(index: Size) { go_to(index, -lead_in_seconds) }

pub fn start_afresh() { @touched = none }

fn go_to(pass: Size, second: Int) {
  var moved = @rehearsal
  moved.go_to(pass, second)
  @touched = moved
}
