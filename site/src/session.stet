// Which pass is on the screen.
import ./clock
import ./station

var chosen: Size? = none

// The first pass that hasn't ended, if there's one.
pub live upcoming = station.passes.find_where(pass => pass.end() > clock.now)
pub live shown: Size = min(@chosen else @upcoming else 0, station.passes.size - 1)
pub live sky = station.skies[@shown]

pub fn choose(index: Size) { @chosen = index }

pub fn start_afresh() { @chosen = none }
