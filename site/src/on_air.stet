// Follows the passes by the real clock.
import storage
import ./clock
import ./jobs
import ./rules/agenda { live_outlook }
import ./rules/pass { current_pass }
import ./station
import ./wake_lock

// The example rises this soon after going live, so that nobody has to wait to try it.
const example_wait_seconds = 15

// This is kept for the tab, so a reload in the middle of a pass carries on.
live saved = storage.slot("is-live", false, area: :session)

pub live is_live = @saved.value
pub live shown = current_pass(station.passes, clock.now)
live start = station.passes[@shown].start
pub live now = min(clock.now - @start, station.passes[@shown].seconds())

pub live agendas =
  live_outlook(station.skies, jobs.all, @shown, jobs.logbook.contact_on(@start), @now)

// The every-pass jobs that are done on the pass that's under way, even if it's no longer followed.
pub live done_this_pass = jobs.logbook.done_on(station.passes[@shown], clock.now)
pub live is_mid_pass = @is_live and station.passes[@shown].is_under_way(clock.now)

pub fn set_done_this_pass(id: Int, is_done: Bool) {
  jobs.set_done_on(station.passes[@shown], id, is_done)
}

pub fn start_job(id: Int) { jobs.start_job(station.skies[@shown], id) }

pub fn go_live() {
  is_under_way = station.passes.any(pass => pass.is_under_way(clock.now))
  if station.pasted_text is none and not is_under_way {
    station.move_example(clock.now + example_wait_seconds)
  }

  @saved.set(true)
}

pub fn stop() { @saved.set(false) }

// Jobs only start as a second begins, so each has the whole of its first one.
task follow {
  run while @is_live

  loop {
    seen = clock.now
    await until clock.now != seen
    jobs.follow(station.skies[@shown], clock.now)
  }
}

// The browser lets go of the lock whenever the tab is hidden, so it's asked for again on return.
task stay_awake {
  restart on @is_live

  loop {
    wake_lock.set_held(@is_live and Window.is_visible())
    await Window.wait_for(["visibilitychange"])
  }
}
