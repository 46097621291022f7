// These show that the claims' conditions do arise, so that they aren't true for want of cases.
import ./flyby { jobs_of, sky_hidden_in }
import ./pass { Pass }

fn one_job(seconds: job.Length) -> Logbook {
  var logbook = Logbook()
  logbook.add("Command", :transmit, seconds)
  logbook
}

fn first_start(logbook: Logbook, sky: Sky) -> Int? {
  if first_prompt(logbook, sky, 0) is some(:work(slot)) { slot.start } else { none }
}

test "a job that only just fits is prompted, and one that's a second longer never is" {
  sky = sky_hidden_in([(0, 220), (281, 600)])
  expect first_start(one_job(61), sky) == 220 and first_start(one_job(62), sky) is none
}

test "a job that's left unfinished is prompted on the next pass, and not again on this one" {
  sky = sky_hidden_in([])
  var logbook = one_job(61)
  logbook.follow(sky, 270)
  logbook.end_job(1, :unfinished, 280)
  expect first_start(logbook, sky) is none
  expect first_start(logbook, Sky(Pass { ..sky.pass, start: 6000 }, sky.horizon)) == 270
}

test "the card and the voice both drop a job at the trees, and don't take it up beyond them" {
  (sky, jobs) = (sky_hidden_in([(341, 360)]), jobs_of([30, 61])[1..].list())
  var contact = Contact(), herald = Herald()
  contact.advance(sky, jobs, 270)
  for (now, order, opening) in [
    (270, "Transmit now", "Transmit now. Job 2."),
    (341, "Don't transmit", "Hidden. Don't transmit."),
    (360, "In view", "In view. Stand by."),
  ] {
    aim = Direction { azimuth: 900, elevation: 300 }
    tuning = Tuning { second: 0, downlink: 437_805_000, uplink: 145_990_000 }
    scene = Scene { sky, jobs, contact, now, aim, tuning, step: 5000, is_speaking: true }
    expect order_shown(sky, jobs, contact, now) == order
    expect words_spoken(edit herald, scene)
      == "{opening} Antenna 90, up 30. Downlink 437.805. Uplink 145.990."
  }
}

test "a job that's started by hand and carried over isn't prompted at its old time" {
  sky = sky_hidden_in([])
  events: List<Event> = [:wait(20), :end(1, :unfinished), :start(1), :wait(150)]
  expect first_start(one_job(61), sky) == 270
  expect agenda_after_start(one_job(61), sky, 1, 100, events[..1])?.prompt(sky, 120)
    is some(:work(_))
  expect agenda_after_start(one_job(61), sky, 1, 100, events)?.prompt(sky, 270) is some(:idle)
}
