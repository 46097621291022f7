import ./flyby { jobs_of }

const standing_by = Readout {
  stage: :in_view,
  warning: :no_warning,
  aim: Direction { azimuth: 900, elevation: 300 },
  downlink: "437.805",
  uplink: "145.990",
}

fn caught_up() -> Herald {
  var herald = Herald()
  _ = herald.next_words(standing_by, false)
  _ = herald.next_words(standing_by, false)
  herald
}

test "everything is said at first, and then only what changes" {
  var herald = Herald()
  expect herald.next_words(standing_by, false)
    == "In view. Stand by. Antenna 90, up 30. Downlink 437.805. Uplink 145.990."
  expect herald.next_words(standing_by, false) is none
  expect herald.next_words(Readout { ..standing_by, downlink: "437.800" }, false)
    == "Downlink 437.800."
}

test "a call waits for the voice, and a stale one is never said" {
  var herald = caught_up()
  expect herald.next_words(Readout { ..standing_by, downlink: "437.800" }, true) is none
  expect herald.next_words(Readout { ..standing_by, downlink: "437.795" }, false)
    == "Downlink 437.795."
}

test "a new prompt cuts in, and repeats the call that it cut off" {
  var herald = caught_up()
  tuned = Readout { ..standing_by, downlink: "437.800" }
  _ = herald.next_words(tuned, false)
  working = Readout { ..tuned, stage: :work(jobs_of([30, 30])[1]) }
  expect herald.next_words(working, true) == "Transmit now. Job 2. Downlink 437.800."
  expect herald.next_words(Readout { ..tuned, stage: :hidden }, true)
    == "Hidden. Don't transmit. Downlink 437.800."
}

test "after a lost call the next comes no sooner, and leaves nothing out" {
  var herald = caught_up()
  tuned = Readout { ..standing_by, downlink: "437.800" }
  expect herald.next_words(standing_by, false, was_lost: true) is none
  expect herald.next_words(tuned, true, was_lost: true) is none
  expect herald.next_words(tuned, false, was_lost: true)
    == "In view. Stand by. Antenna 90, up 30. Downlink 437.800. Uplink 145.990."
  expect herald.next_words(tuned, false) is none
}

test "the voice is never left saying to transmit once that's over" (moments: List<(u8, Bool)>) {
  stages: List<Stage> = [:work(jobs_of([30, 30])[1]), :hidden, :in_view]
  var herald = Herald(), saying = ""
  for (choice, is_finished) in moments {
    if is_finished { saying = "" }
    now = Readout { ..standing_by, stage: stages[choice % 3], downlink: "{choice % 2}" }
    saying = herald.next_words(now, saying != "") else saying
    if saying.contains("Transmit now") { expect now.stage is :work(_) }
  }
}
